// Who is asked to bid.
part of rules

pub fn check_audience(before: State, after: State, edit tx: Tx) {
  audiences_fixed = tx.keeps_rule(
    "an order stays for everyone, or for chosen suppliers",
    after.orders.all_changes(before.orders, (_, was, next) => {
      was is none or was?.is_for_everyone == next?.is_for_everyone
    }),
  )
  proved require audiences_fixed

  added_fairly = tx.keeps_rule(
    "only a purchaser asks someone to bid, only an enabled supplier, and only while bidding is open",
    after.asked.all_changes(before.asked, (key, _, next) => {
      if next is none { return true }
      order = after.orders.get(key.0)
      is_by_purchaser(tx)
        and order?.is_for_everyone == false
        and bidding_is_open(order, tx.now)
        and tx.members.get(key.1) is some(member)
        and member.role == Role.supplier.rank()
        and not member.disabled
    }),
  )
  proved require added_fairly

  taken_off_fairly = tx.keeps_rule(
    "only a purchaser takes someone off an order, while bidding is open or as their account goes",
    after.asked.all_changes(before.asked, (key, _, next) => {
      if next is not none { return true }
      is_by_purchaser(tx)
        and (tx.members.get(key.1) is none or bidding_is_open(after.orders.get(key.0), tx.now))
    }),
  )
  proved require taken_off_fairly

  bidders_stay = tx.keeps_rule(
    "a supplier who has bid or asked a question is never taken off",
    after.asked.all_changes(before.asked, (key, _, next) => {
      next is not none or (not after.bids.has(key) and after.questions.count_under(key) == 0)
    }),
  )
  proved require bidders_stay

  outsiders_kept_out = tx.keeps_rule(
    "only a supplier who is asked bids or has a question",
    after.offers.all_changes(before.offers, (key, _, _) => is_asked_to_bid(after, key.0, key.1))
      and after.questions.all_changes(before.questions, (key, was, _) => {
        was is not none or is_asked_to_bid(after, key.0, key.1)
      }),
  )
  proved require outsiders_kept_out
}
