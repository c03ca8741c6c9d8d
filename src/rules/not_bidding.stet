// Saying "Not bidding", and clearing it.
part of rules

pub fn check_not_bidding(before: State, after: State, edit tx: Tx) {
  said_fairly = tx.keeps_rule(
    "only a supplier who is asked says that they aren't bidding, for themselves and in time",
    after.not_bidding.all_changes(before.not_bidding, (key, _, next) => {
      if next is none { return true }
      next?.owner == key.1
        and is_asked_to_bid(after, key.0, key.1)
        and speaks_for_self_in_time(before.orders.get(key.0), key.1, tx)
    }),
  )
  proved require said_fairly

  cleared_fairly = tx.keeps_rule(
    "only that supplier clears it, and in time, unless they're being taken off",
    after.not_bidding.all_changes(before.not_bidding, (key, _, next) => {
      next is not none
        or speaks_for_self_in_time(before.orders.get(key.0), key.1, tx)
        or (before.asked.has(key) and not after.asked.has(key))
    }),
  )
  proved require cleared_fairly

  marks_true = tx.keeps_rule(
    "nobody who has bid, or has been taken off, is marked as not bidding",
    after.not_bidding.all_changes(before.not_bidding, (key, _, next) => {
      next is none or not after.bids.has(key)
    })
      and after.bids.all_changes(before.bids, (key, was, _) => {
        was is not none or not after.not_bidding.has(key)
      })
      and after.asked.all_changes(before.asked, (key, _, next) => {
        next is not none or not after.not_bidding.has(key)
      }),
  )
  proved require marks_true
}
