// Setting a bid aside, and the award.
part of rules

pub fn check_awards(before: State, after: State, edit tx: Tx) {
  standings_by_purchasers = tx.keeps_rule(
    "only a purchaser sets a bid aside or puts it back, and only until the order is decided",
    after.bids.all_changes(before.bids, (key, was, next) => {
      earlier = opened(was)?.standing else :running
      later = opened(next)?.standing else :running
      if fresh_bid(was, next) is not none { return earlier is :running and later is :running }
      is_by_purchaser(tx) and before.orders.get(key.0)?.status is some(:open | :closed)
    }),
  )
  proved require standings_by_purchasers

  // This compares the bids afresh, so that it doesn't share a mistake with ranking.stet.
  first_place_wins = tx.keeps_rule(
    "a bid wins only as its order is awarded, and only from first place",
    after.bids.all_changes(before.bids, (key, was, next) => {
      if opened(next)?.standing != :won { return true }
      winner = opened(was) else return false
      order = after.orders.get(key.0) else return false
      formula = order.posting.formula
      cost = formula.adjusted_cost(winner.terms)
      order.status is :awarded
        and winner.standing is :running
        and before.bids.all().under(key.0).values().all(stored => {
          rival = opened(some(stored)) else return false
          rival_cost = formula.adjusted_cost(rival.terms)
          rival.standing is :set_aside(_)
            or cost < rival_cost
            or (cost == rival_cost and winner.turn <= rival.turn)
        })
    }),
  )
  proved require first_place_wins

  // A bid that has won never changes again, so the winner can still be disabled later.
  winners_enabled = tx.keeps_rule(
    "an order is never awarded to a supplier who is disabled",
    after.bids.all_changes(before.bids, (key, _, next) => {
      opened(next)?.standing != :won or tx.members.get(key.1)?.disabled != true
    }),
  )
  proved require winners_enabled

  awards_have_winners = tx.keeps_rule(
    "an order that's awarded has one winner",
    after.orders.all_changes(before.orders, (number, _, next) => {
      if next?.status != :awarded { return true }
      after.bids.total_change(before.bids, wins) == 1
        and after.bids.all().under(number).values().any(stored => wins(stored) == 1)
    }),
  )
  proved require awards_have_winners
}

fn wins(stored: Private<Bid>) -> Int {
  if stored.read(private_rows.read_as(stored.owner))?.standing is some(:won) { 1 } else { 0 }
}
