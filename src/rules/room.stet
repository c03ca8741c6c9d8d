// How much a supplier can have the server keep.
part of rules

// A supplier may have twenty questions on an order, a thousand bids, and one more bid for each ten
// minutes since it was posted. None of these is ever freed. They can add no other rows, but for one
// on each order that has their bid or says that they aren't bidding.
pub fn check_room(before: State, after: State, edit tx: Tx) {
  room_is_left = tx.keeps_rule(
    "a supplier takes only so much room on an order",
    after.offers.all_changes(before.offers, (key, _, _) => {
      count = after.offers.count_under((key.0, key.1))
      if count <= 1_000 { return true }
      order = before.orders.get(key.0) else return false
      count - 1_000 <= (tx.now - order.posted_at).ms() / 600_000
    })
      and after.questions.all_changes(before.questions, (key, was, _) => {
        was is not none or after.questions.count_under((key.0, key.1)) <= 20
      }),
  )
  proved require room_is_left
}
