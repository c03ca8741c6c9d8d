// An order's terms, its deadline and its status.
part of rules

pub fn check_orders(before: State, after: State, edit tx: Tx) {
  // Closing is the one change to an order that no purchaser makes.
  by_purchasers = tx.keeps_rule(
    "only a purchaser can post or change an order",
    is_by_purchaser(tx) or after.orders.all_changes(before.orders, (_, was, next) => {
      was is some(earlier) and next == Order { ..earlier, status: :closed }
    }),
  )
  proved require by_purchasers

  postings_fixed = tx.keeps_rule(
    "an order's materials, rates and limits never change",
    after.orders.all_changes(before.orders, (_, was, next) => {
      earlier = was else return true
      next is some(later) and later.posting == earlier.posting
    }),
  )
  proved require postings_fixed

  // Suppliers are shown this person's name, so it mustn't be a rival's.
  posters_named = tx.keeps_rule(
    "an order names the purchaser who posted it",
    after.orders.all_changes(before.orders, (_, was, next) => {
      next?.posted_by == (was?.posted_by else tx.user_id)
    }),
  )
  proved require posters_named

  deadlines_fair = tx.keeps_rule(
    "a deadline only moves later, and only before it has passed",
    after.orders.all_changes(before.orders, (_, was, next) => {
      later = next else return true
      earlier = was else return tx.now < later.deadline
      later.deadline == earlier.deadline
        or (bidding_is_open(was, tx.now) and later.deadline > earlier.deadline)
    }),
  )
  proved require deadlines_fair

  steps_in_order = tx.keeps_rule(
    "an order closes at its deadline, is awarded only after that, and is decided once",
    after.orders.all_changes(before.orders, (_, was, next) => {
      later = next else return false
      earlier = was else return later.status is :open
      match (earlier.status, later.status) {
        (:awarded | :canceled, _) => later == earlier
        (:open, :closed) => tx.now >= earlier.deadline
        (:open, :awarded) | (:closed, :open) => false
        else => true
      }
    }),
  )
  proved require steps_in_order
}
