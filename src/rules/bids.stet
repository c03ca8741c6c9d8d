// Bids, and the record of them.
part of rules

pub fn check_bids(before: State, after: State, edit tx: Tx) {
  // This also keeps a bid from being removed, which would let its supplier start again higher.
  own_bids = tx.keeps_rule(
    "only a supplier can bid, and only in their own name",
    after.bids.all_changes(before.bids, (key, was, next) => {
      later = next else return false
      if fresh_bid(was, next) is none { return was?.owner == later.owner }
      later.owner == key.1 and is_by_supplier(key.1, tx)
    }),
  )
  proved require own_bids

  bids_in_time = tx.keeps_rule(
    "a bid is made before the deadline, and within the order's limits",
    after.bids.all_changes(before.bids, (key, was, next) => {
      bid = fresh_bid(was, next) else return true
      order = before.orders.get(key.0)
      bidding_is_open(order, tx.now)
        and order is some(it)
        and bid.terms.delivery_days <= it.posting.formula.max_delivery_days
        and bid.terms.credit_days <= it.posting.formula.max_credit_days
    }),
  )
  proved require bids_in_time

  revisions_lower = tx.keeps_rule(
    "a revised bid has a strictly lower adjusted cost",
    after.bids.all_changes(before.bids, (key, was, next) => {
      later = fresh_bid(was, next) else return true
      earlier = opened(was) else return true
      formula = before.orders.get(key.0)?.posting.formula else return false
      formula.adjusted_cost(later.terms) < formula.adjusted_cost(earlier.terms)
    }),
  )
  proved require revisions_lower

  // The record only grows, so its size gives a turn that's after every earlier bid's.
  turns_taken = tx.keeps_rule(
    "each bid takes the next turn, and goes on the record",
    after.bids.all_changes(before.bids, (key, was, next) => {
      bid = fresh_bid(was, next) else return true
      (number, supplier_id) = key
      bid.turn == before.offers.count_under(number) + 1
        and opened(after.offers.get((number, supplier_id, bid.turn)))
          == Offer { terms: bid.terms, at: bid.at }
    }),
  )
  proved require turns_taken

  record_fixed = tx.keeps_rule(
    "the record of bids is never rewritten",
    after.offers.all_old_rows(before.offers, _ => false),
  )
  proved require record_fixed

  // Otherwise a call could add to a rival's list of bids.
  record_true = tx.keeps_rule(
    "only a bid that's being made goes on the record",
    after.offers.all_changes(before.offers, (key, _, next) => {
      (number, supplier_id, turn) = key
      bid_key = (number, supplier_id)
      next?.owner == supplier_id
        and fresh_bid(before.bids.get(bid_key), after.bids.get(bid_key))?.turn == turn
    }),
  )
  proved require record_true
}
