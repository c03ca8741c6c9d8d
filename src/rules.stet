// How each saved row may change. `State.rules` asks these about every row that a change touches.
// `was` is none for a row that's being added, and `next` is none for one that's being removed.
import server/private_rows { Private }
import server/saved_state { Tx }
import ./bid { Bid, Offer }
import ./order { Order }
import ./question { Question }
import ./roles { Role }
import ./state { State }

// ## Invitations

pub fn invitations_may_stand(db: State, tx: Tx) -> Bool {
  db.invited_by.all().to_list().all(((id, sender_id)) => invitation_may_stand(id, sender_id, tx))
}

fn invitation_may_stand(member_id: Str, sender_id: Str, tx: Tx) -> Bool {
  member = tx.members.get(member_id) else return true
  if not member.invited or member.role < Role.purchaser.rank() { return true }
  tx.members.get(sender_id) is some(sender)
    and sender.role >= Role.admin.rank()
    and not sender.disabled
}

// ## Orders

// This is the one change to an order that no purchaser makes.
pub fn only_closes(was: Order?, next: Order?) -> Bool {
  was is some(earlier) and next == Order { ..earlier, status: :closed }
}

pub fn keeps_posting(was: Order?, next: Order?) -> Bool {
  earlier = was else return true
  next is some(later) and later.posting == earlier.posting
}

pub fn deadline_is_fair(was: Order?, next: Order?, now: Moment) -> Bool {
  later = next else return true
  earlier = was else return now < later.deadline
  later.deadline == earlier.deadline
    or (earlier.takes_bids(now) and later.deadline > earlier.deadline)
}

pub fn step_is_in_order(was: Order?, next: Order?, now: Moment) -> Bool {
  later = next else return false
  earlier = was else return later.status is :open
  match (earlier.status, later.status) {
    (:awarded | :canceled, _) => later == earlier
    (:open, :closed) => now >= earlier.deadline
    (:open, :awarded) | (:closed, :open) => false
    else => true
  }
}

// ## Who is asked

pub fn is_asked(db: State, number: Int, supplier_id: Str) -> Bool {
  db.orders.get(number)?.is_for_everyone == true or db.asked.has((number, supplier_id))
}

pub fn may_be_asked(order: Order?, member_id: Str, tx: Tx) -> Bool {
  order is some(it)
    and not it.is_for_everyone
    and it.status is :open
    and tx.now < it.deadline
    and tx.members.get(member_id) is some(member)
    and member.role == Role.supplier.rank()
    and not member.disabled
}

pub fn may_be_taken_off(order: Order?, member_id: Str, tx: Tx) -> Bool {
  tx.members.get(member_id) is none
    or (order is some(it) and it.status is :open and tx.now < it.deadline)
}

// ## Bids

// main.stet has a claim that only `State.rules` gets here.
fn opened<T: Copy + Owned>(stored: Private<T>?) -> T? {
  row = try stored
  copy (try row.read(private_rows.read_as(row.owner)))
}

// Returns the bid if it's a first one or a revision, and none if only its standing has changed.
fn fresh_bid(was: Private<Bid>?, next: Private<Bid>?) -> Bid? {
  later = try opened(next)
  earlier = opened(was) else return later
  if later == (Bid { ..earlier, standing: later.standing }) { none } else { later }
}

// This also keeps a bid from being removed, which would let its supplier start again higher.
pub fn is_by_owner(supplier_id: Str, was: Private<Bid>?, next: Private<Bid>?, tx: Tx) -> Bool {
  later = next else return false
  if fresh_bid(was, next) is none { return was?.owner == later.owner }
  later.owner == supplier_id and supplier_id == tx.user_id and tx.role == Role.supplier.rank()
}

pub fn is_in_time_and_limits(
  order: Order?,
  was: Private<Bid>?,
  next: Private<Bid>?,
  now: Moment,
) -> Bool {
  bid = fresh_bid(was, next) else return true
  order is some(it)
    and it.status is :open
    and now < it.deadline
    and bid.terms.delivery_days <= it.posting.formula.max_delivery_days
    and bid.terms.credit_days <= it.posting.formula.max_credit_days
}

pub fn is_lower(order: Order?, was: Private<Bid>?, next: Private<Bid>?) -> Bool {
  later = fresh_bid(was, next) else return true
  earlier = opened(was) else return true
  formula = order?.posting.formula else return false
  formula.adjusted_cost(later.terms) < formula.adjusted_cost(earlier.terms)
}

// The record only grows, so its size gives a turn that's after every earlier bid's.
pub fn takes_next_turn(
  before: State,
  after: State,
  key: (Int, Text),
  was: Private<Bid>?,
  next: Private<Bid>?,
) -> Bool {
  bid = fresh_bid(was, next) else return true
  (number, supplier_id) = key
  bid.turn == before.offers.count_under(number) + 1
    and opened(after.offers.get((number, supplier_id, bid.turn)))
      == Offer { terms: bid.terms, at: bid.at }
}

// Otherwise a call could add to a rival's list of bids.
pub fn records_a_bid(
  before: State,
  after: State,
  key: (Int, Text, Int),
  next: Private<Offer>?,
) -> Bool {
  (number, supplier_id, turn) = key
  bid_key = (number, supplier_id)
  next?.owner == supplier_id
    and fresh_bid(before.bids.get(bid_key), after.bids.get(bid_key))?.turn == turn
}

// ## Not bidding

pub fn speaks_for_self(order: Order?, supplier_id: Str, tx: Tx) -> Bool {
  supplier_id == tx.user_id
    and tx.role == Role.supplier.rank()
    and order is some(it)
    and it.status is :open
    and tx.now < it.deadline
}

// ## Setting aside, and the award

pub fn standing_is_fair(
  order: Order?,
  was: Private<Bid>?,
  next: Private<Bid>?,
  is_purchaser: Bool,
) -> Bool {
  earlier = opened(was)?.standing else :running
  later = opened(next)?.standing else :running
  if fresh_bid(was, next) is not none { return earlier is :running and later is :running }
  is_purchaser and order?.status is some(:open | :closed)
}

// This compares the bids afresh, so that it doesn't share a mistake with ranking.stet.
pub fn win_is_earned(
  before: State,
  after: State,
  key: (Int, Text),
  was: Private<Bid>?,
  next: Private<Bid>?,
) -> Bool {
  if opened(next)?.standing != :won { return true }
  winner = opened(was) else return false
  order = after.orders.get(key.0) else return false
  formula = order.posting.formula
  cost = formula.adjusted_cost(winner.terms)
  order.status is :awarded
    and winner.standing is :running
    and before.bids.all().under(key.0).values().all(stored => {
      rival = opened(some(stored)) else return false
      rival_cost = formula.adjusted_cost(rival.terms)
      rival.standing is :set_aside(_)
        or cost < rival_cost
        or (cost == rival_cost and winner.turn <= rival.turn)
    })
}

// A bid that has won never changes again, so the winner can still be disabled later.
pub fn winner_is_enabled(supplier_id: Str, next: Private<Bid>?, tx: Tx) -> Bool {
  opened(next)?.standing != :won or tx.members.get(supplier_id)?.disabled != true
}

pub fn adds_one_winner(before: State, after: State, number: Int) -> Bool {
  after.bids.total_change(before.bids, wins) == 1
    and after.bids.all().under(number).values().any(stored => wins(stored) == 1)
}

fn wins(stored: Private<Bid>) -> Int {
  if stored.read(private_rows.read_as(stored.owner))?.standing is some(:won) { 1 } else { 0 }
}

// ## Questions

pub fn is_asked_fairly(order: Order?, supplier_id: Str, next: Private<Question>?, tx: Tx) -> Bool {
  next?.owner == supplier_id
    and supplier_id == tx.user_id
    and tx.role == Role.supplier.rank()
    and order is some(it)
    and it.status is :open
    and tx.now < it.deadline
}

pub fn only_settles(was: Private<Question>?, next: Private<Question>?) -> Bool {
  earlier = opened(was) else return false
  later = opened(next) else return false
  was?.owner == next?.owner and earlier.outcome is :waiting and later.text == earlier.text
}

// ## Trades

pub fn trades_fit(member_id: Str, count: Int, tx: Tx) -> Bool {
  tx.members.get(member_id)?.role == Role.supplier.rank() and count <= 10
}

// ## Room

// A supplier's record may have a thousand bids, and one for each ten minutes since the posting.
pub fn offers_fit(order: Order?, count: Int, now: Moment) -> Bool {
  count <= 1_000 or (order is some(it) and count - 1_000 <= (now - it.posted_at).ms() / 600_000)
}
