// The rules that every change has to pass. Each topic has a file in rules/, where each rule is
// spelled out under its name, and this file has the terms that several topics use. Nothing here
// calls the code that decides whether to accept a call, or one slip would change both.
//
// Nothing is saved if a rule is broken. Each `proved require` also has `stet prove` show that no
// mutation or job can break that rule.
//
// `all_changes` tests each row that a change touches. `was` is none for a row that's being added,
// and `next` is none for one that's being removed.
import server/private_rows { Private }
import server/saved_state { Tx }
import ./bid { Bid, Offer }
import ./order { Order }
import ./roles { Role }
import ./state { State }

part rules/accounts, rules/orders, rules/audience, rules/bids, rules/not_bidding, rules/awards
part rules/questions, rules/trades, rules/room

fn is_by_purchaser(tx: Tx) -> Bool { tx.role >= Role.purchaser.rank() }

fn is_by_supplier(supplier_id: Str, tx: Tx) -> Bool {
  supplier_id == tx.user_id and tx.role == Role.supplier.rank()
}

fn bidding_is_open(order: Order?, now: Moment) -> Bool {
  order is some(it) and it.status is :open and now < it.deadline
}

fn speaks_for_self_in_time(order: Order?, supplier_id: Str, tx: Tx) -> Bool {
  is_by_supplier(supplier_id, tx) and bidding_is_open(order, tx.now)
}

fn is_asked_to_bid(db: State, number: Int, supplier_id: Str) -> Bool {
  db.orders.get(number)?.is_for_everyone == true or db.asked.has((number, supplier_id))
}

// main.stet has a claim that only `State.rules` gets here.
fn opened<T: Copy + Owned>(stored: Private<T>?) -> T? {
  row = try stored
  copy (try row.read(private_rows.read_as(row.owner)))
}

// Returns the bid if it's a first one or a revision, and none if only its standing has changed.
fn fresh_bid(was: Private<Bid>?, next: Private<Bid>?) -> Bid? {
  later = try opened(next)
  earlier = opened(was) else return later
  if later == (Bid { ..earlier, standing: later.standing }) { none } else { later }
}
