// The brief's rules in its own words, for claims to compare the code with. None of this is built,
// and it mustn't call the code that it judges, or one slip would change both.
import server/backend { User }
import server/members { Members }
import server/private_rows { Private }
import ../share/pricing { Formula, Terms }
import ./bid { Bid, NotBidding }
import ./bidding { Position }
import ./order { Order }
import ./ranking { Entry }
import ./roles { Role }
import ./state { State }

pub spec fn inside<T: Copy + Owned>(stored: Private<T>) -> T? {
  stored.read(private_rows.read_as(stored.owner))
}

pub spec fn bid_of(db: State, number: Int, supplier_id: Str) -> Bid? {
  inside(try db.bids.row((number, supplier_id)))
}

pub spec fn said_by(db: State, number: Int, supplier_id: Str) -> NotBidding? {
  inside(try db.not_bidding.row((number, supplier_id)))
}

pub spec fn is_asked(db: State, number: Int, supplier_id: Str) -> Bool {
  db.orders.row(number) is some(it)
    and (it.is_for_everyone or db.asked.row((number, supplier_id)) is not none)
}

// They're one of the order's chosen suppliers, or it's for everyone and they're a supplier.
pub spec fn hears_of(db: State, everyone: Members, number: Int, id: Str) -> Bool {
  if db.orders.row(number)?.is_for_everyone != true {
    return db.asked.row((number, id)) is not none
  }

  any it in everyone.list().items { it.id == id and it.role == Role.supplier.rank() }
}

pub spec fn hears_of_canceling(
  db: State,
  everyone: Members,
  number: Int,
  id: Str,
  now: Moment,
) -> Bool {
  if db.orders.row(number) is some(it) and it.status is :open and now < it.deadline {
    hears_of(db, everyone, number, id)
  } else {
    db.bids.row((number, id)) is not none
  }
}

pub spec fn may_read(db: State, user: User, number: Int) -> Bool {
  if user.role >= Role.purchaser.rank() { return db.orders.row(number) is not none }
  user.role == Role.supplier.rank() and is_asked(db, number, user.id)
}

pub spec fn is_past(db: State, user: User, number: Int) -> Bool {
  may_read(db, user, number) and db.orders.row(number)?.status is some(:awarded | :canceled)
}

// They're the latest thousand past orders that the user may read, newest first.
pub spec fn is_latest_past(rows: [(Int, Order)], db: State, user: User) -> Bool {
  rows.size <= 1_000
    and (every row in rows { db.orders.row(row.0) == row.1 and is_past(db, user, row.0) })
    and (every i in 0..rows.size {
      every j in 0..i { rows[j].0 > rows[i].0 }
    })
    and every number: Int {
      if is_past(db, user, number) {
        (any row in rows { row.0 == number }) or (rows.size == 1_000 and number < rows[999].0)
      }
    }
}

pub spec fn cents(formula: Formula, terms: Terms) -> Int {
  terms.price.units
    + formula.waiting_rate.units * terms.delivery_days
    - formula.credit_rate.units * terms.credit_days
}

// A bid that's set aside beats nobody.
pub spec fn beats(formula: Formula, rival: Bid, own: Bid) -> Bool {
  (theirs, ours) = (cents(formula, rival.terms), cents(formula, own.terms))
  rival.standing is not :set_aside(_)
    and (theirs < ours or (theirs == ours and rival.turn < own.turn))
}

pub spec fn is_entry_of(entry: Entry, stored: Private<Bid>, formula: Formula) -> Bool {
  inside(stored) is some(own)
    and own.standing is not :set_aside(_)
    and entry.supplier_id == stored.owner
    and entry.cost.units == cents(formula, own.terms)
    and entry.turn == own.turn
}

// A bid's place is one more than the number of bids on that order that beat it.
pub spec fn place(db: State, number: Int, own: Bid) -> Int? {
  if own.standing is :set_aside(_) { return none }
  formula = try db.orders.row(number)?.posting.formula
  bids = db.bids.all().under(number).values()
  1 + bids.count(stored => inside(stored) is some(rival) and beats(formula, rival, own))
}

pub spec fn is_position_of(told: Position, db: State, number: Int, supplier_id: Str) -> Bool {
  own = bid_of(db, number, supplier_id) else {
    said = said_by(db, number, supplier_id) else return told is :no_bid
    return told is :not_bidding(reason) and reason == said.reason
  }

  match own.standing {
    :running => told is :place(told_place) and place(db, number, own) == told_place
    :set_aside(reason) => told is :set_aside(told_reason) and told_reason == reason
    :won => told is :won
  }
}

pub spec fn may_bid(db: State, user: User, number: Int, terms: Terms, now: Moment) -> Bool {
  order = db.orders.row(number) else return false
  formula = order.posting.formula
  bids_made = db.offers.count_under((number, user.id))
  user.role == Role.supplier.rank()
    and is_asked(db, number, user.id)
    and order.status is :open
    and now < order.deadline
    and terms.delivery_days <= formula.max_delivery_days
    and terms.credit_days <= formula.max_credit_days
    and bids_made < 1_000 + max(0, (now - order.posted_at).ms() / 600_000)
    and if bid_of(db, number, user.id) is some(last) {
      last.standing is :running and cents(formula, terms) < cents(formula, last.terms)
    }
}

pub spec fn may_add(db: State, everyone: Members, number: Int, ids: [Text]) -> Bool {
  not ids.is_empty() and every id in ids {
    db.asked.row((number, id)) is not none
      or (everyone.get(id) is some(it) and it.role == Role.supplier.rank() and not it.disabled)
  }
}

// Those suppliers are now asked to bid on that order, and there's no other change to who is asked.
pub spec fn adds_just(before: State, after: State, number: Int, ids: [Text]) -> Bool {
  every key: (Int, Text) {
    if before.asked.row(key) is some(was) {
      after.asked.row(key) == was
    } else {
      (after.asked.row(key) is not none) == (key.0 == number and ids.has(key.1))
    }
  }
}

// Apart from the orders and who is asked, these are the tables that every supplier reads from. A
// purchaser's call can see the bids, and mustn't copy any part of one there.
pub spec fn keeps_names_and_answers(before: State, after: State) -> Bool {
  identical(after.names, before.names) and identical(after.clarifications, before.clarifications)
}
