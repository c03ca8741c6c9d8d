// Who may see and do what. Queries and mutations get their rows from these functions, and don't
// test the user themselves.
import calls
import server/backend { Staff, User }
import server/private_rows { Private }
import ../share/limits { offers_shown, past_orders_shown }
import ../share/pricing { Formula }
import ./bid { Bid, NotBidding, Offer }
import ./brief
import ./order { Order, Status }
import ./question { Clarification, Question }
import ./ranking
import ./ranking { Entry }
import ./roles { Role }
import ./state { State }

pub fn is_supplier(user: User) -> Bool { user.role == Role.supplier.rank() }
pub fn is_purchaser(user: User) -> Bool { user.role >= Role.purchaser.rank() }

// ## Orders

fn check_is_approved(user: User) {
  if user.role < Role.supplier.rank() {
    fail calls.forbidden("You'll see the orders once a purchaser has approved your account.")
      .with_code("not_approved")
  }
}

// This is for someone who has been approved.
pub fn may_see(db: State, role: Int, id: Str, number: Int, saved: Order) -> Bool {
  role >= Role.purchaser.rank() or saved.is_for_everyone or db.asked.has((number, id))
}

pub fn orders(db: State, user: User, status: Status) -> List<(Int, Order)> {
  claim if succeeds {
    every number: Int {
      if db.orders.row(number)?.status == status and brief.may_read(db, user, number) {
        any row in result { row.0 == number and db.orders.row(number) == row.1 }
      }
    }
  }

  // It has no others, and they're in order of number.
  claim if succeeds {
    (every row in result {
      db.orders.row(row.0) == row.1 and row.1.status == status and brief.may_read(db, user, row.0)
    })
      and every i in 0..result.size {
        every j in 0..i { result[j].0 < result[i].0 }
      }
  }

  check_is_approved(user)
  found = db.orders.all_with_key(it => it.status, status.name).to_list()
  found.filter(((number, saved)) => may_see(db, user.role, user.id, number, saved))
}

pub fn past_orders(db: State, user: User) -> List<(Int, Order)> {
  check_is_approved(user)
  latest_decided(db, user)
}

fn latest_decided(db: State, user: User) -> List<(Int, Order)> {
  proved require user.role >= Role.supplier.rank()
  claim brief.is_latest_past(result, db, user)

  var found = List<(Int, Order)>()
  for row in db.orders.all().reversed() {
    invariant found.size <= past_orders_shown
    invariant every it in found {
      db.orders.row(it.0) == it.1 and brief.is_past(db, user, it.0)
    }

    invariant every i in 0..found.size {
      every j in 0..i { found[j].0 > found[i].0 }
    }

    invariant every number: Int {
      if _rest.rows_left().get(number) is not none {
        every it in found { number < it.0 }
      } else if brief.is_past(db, user, number) {
        any it in found { it.0 == number }
      }
    }

    if found.size == past_orders_shown { break }
    (number, saved) = (row.key(), row.value())
    if saved.status.is_final() and may_see(db, user.role, user.id, number, saved) {
      found.push((number, saved))
    }
  }

  found
}

// A supplier who isn't asked gets the same refusal as if there were no such order.
pub fn order(db: State, user: User, number: Int) -> Order {
  check_is_approved(user)
  if db.orders.get(number) is some(saved) and may_see(db, user.role, user.id, number, saved) {
    return saved
  }

  fail calls.not_found("There's no order with that number.")
}

// Any purchaser may manage any order, so that one can cover for another.
pub fn order_to_manage(db: State, staff: Staff, number: Int) -> Order {
  order(db, User.of_staff(staff), number)
}

// For what only a supplier does: bidding, asking a question, and saying or undoing "Not bidding".
pub fn order_as_supplier(db: State, user: User, number: Int) -> Order {
  saved = order(db, user, number)
  if not is_supplier(user) {
    fail calls.forbidden("Only suppliers can bid or ask questions.")
  }

  saved
}

// Returns the ids of an order's chosen suppliers, which only a purchaser may know.
pub fn asked(db: State, _: Staff, number: Int) -> List<Text> {
  db.asked.all().under(number).keys().map(((_, id)) => id)
}

// ## Bids

// Returns none if the row is a rival's.
pub fn visible<T>(user: User, stored: Private<T>) -> read T? {
  from stored

  claim (result is not none) == (stored.owner == user.id or user.role >= Role.purchaser.rank())

  if stored.owner != user.id and not is_purchaser(user) { return none }
  stored.read(private_rows.read_as(stored.owner))
}

pub fn latest_bid(db: State, user: User, number: Int, supplier_id: Str) -> Bid? {
  claim if supplier_id == user.id or user.role >= Role.purchaser.rank() {
    result == brief.bid_of(db, number, supplier_id)
  } else {
    result is none
  }

  stored = try db.bids.get((number, supplier_id))
  if stored.owner != supplier_id { panic("a bid is saved under its owner's id") }
  copy (try visible(user, stored))
}

// Returns the bids on an order that the user may see, with their suppliers' ids.
pub fn bids(db: State, user: User, number: Int) -> List<(Text, Bid)> {
  claim every stored in db.bids.all().under(number).values() {
    if visible(user, stored) is some(bid) { result.has((stored.owner, bid)) }
  }

  claim if user.role >= Role.purchaser.rank() {
    all_rows = db.bids.all().under(number).values()
    result.size == all_rows.size
      and every i in 0..result.size { brief.inside(all_rows[i]) == result[i].1 }
  }

  claim every row in result {
    any stored in db.bids.all().under(number).values() {
      stored.owner == row.0 and visible(user, stored) == row.1
    }
  }

  rows = db.bids.all().under(number).values()
  rows.filter_map(stored => (stored.owner, copy (try visible(user, stored))))
}

// Returns a supplier's latest offers with their turns, newest first.
pub fn offers(db: State, user: User, number: Int, supplier_id: Str) -> List<(Int, Offer)> {
  latest = db.offers.all().under((number, supplier_id)).reversed().limit(offers_shown).to_list()
  latest.filter_map(((key, stored)) => (key.2, copy (try visible(user, stored))))
}

// Leaves out their turns, which would say how often rivals have bid.
pub fn own_offers(db: State, user: User, number: Int) -> List<Offer> {
  latest = db.offers.all().under((number, user.id)).reversed().limit(offers_shown).values()
  latest.filter_map(stored => copy (try visible(user, stored)))
}

// This reads rivals' bids for a supplier, and lets out only their own place. They have none if they
// haven't bid, or their bid is set aside.
pub fn own_place(db: State, user: User, number: Int) -> Int? {
  claim if brief.bid_of(db, number, user.id) is some(own) {
    result == brief.place(db, number, own)
  } else {
    result is none
  }

  place_of(db, number, user.id)
}

// This doesn't ask who wants to know, so only the functions that main.stet lists can call it.
pub fn place_of(db: State, number: Int, supplier_id: Str) -> Int? {
  claim if brief.bid_of(db, number, supplier_id) is some(own) {
    result == brief.place(db, number, own)
  } else {
    result is none
  }

  formula = try db.orders.get(number)?.posting.formula
  stored = try db.bids.get((number, supplier_id))
  own = stored.read(private_rows.read_as(supplier_id))
    else panic("a bid is saved under its owner's id")
  entry = try own.entry(supplier_id, formula)
  rows = db.bids.all().under(number).values()
  proof entries_count(rows, formula, own, entry)
  ranking.place(entry, entries(rows, formula))
}

// This doesn't ask who wants to know, so only the functions that main.stet lists can call it.
pub fn whole_field(db: State, number: Int) -> List<Entry> {
  // It has an entry for each of the order's bids that isn't set aside, and no others.
  claim if db.orders.row(number) is some(saved) {
    every stored in db.bids.all().under(number).values() {
      if brief.inside(stored)?.standing is not some(:set_aside(_)) {
        any entry in result { brief.is_entry_of(entry, stored, saved.posting.formula) }
      }
    }
  }

  claim if db.orders.row(number) is some(saved) {
    every entry in result {
      any stored in db.bids.all().under(number).values() {
        brief.is_entry_of(entry, stored, saved.posting.formula)
      }
    }
  } else {
    result.is_empty()
  }

  formula = db.orders.get(number)?.posting.formula else return []
  entries(db.bids.all().under(number).values(), formula)
}

// This opens every row, so only the functions that main.stet lists can call it.
fn entries(rows: [Private<Bid>], formula: Formula) -> List<Entry> {
  rows.filter_map(stored => {
    (try stored.read(private_rows.read_as(stored.owner))).entry(stored.owner, formula)
  })
}

proof fn entries_count(rows: [Private<Bid>], formula: Formula, own: Bid, entry: Entry) {
  require entry.cost.units == brief.cents(formula, own.terms) and entry.turn == own.turn
  claim ranking.place(entry, entries(rows, formula))
    == 1 + rows.count(it => brief.inside(it) is some(rival) and brief.beats(formula, rival, own))
}

// ## Not bidding

// Returns none if the supplier hasn't said so, or is the user's rival.
pub fn not_bidding(db: State, user: User, number: Int, supplier_id: Str) -> NotBidding? {
  claim if supplier_id == user.id or user.role >= Role.purchaser.rank() {
    result == brief.said_by(db, number, supplier_id)
  } else {
    result is none
  }

  stored = try db.not_bidding.get((number, supplier_id))
  if stored.owner != supplier_id { panic("what a supplier says is saved under their id") }
  copy (try visible(user, stored))
}

// Returns the ids of those who have said so, which only a purchaser may know.
pub fn all_not_bidding(db: State, _: Staff, number: Int) -> List<Text> {
  db.not_bidding.all().under(number).keys().map(((_, id)) => id)
}

// ## Questions

pub type QuestionKey = (Int, Text, Int)

// Returns the questions on an order that the user may see. A supplier's walk doesn't pass over
// their rivals' rows, since they could time that.
pub fn questions(db: State, user: User, number: Int) -> List<(QuestionKey, Question)> {
  rows = if is_purchaser(user) {
    db.questions.all().under(number).to_list()
  } else {
    db.questions.all().under((number, user.id)).to_list()
  }

  rows.filter_map(((key, stored)) => (key, copy (try visible(user, stored))))
}

pub fn question_to_answer(db: State, staff: Staff, key: QuestionKey) -> Question {
  stored = db.questions.get(key) else fail calls.not_found()
  if stored.owner != key.1 { panic("a question is saved under its owner's id") }
  copy (visible(User.of_staff(staff), stored) else fail calls.not_found())
}

pub fn clarifications(db: State, user: User, number: Int) -> List<Clarification> {
  _ = order(db, user, number)
  db.clarifications.all().under(number).values()
}
