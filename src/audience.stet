// Which suppliers are asked to bid on an order.
import calls
import server/backend { Staff, Tx, User }
import ./access
import ./account
import ./brief
import ./notices
import ./order { Asking, Order }
import ./roles { Role }
import ./state { State }

// The chosen suppliers go by their ids.
pub type Audience = everyone | chosen(List<Text>)

// A bid that's set aside still counts.
pub type Response = no_bid | not_bidding(reason: Text?) | has_bid

pub data Asked { id: Text, name: Text, response: Response }

// An order for everyone lists only those who have said that they aren't bidding.
pub type Roster = everyone(List<Asked>) | chosen(List<Asked>)

export query of(staff: Staff, db: State, number: Int) -> Roster {
  claim if succeeds {
    (result is :everyone(_)) == (db.orders.row(number)?.is_for_everyone == true)
  }

  claim if succeeds and result is :chosen(listed) {
    every id: Text {
      (any it in listed { it.id == id }) == (db.asked.row((number, id)) is not none)
    }
  }

  claim if succeeds and result is :everyone(listed) {
    every id: Text {
      (any it in listed { it.id == id }) == (db.not_bidding.row((number, id)) is not none)
    }
  }

  claim if succeeds and result is :everyone(listed) | :chosen(listed) {
    every it in listed {
      (it.response is :has_bid) == (db.bids.row((number, it.id)) is not none)
    }
  }

  claim if succeeds
      and staff.role >= Role.purchaser.rank()
      and result is :everyone(listed) | :chosen(listed) {
    every it in listed {
      it.response is :has_bid or shows_what_was_said(it, db, number)
    }
  }

  if access.order_to_manage(db, staff, number).is_for_everyone {
    return :everyone(
      access.all_not_bidding(db, staff, number).map(id => listing(db, staff, number, id))
    )
  }

  :chosen(access.asked(db, staff, number).map(id => listing(db, staff, number, id)))
}

fn listing(db: State, staff: Staff, number: Int, id: Str) -> Asked {
  response: Response = if db.bids.has((number, id)) {
    :has_bid
  } else if access.not_bidding(db, User.of_staff(staff), number, id) is some(said) {
    :not_bidding(said.reason.map(it => Text(it)))
  } else {
    :no_bid
  }

  Asked { id, name: account.name_of(db, id), response }
}

// Adding and taking off name only who changes, so that two purchasers can't undo each other's work.
export mutation add(staff: Staff, edit db: State, edit tx: Tx, number: Int, ids: List<Text>) {
  claim brief.keeps_names_and_answers(old db, db) and identical(db.orders, (old db).orders)
  claim if staff.role >= Role.purchaser.rank() {
    succeeds
      == (is_changeable(old db, number, (old tx).now)
        and brief.may_add(old db, (old tx).members, number, ids))
  }

  claim if succeeds { brief.adds_just(old db, db, number, ids) }

  check_can_change(access.order_to_manage(db, staff, number), tx.now)
  ask_to_bid(edit db, edit tx, number, ids)
}

export mutation take_off(staff: Staff, edit db: State, edit tx: Tx, number: Int, id: Text) {
  claim brief.keeps_names_and_answers(old db, db) and identical(db.orders, (old db).orders)
  claim if staff.role >= Role.purchaser.rank() {
    succeeds
      == (is_changeable(old db, number, (old tx).now)
        and (old db).bids.row((number, id)) is none
        and (old db).questions.count_under((number, id)) == 0)
  }

  claim if succeeds {
    not brief.is_asked(db, number, id) and db.asked.differs_only_at((old db).asked, (number, id))
  }

  check_can_change(access.order_to_manage(db, staff, number), tx.now)
  remove(edit db, number, id)
}

fn check_can_change(saved: Order, now: Moment) {
  if saved.is_for_everyone {
    fail calls.invalid("This order is open to every supplier, and stays that way.")
  }

  if not saved.takes_bids(now) {
    fail calls.invalid("Bidding has ended, so its suppliers can't be changed.")
  }
}

// For an invitation that's withdrawn, so it includes the orders that have closed.
pub fn take_off_every_order(edit db: State, tx: Tx, id: Str) {
  if tx.members.get(id) is not none { panic("their account has been removed") }
  for (number, _) in db.asked.all_with_key(it => it.supplier, id).keys() {
    remove(edit db, number, id)
  }
}

fn remove(edit db: State, number: Int, id: Str) {
  name = account.name_of(db, id)
  if db.bids.has((number, id)) {
    fail calls.invalid("{name} has bid on this order, so they can't be taken off.")
  }

  if db.questions.count_under((number, id)) > 0 {
    fail calls.invalid("{name} has asked a question about this order, so they can't be taken off.")
  }

  if not db.asked.has((number, id)) { return }
  db.asked.remove((number, id))
  db.not_bidding.remove((number, id))
}

// Refuses the whole request if anyone who would be added can't be asked.
pub fn ask_to_bid(edit db: State, edit tx: Tx, number: Int, ids: [Text]) {
  if ids.is_empty() { fail calls.invalid("Tick at least one supplier.") }
  refused = ids.filter(id => not db.asked.has((number, id)) and not can_be_asked(tx, id))
  if not refused.is_empty() {
    reasons = Set.of(refused.map(id => why_not(db, tx, id))).into_list()
    fail calls.invalid("Only enabled suppliers can be asked. {reasons.join(" ")}")
  }

  for id in ids {
    if db.asked.has((number, id)) { continue }
    asking = Asking { id: tx.new_id() }
    db.asked.insert((number, id), asking)
    notices.tell(edit tx, id, :posted, number, asking_id: asking.id)
  }
}

fn can_be_asked(tx: Tx, id: Str) -> Bool {
  tx.members.get(id) is some(member) and member.role == Role.supplier.rank() and not member.disabled
}

// Names may repeat, so this gives the address too.
fn why_not(db: State, tx: Tx, id: Str) -> Text {
  member = tx.members.get(id) else return "Someone whom you chose no longer has an account."
  who: Text = "{account.name_of(db, id)} ({member.name})"
  if member.disabled { return "{who} is disabled." }
  if member.role == Role.waiting.rank() { return "{who} is waiting for approval." }
  "{who} isn't a supplier."
}

// ## For the claims above

spec fn shows_what_was_said(shown: Asked, db: State, number: Int) -> Bool {
  said = brief.said_by(db, number, shown.id) else return shown.response is :no_bid
  shown.response is :not_bidding(reason) and reason == said.reason
}

spec fn is_changeable(db: State, number: Int, now: Moment) -> Bool {
  db.orders.row(number) is some(it)
    and not it.is_for_everyone
    and it.status is :open
    and now < it.deadline
}
