// A supplier tells the purchasers that they won't bid on an order, so that nobody has to ring them.
import calls
import server/backend { Tx, User }
import server/private_rows { Private }
import ../share/pricing { Terms }
import ./access
import ./bid { Bid, NotBidding }
import ./brief
import ./notices
import ./order { Order, Reason }
import ./roles { Role }
import ./state { State }

// An order for everyone takes this too, since a refusal would tell a supplier that it is one.
export mutation say(user: User, edit db: State, edit tx: Tx, number: Int, reason: Text) {
  claim succeeds
    == (may_answer(old db, user, number, (old tx).now)
      and (old db).bids.row((number, user.id)) is none
      and (reason.is_blank() or reason.char_count() <= 500))
  claim if succeeds {
    brief.said_by(db, number, user.id) is some(saved)
      and if reason.is_blank() { saved.reason is none } else { saved.reason == reason }
  }

  claim changes_only_what_was_said(old db, db, number, user.id)
  claim never uses notices.tell

  check_is_open(access.order_as_supplier(db, user, number), tx.now)
  if db.bids.has((number, user.id)) {
    fail calls.invalid(
      "You've already bid on this order, so you can't say that you aren't bidding."
    )
  }

  said = NotBidding { reason: reason_in(reason) }
  db.not_bidding.put((number, user.id), Private(user.id, said))
}

export mutation undo(user: User, edit db: State, edit tx: Tx, number: Int) {
  claim succeeds == may_answer(old db, user, number, (old tx).now)
  claim if succeeds { db.not_bidding.row((number, user.id)) is none }
  claim changes_only_what_was_said(old db, db, number, user.id)
  claim never uses notices.tell

  check_is_open(access.order_as_supplier(db, user, number), tx.now)
  db.not_bidding.remove((number, user.id))
}

fn check_is_open(saved: Order, now: Moment) {
  if not saved.takes_bids(now) {
    fail calls.invalid("Bidding has ended, so it's too late to change your answer.")
  }
}

fn reason_in(typed: Str) -> Reason? {
  if typed.is_blank() { return none }
  some(
    Reason.of(Text(typed))
      else fail calls.invalid("Keep the reason to 500 characters.", field: "reason")
  )
}

// ## For the claims above

spec fn may_answer(db: State, user: User, number: Int, now: Moment) -> Bool {
  user.role == Role.supplier.rank()
    and brief.is_asked(db, number, user.id)
    and db.orders.row(number) is some(it)
    and it.status is :open
    and now < it.deadline
}

spec fn changes_only_what_was_said(before: State, after: State, number: Int, id: Str) -> Bool {
  identical(after, State { ..before, not_bidding: after.not_bidding })
    and after.not_bidding.differs_only_at(before.not_bidding, (number, id))
}

// `brief.may_bid` says exactly when a bid is taken, and `brief.place` what place it's given.
pub proof fn bidding_goes_on_as_before(
  before: State,
  after: State,
  user: User,
  number: Int,
  terms: Terms,
  now: Moment,
  own: Bid,
) {
  require identical(after, State { ..before, not_bidding: after.not_bidding })
  claim brief.may_bid(after, user, number, terms, now)
    == brief.may_bid(before, user, number, terms, now)
  claim brief.place(after, number, own) == brief.place(before, number, own)
}
