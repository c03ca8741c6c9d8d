// A supplier tells the purchasers that they won't bid on an order, so that nobody has to ring them.
import calls
import unicode
import server/backend { Tx, User }
import server/private_rows { Private }
import ./access
import ./bid { NotBidding }
import ./order { Order, Reason }
import ./state { State }

// An order for everyone takes this too, since a refusal would tell a supplier that it is one.
export mutation say(user: User, edit db: State, edit tx: Tx, number: Int, reason: Text) {
  check_is_open(access.order_to_bid_on(db, user, number), tx.now)
  if db.bids.has((number, user.id)) {
    fail calls.invalid(
      "You've already bid on this order, so you can't say that you aren't bidding."
    )
  }

  said = NotBidding { reason: reason_in(reason) }
  db.not_bidding.put((number, user.id), Private(user.id, said))
}

export mutation undo(user: User, edit db: State, edit tx: Tx, number: Int) {
  check_is_open(access.order_to_bid_on(db, user, number), tx.now)
  db.not_bidding.remove((number, user.id))
}

fn check_is_open(saved: Order, now: Moment) {
  if not saved.takes_bids(now) {
    fail calls.invalid("Bidding has ended, so it's too late to change your answer.")
  }
}

fn reason_in(typed: Str) -> Reason? {
  if unicode.trim(typed).is_empty() { return none }
  some(
    Reason.of(Text(typed))
      else fail calls.invalid("Keep the reason to 500 characters.", field: "reason")
  )
}
