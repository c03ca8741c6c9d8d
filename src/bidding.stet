// A supplier's side of an order. All that it says about their rivals is the supplier's own place.
import calls
import server/backend { Tx, User }
import server/private_rows { Private }
import ../share/pricing { Terms }
import ./access
import ./bid { Bid, Offer }
import ./brief
import ./notices
import ./order { Order }
import ./ranking { Entry }
import ./recipients
import ./state { State }

pub type Position = no_bid | not_bidding(reason: Text?) | place(Int) | set_aside(Text) | won

pub data MyOffer { terms: Terms, at: Moment }

// `offers` has their latest ones, newest first.
pub data MyBidding { is_supplier: Bool, position: Position, offers: List<MyOffer> }

export query mine(user: User, db: State, number: Int) -> MyBidding {
  claim succeeds == brief.may_read(db, user, number)
  claim if succeeds { brief.is_position_of(result.position, db, number, user.id) }

  _ = access.order(db, user, number)
  MyBidding {
    is_supplier: access.is_supplier(user),
    position: position(db, user, number),
    offers: access.own_offers(db, user, number).map(it => MyOffer { terms: it.terms, at: it.at }),
  }
}

pub fn position(db: State, user: User, number: Int) -> Position {
  claim brief.is_position_of(result, db, number, user.id)

  own = access.latest_bid(db, user, number, user.id) else {
    said = access.not_bidding(db, user, number, user.id) else return :no_bid
    return :not_bidding(said.reason.map(it => Text(it)))
  }

  match own.standing {
    :running => :place(access.own_place(db, user, number) else panic("a running bid has a place"))
    :set_aside(reason) => :set_aside(reason)
    :won => :won
  }
}

// Makes a supplier's first bid, or revises their last.
export mutation offer(user: User, edit db: State, edit tx: Tx, number: Int, terms: Terms) {
  // The store's rules would all hold if every bid were refused, or saved on other terms.
  claim succeeds == brief.may_bid(old db, user, number, terms, (old tx).now)
  claim if succeeds {
    brief.bid_of(db, number, user.id) is some(saved)
      and saved.terms == terms
      and saved.at == tx.now
      and saved.standing is :running
      and db.bids.differs_only_at((old db).bids, (number, user.id))
  }

  claim if succeeds {
    db.not_bidding.row((number, user.id)) is none
      and db.not_bidding.differs_only_at((old db).not_bidding, (number, user.id))
  }

  claim never uses notices.tell except [recipients.tell_leader_if_passed]
  claim before recipients.tell_leader_if_passed(_, _, about, challenger) {
    about == number
      and challenger.supplier_id == user.id
      and (old db).orders.row(number) is some(it)
      and challenger.cost.units == brief.cents(it.posting.formula, terms)
      and challenger.turn > (old db).offers.count_under(number)
  }

  saved = access.order_as_supplier(db, user, number)
  check_offer(saved, access.latest_bid(db, user, number, user.id), terms, tx.now)
  check_pace(db.offers.count_under((number, user.id)), tx.now - saved.posted_at)
  turn = db.offers.count_under(number) + 1
  cost = saved.posting.formula.adjusted_cost(terms)
  recipients.tell_leader_if_passed(db, edit tx, number, Entry { supplier_id: user.id, cost, turn })
  db.bids.put((number, user.id), Private(user.id, Bid { terms, at: tx.now, turn }))
  db.offers.insert((number, user.id, turn), Private(user.id, Offer { terms, at: tx.now }))
  db.not_bidding.remove((number, user.id))
}

// This isn't given anyone else's bid, so a refusal can't give one away.
fn check_offer(saved: Order, last: Bid?, terms: Terms, now: Moment) {
  claim succeeds
    == (saved.status is :open
      and now < saved.deadline
      and (last is none or last?.standing == :running)
      and saved.posting.formula.refusal(last?.terms, terms) is none)

  if saved.status is :canceled { fail calls.invalid("This order has been canceled.") }
  if not saved.takes_bids(now) {
    fail calls.invalid("The deadline has passed, so this bid wasn't taken.")
  }

  if last is some(earlier) and earlier.standing != :running {
    fail calls.invalid("The purchaser has set your bid aside, so it can't be revised.")
  }

  formula = saved.posting.formula
  if formula.refusal(last?.terms, terms) is some(refusal) {
    fail calls.invalid(formula.explain(refusal))
  }
}

const unpaced_bids = 1_000

// Every bid is kept for good, so a script could otherwise fill the server and shut its rivals out.
// The allowance grows with the order's age, so that nobody is stopped from improving for good.
fn check_pace(bids_made: Int, age: Duration) {
  if bids_made >= unpaced_bids and bids_made - unpaced_bids >= age.ms() / 10m.ms() {
    fail calls.invalid(
      "You've bid on this order so often that you can now revise only once every ten minutes."
    )
  }
}
