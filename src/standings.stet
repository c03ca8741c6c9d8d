// The purchasers' side of an order: who has bid what, and the award.
import calls { Seen }
import server/backend { Staff, Tx, User }
import server/private_rows { Private }
import ../share/pricing { Formula, Terms, Usd }
import ./access
import ./account
import ./bid { Bid, Standing }
import ./notices
import ./order { Decision, Order, Reason }
import ./orders
import ./ranking
import ./ranking { Entry }
import ./state { State }

// The bid that a purchaser was looking at when they pressed a button.
pub data Choice { number: Int, supplier_id: Text, turn: Int }

pub data Step { turn: Int, at: Moment, terms: Terms, cost: Usd }

// `place` is none if the bid is set aside. `steps` are their latest bids, newest first.
pub data Bidder {
  choice: Choice,
  name: Text,
  place: Int?,
  set_aside_for: Text?,
  is_winner: Bool,
  terms: Terms,
  cost: Usd,
  steps: List<Step>,
}

pub data Decided { by: Text, at: Moment }

// `bidders` are in order of place, with those who are set aside last.
pub data Standings { bidders: List<Bidder>, decided: Decided? }

export query of(staff: Staff, db: State, number: Int) -> Standings {
  saved = access.order_to_manage(db, staff, number)
  Standings {
    bidders: bidders(db, User.of_staff(staff), number, saved.posting.formula),
    decided: saved.decision.map(it => Decided { by: account.name_of(db, it.by), at: it.at }),
  }
}

fn bidders(db: State, user: User, number: Int, formula: Formula) -> List<Bidder> {
  bids = access.bids(db, user, number)
  field = bid.field(bids, formula)
  var found = bids.map(((id, latest)) => Bidder {
    choice: Choice { number, supplier_id: id, turn: latest.turn },
    name: account.name_of(db, id),
    place: latest.entry(id, formula).map(entry => ranking.place(entry, field)),
    set_aside_for: if latest.standing is :set_aside(reason) { Text(reason) } else { none },
    is_winner: latest.standing is :won,
    terms: latest.terms,
    cost: formula.adjusted_cost(latest.terms),
    steps: access.offers(db, user, number, id).map(((turn, it)) => {
      Step { turn, at: it.at, terms: it.terms, cost: formula.adjusted_cost(it.terms) }
    }),
  })

  found.sort_by(it => (it.place is none, it.place else 0, it.choice.turn))
  found
}

export mutation award(staff: Staff, edit db: State, edit tx: Tx, seen: Seen<Choice>) {
  Choice { number, supplier_id, .. } = seen.value
  saved = undecided_order(db, staff, number)
  if saved.status is :open {
    fail calls.invalid("An order can't be awarded until its deadline has passed.")
  }

  chosen = unchanged_bid(db, staff, seen)
  formula = saved.posting.formula
  field = bid.field(access.bids(db, User.of_staff(staff), number), formula)
  place = chosen.entry(supplier_id, formula).map(entry => ranking.place(entry, field))
  if chosen.standing is not :running or place != 1 {
    fail calls.invalid("That supplier isn't in first place. Look at the standings again.")
  }

  set_standing(edit db, seen.value, chosen, :won)
  decision = Decision { by: tx.user_id, at: tx.now }
  db.orders.put(number, Order { ..saved, status: :awarded, decision })
  notices.tell(edit tx, supplier_id, :won, number)
  notices.tell_bidders(db, edit tx, :lost, number, except: supplier_id)
}

// Takes a bid out of the ranking, which moves up everyone behind it.
export mutation set_aside(
  staff: Staff,
  edit db: State,
  edit tx: Tx,
  seen: Seen<Choice>,
  reason: Reason,
) {
  Choice { number, supplier_id, .. } = seen.value
  _ = undecided_order(db, staff, number)
  set_standing(edit db, seen.value, unchanged_bid(db, staff, seen), :set_aside(reason))
  notices.tell(edit tx, supplier_id, :set_aside, number)
}

// The bid keeps its turn, so it goes back to the place that it would have had.
export mutation put_back(staff: Staff, edit db: State, edit tx: Tx, seen: Seen<Choice>) {
  Choice { number, supplier_id, turn } = seen.value
  formula = undecided_order(db, staff, number).posting.formula
  chosen = unchanged_bid(db, staff, seen)
  if chosen.standing is :running { return }
  cost = formula.adjusted_cost(chosen.terms)
  notices.tell_leader_if_passed(db, edit tx, number, Entry { supplier_id, cost, turn })
  set_standing(edit db, seen.value, chosen, :running)
  notices.tell(edit tx, supplier_id, :put_back, number)
}

fn undecided_order(db: State, staff: Staff, number: Int) -> Order {
  saved = access.order_to_manage(db, staff, number)
  orders.check_is_undecided(saved)
  saved
}

fn unchanged_bid(db: State, staff: Staff, seen: Seen<Choice>) -> Bid {
  Choice { number, supplier_id, .. } = seen.value
  saved = access.latest_bid(db, User.of_staff(staff), number, supplier_id)
    else fail calls.not_found("That supplier hasn't bid on this order.")
  seen.check_unchanged(
    Choice { number, supplier_id, turn: saved.turn },
    message: "They've revised that bid since you saw it. Look at it again.",
  )

  saved
}

fn set_standing(edit db: State, choice: Choice, saved: Bid, standing: Standing) {
  db.bids.put((choice.number, choice.supplier_id), Private(choice.supplier_id, Bid {
    ..saved,
    standing,
  }))
}
