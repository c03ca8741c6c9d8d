// The purchasers' side of an order: who has bid what, and the award.
import calls { Seen }
import server/backend { Staff, Tx, User }
import server/private_rows { Private }
import ../share/pricing { Formula, Terms, Usd }
import ./access
import ./account
import ./bid { Bid, Standing }
import ./brief
import ./notices
import ./order { Decision, Order, Reason }
import ./orders
import ./ranking
import ./ranking { Entry }
import ./recipients
import ./roles { Role }
import ./state { State }

// The bid that a purchaser was looking at when they pressed a button.
pub data Choice { number: Int, supplier_id: Text, turn: Int, standing: Standing }

pub data Step { turn: Int, at: Moment, terms: Terms, cost: Usd }

// `place` is none if the bid is set aside. `steps` are their latest bids, newest first.
pub data Bidder {
  choice: Choice,
  name: Text,
  place: Int?,
  terms: Terms,
  cost: Usd,
  steps: List<Step>,
}

pub data Decided { by: Text, at: Moment }

// `bidders` are in order of place, with those who are set aside last.
pub data Standings { bidders: List<Bidder>, decided: Decided? }

export query of(staff: Staff, db: State, number: Int) -> Standings {
  claim if succeeds and staff.role >= Role.purchaser.rank() {
    result.bidders.size == db.bids.all().under(number).values().size
      and every it in result.bidders { shows_a_bid(it, db, number) }
  }

  claim if succeeds { is_in_order_of_place(result.bidders) }

  saved = access.order_to_manage(db, staff, number)
  Standings {
    bidders: bidders(db, User.of_staff(staff), number, saved.posting.formula),
    decided: saved.decision.map(it => Decided { by: account.name_of(db, it.by), at: it.at }),
  }
}

fn bidders(db: State, user: User, number: Int, formula: Formula) -> List<Bidder> {
  claim if user.role >= Role.purchaser.rank()
      and db.orders.row(number)?.posting.formula == formula {
    result.size == db.bids.all().under(number).values().size
      and every it in result { shows_a_bid(it, db, number) }
  }

  claim is_in_order_of_place(result)

  bids = access.bids(db, user, number)
  field = bid.field(bids, formula)
  spec stored = db.bids.all().under(number).values()
  prove every row in bids {
    if user.role >= Role.purchaser.rank() and row.1.entry(row.0, formula) is some(entry) {
      ranking.place(entry, field)
        == 1 + stored.count(
          it => brief.inside(it) is some(rival) and brief.beats(formula, rival, row.1)
        )
    }
  } by {
    if user.role >= Role.purchaser.rank() and row.1.entry(row.0, formula) is some(entry) {
      counts_agree(stored, bids, formula, row.1)
      field_counts(bids, formula, row.1, entry)
    }
  }

  var found = bids.map(((id, latest)) => Bidder {
    choice: Choice { number, supplier_id: id, turn: latest.turn, standing: latest.standing },
    name: account.name_of(db, id),
    place: latest.entry(id, formula).map(entry => ranking.place(entry, field)),
    terms: latest.terms,
    cost: formula.adjusted_cost(latest.terms),
    steps: access.offers(db, user, number, id).map(((turn, it)) => {
      Step { turn, at: it.at, terms: it.terms, cost: formula.adjusted_cost(it.terms) }
    }),
  })

  found.sort_by(it => (it.place is none, it.place else 0, it.choice.turn))
  found
}

export mutation award(staff: Staff, edit db: State, edit tx: Tx, seen: Seen<Choice>) {
  claim brief.keeps_names_and_answers(old db, db)
  claim if (old db).bids.all().under(seen.value.number).values() returns bids {
    if staff.role >= Role.purchaser.rank()
        and is_ready_to_win(old db, seen.value, bids)
        and (old tx).members.get(seen.value.supplier_id)?.disabled != true {
      succeeds
    }
  }

  claim if succeeds {
    has_standing(old db, db, seen.value, :won)
      and (old db).orders.row(seen.value.number) is some(was)
      and db.orders.row(seen.value.number)
        == Order { ..was, status: :awarded, decision: Decision { by: tx.user_id, at: tx.now } }
      and db.orders.differs_only_at((old db).orders, seen.value.number)
  }

  // A supplier who is told that they've won may send the materials.
  claim before notices.tell(_, member_id, event, about) {
    about == seen.value.number
      and if member_id == seen.value.supplier_id { event is :won } else { event is :lost }
  }

  Choice { number, supplier_id, .. } = seen.value
  saved = undecided_order(db, staff, number)
  if saved.status is :open {
    fail calls.invalid("An order can't be awarded until its deadline has passed.")
  }

  chosen = unchanged_bid(db, staff, seen)
  if not is_first(db, User.of_staff(staff), seen.value, chosen, saved.posting.formula) {
    fail calls.invalid("That supplier isn't in first place. Look at the standings again.")
  }

  if account.is_disabled(tx, supplier_id) {
    name = account.name_of(db, supplier_id)
    fail calls.invalid("{name} is disabled. Enable them under People, or set their bid aside.")
  }

  set_standing(edit db, seen.value, chosen, :won)
  decision = Decision { by: tx.user_id, at: tx.now }
  db.orders.put(number, Order { ..saved, status: :awarded, decision })
  notices.tell(edit tx, supplier_id, :won, number)
  recipients.tell_bidders(db, edit tx, :lost, number, except: supplier_id)
}

fn is_first(db: State, user: User, choice: Choice, chosen: Bid, formula: Formula) -> Bool {
  claim if user.role >= Role.purchaser.rank() {
    result
      == (chosen.standing is :running
        and every stored in db.bids.all().under(choice.number).values() {
          brief.inside(stored) is some(rival) and not brief.beats(formula, rival, chosen)
        })
  }

  field = bid.field(access.bids(db, user, choice.number), formula)
  place = chosen.entry(choice.supplier_id, formula).map(entry => ranking.place(entry, field))
  chosen.standing is :running and place == 1
}

// Takes a bid out of the ranking, which moves up everyone behind it.
export mutation set_aside(
  staff: Staff,
  edit db: State,
  edit tx: Tx,
  seen: Seen<Choice>,
  reason: Reason,
) {
  claim brief.keeps_names_and_answers(old db, db) and identical(db.orders, (old db).orders)
  claim if succeeds { has_standing(old db, db, seen.value, :set_aside(reason)) }

  Choice { number, supplier_id, .. } = seen.value
  _ = undecided_order(db, staff, number)
  set_standing(edit db, seen.value, unchanged_bid(db, staff, seen), :set_aside(reason))
  notices.tell(edit tx, supplier_id, :set_aside, number)
}

// The bid keeps its turn, so it goes back to the place that it would have had.
export mutation put_back(staff: Staff, edit db: State, edit tx: Tx, seen: Seen<Choice>) {
  claim brief.keeps_names_and_answers(old db, db) and identical(db.orders, (old db).orders)
  claim if succeeds { has_standing(old db, db, seen.value, :running) }

  Choice { number, supplier_id, turn, .. } = seen.value
  formula = undecided_order(db, staff, number).posting.formula
  chosen = unchanged_bid(db, staff, seen)
  if chosen.standing is :running { return }
  cost = formula.adjusted_cost(chosen.terms)
  recipients.tell_leader_if_passed(db, edit tx, number, Entry { supplier_id, cost, turn })
  set_standing(edit db, seen.value, chosen, :running)
  notices.tell(edit tx, supplier_id, :put_back, number)
}

fn undecided_order(db: State, staff: Staff, number: Int) -> Order {
  saved = access.order_to_manage(db, staff, number)
  orders.check_is_undecided(saved)
  saved
}

fn unchanged_bid(db: State, staff: Staff, seen: Seen<Choice>) -> Bid {
  Choice { number, supplier_id, .. } = seen.value
  saved = access.latest_bid(db, User.of_staff(staff), number, supplier_id)
    else fail calls.not_found("That supplier hasn't bid on this order.")
  seen.check_unchanged(
    Choice { number, supplier_id, turn: saved.turn, standing: saved.standing },
    message: if saved.turn != seen.value.turn {
      "They've revised that bid since you saw it. Look at it again."
    } else {
      "That bid has been set aside or put back since you saw it. Look at it again."
    },
  )

  saved
}

fn set_standing(edit db: State, choice: Choice, saved: Bid, standing: Standing) {
  db.bids.put((choice.number, choice.supplier_id), Private(choice.supplier_id, Bid {
    ..saved,
    standing,
  }))
}

// ## For the claims above

// A purchaser is shown the same place that the supplier is told.
spec fn shows_a_bid(shown: Bidder, db: State, number: Int) -> Bool {
  formula = db.orders.row(number)?.posting.formula else return false
  any stored in db.bids.all().under(number).values() {
    stored.owner == shown.choice.supplier_id
      and shown.name == (db.names.row(stored.owner) else "")
      and brief.inside(stored) is some(own)
      and shown.choice.number == number
      and shown.choice.turn == own.turn
      and shown.choice.standing == own.standing
      and shown.terms == own.terms
      and shown.cost.units == brief.cents(formula, own.terms)
      and shown.place == brief.place(db, number, own)
  }
}

// The page offers the award to whoever is listed first.
spec fn is_in_order_of_place(shown: [Bidder]) -> Bool {
  every i in 1..shown.size {
    if shown[i].place is some(place) { shown[i - 1].place is some(ahead) and ahead <= place }
  }
}

spec fn is_ready_to_win(db: State, choice: Choice, bids: [Private<Bid>]) -> Bool {
  db.orders.row(choice.number) is some(saved)
    and saved.status is :closed
    and brief.bid_of(db, choice.number, choice.supplier_id) is some(own)
    and own.turn == choice.turn
    and own.standing == choice.standing
    and own.standing is :running
    and every stored in bids {
      brief.inside(stored) is some(rival) and not brief.beats(saved.posting.formula, rival, own)
    }
}

// The bid was still as the purchaser saw it. It now has that standing, and no other has changed.
spec fn has_standing(before: State, after: State, choice: Choice, standing: Standing) -> Bool {
  Choice { number, supplier_id, .. } = choice
  brief.bid_of(before, number, supplier_id) is some(was)
    and was.turn == choice.turn
    and was.standing == choice.standing
    and brief.bid_of(after, number, supplier_id) == Bid { ..was, standing }
    and after.bids.differs_only_at(before.bids, (number, supplier_id))
}

proof fn counts_agree(stored: [Private<Bid>], bids: [(Text, Bid)], formula: Formula, own: Bid) {
  require bids.size == stored.size
    and every i in 0..bids.size { brief.inside(stored[i]) == bids[i].1 }
  claim bids.count(row => brief.beats(formula, row.1, own))
    == stored.count(it => brief.inside(it) is some(rival) and brief.beats(formula, rival, own))

  if bids.size > 0 { counts_agree(stored[1..], bids[1..], formula, own) }
}

proof fn field_counts(bids: [(Text, Bid)], formula: Formula, own: Bid, entry: Entry) {
  require entry.cost.units == brief.cents(formula, own.terms) and entry.turn == own.turn
  claim ranking.place(entry, bid.field(bids, formula))
    == 1 + bids.count(row => brief.beats(formula, row.1, own))
}
