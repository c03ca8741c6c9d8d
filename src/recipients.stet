// Who is told of an event, when it isn't just one person whom the caller names.
import server/backend { Tx }
import server/members { Members }
import ./access
import ./account
import ./brief
import ./notices { Event, tell }
import ./ranking
import ./ranking { Entry }
import ./roles { Role }
import ./state { State }

pub fn tell_suppliers(edit tx: Tx, event: Event, number: Int) {
  for member in tx.members.list().items {
    if member.role == Role.supplier.rank() { tell(edit tx, member.id, event, number) }
  }
}

// Tells each supplier who is asked, whatever they've answered.
pub fn tell_asked(db: State, edit tx: Tx, event: Event, number: Int) {
  claim every id: Text {
    if brief.hears_of(db, (old tx).members, number, id) { tell(_, id, _, _) called }
  }

  if db.orders.get(number)?.is_for_everyone == true {
    return tell_suppliers(edit tx, event, number)
  }

  rows = db.asked.all().under(number).to_list()
  for done, ((_, supplier_id), asking) in rows {
    invariant every i in 0..done { tell(_, rows[i].0.1, _, _) called }

    tell(edit tx, supplier_id, event, number, asking_id: asking.id)
  }
}

// The other purchasers stand in for a poster who is disabled.
pub fn tell_poster(edit tx: Tx, poster_id: Str, event: Event, number: Int) {
  claim before tell(_, member_id, told, about) {
    told == event and about == number and is_in_charge((old tx).members, poster_id, member_id)
  }

  if not account.is_disabled(tx, poster_id) { return tell(edit tx, poster_id, event, number) }
  for member in tx.members.list().items {
    if member.role >= Role.purchaser.rank() and not member.disabled and not member.invited {
      tell(edit tx, member.id, event, number)
    }
  }
}

pub fn tell_bidders(db: State, edit tx: Tx, event: Event, number: Int, except: Str? = none) {
  claim every id: Text {
    if db.bids.row((number, id)) is not none and id != except { tell(_, id, _, _) called }
  }

  keys = db.bids.all().under(number).keys()
  for done, (_, supplier_id) in keys {
    invariant every i in 0..done { keys[i].1 == except or tell(_, keys[i].1, _, _) called }

    if supplier_id != except { tell(edit tx, supplier_id, event, number) }
  }
}

// Call this before `challenger` is saved. It reads rivals' bids, so it mustn't return anything.
pub fn tell_leader_if_passed(db: State, edit tx: Tx, number: Int, challenger: Entry) {
  // Mail to anyone else would tell them that a rival had bid, although their place hadn't changed.
  claim before tell(_, member_id, event, about) {
    event is :passed
      and about == number
      and member_id != challenger.supplier_id
      and was_first_and_is_passed(db, number, member_id, challenger)
  }

  leader = ranking.leader(access.whole_field(db, number)) else return
  if leader.supplier_id != challenger.supplier_id and challenger.is_ahead_of(leader) {
    tell(edit tx, leader.supplier_id, :passed, number)
  }
}

// ## For the claims above

// Mail to a supplier would tell them that a rival had asked a question.
spec fn is_in_charge(everyone: Members, poster_id: Str, member_id: Str) -> Bool {
  if everyone.get(poster_id)?.disabled != true { return member_id == poster_id }
  any it in everyone.list().items {
    it.id == member_id and it.role >= Role.purchaser.rank() and not it.disabled and not it.invited
  }
}

spec fn was_first_and_is_passed(
  db: State,
  number: Int,
  supplier_id: Str,
  challenger: Entry,
) -> Bool {
  formula = db.orders.row(number)?.posting.formula else return false
  bids = db.bids.all().under(number).values()
  any stored in bids {
    stored.owner == supplier_id
      and brief.inside(stored) is some(own)
      and own.standing is not :set_aside(_)
      and (challenger.cost.units, challenger.turn) < (brief.cents(formula, own.terms), own.turn)
      and every other in bids {
        brief.inside(other) is some(rival) and not brief.beats(formula, rival, own)
      }
  }
}
