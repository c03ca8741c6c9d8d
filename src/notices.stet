// The mail that tells someone to look at an order. It never says anything about a bid, so it's
// harmless if it's forwarded, and the page is the only place to check for leaks.
import error
import json { Json }
import smtp
import server/backend { Tx }
import server/jobs
import server/mail
import server/members { Members }
import server/saved_state
import ./access
import ./account
import ./brief
import ./mail_settings { Mailer }
import ./order { Status }
import ./ranking
import ./ranking { Entry }
import ./roles { Role }
import ./state { database, State }

pub table Event | headline: Str                           | is_for_purchaser: Bool {
  posted        | "A new order is open for bids"          | false
  passed        | "You're no longer first"                | false
  extended      | "The deadline has been extended"        | false
  answered      | "The purchaser has answered a question" | false
  set_aside     | "Your bid has been set aside"           | false
  put_back      | "Your bid is back in the ranking"       | false
  won           | "You have won"                          | false
  lost          | "The order went to another supplier"    | false
  canceled      | "The order has been canceled"           | false
  asked         | "A supplier has a question"             | true
  closed        | "Bidding has closed"                    | true
}

// `asking_id` is for mail that someone gets as a chosen supplier. It's dropped once they've been
// taken off, even if they're added again.
data Notice { event: Event, number: Int, member_id: Text, asking_id: Text? = none }
Notice is Json { is_saved = true }

data Notices {}

Notices is jobs.Queue {
  name = "notices"
  Value = Notice
}

// The mail is queued in the same change as the event, so a crash can't lose it.
pub fn tell(edit tx: Tx, member_id: Str, event: Event, number: Int, take asking_id: Text? = none) {
  Notices {}.add(edit tx, "{number}", Notice { event, number, member_id, asking_id })
}

pub fn tell_suppliers(edit tx: Tx, event: Event, number: Int) {
  for member in tx.members.list().items {
    if member.role == Role.supplier.rank() { tell(edit tx, member.id, event, number) }
  }
}

// Tells each supplier who is asked, whatever they've answered.
pub fn tell_asked(db: State, edit tx: Tx, event: Event, number: Int) {
  claim every id: Text {
    if brief.hears_of(db, (old tx).members, number, id) { tell(_, id, _, _) called }
  }

  if db.orders.get(number)?.is_for_everyone == true {
    return tell_suppliers(edit tx, event, number)
  }

  rows = db.asked.all().under(number).to_list()
  for done, ((_, supplier_id), asking) in rows {
    invariant every i in 0..done { tell(_, rows[i].0.1, _, _) called }

    tell(edit tx, supplier_id, event, number, asking_id: asking.id)
  }
}

// The other purchasers stand in for a poster who is disabled.
pub fn tell_poster(edit tx: Tx, poster_id: Str, event: Event, number: Int) {
  claim before tell(_, member_id, told, about) {
    told == event and about == number and is_in_charge((old tx).members, poster_id, member_id)
  }

  if not account.is_disabled(tx, poster_id) { return tell(edit tx, poster_id, event, number) }
  for member in tx.members.list().items {
    if member.role >= Role.purchaser.rank() and not member.disabled and not member.invited {
      tell(edit tx, member.id, event, number)
    }
  }
}

// Mail to a supplier would tell them that a rival had asked a question.
spec fn is_in_charge(everyone: Members, poster_id: Str, member_id: Str) -> Bool {
  if everyone.get(poster_id)?.disabled != true { return member_id == poster_id }
  any it in everyone.list().items {
    it.id == member_id and it.role >= Role.purchaser.rank() and not it.disabled and not it.invited
  }
}

pub fn tell_bidders(db: State, edit tx: Tx, event: Event, number: Int, except: Str? = none) {
  claim every id: Text {
    if db.bids.row((number, id)) is not none and id != except { tell(_, id, _, _) called }
  }

  keys = db.bids.all().under(number).keys()
  for done, (_, supplier_id) in keys {
    invariant every i in 0..done { keys[i].1 == except or tell(_, keys[i].1, _, _) called }

    if supplier_id != except { tell(edit tx, supplier_id, event, number) }
  }
}

// Call this before `challenger` is saved. It reads rivals' bids, so it mustn't return anything.
pub fn tell_leader_if_passed(db: State, edit tx: Tx, number: Int, challenger: Entry) {
  // Mail to anyone else would tell them that a rival had bid, although their place hadn't changed.
  claim before tell(_, member_id, event, about) {
    event is :passed
      and about == number
      and member_id != challenger.supplier_id
      and was_first_and_is_passed(db, number, member_id, challenger)
  }

  leader = ranking.leader(access.whole_field(db, number)) else return
  if leader.supplier_id != challenger.supplier_id and challenger.is_ahead_of(leader) {
    tell(edit tx, leader.supplier_id, :passed, number)
  }
}

spec fn was_first_and_is_passed(
  db: State,
  number: Int,
  supplier_id: Str,
  challenger: Entry,
) -> Bool {
  formula = db.orders.row(number)?.posting.formula else return false
  bids = db.bids.all().under(number).values()
  any stored in bids {
    stored.owner == supplier_id
      and brief.inside(stored) is some(own)
      and own.standing is not :set_aside(_)
      and (challenger.cost.units, challenger.turn) < (brief.cents(formula, own.terms), own.turn)
      and every other in bids {
        brief.inside(other) is some(rival) and not brief.beats(formula, rival, own)
      }
  }
}

// Runs until the server stops. `account_mail.send_links` logs what's wrong with the settings.
pub fn send_queued() {
  claim before send(mailer, site_url, _) {
    (any mail_settings.mailer() returned set { identical(mailer.sender, set.sender) })
      and (any mail_settings.site_url() returned set { identical(site_url, set) })
  }

  (mailer, site_url) = (mail_settings.mailer(), mail_settings.site_url()) catch _ { return }
  with mail.Transport = mailer.relay {
    Notices {}.run_calls(database, :one_peer, job => send(mailer, site_url, job))
  }
}

fn send(mailer: Mailer, site_url: Href, job: jobs.Job<Notice>) {
  claim never uses mail.new_session except [mail.try_send]
  claim before mail.try_send(_, message) {
    any saved_state.Database<State>.state(_) returned db {
      db.orders.row(job.value.number) is some(saved)
        and is_plain_notice(message, mailer, site_url, job.value, saved.posting.title)
    }
  }

  // It goes to one person, so that the list of recipients doesn't name the bidders.
  claim before mail.try_send(_, message) {
    any saved_state.Database<State>.members(_) returned everyone {
      message.to is [only]
        and only.name == ""
        and only.address.as_str() == everyone.get(job.value.member_id)?.name
    }
  }

  // A supplier who isn't asked, or has been taken off, is sent nothing about the order.
  claim before mail.try_send(_, _) {
    any saved_state.Database<State>.state(_) returned db {
      any saved_state.Database<State>.members(_) returned everyone {
        everyone.get(job.value.member_id) is some(it)
          and (it.role >= Role.purchaser.rank()
            or brief.is_asked(db, job.value.number, job.value.member_id))
      }
    }
  }

  Notice { event, number, member_id, asking_id } = job.value
  member = database.members().get(member_id) else return
  if member.disabled or member.invited { return }
  address = smtp.Address.parse_international(member.name)
    else fail jobs.give_up(error.other("a member's address isn't valid"))
  db = database.state()
  saved = db.orders.get(number) else panic("orders are never removed")
  if not access.may_see(db, member.role, member_id, number, saved) { return }
  if asking_id is not none and db.asked.get((number, member_id))?.id != asking_id { return }
  if not is_still_true(event, saved.status, recipient_place(db, job.value)) { return }
  link = link_for(site_url, event, number)
  message = smtp.Mail {
    sender: smtp.Mailbox { name: "", address: mailer.sender },
    to: [smtp.Mailbox { name: "", address }],
    subject: "Order {number}: {event.headline}",
    text: "{event.headline}.\n\nOrder {number}: {saved.posting.title}\n{link}\n",
  }

  jobs.require_sent(mail.try_send(job.idempotency_key, message))
}

// A notice that's tried again can go out after a later one, which it mustn't contradict.
fn is_still_true(event: Event, status: Status, place: Int?) -> Bool {
  match event {
    :posted | :extended => status is :open
    :passed => not status.is_final() and place is some(it) and it > 1
    :set_aside => place is none
    :put_back => not status.is_final() and place is not none
    :answered | :won | :lost | :canceled | :asked | :closed => true
  }
}

// Whether someone is mailed can then depend on no more than their own screen shows.
fn recipient_place(db: State, notice: Notice) -> Int? {
  claim if brief.bid_of(db, notice.number, notice.member_id) is some(own) {
    result == brief.place(db, notice.number, own)
  } else {
    result is none
  }

  access.place_of(db, notice.number, notice.member_id)
}

fn link_for(site_url: Href, event: Event, number: Int) -> Href {
  if event.is_for_purchaser {
    "{site_url}/orders/{number}/standings"
  } else {
    "{site_url}/orders/{number}"
  }
}

// Each part of a notice is fixed by its event, the order's number and title, and the settings.
spec fn is_plain_notice(
  message: smtp.Mail,
  mailer: Mailer,
  site_url: Href,
  notice: Notice,
  title: Str,
) -> Bool {
  Notice { event, number, .. } = notice
  link = link_for(site_url, event, number)
  identical(message, smtp.Mail {
    sender: smtp.Mailbox { name: "", address: mailer.sender },
    to: message.to,
    subject: "Order {number}: {event.headline}",
    text: "{event.headline}.\n\nOrder {number}: {title}\n{link}\n",
  })
}
