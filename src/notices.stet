// The mail that tells someone to look at an order. It never says anything about a bid, so it's
// harmless if it's forwarded, and the page is the only place to check for leaks.
import error
import json { Json }
import smtp
import server/backend { Tx }
import server/jobs
import server/mail
import ./access
import ./mail_settings { Mailer }
import ./ranking
import ./ranking { Entry }
import ./roles { Role }
import ./state { database, State }

pub table Event | headline: Str                           | is_for_purchaser: Bool {
  posted        | "A new order is open for bids"          | false
  passed        | "You're no longer first"                | false
  extended      | "The deadline has been extended"        | false
  answered      | "The purchaser has answered a question" | false
  set_aside     | "Your bid has been set aside"           | false
  put_back      | "Your bid is back in the ranking"       | false
  won           | "You have won"                          | false
  lost          | "The order went to another supplier"    | false
  canceled      | "The order has been canceled"           | false
  asked         | "A supplier has a question"             | true
  closed        | "Bidding has closed"                    | true
}

data Notice { event: Event, number: Int, member_id: Text }
Notice is Json { is_saved = true }

data Notices {}

Notices is jobs.Queue {
  name = "notices"
  Value = Notice
}

// The mail is queued in the same change as the event, so a crash can't lose it.
pub fn tell(edit tx: Tx, member_id: Str, event: Event, number: Int) {
  Notices {}.add(edit tx, "{number}", Notice { event, number, member_id })
}

pub fn tell_suppliers(edit tx: Tx, event: Event, number: Int) {
  for member in tx.members.list().items {
    if member.role == Role.supplier.rank() { tell(edit tx, member.id, event, number) }
  }
}

pub fn tell_bidders(db: State, edit tx: Tx, event: Event, number: Int, except: Str = "") {
  for (_, supplier_id) in db.bids.all().under(number).keys() {
    if supplier_id != except { tell(edit tx, supplier_id, event, number) }
  }
}

// Call this before `challenger` is saved. It reads rivals' bids, so it mustn't return anything.
pub fn tell_leader_if_passed(db: State, edit tx: Tx, number: Int, challenger: Entry) {
  leader = ranking.leader(access.whole_field(db, number)) else return
  if leader.supplier_id != challenger.supplier_id and challenger.is_ahead_of(leader) {
    tell(edit tx, leader.supplier_id, :passed, number)
  }
}

// Runs until the server stops. `account_mail.send_links` logs what's wrong with the settings.
pub fn send_queued() {
  (mailer, site_url) = (mail_settings.mailer(), mail_settings.site_url()) catch _ { return }
  with mail.Transport = mailer.relay {
    Notices {}.run_calls(database, :one_peer, job => send(mailer, site_url, job))
  }
}

fn send(mailer: Mailer, site_url: Href, job: jobs.Job<Notice>) {
  Notice { event, number, member_id } = job.value
  member = database.members().get(member_id) else return
  if member.disabled or member.invited { return }
  address = smtp.Address.parse_international(member.name)
    else fail jobs.give_up(error.other("a member's address isn't valid"))
  title = database.state().orders.get(number)?.posting.title else panic("orders are never removed")
  link: Href = if event.is_for_purchaser {
    "{site_url}/orders/{number}/standings"
  } else {
    "{site_url}/orders/{number}"
  }

  message = smtp.Mail {
    sender: smtp.Mailbox { name: "", address: mailer.sender },
    to: [smtp.Mailbox { name: "", address }],
    subject: "Order {number}: {event.headline}",
    text: "{event.headline}.\n\nOrder {number}: {title}\n{link}\n",
  }

  jobs.require_sent(mail.try_send(job.idempotency_key, message))
}
