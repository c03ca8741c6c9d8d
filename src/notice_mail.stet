// Writes and sends the mail for each notice. It never says anything about a bid, so it's harmless
// if it's forwarded, and the page is the only place to check for leaks.
import error
import smtp
import server/jobs { Queue }
import server/mail
import server/saved_state
import ./brief
import ./mail_settings { Mailer }
import ./notice_expiry
import ./notices { Event, Notice, Notices }
import ./roles { Role }
import ./state { database, State }

// Runs until the server stops. `account_mail.send_links` logs what's wrong with the settings.
pub fn send_queued() {
  claim before send(mailer, site_url, _) {
    (any mail_settings.mailer() returned set { identical(mailer.sender, set.sender) })
      and (any mail_settings.site_url() returned set { identical(site_url, set) })
  }

  (mailer, site_url) = (mail_settings.mailer(), mail_settings.site_url()) catch _ { return }
  with mail.Transport = mailer.relay {
    Notices {}.run_calls(database, :one_peer, job => send(mailer, site_url, job))
  }
}

fn send(mailer: Mailer, site_url: Href, job: jobs.Job<Notice>) {
  claim never uses mail.new_session except [mail.try_send]
  claim before mail.try_send(_, message) {
    any saved_state.Database<State>.state(_) returned db {
      db.orders.row(job.value.number) is some(saved)
        and is_plain_notice(message, mailer, site_url, job.value, saved.posting.title)
    }
  }

  // It goes to one person, so that the list of recipients doesn't name the bidders.
  claim before mail.try_send(_, message) {
    any saved_state.Database<State>.members(_) returned everyone {
      message.to is [only]
        and only.name == ""
        and only.address.as_str() == everyone.get(job.value.member_id)?.name
    }
  }

  // A supplier who isn't asked, or has been taken off, is sent nothing about the order.
  claim before mail.try_send(_, _) {
    any saved_state.Database<State>.state(_) returned db {
      any saved_state.Database<State>.members(_) returned everyone {
        everyone.get(job.value.member_id) is some(it)
          and (it.role >= Role.purchaser.rank()
            or brief.is_asked(db, job.value.number, job.value.member_id))
      }
    }
  }

  Notice { event, number, member_id, .. } = job.value
  member = database.members().get(member_id) else return
  if member.disabled or member.invited { return }
  address = smtp.Address.parse_international(member.name)
    else fail jobs.give_up(error.other("a member's address isn't valid"))
  db = database.state()
  saved = db.orders.get(number) else panic("orders are never removed")
  if notice_expiry.has_expired(db, job.value, member.role, saved) { return }
  link = link_for(site_url, event, number)
  message = smtp.Mail {
    sender: smtp.Mailbox { name: "", address: mailer.sender },
    to: [smtp.Mailbox { name: "", address }],
    subject: "Order {number}: {event.headline}",
    text: "{event.headline}.\n\nOrder {number}: {saved.posting.title}\n{link}\n",
  }

  jobs.require_sent(mail.try_send(job.idempotency_key, message))
}

fn link_for(site_url: Href, event: Event, number: Int) -> Href {
  if event.is_for_purchaser {
    "{site_url}/orders/{number}/standings"
  } else {
    "{site_url}/orders/{number}"
  }
}

// ## For the claims above

// Each part of a notice is fixed by its event, the order's number and title, and the settings.
spec fn is_plain_notice(
  message: smtp.Mail,
  mailer: Mailer,
  site_url: Href,
  notice: Notice,
  title: Str,
) -> Bool {
  Notice { event, number, .. } = notice
  link = link_for(site_url, event, number)
  identical(message, smtp.Mail {
    sender: smtp.Mailbox { name: "", address: mailer.sender },
    to: message.to,
    subject: "Order {number}: {event.headline}",
    text: "{event.headline}.\n\nOrder {number}: {title}\n{link}\n",
  })
}
