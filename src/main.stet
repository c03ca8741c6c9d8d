// Starts the server, which embeds the built page. Its settings are HOST, PORT, HOSTS, DATA,
// STET_BEHIND_PROXY, ADMIN_EMAIL, ADMIN_PASSWORD and those in mail_settings.stet.

import cores
import settings
import system
import server/backend
import server/built_page
import server/compression
import server/config
import server/earlier_pages
import server/http
import server/mail
import server/members
import server/private_rows
import server/saved_state
import ./access
import ./account_mail
import ./notice_expiry
import ./notice_mail
import ./people
import ./privacy
import ./recipients
import ./routes
import ./state { database }

// These are the only ways to look inside a saved bid, question or reason for not bidding. This
// doesn't cover a copy of one.
claim never uses private_rows.read_as except [
  access.visible,
  access.own_place,
  notice_expiry.recipient_place,
  recipients.tell_leader_if_passed,
  state.State.rules,
]

claim never uses members.set_role except [people.change_role]

// `notice_mail.send` has claims about what its mail says. The rest is the codes and links for an
// account.
claim never uses mail.Transport except [
  notice_mail.send,
  account_mail.send_codes,
  account_mail.send_links,
]

// This rules out the ways to send that don't use that port.
claim never uses mail.new_session except [
  notice_mail.send,
  account_mail.send_codes,
  account_mail.send_links,
]

fn main() {
  system.private_file_modes()  // so that this machine's other users can't read what it saves
  host = settings.host("HOST") else "127.0.0.1"
  port = settings.port("PORT") else 8080
  routes.config().validate(host)  // so that a bad setting stops it before it upgrades the data
  var page = built_page.load()
  with saved_state.Store = database.open(state.store_options) {
    // After a deploy, a returning visitor then downloads only what has changed in the scripts.
    earlier_pages.remember(edit page, database.upload_folder().path)
    people.add_first_admin()

    // Up to four cores serve requests. They share what's provided above, and each has its own
    // copy of anything that's created inside this call (stet doc SERVICE.cores).
    cores.each(config.core_count(port), _ => {
      http.serve(
        host,
        port,
        routes.config(),
        routes.identify,
        backend.error_response,
        store: database.upkeep(),
        router => {
          routes.add(edit router)

          router.public_page("GET /*", page)
          router.health("/healthz", () => true)
        },
        order: compression.Gzipped(),
      )
    })
  }
}
