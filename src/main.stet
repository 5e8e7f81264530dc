// Starts the server, which embeds the built page. Its settings are HOST, PORT, HOSTS, DATA,
// STET_BEHIND_PROXY, ADMIN_EMAIL, ADMIN_PASSWORD and those in mail_settings.stet.

import cores
import settings
import system
import server/backend
import server/built_page
import server/compression
import server/config
import server/earlier_pages
import server/http
import server/members
import server/password_reset
import server/private_rows
import server/saved_state
import ./access
import ./cases
import ./closing
import ./handover
import ./invitations
import ./opening
import ./people
import ./posting
import ./privacy
import ./routes
import ./state { database }
import ./thread
import ./unread

// Nothing else can look inside a saved message, so a query can't show one without asking access.
claim never uses private_rows.read_as except [access.thread, state.State.rules]

// And only these ask it. Each has a claim that it does so for its own caller, which a new one needs
// too. If that's a query, add it to privacy.stet as well.
claim never uses access.thread except [
  thread.show, thread.send_file, cases.mine, opening.carried_over, invitations.invitees,
  posting.Post.save, unread.mark_read, closing.close, handover.pass_case,
  invitations.Reinvitation.save,
]

// Only these shut anyone out, and each claims that it's no tenant or landlord of an open case.
claim never uses members.disable except [people.set_disabled]
claim never uses members.withdraw_invitation except [people.withdraw]
claim never uses members.remove_account except [people.withdraw]

// An invitation ends the link before it, so one is only sent when staff ask for that or open a
// case.
claim never uses password_reset.invite except [
  people.Invitation.save,
  opening.Opening.save,
  invitations.Reinvitation.save,
]

fn main() {
  system.private_file_modes()  // so that this machine's other users can't read what it saves
  host = settings.host("HOST") else "127.0.0.1"
  port = settings.port("PORT") else 8080
  routes.config().validate(host)  // so that a bad setting stops it before it upgrades the data
  var page = built_page.load()
  with saved_state.Store = database.open(state.store_options) {
    // After a deploy, a returning visitor then downloads only what has changed in the scripts.
    earlier_pages.remember(edit page, database.upload_folder().path)
    people.add_first_manager()

    // Up to four cores serve requests. They share what's provided above, and each has its own
    // copy of anything that's created inside this call (stet doc SERVICE.cores).
    cores.each(config.core_count(port), _ => {
      http.serve(
        host,
        port,
        routes.config(),
        routes.identify,
        backend.error_response,
        store: database.upkeep(),
        router => {
          routes.add(edit router)

          router.public_page("GET /*", page)
          router.health("/healthz", () => true)
        },
        order: compression.Gzipped(),
      )
    })
  }
}
