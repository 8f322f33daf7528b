// A service that confirms stadium dates for tours whose stages leapfrog one another.
// NOTES.md lists the rules that must always hold.

import cores
import settings
import system
import server/auth
import server/config
import server/http
import server/members
import server/private_rows
import server/saved_state
import ./access
import ./accounts
import ./convoys
import ./extra_dates
import ./hauls
import ./privacy  // so that it's proved
import ./promoters
import ./routings
import ./shows
import ./state { database }
import ./tours
import ./trial_proof  // so that it's proved
import ./venues

// A tour that isn't on sale yet is a secret, and so is a venue's list of promoters. So a saved one
// can only be read through access.stet.
claim never uses private_rows.read_as except [
  access.viewer_for,
  access.writer_for,
  access.may_book,
  access.hold_on,
  state.State.rules,
]

// A name in another script can look just like someone else's, so a new one is printable ASCII.
// package.stet rules out the other ways for a member to get a name.
claim before members.sign_up_and_log_in(_, login, _, _) {
  every byte in login.name.bytes { 0x20 <= byte <= 0x7e }
}

fn add_routes(edit router: http.Router<Text>) {
  accounts.add_routes(edit router)
  venues.add_routes(edit router)
  promoters.add_routes(edit router)
  tours.add_routes(edit router)
  shows.add_routes(edit router)
  convoys.add_routes(edit router)
  extra_dates.add_routes(edit router)
  hauls.add_routes(edit router)
  routings.add_routes(edit router)
  router.health("/healthz", () => true)
}

fn sign_in(request: http.SignInRequest) -> auth.SignIn<Text> {
  members.identify_caller(request, database.members())
}

// HOSTS lists the names that the server answers to, and DATA is the folder for its data.
fn main() {
  system.private_file_modes()  // so that this machine's other users can't read what it saves
  host = settings.host("HOST") else "127.0.0.1"
  port = settings.port("PORT") else 8080

  http_config = http.Config {
    max_body: 65_536,
    logged_params: ["id"],  // The log shows each write's :id, so it mustn't be a secret.
  }

  // Check the settings first, since opening the data may upgrade it, and that can't be undone.
  http_config.validate(host)
  with saved_state.Store = database.open() {
    // Up to four cores serve requests. They share what's provided above, and each has its own
    // copy of anything that's created inside this call.
    cores.each(config.core_count(port), _ => {
      http.serve(
        host,
        port,
        http_config,
        sign_in,
        http.coded_errors,
        add_routes,
        store: database.upkeep(),
      )
    })
  }
}
