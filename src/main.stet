// A favor board, where a founder's supporters claim introductions one hop at a time. NOTES.md lists
// what must always hold, and README.md says what checks each rule.
import cores
import settings
import system
import server/auth
import server/config
import server/http
import server/members
import server/private_rows
import server/saved_state
import ./access
import ./accounts
import ./approaches
import ./aside
import ./boards
import ./closing
import ./contacts
import ./invitations
import ./privacy
import ./refusals
import ./roster
import ./state { database }
import ./targets
import ./timers
import ./upgrade

// A contact's name and address can only be read for the member who listed them. That takes this
// claim and those in access.stet.
claim never uses private_rows.read_as except [access.viewer, access.writer]

// No account is deleted but by the route that asks for its password.
claim never uses members.remove_account except [accounts.delete]

fn add_routes(edit router: http.Router<Text>) {
  accounts.add_routes(edit router)
  boards.add_routes(edit router)
  invitations.add_routes(edit router)
  contacts.add_routes(edit router)
  targets.add_routes(edit router)
  aside.add_routes(edit router)
  refusals.add_routes(edit router)
  approaches.add_routes(edit router)
  timers.add_routes(edit router)
  roster.add_routes(edit router)
  closing.add_routes(edit router)
  router.health("/healthz", () => true)
}

fn sign_in(request: http.SignInRequest) -> auth.SignIn<Text> {
  members.identify_caller(request, database.members())
}

pub fn main() {
  system.private_file_modes()  // so that this machine's other users can't read what it saves
  host = settings.host("HOST") else "127.0.0.1"
  port = settings.port("PORT") else 8080
  http_config = http.Config { max_body: 65_536, logged_params: ["board"] }

  // Check the settings first, since opening the data may upgrade it, and that can't be undone.
  http_config.validate(host)
  with saved_state.Store = database.open() {
    upgrade.review_boards()
    cores.each(config.core_count(port), _ => {
      http.serve(
        host,
        port,
        http_config,
        sign_in,
        http.coded_errors,
        add_routes,
        store: database.upkeep(),
      )
    })
  }
}
