// When My Deal Ends: projects a household's phone and broadband bills, and quotes for leaving.
//
// What must never happen, and what stops it:
// - Someone other than product staff defines an offer. `State.rules` refuses that.
// - Someone other than an agent changes a household. `State.rules` refuses that.
// - An agent or an admin changes their own household. `State.rules` refuses that.
// - Someone keeps a role that they should lose, or no admin is left. See
//   `access.permit_role_change`.
// - Staff can't find a member who can log in. main.tests compares the two, for names of all kinds.
// - An old password, or a token from before it was changed, lets someone in. See
//   `accounts.change_password`.
// - A signed deal is rewritten. `State.rules` refuses that, and see the claims on `Service`.
// - A price increase moves to another deal. See the claims on `Service`, and promises.stet.
// - Notice in a free window incurs an exit fee. See the claims on `Service` and `bill.for_month`.
// - Moving a notice takes away its free window. See the claims on `Service`, and promises.stet.
// - A move hides the day that made a notice free. service_view.tests works out fees from replies.
// - A moved service is billed past its last day, or for two exit fees. promises.stet rules that
//   out.
// - A later last day raises the exit fee. promises.stet rules that out.
// - A refused move changes the notice. See the claims on `Service.move_notice`.
// - A suspension extends a commitment by more or less than its days. See `commitment.end_of`.
// - A customer is shown as free to leave, and is charged an exit fee. promises.stet rules that out.
// - A bill jumps with no reason given. A `Bill` can't be made unless its reasons add up.
// - A quote doesn't add up, a lost discount or a date is left out, or the cheapest isn't. See the
//   claims on `quote.compare`.
// - A customer is told to stay when leaving costs less, or isn't when it doesn't. See the claims on
//   `quote.compare`.
// - A customer who takes a quote is billed something else. promises.stet rules that out.
// - A switch costs something other than its quote, or a lost discount is counted twice. See the
//   claims on `Switch`, and promises.stet.
// - A misspelled price is quoted as free. See `projection_routes.read_strictly`.
// - A switch's notice is recorded for only some of its services. It's one change to the store, and
//   see the claims on `service_routes.record_notices`.
// - Someone reads a household that isn't theirs, and isn't an agent. The claim below rules that
//   out.

import cores
import settings
import system
import server/auth
import server/config
import server/http
import server/members
import server/private_rows
import server/saved_state
import ./access { Role }
import ./accounts
import ./offer_routes
import ./projection_routes
import ./promises
import ./service_routes
import ./state { database }

// These two are the only ways to look inside a saved service, and each claims whom it lets in.
claim never uses private_rows.read_as except [access.viewer_for, access.writer_for]

fn add_routes(edit router: http.Router<Text>) {
  accounts.add_routes(edit router)
  offer_routes.add_routes(edit router)
  service_routes.add_routes(edit router)
  projection_routes.add_routes(edit router)
  router.health("/healthz", () => true)
}

fn sign_in(request: http.SignInRequest) -> auth.SignIn<Text> {
  members.identify_caller(request, database.members())
}

fn main() {
  system.private_file_modes()  // so that this machine's other users can't read what it saves
  host = settings.host("HOST") else "127.0.0.1"
  port = settings.port("PORT") else 8080
  http_config = http.Config {
    max_body: 65_536,
    staff_role: Role.agent.rank,
    logged_params: ["household", "id"],
  }

  // Check the settings first, since opening the data may upgrade it, and that can't be undone.
  http_config.validate(host)
  with saved_state.Store = database.open() {
    members.add_admin_from_env("ADMIN_NAME", "ADMIN_PASSWORD", database, role: Role.admin.rank)
    cores.each(config.core_count(port), _ => {
      http.serve(
        host,
        port,
        http_config,
        sign_in,
        http.coded_errors,
        add_routes,
        store: database.upkeep(),
      )
    })
  }
}
