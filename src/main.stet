// When My Deal Ends: projects a household's phone and broadband bills, and quotes for leaving.
//
// What must never happen, and what stops it. A name is of a promise, or of a function or a type
// that has the claim. Words in quotes are a rule in `State.rules`, or a test's title or its start.
//
// ## Access
// - Someone other than product staff defines an offer.
//     `State.rules`: "only product staff define offers"
// - Someone other than an agent changes a household, or anyone changes their own.
//     `State.rules`: "only agents change a household", "nobody changes their own household"
// - Someone reads a household that isn't theirs, and isn't an agent.
//     `access.viewer_for`, and the claim on `read_as` below
//
// ## Accounts
// - Someone keeps a role that they should lose, or no admin is left.
//     `access.permit_role_change`
//     scenes/members.tests: "an admin can change any other member's role"
//     scenes/members.tests: "one admin is always left"
// - Staff can't find a member who can log in.
//     scenes/members.tests: "staff find a member by just the spellings that they can log in with"
// - An old password, or a token from before it was changed, lets someone in.
//     scenes/passwords.tests: "only a member's latest password"
//
// ## Deals and commitments
// - A signed deal is rewritten.
//     `State.rules`: "a signed deal is never rewritten"
//     `Service`, in its claim of `deals_are_as_signed`
// - A price increase moves to another deal.
//     `Service`, in its claim about `owed.deal_in_force`
//     `promises.an_upgrade_has_its_own_price`
// - A suspension extends a commitment by more or less than its days.
//     `commitment.end_of`, `commitment.one_suspension_adds_its_days`
// - A customer is shown as free to leave, and is charged an exit fee.
//     `promises.no_fee_past_the_shown_commitment`
//
// ## Notice
// - Notice in a free window incurs an exit fee.
//     `Service.exit_fee`, `bill.for_month`, `quote_spec.is_free_in_windows`
// - A move, or any other edit, takes away a notice's free window.
//     `Service`, in its claim about `has_free_notice`
//     `promises.a_move_keeps_a_free_window`
// - A move hides the day that made a notice free.
//     service_view.tests: "the dates that a notice shows are enough to work out its fee"
// - A moved service is billed past its last day, or for two exit fees.
//     `promises.a_moved_service_is_billed_through_its_last_day`
//     `promises.a_move_leaves_one_exit_fee`
// - A later last day raises the exit fee.
//     `promises.a_later_last_day_never_raises_the_fee`
// - A refused move changes the notice.
//     `Service.move_notice`
// - A switch's notice is recorded for only some of its services.
//     `saving.record_notices`
//     scenes/switches.tests: "whatever fails, a switch's notice is recorded for all"
//
// ## Bills and quotes
// - A bill jumps with no reason given.
//     `Bill`, whose `where` checks as it runs that its reasons add up
// - A quote doesn't add up, or leaves out a lost discount.
//     `quote.compare`, in its claim of `quote_spec.is_right`
// - A date is left out, or the cheapest isn't.
//     `quote.compare`, in its claims of `has_each_last_day` and `names_the_cheapest`
// - A customer is told to stay when leaving costs less, or isn't when it doesn't.
//     `quote.compare`, in its claim of `is_right_about_staying`
// - A customer who takes a quote is billed something else.
//     `promises.a_quote_is_honored`
// - A switch costs something other than its quote, or a lost discount is counted twice.
//     `Switch`, `promises.a_switch_quote_is_honored`
// - A misspelled price is quoted as free, which `projection_routes.read_strictly` prevents.
//     scenes/query_names.tests: "a misspelled price is refused"

import cores
import settings
import system
import server/auth
import server/config
import server/http
import server/members
import server/private_rows
import server/saved_state
import ./access { Role }
import ./accounts
import ./offer_routes
import ./projection_routes
import ./promises
import ./service_routes
import ./state { database }

// These two are the only ways to look inside a saved service, and each claims whom it lets in.
claim never uses private_rows.read_as except [access.viewer_for, access.writer_for]

fn add_routes(edit router: http.Router<Text>) {
  accounts.add_routes(edit router)
  offer_routes.add_routes(edit router)
  service_routes.add_routes(edit router)
  projection_routes.add_routes(edit router)
  router.health("/healthz", () => true)
}

fn sign_in(request: http.SignInRequest) -> auth.SignIn<Text> {
  members.identify_caller(request, database.members())
}

fn main() {
  system.private_file_modes()  // so that this machine's other users can't read what it saves
  host = settings.host("HOST") else "127.0.0.1"
  port = settings.port("PORT") else 8080
  http_config = http.Config {
    max_body: 65_536,
    staff_role: Role.agent.rank,
    logged_params: ["household", "id"],
  }

  // Check the settings first, since opening the data may upgrade it, and that can't be undone.
  http_config.validate(host)
  with saved_state.Store = database.open() {
    members.add_admin_from_env("ADMIN_NAME", "ADMIN_PASSWORD", database, role: Role.admin.rank)
    cores.each(config.core_count(port), _ => {
      http.serve(
        host,
        port,
        http_config,
        sign_in,
        http.coded_errors,
        add_routes,
        store: database.upkeep(),
      )
    })
  }
}
