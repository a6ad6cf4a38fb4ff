// Signing up, logging in and roles. Nobody can delete their account, since it holds their
// commitments.
import error
import json { Json }
import server/http { Anyone, NoLimit, Request, Response, SignedIn, Staff }
import server/members
import server/verbs { Verbs }
import ./access { Role }
import ./state { database }

pub fn add_routes(edit router: http.Router<Text>) {
  router.write("POST /logout", log_out)
  router.read("GET /me", show_caller)
  router.read("GET /members", find_member)
  router.write("PUT /members/:id/role", set_role)

  // These hash a password, so they get a longer time limit.
  router.with(members.slow, group => {
    group.write("POST /join", join)
    group.write("POST /login", log_in)
  })
}

// server/members limits the rate of these two itself.
fn join(_: Anyone<NoLimit>, request: Request) -> Response {
  members.sign_up_by_name(request, database)
}

fn log_in(_: Anyone<NoLimit>, request: Request) -> Response {
  members.log_in_by_name(request, database)
}

fn log_out(caller: SignedIn<Text>, request: Request) -> Response {
  members.log_out(request, caller, database)
}

data MemberView is Json { id: Text, name: Text, role: Role }

fn view_of(member: members.Member) -> MemberView {
  MemberView { id: member.id, name: member.name, role: access.role_of(member.role) }
}

fn show_caller(caller: SignedIn<Text>) -> MemberView {
  view_of(error.found(database.members().get(caller.id)))
}

data Named is http.Query { name: Text }

// `by_name` only finds an email address once it's confirmed, and this server confirms none.
fn find_member(caller: Staff<Text>, wanted: Named) -> MemberView {
  access.permit(caller.role, :find_members)
  view_of(error.found(database.members().any_by_name(wanted.name)))
}

data NewRole is Json { role: Role }

fn set_role(caller: Staff<Text>, request: Request, id: Str, new: NewRole) -> Response {
  permission = members.allowed_by_app()  // `as_staff` would never let an admin be demoted.
  database.write(request, caller, (_, tx) => {
    access.permit_role_change(tx.role, caller.id, id)
    members.set_role(edit tx, id, new.role.rank, permission, database)

    // Otherwise they could repeat an idempotency key to see what their old role was shown.
    tx.withhold_stored_responses(id)
    http.json_of(200, view_of(error.found(tx.members.get(id))))
  })
}
