// Signing up, logging in, passwords and roles. Nobody can delete their account, since it holds
// their commitments.
import error
import json { Json }
import unicode
import server/account { Password }
import server/http { Anyone, NoLimit, Request, Response, SignedIn, Staff }
import server/members
import server/verbs { Verbs }
import ./access { Role }
import ./state { database }

pub fn add_routes(edit router: http.Router<Text>) {
  router.write("POST /logout", log_out)
  router.read("GET /me", show_caller)
  router.read("GET /members", find_member)
  router.write("PUT /members/:id/role", set_role)

  // These hash a password, so they get a longer time limit.
  router.with(members.slow, group => {
    group.write("POST /join", join)
    group.write("POST /login", log_in)
    group.write("PUT /me/password", change_password)
  })
}

// server/members limits the rate of these two itself.
fn join(_: Anyone<NoLimit>, request: Request) -> Response {
  members.sign_up_by_name(request, database)
}

fn log_in(_: Anyone<NoLimit>, request: Request) -> Response {
  members.log_in_by_name(request, database)
}

fn log_out(caller: SignedIn<Text>, request: Request) -> Response {
  members.log_out(request, caller, database)
}

data MemberView is Json { id: Text, name: Text, role: Role }

fn view_of(member: members.Member) -> MemberView {
  MemberView { id: member.id, name: member.name, role: access.role_of(member.role) }
}

fn show_caller(caller: SignedIn<Text>) -> MemberView {
  view_of(error.found(database.members().get(caller.id)))
}

// The new one is a Text, since a Password can't be compared with a name.
data PasswordChange is Json { old_password: Password, new_password: Text }

// server/members slows down guesses, ends all of the caller's sessions, and adds the new `token`.
// It has all of joining's rules for a new password, except that it mustn't be the member's name.
fn change_password(caller: SignedIn<Text>, request: Request, change: PasswordChange) -> Response {
  error.check(
    without_case(change.new_password) != without_case(show_caller(caller).name),
    "the password can't be the name that you sign in with",
    code: "bad_password",
  )

  (was, now) = (change.old_password, Password.new(change.new_password))
  members.new_password(request, caller, was, now, database, (_, member) => {
    http.json_of(200, view_of(member))
  })
}

// Joining also takes "ß" for "ss" and "İ" for "i" in a password, which `unicode.name_key` doesn't.
fn without_case(text: Str) -> Text {
  unicode.upper(unicode.lower_simple(unicode.nfc(unicode.trim(text))))
}

data Named is http.Query { name: Text }

// `by_name` only finds an email address once it's confirmed, and this server confirms none.
fn find_member(caller: Staff<Text>, wanted: Named) -> MemberView {
  access.permit(caller.role, :find_members)
  view_of(error.found(database.members().any_by_name(wanted.name)))
}

data NewRole is Json { role: Role }

fn set_role(caller: Staff<Text>, request: Request, id: Str, new: NewRole) -> Response {
  permission = members.allowed_by_app()  // `as_staff` would never let an admin be demoted.
  database.write(request, caller, (_, tx) => {
    access.permit_role_change(tx.role, caller.id, id)
    members.set_role(edit tx, id, new.role.rank, permission, database)

    // Otherwise they could repeat an idempotency key to see what their old role was shown.
    tx.withhold_stored_responses(id)
    http.json_of(200, view_of(error.found(tx.members.get(id))))
  })
}
