// Who may do what. Handlers don't test the caller themselves.
import error
import json { Json }
import server/http
import server/members { Members }
import server/private_rows { Private, Reader }
import server/saved_state { Tx }
import server/verbs
import ./household { Household }
import ./service { Service }
import ./state { State }

// `rank` is what the accounts library stores as a member's role, so it must never change.
pub table Role | rank: Int {
  customer     | 0
  agent        | 1
  product      | 2
  admin        | 3
}

pub Role is Json

pub type Action = define_offers | find_members | serve_households | set_roles

// A higher rank doesn't include the lower ones: agents and product staff have different jobs.
table role_may(role: Role, action: Action) -> Bool {
  :admin   | _                                  => true
  :product | :define_offers                     => true
  :agent   | :find_members or :serve_households => true
  _        | _                                  => false
}

pub fn role_of(rank: Int) -> Role {
  match rank {
    1 => :agent
    2 => :product
    3 => :admin
    else => :customer
  }
}

claim every role: Role { role_of(role.rank) == role }

pub fn may(rank: Int, action: Action) -> Bool {
  claim if action is :define_offers {
    result == (rank == Role.product.rank or rank == Role.admin.rank)
  }

  claim if action is :serve_households {
    result == (rank == Role.agent.rank or rank == Role.admin.rank)
  }

  claim if action is :set_roles { result == (rank == Role.admin.rank) }

  role_may(role_of(rank), action)
}

pub fn permit(rank: Int, action: Action) {
  claim succeeds == may(rank, action)

  if not may(rank, action) {
    fail error.forbidden("your role can't do that", code: "not_allowed")
  }
}

// Nobody changes their own role, so whoever demotes an admin is still one.
pub fn permit_role_change(rank: Int, caller: Str, member: Str) {
  claim succeeds == (rank == Role.admin.rank and member != caller)

  permit(rank, :set_roles)
  if member == caller {
    fail error.forbidden("you can't change your own role", code: "not_allowed")
  }
}

// The caller of a route that changes a household. Anyone else gets 403 before their request is
// read. A role can be lost while a request waits, so `writer_for` tests it again inside the change.
pub check Agent { pub readonly staff: http.Staff<Text> }

pub Agent is verbs.Caller<Text> {
  checks = ["agent"]
  fn admit(take staff: http.Staff<Text>, _given: (), edit _tx: verbs.NoDatabase) -> Agent {
    permit(staff.role, :serve_households)
    Agent { staff }
  }
}

// The right to read one household's services.
pub check Viewer { reader: Reader }

// Someone else's household gets 404, as if it didn't exist.
pub fn viewer_for(caller: http.SignedIn<Text>, members: Members, household: Str) -> Viewer {
  claim if succeeds {
    result.reader.owner == caller.id or may(caller.role, :serve_households)
  }

  claim succeeds
    == ((household == caller.id or may(caller.role, :serve_households))
      and members.get(household) is not none)
  claim if succeeds { result.reader.owner == household }

  if household != caller.id and not may(caller.role, :serve_households) { fail error.not_found() }
  _ = error.found(members.get(household))
  Viewer { reader: private_rows.read_as(household) }
}

pub fn writer_for(tx: Tx, household: Str) -> Viewer {
  claim succeeds == (may(tx.role, :serve_households) and household != tx.user_id)
  claim if succeeds { result.reader.owner == household }

  permit(tx.role, :serve_households)
  if household == tx.user_id {
    fail error.forbidden("you can't change your own household", code: "not_allowed")
  }

  Viewer { reader: private_rows.read_as(household) }
}

pub fn Viewer.household(self) -> Str { @reader.owner }

pub fn Viewer.key(self, id: Str) -> (Text, Text) { (@reader.owner, id) }

// Returns none for another household's service.
pub fn Viewer.open(self, stored: Private<Service>) -> read Service? { stored.read(@reader) }

pub fn service(state: State, viewer: Viewer, id: Str) -> Service {
  stored = error.found(state.services.get(viewer.key(id)))
  viewer.open(stored) else panic("a service is kept under its owner")
}

pub spec fn Viewer.finds(self, state: State, id: Str, service: Service) -> Bool {
  state.services.row(@key(id)) is some(stored) and @open(stored) == service
}

// Fails with 404 unless the household has all of them.
pub fn services(state: State, viewer: Viewer, ids: [Text]) -> List<(Text, Service)> {
  claim if succeeds {
    result.size == ids.size
      and every at, (id, found) in result { id == ids[at] and viewer.finds(state, id, found) }
  }

  var named = List<(Text, Service)>()
  for id in ids { named.push((id, service(state, viewer, id))) }
  named
}

// Its services are in the order that they were recorded.
pub fn household(state: State, viewer: Viewer) -> Household {
  keys = state.services.all().under(viewer.reader.owner).keys()
  Household { services: keys.map(((_, id)) => (id, service(state, viewer, id))) }
}
