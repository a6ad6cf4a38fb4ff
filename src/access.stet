// Who may do what. Handlers don't test the caller themselves.
import error
import json { Json }

// `rank` is what the accounts library stores as a member's role, so it must never change.
pub table Role | rank: Int {
  customer     | 0
  agent        | 1
  product      | 2
  admin        | 3
}

pub Role is Json

pub type Action = define_offers | find_members | set_roles

// A higher rank doesn't include the lower ones: agents and product staff have different jobs.
table role_may(role: Role, action: Action) -> Bool {
  :admin   | _              => true
  :product | :define_offers => true
  :agent   | :find_members  => true
  _        | _              => false
}

pub fn role_of(rank: Int) -> Role {
  match rank {
    1 => :agent
    2 => :product
    3 => :admin
    else => :customer
  }
}

claim every role: Role { role_of(role.rank) == role }

pub fn may(rank: Int, action: Action) -> Bool {
  claim if action is :define_offers {
    result == (rank == Role.product.rank or rank == Role.admin.rank)
  }

  claim if action is :set_roles { result == (rank == Role.admin.rank) }

  role_may(role_of(rank), action)
}

pub fn permit(rank: Int, action: Action) {
  claim succeeds == may(rank, action)

  if not may(rank, action) {
    fail error.forbidden("your role can't do that", code: "not_allowed")
  }
}
