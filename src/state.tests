// These tests break each rule in `State.rules` on purpose. The routes never do, so nothing else
// would notice if a rule were weakened or removed.
import ./access { Role }
import ./samples

fn is_allowed(role: Role, before: State, make_edit: fn(edit State)) -> Bool {
  var after = copy before, tx = saved_state.fake_tx("ann", Moment.epoch(), role.rank)
  make_edit(edit after)
  saved_state.run_rules(before, after, edit tx)
  tx.broken_rule is none
}

test "only product staff define offers" {
  role = each(Role.all)
  allowed = is_allowed(role, State {}, state => state.offers.insert("1", samples.phone()))
  expect allowed == (role is :product | :admin)
}

fn add_service(edit state: State, household: Str, id: Int, owner: Str = "bo") {
  state.services.put((household, "{id}"), Private(owner, samples.started(samples.phone())))
}

test "only agents change a household, even if it's the caller's own" {
  role = each(Role.all)
  var before = State {}
  add_service(edit before, "ann", 1, owner: "ann")
  is_agent = role is :agent | :admin
  expect is_allowed(role, before, state => add_service(edit state, "bo", 1)) == is_agent
  expect is_allowed(role, before, state => state.services.remove(("ann", "1"))) == is_agent
}

test "a service is kept under its owner" {
  expect not is_allowed(:agent, State {}, state => add_service(edit state, "cy", 1))
}

test "a household has at most 50 services" {
  expect is_allowed(
    :agent,
    State {},
    state => for id in 0..50 { add_service(edit state, "bo", id) },
  )
  expect not is_allowed(
    :agent,
    State {},
    state => for id in 0..51 { add_service(edit state, "bo", id) },
  )
}
