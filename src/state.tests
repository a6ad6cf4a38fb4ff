// These tests break each rule in `State.rules` on purpose. The routes never do, so nothing else
// would notice if a rule were weakened or removed.
import ./access { Role }
import ./samples
import ./service { Deal }

fn is_allowed(role: Role, before: State, make_edit: fn(edit State)) -> Bool {
  var after = copy before, tx = saved_state.fake_tx("ann", Moment.epoch(), role.rank)
  make_edit(edit after)
  saved_state.run_rules(before, after, edit tx)
  tx.broken_rule is none
}

test "only product staff define offers" {
  role = each(Role.all)
  allowed = is_allowed(role, State {}, state => state.offers.insert("1", samples.phone()))
  expect allowed == (role is :product | :admin)
}

fn add_service(edit state: State, household: Str, id: Int, owner: Str = "bo") {
  state.services.put((household, "{id}"), Private(owner, samples.started(samples.phone())))
}

test "only agents change a household, and nobody changes their own" {
  (role, owner) = (each(Role.all), each("ann", "bo"))
  var before = State {}
  add_service(edit before, owner, 1, owner)
  may = role is :agent | :admin and owner != "ann"
  upgraded = Private(owner, upgraded_to(samples.phone()))
  expect is_allowed(role, before, state => add_service(edit state, owner, 2, owner)) == may
  expect is_allowed(role, before, state => state.services.put((owner, "1"), upgraded)) == may
  expect is_allowed(role, before, state => state.services.remove((owner, "1"))) == may
}

test "a service is kept under its owner" {
  expect not is_allowed(:agent, State {}, state => add_service(edit state, "cy", 1))
}

fn may_replace(was: Service, now: Service) -> Bool {
  var before = State {}
  before.services.put(("bo", "1"), Private("bo", was))
  is_allowed(:agent, before, state => state.services.put(("bo", "1"), Private("bo", now)))
}

fn upgraded_to(offer: Offer) -> Service {
  var line = samples.started(samples.phone())
  line.upgrade(Deal { start: samples.day("2027-06-01"), offer })
  line
}

test "a signed deal is never rewritten, though an upgrade can be added or removed" {
  (phone, dearer) = (samples.phone(), Offer { ..samples.phone(), monthly_cents: 2001 })
  expect may_replace(samples.started(phone), upgraded_to(dearer))
  expect may_replace(upgraded_to(dearer), samples.started(phone))

  expect not may_replace(samples.started(phone), samples.started(dearer))
  expect not may_replace(samples.started(phone), samples.started(phone, on: "2027-01-02"))
  expect not may_replace(upgraded_to(phone), upgraded_to(dearer))
}

test "a household has at most 50 services" {
  expect is_allowed(
    :agent,
    State {},
    state => for id in 0..50 { add_service(edit state, "bo", id) },
  )
  expect not is_allowed(
    :agent,
    State {},
    state => for id in 0..51 { add_service(edit state, "bo", id) },
  )
}
