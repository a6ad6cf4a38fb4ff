// Some of a household's services, which all end on the same last day.
import ./calendar { Day }
import ./household { Household }
import ./service { Service }

pub type ServiceIds = List<Text>
  where it.size >= 1 and Set.of(it).size == it.size, "must name one or more services, each once"

pub type Switch {
  pub readonly household: Household,
  pub readonly leaving: List<(Text, Service)>,
  pub readonly remaining: Household,
}
  claim @leaving.size >= 1

  // Each service either leaves or stays, so nothing is counted twice or left out.
  claim is_permutation(@household.services, @leaving + @remaining.services)

// Returns none if an id isn't in the household.
pub fn Switch.named(take household: Household, ids: [Text]) -> Switch? {
  require ids.size >= 1
  claim if result is some(switch) {
    switch.household == old household
      and switch.leaving.size == ids.size
      and every at, id in ids { switch.leaving[at].0 == id }
  }

  var leaving = List<(Text, Service)>(), remaining = copy household
  for id in ids {
    at = try remaining.services.find_where(((each, _)) => each == id)
    leaving.push(remaining.services.remove(at))
  }

  Switch { household, leaving, remaining }
}

// The earliest last day that all of them allow.
pub fn earliest_last_day(leaving: [(Text, Service)], given: Day) -> Day {
  require leaving.size >= 1
  claim result >= given
  claim every (_, service) in leaving { service.earliest_last_day(given) <= result }
  claim any (_, service) in leaving { service.earliest_last_day(given) == result }

  leaving.map(((_, service)) => service.earliest_last_day(given)).max()
    else panic("there's at least one service")
}
