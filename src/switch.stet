// Some of a household's services, which all end on the same last day.
import ./calendar { Day }
import ./household { Household }
import ./refusal { Refusal }
import ./service { Notice, Service }

pub type ServiceIds = List<Text>
  where it.size >= 1 and Set.of(it).size == it.size, "must name one or more services, each once"

pub type Switch {
  pub readonly household: Household,
  pub readonly leaving: List<(Text, Service)>,
  pub readonly remaining: Household,
}
  claim @leaving.size >= 1

  // Each service either leaves or stays, so nothing is counted twice or left out.
  claim is_permutation(@household.services, @leaving + @remaining.services)

// Returns none if an id isn't in the household.
pub fn Switch.named(take household: Household, ids: [Text]) -> Switch? {
  require ids.size >= 1
  claim if result is some(switch) {
    switch.household == old household
      and switch.leaving.size == ids.size
      and every at, id in ids { switch.leaving[at].0 == id }
  }

  var leaving = List<(Text, Service)>(), remaining = copy household
  for id in ids {
    at = try remaining.services.find_where(((each, _)) => each == id)
    leaving.push(remaining.services.remove(at))
  }

  Switch { household, leaving, remaining }
}

// The earliest last day that all of them allow.
pub fn earliest_last_day(leaving: [(Text, Service)], given: Day) -> Day {
  require leaving.size >= 1
  claim result >= given
  claim every (_, service) in leaving { service.allows(given, result) }
  claim any (_, service) in leaving { not service.allows(given, result - 1) }

  leaving.map(((_, service)) => service.earliest_last_day(given)).max()
    else panic("there's at least one service")
}

// Why one of the services can't be given notice.
pub data Refused { label: Text, refusal: Refusal }

// Just what `Service.give_notice` asks of a service.
pub spec fn accepts(service: Service, notice: Notice, today: Int) -> Bool {
  service.notice is none and notice.given <= today and service.allows(notice.given, notice.last_day)
}

pub spec fn gains_notice(was: Service, now: Service, notice: Notice) -> Bool {
  was.notice is none
    and now.notice == notice
    and now.deals == was.deals
    and now.suspensions == was.suspensions
    and now.increases == was.increases
}

pub spec fn all_gain_notice(
  was: [(Text, Service)],
  now: [(Text, Service)],
  notice: Notice,
) -> Bool {
  now.size == was.size and every at in 0..was.size {
    now[at].0 == was[at].0 and gains_notice(was[at].1, now[at].1, notice)
  }
}

// Returns the services with the notice given on all of them, or fails for the first that refuses
// it.
pub fn with_notice(
  leaving: [(Text, Service)],
  notice: Notice,
  today: Day,
) -> List<(Text, Service)> {
  claim succeeds == every (_, service) in leaving { accepts(service, notice, today) }
  claim if succeeds { all_gain_notice(leaving, result, notice) }

  var changed = copy leaving
  for edit (_, service) in changed {
    service.give_notice(notice, today) catch refusal {
      fail Refused { label: service.label, refusal }
    }
  }

  changed
}
