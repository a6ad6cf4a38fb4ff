// A household's services, which are billed together and can earn each other discounts.
import ./calendar { Day, Month }
import ./owed
import ./rate { Kept }
import ./service { Service }

pub const max_months = 120
pub type MonthCount = Int where 1 <= it <= max_months

// Each service comes with its id.
pub data Household { services: List<(Text, Service)> }

pub fn Household.kept_on(self, day: Day) -> Kept {
  claim result.phones == owed.count_kept(@services, :phone, day)
  claim result.broadband == owed.count_kept(@services, :broadband, day)

  var kept = Kept {}
  for (_, service) in @services {
    if service.runs_on(day) { kept = kept.plus(service.kind(), 1) }
  }

  kept
}

pub spec fn are_kept_from(services: [(Text, Service)], first: Int, kept: [Kept]) -> Bool {
  every at, count in kept {
    count.phones == owed.count_kept(services, :phone, first + at)
      and count.broadband == owed.count_kept(services, :broadband, first + at)
  }
}

pub fn Household.kept_from(self, first: Day, days: Size) -> List<Kept> {
  claim result.size == days and are_kept_from(@services, first, result)

  List.filled_by(days, at => @kept_on(first + at))
}

// The months to project from `first`. Unless the customer says how many, that's at least two years,
// and enough to show a whole month after the last thing that's due to happen.
pub fn Household.months_from(self, first: Month, count: MonthCount?) -> List<Month> {
  claim if count is some(chosen) { result.size == chosen } else { 24 <= result.size <= 120 }
  claim result[0].first == first.first and calendar.are_consecutive(result)

  if count is some(chosen) { return first.onward(chosen) }
  settled = @services.map(((_, service)) => settled_on(service)).max() else first.first
  needed = first.name().months_until(calendar.month_of(settled).name()) + 2
  first.onward(needed.clamp(24, max_months))
}

// A day after which a service's own terms change no more.
fn settled_on(service: Service) -> Day {
  if service.notice is some(notice) { return notice.last_day + 1 }
  deal = service.latest_deal()
  var days: List<Day> = [service.commitment_end(deal)]
  for discount in deal.offer.discounts {
    if discount.months is some(months) { days.push(calendar.months_after(deal.start, months)) }
  }

  for suspension in service.suspensions { days.push(suspension.last + 1) }
  for increase in service.increases { days.push(increase.effective) }
  days.max() else panic("the list began with a day")
}
