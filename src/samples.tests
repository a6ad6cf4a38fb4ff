// Values that several files of tests share.
import time { Date }
import ./calendar { Day }
import ./commitment { Suspension }
import ./household { Household }
import ./offer { Condition, Discount, Offer }
import ./service { Deal, Notice, PriceIncrease, Service }
import ./switch { Switch }

pub fn day(date: Str) -> Day {
  (Date.parse(date) else panic("that's not a date")).day_number()
}

pub fn suspension(first: Str, last: Str) -> Suspension {
  Suspension { first: day(first), last: day(last) }
}

pub fn notice(given: Str, last_day: Str) -> Notice {
  Notice { given: day(given), last_day: day(last_day) }
}

// 3.00 a month more, from the day after its window closes.
pub fn increase(announced: Str, free_through: Str) -> PriceIncrease {
  PriceIncrease {
    announced: day(announced),
    effective: day(free_through) + 1,
    free_through: day(free_through),
    monthly_cents: 300,
  }
}

pub fn started(offer: Offer, on: Str = "2027-01-01") -> Service {
  Service(offer.name, Deal { start: day(on), offer })
}

// Each service's id is its position.
pub fn household_of(services: [Service]) -> Household {
  Household { services: List.filled_by(services.size, at => ("{at}", services[at])) }
}

// The services at the `named` positions are leaving.
pub fn switch_of(services: [Service], named: [Int]) -> Switch {
  Switch.named(household_of(services), named.map(at => "{at}"))
    else panic("there's no such service")
}

// 20.00 a month for 12 months, with 30 days' notice and an exit fee of 15.00 a month.
pub fn phone() -> Offer {
  Offer {
    name: "Talk",
    kind: :phone,
    monthly_cents: 2000,
    minimum_term_months: 12,
    notice_days: 30,
    exit_fee_per_month_cents: 1500,
  }
}

// 40.00 a month for 18 months, less 10.00 for the first six, and less 5.00 with a phone line.
pub fn broadband() -> Offer {
  Offer {
    name: "Fiber",
    kind: :broadband,
    monthly_cents: 4000,
    minimum_term_months: 18,
    notice_days: 14,
    exit_fee_per_month_cents: 3800,
    discounts: [
      Discount { name: "Welcome", monthly_cents: 1000, months: 6 },
      Discount { name: "Bundle", monthly_cents: 500, requires: Condition { kind: :phone } },
    ],
  }
}
