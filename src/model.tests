// Random households, and a slow, plain model of what they pay. The model reads what was recorded,
// and calls none of the code that works out rates, fees or bills.
import random
import time { Date }
import ./commitment { Suspension }
import ./jump { Cause }
import ./offer { Condition, Discount, Kind, Offer }
import ./samples
import ./service { Deal, Notice, PriceIncrease, Service }

// A leap day is coming, and every service's history is packed into the months around it.
pub const today = samples.day("2028-01-20")

fn any_kind(edit rng: random.Rng) -> Kind {
  if rng.below(2) == 0 { :phone } else { :broadband }
}

fn any_offer(edit rng: random.Rng, kind: Kind) -> Offer {
  var discounts = List<Discount>()
  for number in 0..rng.below(4) {
    condition = Condition { kind: any_kind(edit rng), count: 1 + rng.below(3) / 2 }
    discounts.push(Discount {
      name: "Discount {number}",
      monthly_cents: 1 + rng.below(1500),
      months: if rng.below(2) == 0 { 1 + rng.below(5) } else { none },
      requires: if rng.below(3) > 0 { condition } else { none },
    })
  }

  Offer {
    name: "Offer",
    kind,
    monthly_cents: rng.below(4000),
    minimum_term_months: rng.below(7),
    notice_days: rng.below(40),
    exit_fee_per_month_cents: rng.below(4000),
    discounts,
  }
}

fn record_anything(edit rng: random.Rng, edit line: Service) {
  (near, past) = (today - 90 + rng.below(180), today - rng.below(60))
  match rng.below(8) {
    0 | 1 => line.upgrade(Deal { start: near, offer: any_offer(edit rng, line.kind()) })
    2..=4 => line.suspend(Suspension { first: near, last: near + rng.below(40) })
    5 | 6 => {
      increase = PriceIncrease {
        announced: past,
        effective: past + rng.below(60),
        free_through: past + rng.below(60),
        monthly_cents: 1 + rng.below(500),
      }

      line.raise_price(increase, today)
    }
    else => {
      line.give_notice(Notice { given: past, last_day: past + rng.below(120) }, today)
      for moved_on in [(past + today) / 2, today] {
        if rng.below(2) == 0 { line.move_notice(moved_on + rng.below(120), moved_on) }
      }
    }
  }
}

pub fn any_services(seed: u64) -> List<Service> {
  var rng = random.new(seed), services = List<Service>()
  for _ in 0..=rng.below(4) {
    kind = any_kind(edit rng)
    var line = Service("Line", Deal {
      start: today - 120 + rng.below(150),
      offer: any_offer(edit rng, kind),
    })

    // What's refused leaves the service as it was.
    for _ in 0..rng.below(7) {
      record_anything(edit rng, edit line) catch _ {}
    }

    services.push(line)
  }

  services
}

fn plus_months(day: Int, months: Int) -> Int {
  (Date.from_day_number(day).plus_months(months) else panic("too late")).day_number()
}

fn is_kept(line: Service, day: Int) -> Bool {
  line.deals[0].start <= day <= (line.notice?.last_day else day)
}

fn is_served(line: Service, day: Int) -> Bool {
  is_kept(line, day) and line.suspensions.all(pause => day < pause.first or day > pause.last)
}

fn deal_of(line: Service, day: Int) -> Deal {
  line.deals.filter(deal => deal.start <= day).max_by(deal => deal.start) else panic("too early")
}

fn price_before_discounts(line: Service, day: Int) -> Int {
  deal = deal_of(line, day)
  var cents: Int = deal.offer.monthly_cents
  for increase in line.increases {
    if increase.effective <= day and deal_of(line, increase.announced) == deal {
      cents += increase.monthly_cents
    }
  }

  cents
}

fn has_expired(discount: Discount, deal: Deal, day: Int) -> Bool {
  discount.months is some(months) and plus_months(deal.start, months) <= day
}

fn is_earned(services: [Service], which: Int, discount: Discount, day: Int) -> Bool {
  if has_expired(discount, deal_of(services[which], day), day) { return false }
  condition = discount.requires else return true
  var others = 0
  for at, other in services {
    if at != which and is_kept(other, day) and other.deals[0].offer.kind == condition.kind {
      others += 1
    }
  }

  others >= condition.count
}

fn monthly_rate(services: [Service], which: Int, day: Int) -> Int {
  line = services[which]
  if not is_served(line, day) { return 0 }
  earned = deal_of(line, day).offer.discounts.filter(each => is_earned(services, which, each, day))
  max(price_before_discounts(line, day) - earned.sum(discount => discount.monthly_cents), 0)
}

pub fn exit_fee(line: Service) -> Int {
  notice = line.notice else return 0
  for given in notice.replaced_days + [notice.given] {
    if line.increases.any(rise => rise.announced <= given <= rise.free_through) { return 0 }
  }

  deal = deal_of(line, notice.last_day)
  term = plus_months(deal.start, deal.offer.minimum_term_months) - deal.start
  var left = term
  for day in deal.start..=notice.last_day {
    if is_served(line, day) { left -= 1 }
  }

  if left <= 0 { return 0 }
  deal.offer.exit_fee_per_month_cents * deal.offer.minimum_term_months * left / term
}

// What one service is billed for the month that begins on `first`, with any exit fee.
pub fn billed(services: [Service], which: Int, first: Int) -> Int {
  end = plus_months(first, 1)
  var sum = 0
  for day in first..end { sum += monthly_rate(services, which, day) }
  is_last_bill = services[which].notice is some(notice) and first <= notice.last_day < end
  fee = if is_last_bill { exit_fee(services[which]) } else { 0 }
  (sum.mul_div(1, end - first, :half_up) else panic("too large")) + fee
}

// What another provider bills for the month that begins on `first`, if it starts after `last_day`.
pub fn billed_elsewhere(monthly_cents: Int, last_day: Int, first: Int) -> Int {
  end = plus_months(first, 1)
  days = max(end - max(first, last_day + 1), 0)
  monthly_cents.mul_div(days, end - first, :half_up) else panic("too large")
}

// Something that moves a monthly rate by `cents`. Its explanation has to have the `words`.
pub data Event { cause: Cause, cents: Int, words: Text }

// What the deal's first `count` discounts take off between them.
fn saved_by(services: [Service], which: Int, count: Int, day: Int) -> Int {
  earned = deal_of(services[which], day).offer.discounts[..count]
    .filter(each => is_earned(services, which, each, day))
  min(earned.sum(discount => discount.monthly_cents), price_before_discounts(services[which], day))
}

// Why a service's rate on `day` differs from the day before.
pub fn events_on(services: [Service], which: Int, day: Int) -> List<Event> {
  line = services[which]
  cents = monthly_rate(services, which, day) - monthly_rate(services, which, day - 1)
  if day == line.deals[0].start { return [Event { cause: :started, cents, words: "starts" }] }
  if line.notice?.last_day == day - 1 {
    return [Event { cause: :ended, cents, words: "has ended" }]
  }

  if not is_served(line, day) {
    return [Event { cause: :suspended, cents, words: "is suspended" }]
  }

  if is_served(line, day - 1) { return events_between(services, which, day - 1, day) }
  var before = day - 1
  while is_kept(line, before) and not is_served(line, before) { before -= 1 }
  if not is_kept(line, before) { return [Event { cause: :resumed, cents, words: "resumes" }] }
  resumed = Event {
    cause: :resumed,
    cents: monthly_rate(services, which, before),
    words: "resumes",
  }

  [resumed] + events_between(services, which, before, day)
}

// Why a service's rate on `day` differs from that on `before`, the last day that it was served.
fn events_between(services: [Service], which: Int, before: Int, day: Int) -> List<Event> {
  line = services[which]
  cents = monthly_rate(services, which, day) - monthly_rate(services, which, before)
  deal = deal_of(line, day)
  if deal.start > before {
    return [Event { cause: :upgraded, cents, words: "moves to" }]
  }

  rise = price_before_discounts(line, day) - price_before_discounts(line, before)
  var events: List<Event> = [Event { cause: :price_increased, cents: rise, words: "goes up" }]
  for at, discount in deal.offer.discounts {
    was = saved_by(services, which, at + 1, before) - saved_by(services, which, at, before)
    now = saved_by(services, which, at + 1, day) - saved_by(services, which, at, day)
    cause: Cause = if has_expired(discount, deal, day) {
      :discount_expired
    } else if not is_earned(services, which, discount, day) {
      :discount_lost
    } else if not is_earned(services, which, discount, before) {
      :discount_gained
    } else {
      :discount_resized
    }

    events.push(Event { cause, cents: was - now, words: discount.name })
  }

  events
}
