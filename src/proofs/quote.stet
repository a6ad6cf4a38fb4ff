// Why the running totals in quote.stet give the amounts in owed.stet.
part of quote

// The lists have a rate for each day from `first`. Those in `before` apply through `last_day`.
spec fn rate_on(day: Int, first: Int, before: [Int], after: [Int], last_day: Int) -> Int {
  if day <= last_day { before.get(day - first) else 0 } else { after.get(day - first) else 0 }
}

spec fn rate_days_in(month: Month, first: Int, before: [Int], after: [Int], last_day: Int) -> Int {
  opaque
  range_list(month.first, month.end).sum(day => rate_on(day, first, before, after, last_day))
}

spec fn total_for(months: [Month], first: Int, before: [Int], after: [Int], last_day: Int) -> Int {
  opaque
  months.sum(month => month.average(rate_days_in(month, first, before, after, last_day)))
}

spec fn has_each_day(items: [Int], months: [Month]) -> Bool {
  months.size >= 1
    and items.size >= 1
    and items.size == months[months.size - 1].end - months[0].first
}

spec fn are_totals_by_last_day(
  totals: [Int],
  months: [Month],
  before: [Int],
  after: [Int],
) -> Bool {
  has_each_day(totals, months)
    and before.size == after.size == totals.size
    and every at, cents in totals {
      cents == total_for(months, months[0].first, before, after, months[0].first + at)
    }
}

proof fn month_after_last_day(
  month: Month,
  first: Int,
  before: [Int],
  after: [Int],
  last_day: Int,
) {
  require last_day < month.first, first <= month.first, month.end <= first + after.size
  claim rate_days_in(month, first, before, after, last_day)
    == after[month.first - first..month.end - first].sum()
}

proof fn one_day_later(
  months: [Month],
  at: Int,
  first: Int,
  before: [Int],
  after: [Int],
  day: Int,
) {
  require are_consecutive(months), 0 <= at < months.size, months[at].first <= day < months[at].end
  require 0 <= day - first < before.size, before.size == after.size

  spec was = rate_days_in(months[at], first, before, after, day - 1)
  spec now = rate_days_in(months[at], first, before, after, day)
  claim now == was + before[day - first] - after[day - first]
  claim total_for(months, first, before, after, day)
    == total_for(months, first, before, after, day - 1)
      + months[at].average(now)
      - months[at].average(was)

  calendar.consecutive_months_are_in_order(months)
  sum_differs_at(
    range_list(months[at].first, months[at].end),
    day - months[at].first,
    each => rate_on(each, first, before, after, day),
    each => rate_on(each, first, before, after, day - 1),
  )
  prove every i, month in months {
    if i != at {
      rate_days_in(month, first, before, after, day)
        == rate_days_in(month, first, before, after, day - 1)
    }
  } by {
    sum_same(
      range_list(month.first, month.end),
      each => rate_on(each, first, before, after, day),
      each => rate_on(each, first, before, after, day - 1),
    )
  }
}

spec fn are_rates_with(rates: [Int], service: Service, first: Int, kept: [rate.Kept]) -> Bool {
  rates.size == kept.size and every at, cents in rates {
    cents == owed.rate_with(service, first + at, kept[at].phones, kept[at].broadband)
  }
}

spec fn are_rates_among(
  rates: [Int],
  services: [(Text, Service)],
  service: Service,
  first: Int,
) -> Bool {
  every at, cents in rates { cents == owed.rate_among(services, service, first + at) }
}

proof fn rates_follow_counts(
  services: [(Text, Service)],
  service: Service,
  first: Int,
  kept: [rate.Kept],
  rates: [Int],
) {
  require are_kept_from(services, first, kept), are_rates_with(rates, service, first, kept)
  claim are_rates_among(rates, services, service, first)
}

spec fn give_charges_by_day(
  totals: [Int],
  services: [(Text, Service)],
  leaving: Service,
  months: [Month],
) -> Bool {
  has_each_day(totals, months)
    and totals[totals.size - 1] == owed.charges(services, leaving, months)
    and every at, cents in totals {
      cents == owed.charges_through(services, leaving, months, months[0].first + at)
    }
}

proof fn leaving_totals_are_right(
  services: [(Text, Service)],
  leaving: Service,
  months: [Month],
  before: [Int],
  after: [Int],
  totals: [Int],
) {
  require are_consecutive(months), are_totals_by_last_day(totals, months, before, after)
  require are_rates_among(before, services, leaving, months[0].first),
    every cents in after { cents == 0 }
  claim give_charges_by_day(totals, services, leaving, months)

  first = months[0].first
  calendar.consecutive_months_are_in_order(months)
  the_last_total_is_for_staying(services, leaving, months, before, after, totals)
  prove every at, cents in totals {
    cents == owed.charges_through(services, leaving, months, first + at)
  } by {
    prove every month in months {
      month.average(rate_days_in(month, first, before, after, first + at))
        == owed.charge_through(services, leaving, month, first + at)
    } by {
      sum_same(
        range_list(month.first, month.end),
        day => rate_on(day, first, before, after, first + at),
        day => if day <= first + at { owed.rate_among(services, leaving, day) } else { 0 },
      )
    }

    sum_same(
      months,
      month => month.average(rate_days_in(month, first, before, after, first + at)),
      month => owed.charge_through(services, leaving, month, first + at),
    )
  }
}

proof fn the_last_total_is_for_staying(
  services: [(Text, Service)],
  service: Service,
  months: [Month],
  before: [Int],
  after: [Int],
  totals: [Int],
) {
  require are_consecutive(months), are_totals_by_last_day(totals, months, before, after)
  require are_rates_among(before, services, service, months[0].first)
  claim totals[totals.size - 1] == owed.charges(services, service, months)

  first = months[0].first
  calendar.consecutive_months_are_in_order(months)
  prove every month in months {
    rate_days_in(month, first, before, after, first + totals.size - 1)
      == range_list(month.first, month.end).sum(day => owed.rate_among(services, service, day))
  }

  sum_same(
    months,
    month => month.average(rate_days_in(month, first, before, after, first + totals.size - 1)),
    month => owed.charge(services, service, month),
  )
}

spec fn give_losses_by_day(
  totals: [Int],
  services: [(Text, Service)],
  remaining: [(Text, Service)],
  other: Service,
  months: [Month],
) -> Bool {
  opaque
  has_each_day(totals, months) and every at, cents in totals {
    cents - totals[totals.size - 1]
      == owed.discounts_lost(services, remaining, other, months, months[0].first + at)
  }
}

proof fn remaining_totals_are_right(
  services: [(Text, Service)],
  remaining: [(Text, Service)],
  other: Service,
  months: [Month],
  before: [Int],
  after: [Int],
  totals: [Int],
) {
  require are_consecutive(months), are_totals_by_last_day(totals, months, before, after)
  require are_rates_among(before, services, other, months[0].first)
  require are_rates_among(after, remaining, other, months[0].first)
  claim give_losses_by_day(totals, services, remaining, other, months)

  first = months[0].first
  calendar.consecutive_months_are_in_order(months)
  the_last_total_is_for_staying(services, other, months, before, after, totals)
  prove every at, cents in totals {
    cents - totals[totals.size - 1]
      == owed.discounts_lost(services, remaining, other, months, first + at)
  } by {
    prove every month in months {
      month.average(rate_days_in(month, first, before, after, first + at))
        == owed.charge_if_left(services, remaining, other, month, first + at)
    } by {
      sum_same(
        range_list(month.first, month.end),
        day => rate_on(day, first, before, after, first + at),
        day => if day <= first + at {
          owed.rate_among(services, other, day)
        } else {
          owed.rate_among(remaining, other, day)
        },
      )
    }
  }
}

spec fn counts_each_day(kept: [rate.Kept], switch: Switch, months: [Month]) -> Bool {
  months.size >= 1
    and kept.size == months[months.size - 1].end - months[0].first
    and are_kept_from(switch.household.services, months[0].first, kept)
}

spec fn is_right_for_leaving(
  costs: LeavingCosts,
  services: [(Text, Service)],
  leaving: (Text, Service),
  today: Day,
  months: [Month],
  earliest: Day,
) -> Bool {
  opaque
  months.size >= 1
    and costs.staying_cents == owed.charges(services, leaving.1, months)
    and costs.shares.size == months[months.size - 1].end - earliest
    and every at, share in costs.shares {
      is_right_share(share, services, leaving, today, months, earliest + at)
    }
}

spec fn cover_all_leaving(
  leaving_costs: [LeavingCosts],
  switch: Switch,
  today: Day,
  months: [Month],
  earliest: Day,
) -> Bool {
  leaving_costs.size == switch.leaving.size and every at, costs in leaving_costs {
    is_right_for_leaving(
      costs,
      switch.household.services,
      switch.leaving[at],
      today,
      months,
      earliest,
    )
  }
}

proof fn leaving_costs_add_up_to_staying(
  leaving_costs: [LeavingCosts],
  switch: Switch,
  today: Day,
  months: [Month],
  earliest: Day,
) {
  require cover_all_leaving(leaving_costs, switch, today, months, earliest)
  claim leaving_costs.sum(costs => costs.staying_cents)
    == switch.leaving.sum(((_, each)) => owed.charges(switch.household.services, each, months))
}

proof fn leaving_costs_make_right_shares(
  quote: Quote,
  leaving_costs: [LeavingCosts],
  switch: Switch,
  today: Day,
  months: [Month],
  earliest: Day,
) {
  require cover_all_leaving(leaving_costs, switch, today, months, earliest)
  require quote.services.size == leaving_costs.size,
    every at, costs in leaving_costs {
      costs.shares.get(quote.last_day.day_number() - earliest) == quote.services[at]
    }

  claim has_right_shares(quote, switch, today, months) and is_free_in_windows(quote, switch, today)
}

spec fn cover_all_remaining(
  remaining_costs: [RemainingCosts],
  switch: Switch,
  months: [Month],
) -> Bool {
  remaining = switch.remaining.services
  remaining_costs.size == remaining.size and every at in 0..remaining.size {
    remaining_costs[at].service == remaining[at].0
      and give_losses_by_day(
        remaining_costs[at].totals,
        switch.household.services,
        remaining,
        remaining[at].1,
        months,
      )
  }
}

spec fn loss_at(totals: [Int], at: Int) -> Int { (totals.get(at) else 0) - (totals.last() else 0) }

spec fn are_losses_at(losses: [Loss], remaining_costs: [RemainingCosts], at: Int) -> Bool {
  opaque
  losses.sum(loss => loss.cents) == remaining_costs.sum(costs => loss_at(costs.totals, at))
    and every costs in remaining_costs {
      loss_at(costs.totals, at) == 0 or any loss in losses {
        loss.service == costs.service and loss.cents == loss_at(costs.totals, at)
      }
    }
    and every loss in losses {
      any costs in remaining_costs {
        loss.service == costs.service and loss.cents == loss_at(costs.totals, at)
      }
    }
}

proof fn remaining_costs_make_right_losses(
  quote: Quote,
  remaining_costs: [RemainingCosts],
  switch: Switch,
  months: [Month],
) {
  require months.size >= 1, cover_all_remaining(remaining_costs, switch, months), adds_up(quote)
  require months[0].first <= quote.last_day.day_number() < months[months.size - 1].end
  require are_losses_at(
    quote.discounts_lost,
    remaining_costs,
    quote.last_day.day_number() - months[0].first,
  )
  claim has_right_losses(quote, switch, months)

  (last_day, remaining) = (quote.last_day.day_number(), switch.remaining.services)
  prove every at in 0..remaining.size {
    loss_at(remaining_costs[at].totals, last_day - months[0].first) == owed.discounts_lost(
      switch.household.services,
      remaining,
      remaining[at].1,
      months,
      last_day,
    )
  }
}

proof fn replacement_totals_are_right(
  price: Replacement,
  months: [Month],
  before: [Int],
  after: [Int],
  totals: [Int],
) {
  require are_consecutive(months), are_totals_by_last_day(totals, months, before, after)
  require every cents in before { cents == 0 },
    every cents in after { cents == price.monthly_cents }
  claim every at, cents in totals {
    price.setup_cents + cents == owed.replacement(price, months, months[0].first + at)
  }

  first = months[0].first
  calendar.consecutive_months_are_in_order(months)
  prove every at, cents in totals {
    price.setup_cents + cents == owed.replacement(price, months, first + at)
  } by {
    last_day = first + at
    prove every month in months {
      rate_days_in(month, first, before, after, last_day)
        == price.monthly_cents * range_list(month.first, month.end).count(day => day > last_day)
    } by {
      sum_same(
        range_list(month.first, month.end),
        day => rate_on(day, first, before, after, last_day),
        day => if day > last_day { price.monthly_cents } else { 0 },
      )
    }
  }
}
