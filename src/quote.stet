// What it would cost to drop one service, for each day that could be its last.
part proofs/quote

import json { Json }
import time { Date }
import ./calendar { Day, Month, are_consecutive, date_of }
import ./household { Household, are_kept_from }
import ./owed
import ./rate
import ./service { Notice, Refusal, Service }

// How much more one of the remaining services will cost.
pub data Loss { service: Text, cents: Int }

// A quote holds for notice that's given from today through `give_notice_by`. `charges_cents` is the
// service's own bills until it ends, from the start of this month, which hasn't been billed yet.
pub data Quote {
  last_day: Date,
  give_notice_by: Date,
  total_cents: Int,
  charges_cents: Int,
  exit_fee_cents: Int,
  discounts_lost_cents: Int,
  discounts_lost: List<Loss>,
}

pub Quote is Json

// Every quote counts costs over the same days, so that they can be compared.
pub data Comparison {
  label: Text,
  costs_from: Date,
  costs_through: Date,
  staying_cents: Int,
  staying_costs_least: Bool,
  cheapest: Quote,
  first_without_exit_fee: Quote?,
  quotes: List<Quote>,
}

pub Comparison is Json { writes_null = true }

// The quote has the right charges, and lists just what each of the other services would lose.
pub spec fn has_right_costs(
  quote: Quote,
  services: [(Text, Service)],
  which: Int,
  months: [Month],
) -> Bool {
  opaque
  if not (0 <= which < services.size) { return false }
  (last_day, remaining) = (quote.last_day.day_number(), services.without(which))
  quote.charges_cents == owed.charges_through(services, services[which].1, months, last_day)
    and quote.discounts_lost_cents == remaining.sum(
      ((_, other)) => owed.discounts_lost(services, remaining, other, months, last_day)
    )
    and every (id, other) in remaining {
      owed.discounts_lost(services, remaining, other, months, last_day) == 0
        or any loss in quote.discounts_lost {
          loss.service == id
            and loss.cents == owed.discounts_lost(services, remaining, other, months, last_day)
        }
    }
    and every loss in quote.discounts_lost {
      any (id, other) in remaining {
        loss.service == id
          and loss.cents == owed.discounts_lost(services, remaining, other, months, last_day)
      }
    }
}

// Notice on any day through `give_notice_by` is soon enough, and has the fee that was quoted.
pub spec fn holds_until_its_deadline(quote: Quote, leaving: Service, today: Int) -> Bool {
  opaque
  (last_day, latest) = (quote.last_day.day_number(), quote.give_notice_by.day_number())
  today <= latest and every given in today..=latest {
    leaving.allows(given, last_day)
      and if leaving.has_no_announcement_after(today) {
        owed.exit_fee(leaving, given, last_day) == quote.exit_fee_cents
      } else {
        true
      }
  }
}

// Quotes for dropping the service at position `which`. `months` begins with today's month.
pub fn compare(household: Household, which: Size, today: Day, months: [Month]) -> Comparison {
  require which < household.services.size, months.size >= 1, months[0].first <= today
  proved require are_consecutive(months)
  spec dropped = household.services[which].1

  claim if succeeds {
    every quote in result.quotes {
      has_right_costs(quote, household.services, which, months)
        and quote.exit_fee_cents == owed.exit_fee(dropped, today, quote.last_day.day_number())
    }
  }

  claim if succeeds {
    every quote in result.quotes { holds_until_its_deadline(quote, dropped, today) }
  }

  claim if succeeds {
    result.staying_cents == owed.charges(household.services, dropped, months)
  }

  claim if succeeds {
    every quote in result.quotes {
      quote.total_cents == quote.charges_cents + quote.exit_fee_cents + quote.discounts_lost_cents
        and quote.discounts_lost_cents == quote.discounts_lost.sum(loss => loss.cents)
    }
  }

  claim if succeeds and service.is_in_window(dropped.increases, today) {
    every quote in result.quotes { quote.exit_fee_cents == 0 }
  }

  claim if succeeds {
    result.quotes.has(result.cheapest)
      and every quote in result.quotes { result.cheapest.total_cents <= quote.total_cents }
  }

  // A tie goes to staying.
  claim if succeeds {
    result.staying_costs_least
      == not (any quote in result.quotes { quote.total_cents < result.staying_cents })
  }

  // There's a quote for every last day that notice given today could name.
  spec earliest = dropped.earliest_last_day(today)
  claim succeeds == (dropped.notice is none and earliest < months[months.size - 1].end)
  claim if succeeds {
    result.quotes.size == months[months.size - 1].end - earliest
      and every at, quote in result.quotes { quote.last_day.day_number() == earliest + at }
  }

  claim if succeeds {
    result.costs_from.day_number() == months[0].first
      and result.costs_through.day_number() == months[months.size - 1].end - 1
  }

  // Of the dates that cost least, it's the earliest.
  claim if succeeds {
    every quote in result.quotes {
      if quote.total_cents == result.cheapest.total_cents {
        result.cheapest.last_day.day_number() <= quote.last_day.day_number()
      }
    }
  }

  claim if succeeds and result.first_without_exit_fee is some(free) {
    result.quotes.has(free) and free.exit_fee_cents == 0
  }

  claim if succeeds {
    every quote in result.quotes {
      if quote.exit_fee_cents == 0 {
        result.first_without_exit_fee is some(free)
          and free.last_day.day_number() <= quote.last_day.day_number()
      }
    }
  }

  leaving = household.services[which].1
  if leaving.notice is not none { fail Refusal.under_notice }
  (first, end) = (months[0].first, months[months.size - 1].end)
  costs = costs_of_dropping(household, which, months)
  var quotes = List<Quote>(), latest_notice = today
  for last_day in leaving.earliest_last_day(today)..end {
    invariant latest_notice >= today
      and every given in today..=latest_notice { leaving.allows(given, last_day) }
    invariant every earlier in quotes { holds_until_its_deadline(earlier, leaving, today) }

    while leaving.earliest_last_day(latest_notice + 1) <= last_day {
      invariant latest_notice >= today
        and every given in today..=latest_notice { leaving.allows(given, last_day) }

      latest_notice += 1
    }

    prove every given in today..=latest_notice { leaving.allows(given, last_day + 1) }
    quote =
      quote_for(leaving, Notice { given: today, last_day }, latest_notice, costs, last_day - first)
    proof right_costs_make_a_right_quote(quote, costs, household, which, months)
    quotes.push(quote)
  }

  cheapest = quotes.min_by(quote => quote.total_cents) else fail Refusal.too_few_months
  staying_cents = costs.own[costs.own.size - 1]
  Comparison {
    label: leaving.label,
    costs_from: date_of(first),
    costs_through: date_of(end - 1),
    staying_cents,
    staying_costs_least: staying_cents <= cheapest.total_cents,
    cheapest,
    first_without_exit_fee: quotes.first_where(quote => quote.exit_fee_cents == 0),
    quotes,
  }
}

// `at` is the last day's position in `costs`, and `latest_notice` is what the notice period allows.
fn quote_for(
  leaving: Service,
  notice: Notice,
  latest_notice: Day,
  costs: Costs,
  at: Size,
) -> Quote {
  claim result.last_day.day_number() == notice.last_day and is_read_from(result, costs, at)
  claim result.total_cents
    == result.charges_cents + result.exit_fee_cents + result.discounts_lost_cents
  claim result.exit_fee_cents == owed.exit_fee(leaving, notice.given, notice.last_day)
  claim if notice.given <= latest_notice
      and every given in notice.given..=latest_notice { leaving.allows(given, notice.last_day) } {
    holds_until_its_deadline(result, leaving, notice.given)
  }

  discounts_lost = losses_at(costs, at)
  (charges_cents, exit_fee_cents) = (costs.own[at], leaving.exit_fee(notice))
  discounts_lost_cents = discounts_lost.sum(loss => loss.cents)
  Quote {
    last_day: date_of(notice.last_day),
    give_notice_by: date_of(deadline(leaving, notice, latest_notice)),
    total_cents: charges_cents + exit_fee_cents + discounts_lost_cents,
    charges_cents,
    exit_fee_cents,
    discounts_lost_cents,
    discounts_lost,
  }
}

fn losses_at(costs: Costs, at: Size) -> List<Loss> {
  claim are_losses_at(result, costs, at)

  costs.others
    .map(((service, bills)) => Loss { service, cents: bills[at] - bills[bills.size - 1] })
    .filter(loss => loss.cents != 0)
}

// If it's a free window that waives the fee, notice can't wait until that has closed.
fn deadline(leaving: Service, notice: Notice, latest_notice: Day) -> Day {
  claim min(notice.given, latest_notice) <= result <= latest_notice
  claim if leaving.has_no_announcement_after(notice.given) {
    every given in notice.given..=result {
      owed.exit_fee(leaving, given, notice.last_day)
        == owed.exit_fee(leaving, notice.given, notice.last_day)
    }
  }

  closes = leaving.free_through(notice.given) else return latest_notice
  is_waived = leaving.exit_fee(Notice { ..notice, given: closes + 1 }) > 0
  if is_waived { min(closes, latest_notice) } else { latest_notice }
}

// Each list has an item for each day of the months: what a service's bills for all those months
// come to, if that's the leaving service's last day. So its last item is what they come to if it
// stays.
data Costs { own: List<Int>, others: List<(Text, List<Int>)> }

fn costs_of_dropping(household: Household, which: Size, months: [Month]) -> Costs {
  proved require which < household.services.size, months.size >= 1, are_consecutive(months)
  claim are_right(result, household.services, which, months)

  (first, days) = (months[0].first, months[months.size - 1].end - months[0].first)
  var remaining = copy household
  (_, leaving) = remaining.services.remove(which)
  (kept_before, kept_after) = (household.kept_from(first, days), remaining.kept_from(first, days))
  (own_rates, no_rates) = (daily_rates(leaving, first, kept_before), List.filled(days, 0))
  own = bills_by_last_day(months, own_rates, no_rates)
  proof rates_follow_counts(household.services, leaving, first, kept_before, own_rates)
  proof own_bills_are_right(household.services, leaving, months, own_rates, no_rates, own)

  var others = List<(Text, List<Int>)>()
  for done, (id, other) in remaining.services {
    invariant others.size == done and every at in 0..done {
      others[at].0 == remaining.services[at].0
        and shows_losses(
          others[at].1,
          household.services,
          remaining.services,
          remaining.services[at].1,
          months,
        )
    }

    (before, after) =
      (daily_rates(other, first, kept_before), daily_rates(other, first, kept_after))
    bills = bills_by_last_day(months, before, after)
    proof other_bills_are_right(
      household.services, remaining.services, other, months, before, after, bills,
    )
    others.push((id, bills))
  }

  Costs { own, others }
}

fn daily_rates(service: Service, first: Day, kept: [rate.Kept]) -> List<Int> {
  claim are_rates_with(result, service, first, kept)

  List.filled_by(kept.size, at => rate.on(first + at, service, kept[at]).cents())
}

// For each day, the sum of the months' bills at the rates in `before` through that day, and at
// those in `after` from then on. Each month is rounded by itself, just as its bill will be.
fn bills_by_last_day(months: [Month], before: [Int], after: [Int]) -> List<Int> {
  proved require months.size >= 1, are_consecutive(months)
  proved require before.size == after.size == months[months.size - 1].end - months[0].first
  claim are_bills_by_last_day(result, months, before, after)

  first = months[0].first
  sums_after = months.map(month => after[month.first - first..month.end - first].sum())
  prove every at, month in months {
    sums_after[at] == rate_days_in(month, first, before, after, first - 1)
      and sums_after[at] == rate_days_in(month, first, before, after, month.first - 1)
  } by {
    month_after_last_day(month, first, before, after, first - 1)
  }

  var total = 0, totals = List<Int>()
  for at, month in months {
    invariant total
      == months[..at].sum(each => each.average(rate_days_in(each, first, before, after, first - 1)))

    total += month.prorate(sums_after[at])
  }

  // Move the last day on by one at a time, which changes only its own month's bill.
  for at, month in months {
    invariant totals.size == if at == 0 { 0 } else { months[at - 1].end - first }
    invariant total == bills_for(months, first, before, after, first + totals.size - 1)
    invariant every day, each in totals {
      each == bills_for(months, first, before, after, first + day)
    }

    var rate_days = sums_after[at]
    for day in month.first - first..month.end - first {
      invariant totals.size == day
      invariant rate_days == rate_days_in(month, first, before, after, first + day - 1)
      invariant total == bills_for(months, first, before, after, first + day - 1)

      proof one_day_later(months, at, first, before, after, first + day)
      moved = rate_days + before[day] - after[day]
      total += month.prorate(moved) - month.prorate(rate_days)
      rate_days = moved
      totals.push(total)
    }
  }

  totals
}
