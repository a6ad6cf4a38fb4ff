// What it would cost to drop one or more services, for each day that could be their last.
part proofs/quote

import ./calendar { Day, Month, are_consecutive, date_of }
import ./comparison { Comparison, Loss, Quote, Share }
import ./household { are_kept_from }
import ./offer { Replacement }
import ./owed
import ./quote_spec {
  adds_up, has_each_last_day, has_right_losses, has_right_shares, holds_until_its_deadline,
  is_free_in_windows, is_right, is_right_about_staying, is_right_share, names_the_cheapest,
  names_the_first_without_fee,
}
import ./rate
import ./refusal { Refusal }
import ./service { Notice, Service }
import ./switch { Switch, earliest_last_day }

// Quotes for dropping the services that are leaving. `months` begins with today's month.
pub fn compare(
  switch: Switch,
  replacement: Replacement,
  today: Day,
  months: [Month],
) -> Comparison {
  require months.size >= 1, months[0].first <= today
  proved require are_consecutive(months)

  claim if succeeds {
    every quote in result.quotes { is_right(quote, switch, replacement, today, months) }
  }

  claim if succeeds {
    has_each_last_day(result, earliest_last_day(switch.leaving, today), months)
  }

  claim if succeeds { names_the_cheapest(result) }
  claim if succeeds { names_the_first_without_fee(result) }
  claim if succeeds { is_right_about_staying(result, switch, months) }
  claim succeeds
    == (earliest_last_day(switch.leaving, today) < months[months.size - 1].end
      and every (_, each) in switch.leaving { each.notice is none })

  if switch.leaving.any(((_, each)) => each.notice is not none) { fail Refusal.under_notice }

  (first, end) = (months[0].first, months[months.size - 1].end)
  earliest = earliest_last_day(switch.leaving, today)
  if earliest >= end { fail Refusal.too_few_months }

  kept = switch.household.kept_from(first, end - first)
  leaving_costs = costs_of_leaving(switch, kept, today, months, earliest)
  remaining_costs = costs_of_remaining(switch, kept, months)
  replacement_costs = costs_of_replacing(replacement, months)
  var quotes = List<Quote>()
  for last_day in earliest..end {
    invariant quotes.size == last_day - earliest
      and every at, quote in quotes { quote.last_day.day_number() == earliest + at }

    // Each quote is right as it's made, which is what the claims above rest on.
    invariant every quote in quotes { is_right(quote, switch, replacement, today, months) }

    shares = leaving_costs.map(costs => costs.shares[last_day - earliest])
    losses = losses_at(remaining_costs, last_day - first)
    quote = quote_for(last_day, shares, losses, replacement_costs[last_day - first])
    proof leaving_costs_make_right_shares(quote, leaving_costs, switch, today, months, earliest)
    proof remaining_costs_make_right_losses(quote, remaining_costs, switch, months)
    quotes.push(quote)
  }

  cheapest = quotes.min_by(quote => quote.total_cents) else panic("there's at least one last day")
  staying_cents = leaving_costs.sum(costs => costs.staying_cents)
  proof leaving_costs_add_up_to_staying(leaving_costs, switch, today, months, earliest)
  Comparison {
    costs_from: date_of(first),
    costs_through: date_of(end - 1),
    staying_cents,
    staying_costs_least: staying_cents <= cheapest.total_cents,
    cheapest,
    first_without_exit_fee: quotes.first_where(quote => quote.exit_fee_cents == 0),
    quotes,
  }
}

fn quote_for(
  last_day: Day,
  take shares: List<Share>,
  take losses: List<Loss>,
  replacement_cents: Int,
) -> Quote {
  claim result.last_day.day_number() == last_day and adds_up(result)
  claim result.services == old shares and result.discounts_lost == old losses
  claim result.replacement_cents == replacement_cents

  give_notice_by = shares.map(share => share.give_notice_by.day_number()).min()
    else panic("a switch has at least one service")
  charges_cents = shares.sum(share => share.charges_cents)
  exit_fee_cents = shares.sum(share => share.exit_fee_cents)
  discounts_lost_cents = losses.sum(loss => loss.cents)
  Quote {
    last_day: date_of(last_day),
    give_notice_by: date_of(give_notice_by),
    total_cents: charges_cents + exit_fee_cents + discounts_lost_cents + replacement_cents,
    charges_cents,
    exit_fee_cents,
    discounts_lost_cents,
    discounts_lost: losses,
    services: shares,
    replacement_cents,
  }
}

// ## The services that leave

// A leaving service's charges if it's kept, and its share of the quote for each last day.
data LeavingCosts { staying_cents: Int, shares: List<Share> }

// `kept` counts the whole household's services on each day of the months. The last days begin with
// `earliest`.
fn costs_of_leaving(
  switch: Switch,
  kept: [rate.Kept],
  today: Day,
  months: [Month],
  earliest: Day,
) -> List<LeavingCosts> {
  proved require months.size >= 1, are_consecutive(months), counts_each_day(kept, switch, months)
  proved require months[0].first <= earliest < months[months.size - 1].end
  proved require every (_, each) in switch.leaving { each.allows(today, earliest) }
  claim cover_all_leaving(result, switch, today, months, earliest)

  (first, no_rates) = (months[0].first, List.filled(kept.size, 0))
  var leaving_costs = List<LeavingCosts>()
  for (id, leaving) in switch.leaving {
    rates = daily_rates(leaving, first, kept)
    totals = totals_by_last_day(months, rates, no_rates)
    proof rates_follow_counts(switch.household.services, leaving, first, kept, rates)
    proof leaving_totals_are_right(
      switch.household.services, leaving, months, rates, no_rates, totals,
    )
    shares = shares_of(id, leaving, today, earliest, totals[earliest - first..])
    leaving_costs.push(LeavingCosts { staying_cents: totals[totals.size - 1], shares })
  }

  leaving_costs
}

// `charges` has what the service's bills come to for each last day, beginning with `earliest`.
fn shares_of(id: Str, leaving: Service, today: Day, earliest: Day, charges: [Int]) -> List<Share> {
  proved require leaving.allows(today, earliest)
  claim result.size == charges.size and every at, share in result {
    share.service == id
      and share.charges_cents == charges[at]
      and share.exit_fee_cents
        == owed.exit_fee(leaving, Notice { given: today, last_day: earliest + at })
      and holds_until_its_deadline(share, leaving, today, earliest + at)
  }

  // Notice given on any day through `in_time_through` leaves enough of a notice period.
  var shares = List<Share>(), in_time_through = today
  for last_day in earliest..earliest + charges.size {
    invariant in_time_through >= today
      and every given in today..=in_time_through { leaving.allows(given, last_day) }

    while leaving.earliest_last_day(in_time_through + 1) <= last_day {
      invariant in_time_through >= today
        and every given in today..=in_time_through { leaving.allows(given, last_day) }

      in_time_through += 1
    }

    prove every given in today..=in_time_through { leaving.allows(given, last_day + 1) }
    notice = Notice { given: today, last_day }
    shares.push(Share {
      service: id,
      give_notice_by: date_of(fee_holds_through(leaving, notice, in_time_through)),
      charges_cents: charges[last_day - earliest],
      exit_fee_cents: leaving.exit_fee(notice),
    })
  }

  shares
}

// The last day on which notice is still in time, and has the same fee. If it's a free window that
// waives the fee, notice can't wait until that has closed.
fn fee_holds_through(leaving: Service, notice: Notice, in_time_through: Day) -> Day {
  claim min(notice.given, in_time_through) <= result <= in_time_through
  claim if leaving.has_no_announcement_after(notice.given) {
    every given in notice.given..=result {
      owed.exit_fee(leaving, Notice { ..notice, given }) == owed.exit_fee(leaving, notice)
    }
  }

  closes = leaving.free_through(notice.given) else return in_time_through
  is_waived = leaving.exit_fee(Notice { ..notice, given: closes + 1 }) > 0
  if is_waived { min(closes, in_time_through) } else { in_time_through }
}

// ## The services that remain

// `totals` has an item for each day of the months: what the service's bills for all those months
// come to, if that's the last day of the leaving ones. So its last item is what they come to if
// nothing leaves.
data RemainingCosts { service: Text, totals: List<Int> }

fn costs_of_remaining(
  switch: Switch,
  kept_before: [rate.Kept],
  months: [Month],
) -> List<RemainingCosts> {
  proved require months.size >= 1, are_consecutive(months)
  proved require counts_each_day(kept_before, switch, months)
  claim cover_all_remaining(result, switch, months)

  (first, remaining) = (months[0].first, switch.remaining.services)
  kept_after = switch.remaining.kept_from(first, kept_before.size)
  var remaining_costs = List<RemainingCosts>()
  for done, (id, other) in remaining {
    invariant remaining_costs.size == done and every at in 0..done {
      remaining_costs[at].service == remaining[at].0
        and give_losses_by_day(
          remaining_costs[at].totals,
          switch.household.services,
          remaining,
          remaining[at].1,
          months,
        )
    }

    (before, after) =
      (daily_rates(other, first, kept_before), daily_rates(other, first, kept_after))
    totals = totals_by_last_day(months, before, after)
    proof remaining_totals_are_right(
      switch.household.services, remaining, other, months, before, after, totals,
    )
    remaining_costs.push(RemainingCosts { service: id, totals })
  }

  remaining_costs
}

fn losses_at(remaining_costs: [RemainingCosts], at: Size) -> List<Loss> {
  claim are_losses_at(result, remaining_costs, at)

  remaining_costs
    .map(costs => Loss {
      service: costs.service,
      cents: costs.totals[at] - costs.totals[costs.totals.size - 1],
    })
    .filter(loss => loss.cents != 0)
}

// ## The replacement

// For each day of the months, what the replacement costs if it takes over on the next.
fn costs_of_replacing(replacement: Replacement, months: [Month]) -> List<Int> {
  proved require months.size >= 1, are_consecutive(months)
  claim has_each_day(result, months) and every at, cents in result {
    cents == owed.replacement(replacement, months, months[0].first + at)
  }

  days = months[months.size - 1].end - months[0].first
  (before, after) = (List.filled(days, 0), List.filled(days, Int(replacement.monthly_cents)))
  totals = totals_by_last_day(months, before, after)
  proof replacement_totals_are_right(replacement, months, before, after, totals)
  totals.map(cents => replacement.setup_cents + cents)
}

// ## Totals for each last day

fn daily_rates(service: Service, first: Day, kept: [rate.Kept]) -> List<Int> {
  claim are_rates_with(result, service, first, kept)

  List.filled_by(kept.size, at => rate.on(first + at, service, kept[at]).cents())
}

// For each day, the sum of the months' bills at the rates in `before` through that day, and at
// those in `after` from then on. Each month is rounded by itself, just as its bill will be.
fn totals_by_last_day(months: [Month], before: [Int], after: [Int]) -> List<Int> {
  proved require months.size >= 1, are_consecutive(months)
  proved require before.size == after.size == months[months.size - 1].end - months[0].first
  claim are_totals_by_last_day(result, months, before, after)

  first = months[0].first
  sums_after = months.map(month => after[month.first - first..month.end - first].sum())
  prove every at, month in months {
    sums_after[at] == rate_days_in(month, first, before, after, first - 1)
      and sums_after[at] == rate_days_in(month, first, before, after, month.first - 1)
  } by {
    month_after_last_day(month, first, before, after, first - 1)
  }

  var total = 0, totals = List<Int>()
  for at, month in months {
    invariant total
      == months[..at].sum(each => each.average(rate_days_in(each, first, before, after, first - 1)))

    total += month.prorate(sums_after[at])
  }

  // Move the last day on by one at a time, which changes only its own month's bill.
  for at, month in months {
    invariant totals.size == if at == 0 { 0 } else { months[at - 1].end - first }
    invariant total == total_for(months, first, before, after, first + totals.size - 1)
    invariant every day, each in totals {
      each == total_for(months, first, before, after, first + day)
    }

    var rate_days = sums_after[at]
    for day in month.first - first..month.end - first {
      invariant totals.size == day
      invariant rate_days == rate_days_in(month, first, before, after, first + day - 1)
      invariant total == total_for(months, first, before, after, first + day - 1)

      proof one_day_later(months, at, first, before, after, first + day)
      moved = rate_days + before[day] - after[day]
      total += month.prorate(moved) - month.prorate(rate_days)
      rate_days = moved
      totals.push(total)
    }
  }

  totals
}
