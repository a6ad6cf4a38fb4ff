// A household's bill for one calendar month.
import json { Json }
import time { YearMonth }
import ./calendar { Month }
import ./household { Household }
import ./jump { Reason }
import ./owed
import ./rate { Rate }
import ./service { Service }

pub type LineKind = plan | price_increase | discount | exit_fee

// `days` is how many of the month's days it's for. A discount's cents are negative.
pub data Line { service: Text, kind: LineKind, name: Text, days: Int?, cents: Int }

// `change_cents` is how much more it is than the previous month's bill.
pub data Bill {
  month: YearMonth,
  total_cents: Int,
  lines: List<Line>,
  change_cents: Int,
  reasons: List<Reason>,
} where reasons.sum(reason => reason.cents) == change_cents

pub Bill is Json

pub fn for_month(household: Household, month: Month) -> Bill {
  claim result.total_cents == result.lines.sum(line => line.cents)
  claim result.total_cents == owed.total(household.services, month)
  claim result.change_cents == result.total_cents - owed.total(household.services, month.previous())

  // An exit fee is only billed to a service whose notice was given outside every free window.
  claim every line in result.lines {
    if line.kind is :exit_fee {
      any (id, service) in household.services {
        line.service == id and service.notice is not none and not service.has_free_notice()
      }
    }
  }

  previous = month.previous()
  kept = household.kept_from(previous.first, month.end - previous.first)
  var lines = List<Line>(), reasons = List<Reason>(), previous_total = 0
  for done, (id, service) in household.services {
    invariant lines.sum(line => line.cents)
      == household.services[..done].sum(((_, each)) => owed.billed(household.services, each, month))
    invariant previous_total == household.services[..done].sum(
      ((_, each)) => owed.billed(household.services, each, previous)
    )

    rates = List.filled_by(kept.size, at => rate.on(previous.first + at, service, kept[at]))
    proof rates_make_the_bill(household, service, month, rates[previous.days()..])
    proof rates_make_the_bill(household, service, previous, rates[..previous.days()])
    previous_total += lines_for(id, service, previous, rates[..previous.days()])
      .sum(line => line.cents)
    lines.append(lines_for(id, service, month, rates[previous.days()..]))
    reasons.append(jump.reasons_for(household, id, service, month, rates))
  }

  reasons.sort_by(reason => reason.on)
  total_cents = lines.sum(line => line.cents)
  Bill {
    month: month.name(),
    total_cents,
    lines,
    change_cents: total_cents - previous_total,
    reasons,
  }
}

// The part of a deal's price that a line is for.
type Part = plan | increase | discount(Size)

data Tally { days: Int = 0, rate_days: Int = 0 }

fn Tally.add_day(edit self, monthly_cents: Int) {
  @days += 1
  @rate_days += monthly_cents
}

// Adds up each part of each deal over the days.
fn tallies_of(rates: [Rate]) -> Map<(Size, Part), Tally> {
  claim result.values().sum(tally => tally.rate_days) == rates.sum(rate => rate.spec_cents())

  var tallies = Map<(Size, Part), Tally>()
  for done, rate in rates {
    invariant tallies.values().sum(tally => tally.rate_days)
      == rates[..done].sum(each => each.spec_cents())

    :billed(price) = rate else continue
    tallies.get_or_insert((price.deal, :plan), Tally {}).add_day(price.plan)
    if price.increase > 0 {
      tallies.get_or_insert((price.deal, :increase), Tally {}).add_day(price.increase)
    }

    spec undiscounted = tallies.values().sum(tally => tally.rate_days)
    for at, saving in price.savings {
      invariant tallies.values().sum(tally => tally.rate_days)
        == undiscounted - price.savings[..at].sum(each => each.cents)

      if saving.cents > 0 {
        tallies.get_or_insert((price.deal, :discount(at)), Tally {}).add_day(-saving.cents)
      }
    }
  }

  tallies
}

// It's the running total that's rounded, and not each line. So a service's lines come to its exact
// cost rounded once, and a line for the whole month is never a cent out.
fn lines_for(id: Str, service: Service, month: Month, rates: [Rate]) -> List<Line> {
  claim result.sum(line => line.cents)
    == month.average(rates.sum(rate => rate.spec_cents())) + owed.exit_fee_in(service, month)
  claim every line in result { line.service == id }
  claim if service.notice is none or service.has_free_notice() {
    every line in result { line.kind is not :exit_fee }
  }

  var lines = List<Line>(), rate_days = 0
  tallies = tallies_of(rates)
  for (deal, part), tally in tallies {
    invariant lines.sum(line => line.cents) == month.average(rate_days)

    offer = service.deals[deal].offer
    (kind, name): (LineKind, Str) = match part {
      :plan => (:plan, offer.name)
      :increase => (:price_increase, "Price increase")
      :discount(at) => (:discount, offer.discounts[at].name)
    }

    cents = month.prorate(rate_days + tally.rate_days) - month.prorate(rate_days)
    rate_days += tally.rate_days
    lines.push(Line { service: id, kind, name, days: tally.days, cents })
  }

  prove rate_days == tallies.values().sum(tally => tally.rate_days)
  fee = service.exit_fee_in(month)
  if fee > 0 {
    lines.push(Line { service: id, kind: :exit_fee, name: "Exit fee", days: none, cents: fee })
  }

  lines
}

proof fn rates_make_the_bill(household: Household, service: Service, month: Month, rates: [Rate]) {
  require rates.size == month.end - month.first
  require every at, rate in rates {
    rate.spec_cents() == owed.rate_among(household.services, service, month.first + at)
  }

  claim month.average(rates.sum(rate => rate.spec_cents())) + owed.exit_fee_in(service, month)
    == owed.billed(household.services, service, month)
}
