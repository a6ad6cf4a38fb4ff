// A household's bill for one calendar month.
import json { Json }
import time { YearMonth }
import ./calendar { Month }
import ./household { Household }
import ./jump { Reason }
import ./rate { Rate }
import ./service { Service }

pub type LineKind = plan | price_increase | discount | exit_fee

// `days` is how many of the month's days it's for. A discount's cents are negative.
pub data Line { service: Text, kind: LineKind, name: Text, days: Int?, cents: Int }

// `change_cents` is how much more it is than the previous month's bill.
pub data Bill {
  month: YearMonth,
  total_cents: Int,
  lines: List<Line>,
  change_cents: Int,
  reasons: List<Reason>,
} where reasons.sum(reason => reason.cents) == change_cents

pub Bill is Json

pub fn for_month(household: Household, month: Month) -> Bill {
  claim result.total_cents == result.lines.sum(line => line.cents)

  previous = month.previous()
  kept = List.filled_by(month.end - previous.first, at => household.kept_on(previous.first + at))
  var lines = List<Line>(), reasons = List<Reason>(), previous_total = 0
  for (id, service) in household.services {
    rates = List.filled_by(kept.size, at => rate.on(previous.first + at, service, kept[at]))
    previous_total += lines_for(id, service, previous, rates[..previous.days()])
      .sum(line => line.cents)
    lines.append(lines_for(id, service, month, rates[previous.days()..]))
    reasons.append(jump.reasons_for(id, service, month, rates))
  }

  reasons.sort_by(reason => reason.on)
  total_cents = lines.sum(line => line.cents)
  Bill {
    month: month.name(),
    total_cents,
    lines,
    change_cents: total_cents - previous_total,
    reasons,
  }
}

// The part of a deal's price that a line is for.
type Part = plan | increase | discount(Size)

data Tally { days: Int = 0, rate_days: Int = 0 }

fn Tally.add_day(edit self, monthly_cents: Int) {
  @days += 1
  @rate_days += monthly_cents
}

// Adds up each part of each deal over the days.
fn tallies_of(rates: [Rate]) -> Map<(Size, Part), Tally> {
  var tallies = Map<(Size, Part), Tally>()
  for rate in rates {
    :billed(price) = rate else continue
    tallies.get_or_insert((price.deal, :plan), Tally {}).add_day(price.plan)
    if price.increase > 0 {
      tallies.get_or_insert((price.deal, :increase), Tally {}).add_day(price.increase)
    }

    for at, saving in price.savings {
      if saving.cents > 0 {
        tallies.get_or_insert((price.deal, :discount(at)), Tally {}).add_day(-saving.cents)
      }
    }
  }

  tallies
}

// It's the running total that's rounded, and not each line. So a service's lines come to its exact
// cost rounded once, and a line for the whole month is never a cent out.
fn lines_for(id: Str, service: Service, month: Month, rates: [Rate]) -> List<Line> {
  var lines = List<Line>(), rate_days = 0
  for (deal, part), tally in tallies_of(rates) {
    offer = service.deals[deal].offer
    (kind, name): (LineKind, Str) = match part {
      :plan => (:plan, offer.name)
      :increase => (:price_increase, "Price increase")
      :discount(at) => (:discount, offer.discounts[at].name)
    }

    cents = month.prorate(rate_days + tally.rate_days) - month.prorate(rate_days)
    rate_days += tally.rate_days
    lines.push(Line { service: id, kind, name, days: tally.days, cents })
  }

  fee = service.exit_fee_in(month)
  if fee > 0 {
    lines.push(Line { service: id, kind: :exit_fee, name: "Exit fee", days: none, cents: fee })
  }

  lines
}
