// Why a service costs more or less on one bill than on the bill before.
import time { Date }
import ./calendar { Day, Month, date_of }
import ./household { Household }
import ./offer { Discount }
import ./rate { Price, Rate, Saving }
import ./service { Service }

pub type Cause =
  | started
  | ended
  | suspended
  | resumed
  | upgraded
  | price_increased
  | discount_expired
  | discount_lost
  | discount_gained
  | discount_resized
  | exit_fee_charged
  | exit_fee_not_repeated

// `cents` is its share of the difference between the two bills.
pub data Reason { service: Text, on: Date, cause: Cause, cents: Int, explanation: Text }

// Something that moves the monthly rate by `cents`, from one day to the next.
data Change { cause: Cause, cents: Int, what: Text }

fn changes_between(before: Rate, after: Rate, service: Service, day: Day) -> List<Change> {
  (cause, what): (Cause, Text) = match (before, after) {
    (:billed(was), :billed(now)) => {
      if was.deal == now.deal { return changes_in_deal(was, now, service) }
      (:upgraded, "moves to {service.deal_on(day).offer.name}, at {money(after.cents())} a month")
    }
    (:not_running, :billed(_)) => (:started, "starts, at {money(after.cents())} a month")
    (:suspended, :billed(_)) => (:resumed, "resumes, at {money(after.cents())} a month")
    (:billed(_), :suspended) => (:suspended, "is suspended")
    (:billed(_), :not_running) => (:ended, "has ended")
    (:not_running | :suspended, :not_running | :suspended) => return []
  }

  [Change { cause, cents: after.cents() - before.cents(), what }]
}

// What changed during a suspension first reaches a bill on the day that the service resumes.
fn changes_on_resuming(
  now: Rate,
  household: Household,
  service: Service,
  day: Day,
) -> List<Change> {
  last_billed = service.last_unsuspended_before(day)
  was = rate.on(last_billed, service, household.kept_on(last_billed))
  meanwhile = if was is :billed(_) { changes_between(was, now, service, day) } else { [] }
  if meanwhile.is_empty() { return changes_between(:suspended, now, service, day) }

  what = "resumes, having cost {money(was.cents())} a month before its suspension"
  [Change { cause: :resumed, cents: was.cents(), what }] + meanwhile
}

fn changes_in_deal(was: Price, now: Price, service: Service) -> List<Change> {
  var changes = List<Change>()
  rise = now.increase - was.increase
  if rise != 0 {
    changes.push(Change {
      cause: :price_increased,
      cents: rise,
      what: "goes up by {money(rise)} a month",
    })
  }

  for at, discount in service.deals[now.deal].offer.discounts {
    if was.savings[at].cents != now.savings[at].cents {
      changes.push(change_in_discount(discount, was.savings[at], now.savings[at]))
    }
  }

  changes
}

fn change_in_discount(discount: Discount, was: Saving, now: Saving) -> Change {
  named = "its {discount.name} discount"
  (cause, what): (Cause, Text) = match (was.standing, now.standing) {
    (_, :expired) => (:discount_expired, "reaches the end of {named}")
    (_, :unmet) => (:discount_lost, "loses {named}, which needs {needs(discount)}")
    (:unmet, :applies) => (:discount_gained, "gains {named}, for having {needs(discount)}")
    (:applies | :expired, :applies) => (:discount_resized, "has {named} resized to fit its price")
  }

  Change { cause, cents: was.cents - now.cents, what }
}

fn needs(discount: Discount) -> Text {
  condition = discount.requires else panic("only a discount with a condition can be unmet")
  condition.count.with_noun("other {condition.kind} service", "other {condition.kind} services")
}

type Amount = Decimal(2)

fn money(cents: Int) -> Text { Amount.units(cents).text() }

// A change, with the part of it that falls in its own month's bill. The next bill gets the rest.
data Step { day: Day, change: Change, first_cents: Int }

// `rates` has one for each day of the month, and `opening` is the rate before them. As in a bill's
// lines, it's the running total that's rounded, so the steps add up with nothing left over.
fn steps_in(
  month: Month,
  opening: Rate,
  rates: [Rate],
  household: Household,
  service: Service,
) -> List<Step> {
  var steps = List<Step>(), rate_days = opening.cents() * month.days()
  for at, now in rates {
    day = month.first + at
    before = if at == 0 { opening } else { rates[at - 1] }
    changes = if before is :suspended and now is :billed(_) {
      changes_on_resuming(now, household, service, day)
    } else {
      changes_between(before, now, service, day)
    }

    for change in changes {
      moved = rate_days + change.cents * (month.end - day)
      steps.push(Step { day, change, first_cents: month.prorate(moved) - month.prorate(rate_days) })
      rate_days = moved
    }
  }

  steps
}

// `rates` has one for each day of the previous month, and then of `month`.
pub fn reasons_for(
  household: Household,
  id: Str,
  service: Service,
  month: Month,
  rates: [Rate],
) -> List<Reason> {
  previous = month.previous()
  (earlier, current) = (rates[..previous.days()], rates[previous.days()..])
  var reasons = List<Reason>()
  for step in steps_in(previous, earlier[0], earlier, household, service) {
    rest = step.change.cents - step.first_cents
    reasons.push(step.reason(id, service, rest, " The previous bill had only part of this change."))
  }

  for step in steps_in(month, earlier[earlier.size - 1], current, household, service) {
    note = if step.first_cents == step.change.cents {
      ""
    } else {
      " The next bill has the rest of this change."
    }

    reasons.push(step.reason(id, service, step.first_cents, note))
  }

  if service.notice is some(notice) {
    charged = Reason {
      service: id,
      on: date_of(notice.last_day),
      cause: :exit_fee_charged,
      cents: service.exit_fee_in(month),
      explanation: "{service.label} ends before its minimum term does, so there's an exit fee.",
    }

    reasons.push(Reason {
      ..charged,
      cause: :exit_fee_not_repeated,
      cents: -service.exit_fee_in(previous),
      explanation: "The previous bill had the exit fee for {service.label}.",
    })

    reasons.push(charged)
  }

  reasons.filter(reason => reason.cents != 0)
}

fn Step.reason(self, id: Str, service: Service, cents: Int, note: Str) -> Reason {
  on = date_of(@day)
  explanation = "From {on}, {service.label} {@change.what}.{note}"
  Reason { service: id, on, cause: @change.cause, cents, explanation }
}
