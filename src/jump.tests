import ./bill
import ./model
import ./samples { household_of }

// Each event has one reason, on its own day, for its share of the change. There are no others.
fn expect_reasons(services: [Service], which: Int, month: Month, take reasons: List<Reason>) {
  previous = month.previous()
  for day in previous.first..month.end {
    // The share is the part of a month for which only the later bill has the new rate.
    (days, out_of) = if day < month.first {
      (day - previous.first, previous.days())
    } else {
      (month.end - day, month.days())
    }

    for event in model.events_on(services, which, day) {
      cents = cross_off(edit reasons, day, event.cause, event.words)

      // It may be rounded either way, so that the reasons add up.
      expect (cents * out_of - event.cents * days).abs() < out_of
    }
  }

  if services[which].notice?.last_day is some(day) and previous.first <= day < month.end {
    fee = model.exit_fee(services[which])
    if day < month.first {
      expect cross_off(edit reasons, day, :exit_fee_not_repeated, "exit fee") == -fee
    } else {
      expect cross_off(edit reasons, day, :exit_fee_charged, "exit fee") == fee
    }
  }

  expect reasons == []
}

// Removes the reason that matches and returns its cents, or 0 if there's none.
fn cross_off(edit reasons: List<Reason>, day: Day, cause: Cause, words: Str) -> Int {
  at = reasons.find_where(reason => {
    reason.on == date_of(day) and reason.cause == cause and reason.explanation.contains(words)
  }) else return 0

  reasons.remove(at).cents
}

// Returns the causes that were given.
fn compare_with_model(seed: u64) -> List<Cause> {
  services = model.any_services(seed)
  var causes = List<Cause>()
  for month in calendar.month_of(model.today - 120).onward(11) {
    reasons = bill.for_month(household_of(services), month).reasons
    expect reasons.map(reason => reason.on.day_number()).is_sorted()
    expect reasons.all(reason => reason.cents != 0)
    for at in 0..services.size {
      expect_reasons(services, at, month, reasons.filter(reason => reason.service == "{at}"))
    }

    causes.append(reasons.map(reason => reason.cause))
  }

  causes
}

test "each reason has the model's cause, date and amount" (seed: u64) {
  _ = compare_with_model(seed)
}

// Any lasting change in a bill then needs a reason of its own, since the reasons add up.
test "resuming adds back just what the suspension took off" (seed: u64) {
  services = model.any_services(seed)
  months = calendar.month_of(model.today - 120).onward(11)
  reasons = months.flat_map(month => bill.for_month(household_of(services), month).reasons)
  for at, line in services {
    is_billed_first = not line.is_suspended_on(line.start())
    is_billed_last = not (line.notice is some(notice) and line.is_suspended_on(notice.last_day))
    if is_billed_first and is_billed_last {
      pauses =
        reasons.filter(each => each.service == "{at}" and each.cause is :suspended | :resumed)
      expect pauses.sum(reason => reason.cents) == 0
    }
  }
}

test "random households have every cause" {
  var causes = Set<Cause>()
  for seed in 0..100 { causes.extend(compare_with_model(u64(seed))) }
  expect causes == Set.of(Cause.all)
}
