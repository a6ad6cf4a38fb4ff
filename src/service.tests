import ./samples { day, increase, notice, phone, started, suspension }

const today = day("2027-06-01")

fn Service.end_of_latest(self) -> Int { @commitment_end(@latest_deal()) }

test "a term runs to the same day of a later month, or to the end of a short one" {
  expect started(phone(), on: "2027-03-15").end_of_latest() == day("2028-03-15")
  expect started(phone(), on: "2028-02-29").end_of_latest() == day("2029-02-28")
}

test "suspensions extend the commitment in whatever order they're recorded, until removed" {
  var line = started(phone())
  line.suspend(suspension("2027-12-25", "2028-01-03"))
  line.suspend(suspension("2027-02-01", "2027-02-28"))
  expect line.end_of_latest() == day("2028-01-01") + 38

  line.remove_suspension(day("2027-02-01"))
  expect line.end_of_latest() == day("2028-01-01") + 10
  expect line.remove_suspension(day("2027-02-01")) fails :not_recorded
}

test "no day is suspended twice, or before the service starts" {
  var line = started(phone())
  line.suspend(suspension("2027-02-01", "2027-02-28"))
  expect line.suspend(suspension("2027-02-28", "2027-03-05")) fails :already_suspended
  expect line.suspend(suspension("2027-01-20", "2027-02-01")) fails :already_suspended
  expect line.suspend(suspension("2027-01-20", "2027-03-05")) fails :already_suspended
  expect line.suspend(suspension("2026-12-31", "2027-01-05")) fails :not_running
  line.suspend(suspension("2027-03-01", "2027-03-01"))
}

test "an upgrade starts a new term, which only the days suspended since then extend" {
  var line = started(phone())
  line.suspend(suspension("2027-05-20", "2027-06-03"))
  line.upgrade(Deal { start: day("2027-06-01"), offer: phone() })
  expect line.end_of_latest() == day("2028-06-04")
  expect line.deal_on(day("2027-05-31")).start == day("2027-01-01")
  expect line.deal_on(day("2027-06-01")).start == day("2027-06-01")

  line.remove_upgrade(day("2027-06-01"))
  expect line.end_of_latest() == day("2028-01-16")
  expect line.remove_upgrade(day("2027-01-01")) fails :not_recorded
}

test "a plan with no term has no commitment, but one that's still to start doesn't end the last" {
  rolling = Offer { ..phone(), minimum_term_months: 0 }
  expect started(rolling).committed_through() is none

  var line = started(phone())
  line.upgrade(Deal { start: day("2028-01-10"), offer: rolling })
  line.upgrade(Deal { start: day("2028-02-01"), offer: rolling })
  line.suspend(suspension("2027-02-01", "2027-02-05"))
  expect line.committed_through() == day("2028-01-05")
  line.suspend(suspension("2027-03-01", "2027-03-31"))
  expect line.committed_through() == day("2028-01-10")

  line.give_notice(notice("2027-06-01", "2027-07-01"), today)
  expect line.committed_through() == day("2028-02-05")
}

test "an upgrade is to the same kind of service, after the latest deal began" {
  var line = started(phone())
  broadband = Offer { ..phone(), kind: :broadband }
  expect line.upgrade(Deal { start: day("2027-06-01"), offer: broadband }) fails :wrong_kind
  expect line.upgrade(Deal { start: day("2027-01-01"), offer: phone() }) fails :out_of_order
}

test "a price increase is recorded once, after it has been announced" {
  var line = started(phone())
  line.raise_price(increase("2027-06-01", "2027-06-30"), today)
  expect line.raise_price(increase("2027-06-01", "2027-06-30"), today) fails :already_announced
  expect line.raise_price(increase("2027-06-02", "2027-06-30"), today) fails :in_the_future
  expect line.raise_price(increase("2026-12-31", "2027-06-30"), today) fails :not_running
}

test "a service's history has a limit" {
  var line = started(phone())
  for next in line.start() + 1..=line.start() + max_records {
    line.suspend(Suspension { first: next, last: next })
    line.upgrade(Deal { start: next, offer: phone() })
    line.raise_price(
      PriceIncrease { ..increase("2027-01-01", "2027-12-31"), announced: next },
      today,
    )
  }

  expect line.raise_price(increase("2027-06-01", "2027-06-30"), today) fails :too_many
  expect line.suspend(suspension("2030-01-01", "2030-01-01")) fails :too_many
  expect line.upgrade(Deal { start: day("2030-01-01"), offer: phone() }) fails :too_many
}

test "an upgrade can't start on or before any announcement, in whatever order they were recorded" {
  var line = started(phone())
  line.raise_price(increase("2027-05-01", "2027-05-31"), today)
  line.raise_price(increase("2027-03-01", "2027-03-31"), today)
  start = day(each("2027-02-28", "2027-03-01", "2027-03-02", "2027-05-01"))
  expect line.upgrade(Deal { start, offer: phone() }) fails :day_of_increase
  line.upgrade(Deal { start: day("2027-05-02"), offer: phone() })
}

test "an upgrade's other refusals come before those for a price increase" {
  var line = started(phone())
  line.raise_price(increase("2027-01-01", "2027-01-31"), today)
  for next in line.start() + 1..=line.start() + max_records {
    line.upgrade(Deal { start: next, offer: phone() })
  }

  line.raise_price(increase("2027-06-01", "2027-06-30"), today)
  latest = line.latest_deal().start
  expect line.upgrade(Deal { start: latest, offer: phone() }) fails :out_of_order
  expect line.upgrade(Deal { start: latest + 1, offer: phone() }) fails :too_many
  expect line.remove_upgrade(line.start()) fails :not_recorded
  expect line.remove_upgrade(latest) fails :has_increase

  // The one exception is an upgrade on the very day.
  expect line.upgrade(Deal { start: today, offer: phone() }) fails :day_of_increase

  line.give_notice(notice("2027-06-01", "2027-07-01"), today)
  expect line.upgrade(Deal { start: latest + 1, offer: phone() }) fails :under_notice
  expect line.remove_upgrade(latest) fails :under_notice
}
