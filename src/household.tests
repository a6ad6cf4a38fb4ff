import ./bill
import ./model
import ./offer { Discount, Offer }
import ./samples { day, household_of, increase, notice, phone, started, suspension }
import ./service { Deal }

const march = calendar.month_of(day("2027-03-01"))

fn last_month(service: Service, count: MonthCount? = none) -> Text {
  months = household_of([service]).months_from(march, count)
  "{months[months.size - 1].name()}"
}

test "a projection is for two years, or until a month after the last change, or as asked" {
  expect last_month(started(phone())) == "2029-02"
  var long = started(Offer { ..phone(), minimum_term_months: 36 })
  expect last_month(long) == "2030-02"
  long.suspend(suspension("2027-05-01", "2027-06-30"))
  expect last_month(long) == "2030-04"
  expect last_month(long, count: 1) == "2027-03"
  expect last_month(started(phone(), on: "2999-12-31")) == "2037-02"
}

test "a projection goes a whole month past a discount that outlasts the term" {
  loyalty = Discount { name: "Loyalty", monthly_cents: 100, months: 40 }
  offer = Offer {
    ..phone(),
    discounts: [Discount { ..loyalty, months: 3 }, loyalty, Discount { ..loyalty, months: none }],
  }

  expect last_month(started(offer, on: each("2027-01-01", "2027-01-31"))) == "2030-06"
}

test "a projection goes a whole month past a late price increase, suspension or upgrade" {
  var line = started(phone())
  line.raise_price(increase("2027-02-01", "2030-08-14"), march.first)
  line.raise_price(increase("2027-03-01", "2027-03-31"), march.first)
  expect last_month(line) == "2030-09"
  line.suspend(suspension("2031-02-10", "2031-03-31"))
  expect last_month(line) == "2031-05"
  line.upgrade(Deal {
    start: day("2032-01-15"),
    offer: Offer { ..phone(), minimum_term_months: 0 },
  })

  expect last_month(line) == "2032-02"
}

test "a projection goes a whole month past a distant notice, and ignores what's due after one" {
  var line = started(Offer { ..phone(), minimum_term_months: each(12, 60) })
  line.give_notice(notice("2027-03-01", "2030-10-31"), march.first)
  expect last_month(line) == "2030-12"
}

test "no bill changes after a projection's last month" (seed: u64) {
  home = household_of(model.any_services(seed))

  // It begins early, so that its length isn't just the usual two years.
  months = home.months_from(calendar.month_of(model.today - 1000), none)
  for month in calendar.month_of(months[months.size - 1].end).onward(12) {
    expect bill.for_month(home, month).reasons.is_empty()
  }
}
