import ./offer { Offer }
import ./samples { day, household_of, phone, started, suspension }

const march = calendar.month_of(day("2027-03-01"))

fn last_month(service: Service, count: MonthCount? = none) -> Text {
  months = household_of([service]).months_from(march, count)
  "{months[months.size - 1].name()}"
}

test "a projection is for two years, or until a month after the last change, or as asked" {
  expect last_month(started(phone())) == "2029-02"
  var long = started(Offer { ..phone(), minimum_term_months: 36 })
  expect last_month(long) == "2030-02"
  long.suspend(suspension("2027-05-01", "2027-06-30"))
  expect last_month(long) == "2030-04"
  expect last_month(long, count: 1) == "2027-03"
  expect last_month(started(phone(), on: "2999-12-31")) == "2037-02"
}
