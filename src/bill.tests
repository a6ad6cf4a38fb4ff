import ./samples { broadband, day, household_of, increase, notice, phone, started, suspension }
import ./service { Deal }

fn bill_for(services: [Service], month: Str) -> Bill {
  for_month(household_of(services), calendar.month_of(day("{month}-01")))
}

fn Bill.summary(self) -> Text {
  @lines.map(line => "{line.name} {line.cents}").join(", ") + " = {@total_cents}"
}

test "a bill has a line for each plan and discount" {
  services = [started(broadband()), started(phone())]
  expect bill_for(services, "2026-12").lines.is_empty()
  expect bill_for(services, "2027-02").summary()
    == "Fiber 4000, Welcome -1000, Bundle -500, Talk 2000 = 4500"
  expect bill_for(services, "2027-07").summary() == "Fiber 4000, Bundle -500, Talk 2000 = 5500"
}

test "part of a month is charged by the day" {
  var line = started(phone(), on: "2028-02-20")
  expect bill_for([line], "2028-02").summary() == "Talk 690 = 690"  // 10 days of 29

  line.suspend(suspension("2028-04-01", "2028-04-06"))
  line.raise_price(increase("2028-03-15", "2028-04-15"), day("2028-03-15"))
  line.upgrade(Deal { start: day("2028-04-28"), offer: phone() })
  april = bill_for([line], "2028-04")
  expect april.summary() == "Talk 1400, Price increase 120, Talk 200 = 1720"
  expect april.lines.map(each => each.days) == [21, 12, 3]
}

test "the last bill has the exit fee, and the others' discounts end with the service" {
  var line = started(phone())
  line.give_notice(notice("2027-03-01", "2027-04-15"), day("2027-03-01"))
  services = [started(broadband()), line]
  expect bill_for(services, "2027-04").summary()
    == "Fiber 4000, Welcome -1000, Bundle -250, Talk 1000, Exit fee 12821 = 16571"
  expect bill_for(services, "2027-05").summary() == "Fiber 4000, Welcome -1000 = 3000"
}
