import ./model
import ./offer { Offer }
import ./samples { broadband, day, household_of, increase, notice, phone, started, suspension }
import ./service { Deal }

fn bill_for(services: [Service], month: Str) -> Bill {
  for_month(household_of(services), calendar.month_of(day("{month}-01")))
}

fn Bill.summary(self) -> Text {
  @lines.map(line => "{line.name} {line.cents}").join(", ") + " = {@total_cents}"
}

test "a bill has a line for each plan and discount" {
  services = [started(broadband()), started(phone())]
  expect bill_for(services, "2026-12").lines.is_empty()
  expect bill_for(services, "2027-02").summary()
    == "Fiber 4000, Welcome -1000, Bundle -500, Talk 2000 = 4500"
  expect bill_for(services, "2027-07").summary() == "Fiber 4000, Bundle -500, Talk 2000 = 5500"
}

test "part of a month is charged by the day" {
  var line = started(phone(), on: "2028-02-20")
  expect bill_for([line], "2028-02").summary() == "Talk 690 = 690"  // 10 days of 29

  line.suspend(suspension("2028-04-01", "2028-04-06"))
  line.raise_price(increase("2028-03-15", "2028-04-15"), day("2028-03-15"))
  line.upgrade(Deal { start: day("2028-04-28"), offer: phone() })
  april = bill_for([line], "2028-04")
  expect april.summary() == "Talk 1400, Price increase 120, Talk 200 = 1720"
  expect april.lines.map(each => each.days) == [21, 12, 3]
}

test "the last bill has the exit fee, and the others' discounts end with the service" {
  var line = started(phone())
  line.give_notice(notice("2027-03-01", "2027-04-15"), day("2027-03-01"))
  services = [started(broadband()), line]
  expect bill_for(services, "2027-04").summary()
    == "Fiber 4000, Welcome -1000, Bundle -250, Talk 1000, Exit fee 12821 = 16571"
  expect bill_for(services, "2027-05").summary() == "Fiber 4000, Welcome -1000 = 3000"
}

test "the last bill has no exit fee if notice was given on the last day of a free window" {
  var line = started(phone())
  line.raise_price(increase("2027-02-01", "2027-03-01"), day("2027-03-01"))
  line.give_notice(notice("2027-03-01", "2027-04-15"), day("2027-03-01"))
  expect bill_for([line], "2027-04").summary() == "Talk 1000, Price increase 150 = 1150"
}

fn Bill.causes(self) -> Text {
  @reasons.map(reason => "{reason.cause} {reason.cents}").join(", ")
}

test "a promotion that ends in mid-month explains two jumps, and then the bill is steady" {
  services = [started(broadband(), on: "2026-10-19")]
  april = bill_for(services, "2027-04")
  expect april.change_cents == 400 and april.causes() == "discount_expired 400"
  expect april.reasons[0].explanation
    == "From 2027-04-19, Fiber reaches the end of its Welcome discount. The next bill has the rest of this change."
  expect bill_for(services, "2027-05").causes() == "discount_expired 600"
  expect bill_for(services, "2027-06").causes() == ""
}

test "a service that comes and goes is explained, with its effect on the others" {
  var line = started(phone(), on: "2027-02-01")
  line.give_notice(notice("2027-03-01", "2027-04-15"), day("2027-03-01"))
  services = [started(broadband()), line]
  expect bill_for(services, "2027-02").causes() == "discount_gained -500, started 2000"
  april = bill_for(services, "2027-04")
  expect april.causes() == "exit_fee_charged 14350, discount_lost 250, ended -1000"
  expect april.reasons[1].explanation.contains(
    "loses its Bundle discount, which needs 1 other phone service."
  )
  expect bill_for(services, "2027-05").causes()
    == "exit_fee_not_repeated -14350, discount_lost 250, ended -1000"
}

test "suspensions, increases and upgrades are explained, even when they cancel out" {
  var line = started(phone())
  line.suspend(suspension("2027-02-01", "2027-02-07"))
  line.raise_price(increase("2027-03-01", "2027-03-31"), day("2027-03-01"))
  line.upgrade(Deal { start: day("2027-06-01"), offer: Offer { ..phone(), monthly_cents: 3000 } })
  expect bill_for([line], "2027-02").causes() == "suspended -2000, resumed 1500"
  expect bill_for([line], "2027-03").causes() == "resumed 500"
  expect bill_for([line], "2027-04").causes() == "price_increased 300"
  expect bill_for([line], "2027-06").causes() == "upgraded 700"

  // The Bundle discount takes up what the Welcome discount leaves.
  cheap = [started(Offer { ..broadband(), monthly_cents: 400 }), started(phone())]
  expect bill_for(cheap, "2027-07").causes() == "discount_expired 400, discount_resized -400"
}

test "a promotion that ends during a suspension is named when the service resumes" {
  var line = started(broadband())
  line.suspend(suspension("2027-07-01", "2027-07-31"))
  expect bill_for([line], "2027-07").causes() == "suspended -3000"
  expect bill_for([line], "2027-08").causes() == "resumed 3000, discount_expired 1000"
}

test "a service that resumes is compared with its last billed day, however long ago that was" {
  var fiber = started(broadband()), line = started(phone())
  fiber.suspend(suspension("2027-03-01", "2027-08-31"))
  fiber.suspend(suspension("2027-09-01", "2027-12-31"))
  fiber.raise_price(increase("2027-04-01", "2027-04-30"), day("2027-04-01"))
  line.give_notice(notice("2027-03-01", "2027-04-15"), day("2027-03-01"))
  january = bill_for([fiber, line], "2028-01")
  expect january.causes()
    == "resumed 2500, price_increased 300, discount_expired 1000, discount_lost 500"
  expect january.reasons[0].explanation
    == "From 2028-01-01, Fiber resumes, having cost 25.00 a month before its suspension."

  fiber.suspend(suspension("2027-01-01", "2027-02-28"))
  expect bill_for([fiber, line], "2028-01").reasons.map(reason => reason.explanation)
    == ["From 2028-01-01, Fiber resumes, at 43.00 a month."]
}

test "each service's lines and reasons agree with the model" (seed: u64) {
  services = model.any_services(seed)
  for month in calendar.month_of(model.today - 120).onward(11) {
    bill = for_month(household_of(services), month)
    expect bill.lines.all(line => if line.kind is :discount {
      line.cents <= 0
    } else {
      line.cents >= 0
    })

    for at in 0..services.size {
      billed = model.billed(services, at, month.first)
      expect bill.lines.filter(line => line.service == "{at}").sum(line => line.cents) == billed
      expect bill.reasons.filter(reason => reason.service == "{at}").sum(reason => reason.cents)
        == billed - model.billed(services, at, month.previous().first)
    }
  }
}
