import ./offer { Condition, Offer }
import ./samples { broadband, day, increase, phone, started, suspension }

const alone = Kept { broadband: 1 }
const with_phone = Kept { phones: 1, broadband: 1 }

test "a promotion lasts its months, and a bundle discount while the other service is kept" {
  home = started(broadband())
  expect on(day("2026-12-31"), home, with_phone) is :not_running
  expect on(day("2027-06-30"), home, with_phone).cents() == 2500
  expect on(day("2027-06-30"), home, alone).cents() == 3000
  expect on(day("2027-07-01"), home, with_phone).cents() == 3500
  expect on(day("2027-07-01"), home, alone).cents() == 4000
}

test "a suspension is free, and doesn't extend a promotion" {
  var home = started(broadband())
  home.suspend(suspension("2027-06-01", "2027-06-10"))
  expect on(day(each("2027-06-01", "2027-06-10")), home, alone) is :suspended
  expect on(day(each("2027-05-31", "2027-06-11")), home, alone).cents() == 3000
  expect on(day("2027-07-01"), home, alone).cents() == 4000
}

test "a service doesn't count toward its own discount" {
  family = Discount {
    name: "Family",
    monthly_cents: 400,
    requires: Condition { kind: :phone, count: 2 },
  }

  line = started(Offer { ..phone(), discounts: [family] })
  expect on(day("2027-02-01"), line, Kept { phones: 2 }).cents() == 2000
  expect on(day("2027-02-01"), line, Kept { phones: 3 }).cents() == 1600
}

test "discounts take off at most the price" {
  expect on(day("2027-02-01"), started(Offer { ..broadband(), monthly_cents: 1200 }), with_phone)
      .cents()
    == 0
}

test "an increase applies from its date until an upgrade" {
  var line = started(phone())
  line.raise_price(increase("2027-03-01", "2027-03-31"), day("2027-03-01"))
  line.upgrade(Deal { start: day("2027-06-01"), offer: phone() })
  expect on(day(each("2027-03-31", "2027-06-01")), line, with_phone).cents() == 2000
  expect on(day(each("2027-04-01", "2027-05-31")), line, with_phone).cents() == 2300
}
