import json
import random
import ./model
import ./offer { Offer }
import ./quote_view { ComparisonView, QuoteView }
import ./samples { broadband, day, increase, notice, phone, started, switch_of }
import ./service { Deal }

const today = day("2027-03-01")

// The quotes for dropping the first of the services.
fn dropping(services: [Service], months: Size = 24, on: Day = today) -> ComparisonView {
  counted = calendar.month_of(on).onward(months)
  quote_view.of("", compare(switch_of(services, [0]), Replacement {}, on, counted))
}

fn ComparisonView.on(self, last_day: Str) -> QuoteView {
  @quotes.first_where(quote => "{quote.last_day}" == last_day) else panic("there's no such quote")
}

test "a quote has the charges, the exit fee and the discounts lost on other services" {
  found = dropping([started(phone()), started(broadband())])
  expect found.quotes.size == day("2029-03-01") - day("2027-03-31")
  expect found.staying_cents == 24 * 2000
  expect json.encode(found.on("2027-04-15"))
    == `{"last_day":"2027-04-15","give_notice_by":"2027-03-16","total_cents":27071,"charges_cents":3000,"exit_fee_cents":12821,"discounts_lost_cents":11250,"discounts_lost":[{"service":"1","cents":11250}]}`
  expect found.first_without_exit_fee == found.on("2027-12-31")
}

test "no discount is lost if another line still earns it" {
  found = dropping([started(phone()), started(broadband()), started(phone())])
  expect found.quotes.all(quote => quote.discounts_lost.is_empty())
}

test "it's cheapest to stay while the promotional price is below the exit fee" {
  expect "{dropping([started(broadband())]).cheapest.last_day}" == "2027-06-30"
}

test "of dates that cost the same, the earliest is the cheapest" {
  found = dropping([started(Offer { ..phone(), monthly_cents: 0, minimum_term_months: 0 })])
  expect found.cheapest == found.quotes[0]
}

test "in a free window there's no fee, so long as notice is given before it closes" {
  var line = started(phone())
  line.raise_price(increase("2027-02-20", "2027-03-20"), today)
  found = dropping([line])
  expect found.quotes.all(quote => quote.exit_fee_cents == 0)
  expect "{found.on("2027-04-05").give_notice_by}" == "2027-03-06"
  expect "{found.on("2027-12-30").give_notice_by}" == "2027-03-20"
  expect "{found.on("2027-12-31").give_notice_by}" == "2027-12-01"
}

test "a coming upgrade's shorter notice period gives earlier dates" {
  var line = started(phone())
  line.upgrade(Deal { start: day("2027-03-05"), offer: Offer { ..phone(), notice_days: 2 } })
  expect "{dropping([line]).quotes[0].last_day}" == "2027-03-07"
}

test "there's no quote if no date is possible" {
  expect dropping([started(phone(), on: "2027-04-01")], months: 1) fails :too_few_months
  var line = started(phone())
  line.give_notice(notice("2027-03-01", "2027-04-15"), today)
  expect dropping([line]) fails :under_notice
}

fn billed_in(months: [Month], services: [Service], which: Int) -> Int {
  months.sum(month => model.billed(services, which, month.first))
}

// The services once those that are named have been given notice, or none if any is refused.
fn after_notice(
  services: [Service],
  given: Day,
  last_day: Day,
  named: [Int] = [0],
) -> List<Service>? {
  var changed = copy services
  for at in named {
    changed[at].give_notice(Notice { given, last_day }, given) catch _ { return none }
  }

  changed
}

test "taking any quote leads to just the bills that it promised, by the model" (
  seed: u64,
  pick: u8,
) {
  var services = model.any_services(seed)
  if services[0].notice is not none { services[0].withdraw_notice() }
  months = calendar.month_of(model.today).onward(8)
  found = dropping(services, months.size, model.today)
  expect found.staying_cents == billed_in(months, services, 0)

  // There's a quote for every day on which the service could end.
  earliest = found.quotes[0].last_day.day_number()
  expect after_notice(services, model.today, earliest - 1) is none
  expect found.quotes.map(quote => quote.last_day) == date_of(earliest).through(found.costs_through)

  for quote in [found.quotes[0], found.cheapest, found.quotes[Int(pick) % found.quotes.size]] {
    (last_day, by) = (quote.last_day.day_number(), quote.give_notice_by.day_number())
    for given in [model.today, (model.today + by) / 2, by] {
      after = after_notice(services, given, last_day) else panic("the quote's notice was refused")
      expect quote.exit_fee_cents == model.exit_fee(after[0])
      expect quote.charges_cents + quote.exit_fee_cents == billed_in(months, after, 0)
      for at in 1..services.size {
        lost = quote.discounts_lost.first_where(loss => loss.service == "{at}")?.cents else 0
        expect lost >= 0 and lost == billed_in(months, after, at) - billed_in(months, services, at)
      }
    }

    // A day later is too late.
    expect by >= model.today
    if after_notice(services, by + 1, last_day) is some(late) {
      expect model.exit_fee(late[0]) > quote.exit_fee_cents
    }
  }
}

test "staying costs least just when no leaving date lowers the household's bills, by the model" (
  seed: u64,
) {
  var services = model.any_services(seed)
  if services[0].notice is not none { services[0].withdraw_notice() }
  months = calendar.month_of(model.today).onward(3)
  found = dropping(services, months.size, model.today)

  staying = household_bills(months, services)
  var can_save = false
  for last_day in model.today..months[2].end {
    after = after_notice(services, model.today, last_day) else continue
    if household_bills(months, after) < staying { can_save = true }
  }

  expect found.staying_costs_least == not can_save
}

fn household_bills(months: [Month], services: [Service]) -> Int {
  var total = 0
  for which in 0..services.size { total += billed_in(months, services, which) }
  total
}

// A random household, and the positions of some of its services that have no notice, in any order.
fn any_switch(seed: u64) -> (List<Service>, List<Int>) {
  var services = model.any_services(seed), rng = random.new(~seed)
  var named = List.filled_by(services.size, at => Int(at))
  rng.shuffle(edit named)
  named.truncate(1 + rng.below(services.size))
  for at in named {
    if services[at].notice is not none { services[at].withdraw_notice() }
  }

  (services, named)
}

test "taking any switch quote leads to just the bills that it promised, by the model" (
  seed: u64,
  pick: u8,
  replacement: Replacement,
) {
  (services, named) = any_switch(seed)
  months = calendar.month_of(model.today).onward(8)
  found = compare(switch_of(services, named), replacement, model.today, months)
  expect found.staying_cents == named.sum(at => billed_in(months, services, at))
  others_cents = household_bills(months, services) - found.staying_cents

  // There's a quote for every day on which they could all end.
  earliest = found.quotes[0].last_day.day_number()
  expect after_notice(services, model.today, earliest - 1, named) is none
  expect found.quotes.map(quote => quote.last_day) == date_of(earliest).through(found.costs_through)

  for quote in [found.quotes[0], found.cheapest, found.quotes[Int(pick) % found.quotes.size]] {
    (last_day, by) = (quote.last_day.day_number(), quote.give_notice_by.day_number())
    expect by >= model.today
    expect by == quote.services.map(share => share.give_notice_by.day_number()).min()
    expect quote.services.map(share => share.service) == named.map(at => "{at}")
    elsewhere = replacement.setup_cents + months.sum(
      month => model.billed_elsewhere(replacement.monthly_cents, last_day, month.first)
    )
    expect quote.replacement_cents == elsewhere
    for given in [model.today, by] {
      after = after_notice(services, given, last_day, named) else panic("its notice was refused")
      expect household_bills(months, after) + elsewhere == others_cents + quote.total_cents

      var losses = List<Loss>()
      for at in 0..services.size {
        cents = billed_in(months, after, at) - billed_in(months, services, at)
        if cents != 0 and not named.has(at) { losses.push(Loss { service: "{at}", cents }) }
      }

      expect quote.discounts_lost == losses
    }

    // Each service's own deadline is in time for it, and a day later isn't.
    for place, share in quote.services {
      (at, own_by) = (named[place], share.give_notice_by.day_number())
      after = after_notice(services, own_by, last_day, [at]) else panic("its notice was refused")
      expect share.exit_fee_cents == model.exit_fee(after[at])
      expect share.charges_cents + share.exit_fee_cents == billed_in(months, after, at)
      if after_notice(services, own_by + 1, last_day, [at]) is some(late) {
        expect model.exit_fee(late[at]) > share.exit_fee_cents
      }
    }
  }
}

test "two lines that each keep a discount alive lose it once when both go" {
  services = [started(phone()), started(broadband()), started(phone())]
  months = calendar.month_of(today).onward(2)
  found = compare(switch_of(services, [2, 0]), Replacement {}, today, months)
  expect "{found.quotes[0].last_day}" == "2027-03-31"
  expect found.quotes[0].discounts_lost == [Loss { service: "1", cents: 500 }]
}

test "a replacement starts the day after the last day, and its setup is in every quote" {
  replacement = Replacement { monthly_cents: 15, setup_cents: 1000 }
  months = calendar.month_of(today).onward(2)
  quotes = compare(switch_of([started(phone())], [0]), replacement, today, months).quotes

  // They're for March 31 to April 30, and each day of April costs half a cent.
  expect quotes.first_items(3).map(quote => quote.replacement_cents) == [1015, 1015, 1014]
  expect quotes.last_items(2).map(quote => quote.replacement_cents) == [1001, 1000]
}
