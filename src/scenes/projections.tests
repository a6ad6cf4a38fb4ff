// Bills, and one service's quotes.
import server/scenarios { day, wait }
import ../main { on_january_8, with_server }
import ../offer { Condition, Discount, Offer }
import ../samples
import ./shop { Rise, Shop, Sold, april_rise, flex, open_shop, plain_fiber, with_home_on }

with scenarios

// The cost of staying, the cheapest leaving date and its cost, and whether staying costs least.
fn Shop.advice(self, line: Sold, months: Int = 24) -> Text {
  found = @quotes(line, months)
  ["staying_cents", "cheapest.last_day", "cheapest.total_cents", "staying_costs_least"]
    .map(path => found.json_at(path))
    .join(" ")
}

// ## Bills

test "a customer sees the coming bills, from this month or from one that they choose" {
  with_server(() => {
    shop = open_shop()
    for offer in [samples.broadband(), samples.phone()] { _ = shop.sell(offer) }
    coming = shop.customer.get("{shop.path()}/bills")
    expect coming.int_at("bills.size") == 24
    expect coming.text_at("bills.0.month") == "2027-03"
      and coming.int_at("bills.0.total_cents") == 4500

    july = shop.customer.get("{shop.path()}/bills?from=2027-07&months=1")
    expect july.int_at("bills.size") == 1 and july.int_at("bills.0.total_cents") == 5500
    expect july.text_at("bills.0.reasons.0.cause") == "discount_expired"
    for query in ["months=0", "months=121", "from=9999-12", "from=July"] {
      expect shop.customer.get("{shop.path()}/bills?{query}").status() == 400
    }
  })
}

// ## Quotes

test "the quotes are for the service in the path" {
  with_server(() => {
    shop = open_shop()
    (line, fiber) = (shop.sell(samples.phone()), shop.sell(samples.broadband()))
    expect shop.quotes(line, months: 1).text_at("label") == "Talk"
    expect shop.quotes(fiber, months: 1).text_at("label") == "Fiber"
  })
}

test "a customer who takes a quote is billed just what it said" {
  with_server(() => {
    shop = open_shop()
    (line, _) = (shop.sell(samples.phone()), shop.sell(samples.broadband()))
    found = shop.quotes(line)
    expect found.text_at("costs_through") == "2029-02-28"
    expect found.text_at("quotes.17.last_day") == "2027-04-17"
    expect shop.customer.get("{shop.path()}/services/unknown/quotes").status() == 404

    others = shop.two_years_of_bills() - found.int_at("staying_cents")
    expect shop.give_notice(line, "2027-04-17").status() == 200
    expect shop.two_years_of_bills() == others + found.int_at("quotes.17.total_cents")
    expect shop.quotes(line).text_at("error") == "under_notice"
  })
}

test "a window's last day is free in the quotes and on the bill, and the next day isn't" {
  // 180.00 * 264 / 365
  (days_waited, last_day, fee) = each((10, "2027-04-10", 0), (11, "2027-04-11", 13019))
  with_server(() => {
    shop = open_shop()
    line = shop.sell(samples.phone())
    short = Rise { ..april_rise, free_through: "2027-03-11" }
    expect shop.raise_price(line, short).status() == 200
    wait(day * days_waited)

    found = shop.quotes(line, months: 2)
    expect found.text_at("costs_from") == "2027-03-01"
      and found.text_at("costs_through") == "2027-04-30"
    expect found.text_at("quotes.0.last_day") == last_day
    expect found.int_at("quotes.0.exit_fee_cents") == fee

    expect shop.give_notice(line).int_at("notice.exit_fee_cents") == fee
    expect shop.two_years_of_bills() == found.int_at("quotes.0.charges_cents") + fee
  })
}

test "staying costs least if a line earns at least as much in discounts as it costs" {
  (sim_cents, advice) = each(
    (600, `14400 "2028-12-31" 14400 true`),
    (1000, `24000 "2027-02-07" 24000 true`),
    (1001, `24024 "2027-02-07" 24001 false`),
  )

  on_january_8(() => {
    shop = open_shop()
    bundle = Discount { name: "Bundle", monthly_cents: 1000, requires: Condition { kind: :phone } }
    fiber_offer = Offer { ..samples.broadband(), minimum_term_months: 0, discounts: [bundle] }
    sim_offer = Offer { ..samples.phone(), minimum_term_months: 0, monthly_cents: sim_cents }
    (fiber, line) = (shop.sell(fiber_offer, "2026-06-01"), shop.sell(sim_offer, "2026-06-01"))
    expect shop.advice(line) == advice
    expect shop.advice(fiber) == `72000 "2027-01-22" 2129 false`
  })
}

test "whether staying costs least depends on the months that are compared" {
  on_january_8(() => {
    shop = open_shop()
    line = shop.sell(samples.phone(), "2026-12-01")
    expect shop.advice(line, months: 2) == `4000 "2027-02-07" 17097 true`
    expect shop.advice(line, months: 24) == `48000 "2027-02-07" 17097 false`
  })
}

test "another service's distant notice lengthens the quotes, unless the months are given" {
  with_home_on(plain_fiber, (shop, home) => {
    kid = shop.sell(flex, "2026-04-01", label: "Kid")
    expect shop.quotes(home).text_at("costs_through") == "2028-12-31"
    expect shop.give_notice(kid, "2030-06-30").status() == 200
    expect shop.quotes(home).text_at("costs_through") == "2030-08-31"
    expect shop.quotes(home, months: 24).text_at("costs_through") == "2028-12-31"
  })
}
