// Quotes and notice for several services that leave together.
import json
import tasks
import server/scenarios { Reply, kill, start }
import ../comparison { Comparison, Quote }
import ../quote_view { ComparisonView }
import ../samples
import ../service_view { ServiceView }
import ./clients { give_role, hire, log_in, refusal, send_at_once }
import ./shop { Shop, Sold, open_shop, rise_from_march, switch_notice, with_family }

with scenarios

// The path of one day's quote in a reply.
fn path_of_quote(found: Reply, last_day: Str) -> Text {
  "quotes.{samples.day(last_day) - samples.day(found.text_at("quotes.0.last_day"))}"
}

// A quote's last day, deadline and total, and then its charges, fee, losses and replacement.
fn summary(found: Reply, path: Str) -> Text {
  quote = json.decode<Quote>(found.json_at(path))
  "{quote.last_day} by {quote.give_notice_by}: {quote.total_cents} = {quote.charges_cents}"
    + " + {quote.exit_fee_cents} + {quote.discounts_lost_cents} + {quote.replacement_cents}"
}

fn shares(found: Reply, path: Str) -> List<Text> {
  json.decode<Quote>(found.json_at(path)).services.map(
    each => "{each.service} by {each.give_notice_by}: {each.charges_cents} + {each.exit_fee_cents}"
  )
}

fn losses(found: Reply, path: Str) -> List<Text> {
  json.decode<Quote>(found.json_at(path)).discounts_lost.map(each => "{each.service}: {each.cents}")
}

// The labels of the services that are under notice.
fn Shop.under_notice(self) -> List<Text> {
  json.decode<List<ServiceView>>(@services().json_at("services"))
    .filter(each => each.notice is not none)
    .map(each => each.label)
}

// ## Quotes

test "a switch of one service with no replacement has the figures of its own quotes" {
  with_family((shop, family) => {
    own = shop.quotes(family.home, months: 24)
    found = shop.switch_quotes([family.home])
    expect json.decode<ComparisonView>(
      found.body.replace(`"costs_from"`, `"label":"Home","costs_from"`)
    ) == json.decode_strict<ComparisonView>(own.body)
    expect not found.contains("label")
    expect found.int_at("staying_cents") == 114000
    expect summary(found, "cheapest")
      == "2027-03-31 by 2027-03-01: 81041 = 9000 + 30041 + 42000 + 0"
  })
}

test "a replacement's price can make it cheaper to see out the term" {
  with_family((shop, family) => {
    found = shop.switch_quotes([family.home], "&new_monthly_cents=2000")
    expect summary(found, "cheapest")
      == "2028-03-31 by 2028-03-01: 105000 = 69000 + 0 + 18000 + 18000"
    expect losses(found, "cheapest") == ["{family.ann.id}: 9000", "{family.kid.id}: 9000"]
  })
}

test "dropping both phones loses a discount that dropping either doesn't" {
  with_family((shop, family) => {
    (found, free) = (shop.switch_quotes([family.ann, family.kid]), "first_without_exit_fee")
    expect found.int_at("quotes.size") == 710 and found.text_at("quotes.0.last_day") == "2027-01-22"
    expect found.int_at("staying_cents") == 72000
    expect summary(found, free) == "2027-09-30 by 2027-09-16: 34500 = 27000 + 0 + 7500 + 0"
    expect shares(found, free)
      == [family.ann, family.kid].map(line => "{line.id} by 2027-09-16: 13500 + 0")
    expect losses(found, free) == ["{family.home.id}: 7500"]

    for line in [family.ann, family.kid] {
      alone = shop.switch_quotes([line])
      path = path_of_quote(alone, "2027-09-30")
      expect alone.int_at("{path}.total_cents") == 13500 and losses(alone, path).is_empty()
    }
  })
}

test "a whole household's switch loses no discount, and weighs the replacement against staying" {
  with_family((shop, family) => {
    everything = [family.home, family.ann, family.kid]
    found = shop.switch_quotes(everything, "&new_monthly_cents=6000&new_setup_cents=2000")
    expect found.int_at("quotes.size") == 694 and found.text_at("quotes.0.last_day") == "2027-02-07"
    expect json.decode<Comparison>(found.body).quotes.all(each => each.discounts_lost.is_empty())
    expect found.int_at("staying_cents") == 186000
      and found.json_at("staying_costs_least") == "false"
    expect summary(found, "cheapest") == "2028-03-31 by 2028-03-01: 170000 = 114000 + 0 + 0 + 56000"

    path = path_of_quote(found, "2027-06-10")
    expect summary(found, path) == "2027-06-10 by 2027-05-11: 182244 = 36667 + 31577 + 0 + 114000"
    expect shares(found, path) == [
      "{family.home.id} by 2027-05-11: 20667 + 24213",
      "{family.ann.id} by 2027-05-27: 8000 + 7364",
      "{family.kid.id} by 2027-05-27: 8000 + 0",
    ]

    dearer = shop.switch_quotes(everything, "&new_monthly_cents=9000&new_setup_cents=2000")
    expect summary(dearer, "cheapest") == "2028-12-31 by 2028-12-01: 188000 = 186000 + 0 + 0 + 2000"
    expect dearer.json_at("staying_costs_least") == "true"
  })
}

test "a free window on one service frees no other, and sets the switch's deadline" {
  with_family((shop, family) => {
    rise = rise_from_march(400, "2027-01-05")
    raised = shop.raise_price(family.home, rise)
    expect raised.text_at("free_to_cancel_through") == "2027-02-04"

    found = shop.switch_quotes([family.ann, family.home])
    path = path_of_quote(found, "2027-06-30")
    expect summary(found, path) == "2027-06-30 by 2027-02-04: 58649 = 34600 + 6049 + 18000 + 0"
    expect shares(found, path)
      == ["{family.ann.id} by 2027-06-16: 9000 + 6049", "{family.home.id} by 2027-02-04: 25600 + 0"]
    expect losses(found, path) == ["{family.kid.id}: 18000"]
    expect found.text_at("first_without_exit_fee.last_day") == "2027-09-30"
    expect found.int_at("first_without_exit_fee.total_cents") == 70300
  })
}

test "one service's suspension puts off the first free day of a switch" {
  with_family((shop, family) => {
    expect shop.suspend(family.ann, "2027-03-01", "2027-03-10").status() == 200

    (found, free) = (shop.switch_quotes([family.ann, family.kid]), "first_without_exit_fee")
    expect found.int_at("staying_cents") == 71516
    expect summary(found, free) == "2027-10-10 by 2027-09-26: 34823 = 27484 + 0 + 7339 + 0"
    expect shares(found, free)
      == ["{family.ann.id} by 2027-09-26: 13500 + 0", "{family.kid.id} by 2027-09-26: 13984 + 0"]
  })
}

test "switch quotes are refused with 400, then 404, then under_notice, then too_few_months" {
  with_family((shop, family) => {
    bo = open_shop("bo")
    foreign = bo.sell_to_family().ann
    expect shop.customer.get("{shop.path()}/switch-quotes").status() == 400
    expect shop.switch_quotes([]).status() == 400
    expect shop.switch_quotes([family.ann, family.ann]).status() == 400
    expect shop.switch_quotes([foreign, family.ann, foreign]).status() == 400
    for amount in ["new_monthly_cents", "new_setup_cents"] {
      expect shop.switch_quotes([family.ann], "&{amount}=100000000").status() == 200
      for bad in ["-1", "100000001", "1.5", "free"] {
        expect shop.switch_quotes([family.ann], "&{amount}={bad}").status() == 400
      }
    }

    expect shop.switch_quotes([family.ann, foreign]).status() == 404
    expect shop.switch_quotes([family.ann, Sold { ..family.kid, id: "" }]).status() == 404
    expect bo.customer.get("{shop.path()}/switch-quotes?services={family.ann.id}").status() == 404
    expect refusal(shop.switch_quotes([family.ann, family.home], months: 1)) == "409 too_few_months"
    expect shop.switch_quotes([family.ann, family.kid], months: 1).int_at("quotes.size") == 10

    expect shop.give_notice(family.kid).status() == 200
    expect refusal(shop.switch_quotes([family.ann, family.kid])) == "409 under_notice"
    expect refusal(shop.switch_quotes([family.home, family.kid], months: 1)) == "409 under_notice"
    expect shop.switch_quotes([family.kid, foreign]).status() == 404
  })
}

test "an empty or repeated list of services gets the same refusal in a query as in a body" {
  count = each(0, 2)
  with_family((shop, family) => {
    leaving = List.filled(count, family.ann)
    refused = shop.switch_quotes(leaving)
    expect refused.body
      == `{"error":"bad_request","message":"services: must name one or more services, each once","field":"services"}`
    expect shop.give_switch_notice(leaving).body == refused.body
  })
}

// ## Notice

test "a customer who takes a switch quote is billed just what it said" {
  with_family((shop, family) => {
    found = shop.switch_quotes([family.home, family.ann])
    expect shop.two_years_of_bills() == 186000 and found.int_at("staying_cents") == 150000
    expect found.int_at("{path_of_quote(found, "2027-06-30")}.total_cents") == 79620

    given = shop.give_switch_notice([family.home, family.ann], "2027-06-30")
    expect given.status() == 200 and given.int_at("services.size") == 2
    expect given.int_at("services.0.notice.exit_fee_cents") == 22571
    expect given.int_at("services.1.notice.exit_fee_cents") == 6049
    expect shop.two_years_of_bills() == 115620

    kill()
    start([])
    expect shop.two_years_of_bills() == 115620
    expect shop.remove(family.ann, "notice").status() == 200
    expect shop.under_notice() == ["Home"]
  })
}

test "if one service refuses a switch's notice, none gets it, and the reply says which" {
  with_family((shop, family) => {
    early = shop.give_switch_notice([family.ann, family.home], "2027-01-31")
    expect refusal(early) == "409 too_soon" and early.text_at("message").starts_with("Home: ")
    expect shop.under_notice().is_empty()

    expect shop.give_switch_notice([family.kid]).text_at("services.0.notice.last_day")
      == "2027-01-22"
    expect refusal(shop.switch_quotes([family.ann, family.kid])) == "409 under_notice"
    expect refusal(shop.give_switch_notice([family.ann, family.kid])) == "409 under_notice"
    expect shop.under_notice() == ["Kid"]

    // The reply is in the order asked, which isn't the household's.
    (given, listed) = (shop.give_switch_notice([family.ann, family.home]), shop.services())
    expect given.json_at("services.0") == listed.json_at("services.1")
    expect given.json_at("services.1") == listed.json_at("services.0")
    expect given.json_at("services.0.notice")
      == `{"given_on":"2027-01-08","given_before":[],"last_day":"2027-02-07","exit_fee_cents":15452}`
    expect given.json_at("services.1.notice")
      == `{"given_on":"2027-01-08","given_before":[],"last_day":"2027-02-07","exit_fee_cents":34309}`
  })
}

test "a switch's notice gets the refusal of the first service in its list that has one" {
  with_family((shop, family) => {
    expect shop.give_switch_notice([family.kid]).status() == 200
    orders: List<(List<Sold>, Text, Text)> = [
      ([family.ann, family.home, family.kid], "409 too_soon", "Home: "),
      ([family.ann, family.kid, family.home], "409 under_notice", "Kid: "),
    ]

    for (order, expected, label) in orders {
      refused = shop.give_switch_notice(order, "2027-01-31")
      expect refusal(refused) == expected and refused.text_at("message").starts_with(label)
    }

    tomorrow = shop.give_switch_notice([family.ann, family.home], given_on: "2027-01-09")
    expect refusal(tomorrow) == "409 in_the_future"
    expect tomorrow.text_at("message") == "Ann: that can't be recorded before it has happened"
    expect shop.under_notice() == ["Kid"]
  })
}

test "a switch's refusal is the one that the service would get alone, but for its label" {
  with_family((shop, family) => {
    alone = shop.give_notice(family.home, "2027-01-31")
    together = shop.give_switch_notice([family.ann, family.home], "2027-01-31")
    expect together.status() == alone.status()
    expect together.body == alone.body.replace(`"message":"`, `"message":"Home: `)
  })
}

test "a switch's backdated notice is free only for the service whose window was open" {
  with_family((shop, family) => {
    rise = rise_from_march(400, "2026-12-01")
    expect shop.raise_price(family.home, rise).status() == 200
    given = shop.give_switch_notice([family.ann, family.home], given_on: "2026-12-31")

    // 240.00 * 243 / 365
    expect given.json_at("services.0.notice")
      == `{"given_on":"2026-12-31","given_before":[],"last_day":"2027-01-30","exit_fee_cents":15978}`
    expect given.json_at("services.1.notice")
      == `{"given_on":"2026-12-31","given_before":[],"last_day":"2027-01-30","exit_fee_cents":0}`
  })
}

test "a switch's notice needs an agent, and a list of that household's services" {
  with_family((shop, family) => {
    (foreign, path) = (open_shop("bo").sell_to_family().ann, "{shop.path()}/notice")
    expect shop.give_switch_notice([family.kid]).status() == 200
    expect shop.agent.post(path, `{}`).status() == 400
    expect shop.give_switch_notice([]).status() == 400
    expect shop.give_switch_notice([family.ann, family.ann]).status() == 400
    expect shop.give_switch_notice([family.ann, foreign]).status() == 404
    expect shop.give_switch_notice([family.kid, foreign]).status() == 404

    expect refusal(shop.customer.post(path, switch_notice([family.ann]))) == "403 forbidden"
    expect give_role(log_in("boss"), shop.customer, "agent") == 200
    expect refusal(shop.customer.post(path, switch_notice([family.ann]))) == "403 not_allowed"
    expect shop.under_notice() == ["Kid"]
  })
}

// ## Races, faults and repeats

test "when two agents give notice for overlapping switches at once, just one is recorded" {
  with_family((shop, family) => {
    agents = [shop.agent, hire("al", "agent")]
    bodies = [switch_notice([family.home, family.ann]), switch_notice([family.kid, family.ann])]
    replies = simulate(
      only: [],
      () => tasks.map_index(2, i => agents[i].post("{shop.path()}/notice", bodies[i])),
    )

    won = if replies[0].status() == 200 { 0 } else { 1 }
    expect replies[won].status() == 200 and refusal(replies[1 - won]) == "409 under_notice"
    expect shop.under_notice() == if won == 0 { ["Home", "Ann"] } else { ["Ann", "Kid"] }
  })
}

test "whatever fails, a switch's notice is recorded for all of its services or for none" {
  set_time_limit(5m)
  with_family((shop, family) => {
    requests = [("{shop.path()}/notice", switch_notice([family.home, family.ann, family.kid]))]
    replies = simulate(() => send_at_once(shop.agent, requests))
    recorded = shop.under_notice().size
    expect recorded == 3 or (recorded == 0 and replies[0].end is not :status(200))

    expect send_at_once(shop.agent, requests)[0].status() == 200
    expect shop.under_notice().size == 3
  })
}

test "a switch's notice that a service refused runs again when it's repeated" {
  with_family((shop, family) => {
    repeating = Shop { ..shop, agent: shop.agent.with_header("idempotency-key", "switch") }
    expect shop.give_notice(family.kid).status() == 200
    expect refusal(repeating.give_switch_notice([family.ann, family.kid])) == "409 under_notice"
    expect shop.remove(family.kid, "notice").status() == 200
    expect repeating.give_switch_notice([family.ann, family.kid]).status() == 200
  })
}
