// These tests run the real server on a simulated network, disk and clock, from 2027-03-01.
import json
import tasks
import server/access_test { Customer }
import server/request_search
import server/scenarios {
  Reply, TestClient, anonymous, as_user, day, kill, move_clock, served_routes, start,
}
import ./offer { Offer }
import ./quote
import ./quote_view { ComparisonView }
import ./samples
import ./service_view { ServiceView }
import ./scenes/clients { change_password, give_role, hire, log_in, refusal, send_at_once }
import ./scenes/shop {
  Shop, Sold, april_rise, basic, new_service, new_suspension, new_upgrade, notice_for, notice_in,
  open_shop, open_shop_for, plain_fiber, rise_from_march, switch_notice, with_family, with_home_on,
}

pub fn with_server(scene: fn()) {
  scenarios.run(main, settings: ["ADMIN_NAME=boss", "ADMIN_PASSWORD=boss password"], scene)
}

pub fn on_january_8(scene: fn()) {
  with_server(() => {
    move_clock(day * -52)
    scene()
  })
}

test "notice given in a window is free, even if the increase is recorded afterward" with scenarios {
  with_server(() => {
    shop = open_shop()
    line = shop.sell(samples.phone())
    expect shop.give_notice(line).json_at("notice")
      == `{"given_on":"2027-03-01","given_before":[],"last_day":"2027-03-31","exit_fee_cents":13561}`
    expect shop.raise_price(line, april_rise).int_at("notice.exit_fee_cents") == 0
    expect shop.remove(line, "price-increases/2027-03-01").text_at("error") == "relied_on"
    expect shop.remove(line, "notice").json_at("notice") == "null"
  })
}

// The path of one day's quote in a reply.
fn path_of_quote(found: Reply, last_day: Str) -> Text {
  "quotes.{samples.day(last_day) - samples.day(found.text_at("quotes.0.last_day"))}"
}

// A quote's last day, deadline and total, and then its charges, fee, losses and replacement.
fn summary(found: Reply, path: Str) -> Text {
  quote = json.decode<quote.Quote>(found.json_at(path))
  "{quote.last_day} by {quote.give_notice_by}: {quote.total_cents} = {quote.charges_cents}"
    + " + {quote.exit_fee_cents} + {quote.discounts_lost_cents} + {quote.replacement_cents}"
}

fn shares(found: Reply, path: Str) -> List<Text> {
  json.decode<quote.Quote>(found.json_at(path)).services.map(
    each => "{each.service} by {each.give_notice_by}: {each.charges_cents} + {each.exit_fee_cents}"
  )
}

fn losses(found: Reply, path: Str) -> List<Text> {
  json.decode<quote.Quote>(found.json_at(path)).discounts_lost
    .map(each => "{each.service}: {each.cents}")
}

test "a switch of one service with no replacement has the figures of its own quotes"
    with scenarios {
  with_family((shop, family) => {
    own = shop.quotes(family.home, months: 24)
    found = shop.switch_quotes([family.home])
    expect json.decode<ComparisonView>(
      found.body.replace(`"costs_from"`, `"label":"Home","costs_from"`)
    ) == json.decode_strict<ComparisonView>(own.body)
    expect not found.contains("label")
    expect found.int_at("staying_cents") == 114000
    expect summary(found, "cheapest")
      == "2027-03-31 by 2027-03-01: 81041 = 9000 + 30041 + 42000 + 0"
  })
}

test "a replacement's price can make it cheaper to see out the term" with scenarios {
  with_family((shop, family) => {
    found = shop.switch_quotes([family.home], "&new_monthly_cents=2000")
    expect summary(found, "cheapest")
      == "2028-03-31 by 2028-03-01: 105000 = 69000 + 0 + 18000 + 18000"
    expect losses(found, "cheapest") == ["{family.ann.id}: 9000", "{family.kid.id}: 9000"]
  })
}

test "dropping both phones loses a discount that dropping either doesn't" with scenarios {
  with_family((shop, family) => {
    (found, free) = (shop.switch_quotes([family.ann, family.kid]), "first_without_exit_fee")
    expect found.int_at("quotes.size") == 710 and found.text_at("quotes.0.last_day") == "2027-01-22"
    expect found.int_at("staying_cents") == 72000
    expect summary(found, free) == "2027-09-30 by 2027-09-16: 34500 = 27000 + 0 + 7500 + 0"
    expect shares(found, free)
      == [family.ann, family.kid].map(line => "{line.id} by 2027-09-16: 13500 + 0")
    expect losses(found, free) == ["{family.home.id}: 7500"]

    for line in [family.ann, family.kid] {
      alone = shop.switch_quotes([line])
      path = path_of_quote(alone, "2027-09-30")
      expect alone.int_at("{path}.total_cents") == 13500 and losses(alone, path).is_empty()
    }
  })
}

test "a whole household's switch loses no discount, and weighs the replacement against staying"
    with scenarios {
  with_family((shop, family) => {
    everything = [family.home, family.ann, family.kid]
    found = shop.switch_quotes(everything, "&new_monthly_cents=6000&new_setup_cents=2000")
    expect found.int_at("quotes.size") == 694 and found.text_at("quotes.0.last_day") == "2027-02-07"
    expect json.decode<quote.Comparison>(found.body).quotes
      .all(each => each.discounts_lost.is_empty())
    expect found.int_at("staying_cents") == 186000
      and found.json_at("staying_costs_least") == "false"
    expect summary(found, "cheapest") == "2028-03-31 by 2028-03-01: 170000 = 114000 + 0 + 0 + 56000"

    path = path_of_quote(found, "2027-06-10")
    expect summary(found, path) == "2027-06-10 by 2027-05-11: 182244 = 36667 + 31577 + 0 + 114000"
    expect shares(found, path) == [
      "{family.home.id} by 2027-05-11: 20667 + 24213",
      "{family.ann.id} by 2027-05-27: 8000 + 7364",
      "{family.kid.id} by 2027-05-27: 8000 + 0",
    ]

    dearer = shop.switch_quotes(everything, "&new_monthly_cents=9000&new_setup_cents=2000")
    expect summary(dearer, "cheapest") == "2028-12-31 by 2028-12-01: 188000 = 186000 + 0 + 0 + 2000"
    expect dearer.json_at("staying_costs_least") == "true"
  })
}

test "a free window on one service frees no other, and sets the switch's deadline" with scenarios {
  with_family((shop, family) => {
    rise = rise_from_march(400, "2027-01-05")
    raised = shop.raise_price(family.home, rise)
    expect raised.text_at("free_to_cancel_through") == "2027-02-04"

    found = shop.switch_quotes([family.ann, family.home])
    path = path_of_quote(found, "2027-06-30")
    expect summary(found, path) == "2027-06-30 by 2027-02-04: 58649 = 34600 + 6049 + 18000 + 0"
    expect shares(found, path)
      == ["{family.ann.id} by 2027-06-16: 9000 + 6049", "{family.home.id} by 2027-02-04: 25600 + 0"]
    expect losses(found, path) == ["{family.kid.id}: 18000"]
    expect found.text_at("first_without_exit_fee.last_day") == "2027-09-30"
    expect found.int_at("first_without_exit_fee.total_cents") == 70300
  })
}

test "one service's suspension puts off the first free day of a switch" with scenarios {
  with_family((shop, family) => {
    expect shop.suspend(family.ann, "2027-03-01", "2027-03-10").status() == 200

    (found, free) = (shop.switch_quotes([family.ann, family.kid]), "first_without_exit_fee")
    expect found.int_at("staying_cents") == 71516
    expect summary(found, free) == "2027-10-10 by 2027-09-26: 34823 = 27484 + 0 + 7339 + 0"
    expect shares(found, free)
      == ["{family.ann.id} by 2027-09-26: 13500 + 0", "{family.kid.id} by 2027-09-26: 13984 + 0"]
  })
}

test "switch quotes are refused with 400, then 404, then under_notice, then too_few_months"
    with scenarios {
  with_family((shop, family) => {
    bo = open_shop("bo")
    foreign = bo.sell_to_family().ann
    expect shop.customer.get("{shop.path()}/switch-quotes").status() == 400
    expect shop.switch_quotes([]).status() == 400
    expect shop.switch_quotes([family.ann, family.ann]).status() == 400
    expect shop.switch_quotes([foreign, family.ann, foreign]).status() == 400
    for amount in ["new_monthly_cents", "new_setup_cents"] {
      expect shop.switch_quotes([family.ann], "&{amount}=100000000").status() == 200
      for bad in ["-1", "100000001", "1.5", "free"] {
        expect shop.switch_quotes([family.ann], "&{amount}={bad}").status() == 400
      }
    }

    expect shop.switch_quotes([family.ann, foreign]).status() == 404
    expect shop.switch_quotes([family.ann, Sold { ..family.kid, id: "" }]).status() == 404
    expect bo.customer.get("{shop.path()}/switch-quotes?services={family.ann.id}").status() == 404
    expect refusal(shop.switch_quotes([family.ann, family.home], months: 1)) == "409 too_few_months"
    expect shop.switch_quotes([family.ann, family.kid], months: 1).int_at("quotes.size") == 10

    expect shop.give_notice(family.kid).status() == 200
    expect refusal(shop.switch_quotes([family.ann, family.kid])) == "409 under_notice"
    expect refusal(shop.switch_quotes([family.home, family.kid], months: 1)) == "409 under_notice"
    expect shop.switch_quotes([family.kid, foreign]).status() == 404
  })
}

// The labels of the services that are under notice.
fn Shop.under_notice(self) -> List<Text> {
  json.decode<List<ServiceView>>(@services().json_at("services"))
    .filter(each => each.notice is not none)
    .map(each => each.label)
}

test "a customer who takes a switch quote is billed just what it said" with scenarios {
  with_family((shop, family) => {
    found = shop.switch_quotes([family.home, family.ann])
    expect shop.two_years_of_bills() == 186000 and found.int_at("staying_cents") == 150000
    expect found.int_at("{path_of_quote(found, "2027-06-30")}.total_cents") == 79620

    given = shop.give_switch_notice([family.home, family.ann], "2027-06-30")
    expect given.status() == 200 and given.int_at("services.size") == 2
    expect given.int_at("services.0.notice.exit_fee_cents") == 22571
    expect given.int_at("services.1.notice.exit_fee_cents") == 6049
    expect shop.two_years_of_bills() == 115620

    kill()
    start([])
    expect shop.two_years_of_bills() == 115620
    expect shop.remove(family.ann, "notice").status() == 200
    expect shop.under_notice() == ["Home"]
  })
}

test "if one service refuses a switch's notice, none gets it, and the reply says which"
    with scenarios {
  with_family((shop, family) => {
    early = shop.give_switch_notice([family.ann, family.home], "2027-01-31")
    expect refusal(early) == "409 too_soon" and early.text_at("message").starts_with("Home: ")
    expect shop.under_notice().is_empty()

    expect shop.give_switch_notice([family.kid]).text_at("services.0.notice.last_day")
      == "2027-01-22"
    expect refusal(shop.switch_quotes([family.ann, family.kid])) == "409 under_notice"
    expect refusal(shop.give_switch_notice([family.ann, family.kid])) == "409 under_notice"
    expect shop.under_notice() == ["Kid"]

    // The reply is in the order asked, which isn't the household's.
    (given, listed) = (shop.give_switch_notice([family.ann, family.home]), shop.services())
    expect given.json_at("services.0") == listed.json_at("services.1")
    expect given.json_at("services.1") == listed.json_at("services.0")
    expect given.json_at("services.0.notice")
      == `{"given_on":"2027-01-08","given_before":[],"last_day":"2027-02-07","exit_fee_cents":15452}`
    expect given.json_at("services.1.notice")
      == `{"given_on":"2027-01-08","given_before":[],"last_day":"2027-02-07","exit_fee_cents":34309}`
  })
}

test "a switch's notice gets the refusal of the first service in its list that has one"
    with scenarios {
  with_family((shop, family) => {
    expect shop.give_switch_notice([family.kid]).status() == 200
    orders: List<(List<Sold>, Text, Text)> = [
      ([family.ann, family.home, family.kid], "409 too_soon", "Home: "),
      ([family.ann, family.kid, family.home], "409 under_notice", "Kid: "),
    ]

    for (order, expected, label) in orders {
      refused = shop.give_switch_notice(order, "2027-01-31")
      expect refusal(refused) == expected and refused.text_at("message").starts_with(label)
    }

    tomorrow = shop.give_switch_notice([family.ann, family.home], given_on: "2027-01-09")
    expect refusal(tomorrow) == "409 in_the_future"
    expect tomorrow.text_at("message") == "Ann: that can't be recorded before it has happened"
    expect shop.under_notice() == ["Kid"]
  })
}

test "a switch's backdated notice is free only for the service whose window was open"
    with scenarios {
  with_family((shop, family) => {
    rise = rise_from_march(400, "2026-12-01")
    expect shop.raise_price(family.home, rise).status() == 200
    given = shop.give_switch_notice([family.ann, family.home], given_on: "2026-12-31")

    // 240.00 * 243 / 365
    expect given.json_at("services.0.notice")
      == `{"given_on":"2026-12-31","given_before":[],"last_day":"2027-01-30","exit_fee_cents":15978}`
    expect given.json_at("services.1.notice")
      == `{"given_on":"2026-12-31","given_before":[],"last_day":"2027-01-30","exit_fee_cents":0}`
  })
}

test "a switch's notice needs an agent, and a list of that household's services" with scenarios {
  with_family((shop, family) => {
    (foreign, path) = (open_shop("bo").sell_to_family().ann, "{shop.path()}/notice")
    expect shop.give_switch_notice([family.kid]).status() == 200
    expect shop.agent.post(path, `{}`).status() == 400
    expect shop.give_switch_notice([]).status() == 400
    expect shop.give_switch_notice([family.ann, family.ann]).status() == 400
    expect shop.give_switch_notice([family.ann, foreign]).status() == 404
    expect shop.give_switch_notice([family.kid, foreign]).status() == 404

    expect refusal(shop.customer.post(path, switch_notice([family.ann]))) == "403 forbidden"
    expect give_role(log_in("boss"), shop.customer, "agent") == 200
    expect refusal(shop.customer.post(path, switch_notice([family.ann]))) == "403 not_allowed"
    expect shop.under_notice() == ["Kid"]
  })
}

test "when two agents give notice for overlapping switches at once, just one is recorded"
    with scenarios {
  with_family((shop, family) => {
    agents = [shop.agent, hire("al", "agent")]
    bodies = [switch_notice([family.home, family.ann]), switch_notice([family.kid, family.ann])]
    replies = simulate(
      only: [],
      () => tasks.map_index(2, i => agents[i].post("{shop.path()}/notice", bodies[i])),
    )

    won = if replies[0].status() == 200 { 0 } else { 1 }
    expect replies[won].status() == 200 and refusal(replies[1 - won]) == "409 under_notice"
    expect shop.under_notice() == if won == 0 { ["Home", "Ann"] } else { ["Ann", "Kid"] }
  })
}

test "whatever fails, a switch's notice is recorded for all of its services or for none"
    with scenarios {
  set_time_limit(5m)
  with_family((shop, family) => {
    requests = [("{shop.path()}/notice", switch_notice([family.home, family.ann, family.kid]))]
    replies = simulate(() => send_at_once(shop.agent, requests))
    recorded = shop.under_notice().size
    expect recorded == 3 or (recorded == 0 and replies[0].end is not :status(200))

    expect send_at_once(shop.agent, requests)[0].status() == 200
    expect shop.under_notice().size == 3
  })
}

test "a last day can be put off by a week inside the notice period, which renews the notice"
    with scenarios {
  with_family((shop, family) => {
    expect notice_in(shop.give_notice(family.home, "2027-01-14", given_on: "2026-12-15"))
      == "2026-12-15 2027-01-14 36279"
    expect shop.bill("2027-01").total_cents == 41730

    moved = shop.move_notice(family.home, "2027-01-21")
    expect moved.status() == 200 and moved.body == shop.services().json_at("services.0")
    expect moved.json_at("notice")
      == `{"given_on":"2027-01-08","given_before":["2026-12-15"],"last_day":"2027-01-21","exit_fee_cents":35704}`
    expect shop.bill("2027-01").total_cents == 41382

    kill()
    start([])
    expect shop.services().json_at("services.0") == moved.body
    expect shop.bill("2027-01").total_cents == 41382
  })
}

test "a last day can only be brought forward as far as notice given today could name"
    with scenarios {
  with_family((shop, family) => {
    expect shop.give_notice(family.home, "2027-06-30", given_on: "2026-12-15").status() == 200
    expect refusal(shop.move_notice(family.home, "2027-02-06")) == "409 too_soon"
    expect notice_in(shop.services(), "services.0.notice") == "2026-12-15 2027-06-30 22571"

    expect notice_in(shop.move_notice(family.home, "2027-02-07")) == "2027-01-08 2027-02-07 34309"
    expect shop.bill("2027-02").total_cents == 39559 and shop.bill("2027-06").total_cents == 5000
  })
}

test "a moved notice's fee counts suspensions, and it can be moved again or withdrawn"
    with scenarios {
  with_family((shop, family) => {
    expect shop.suspend(family.ann, "2027-03-01", "2027-03-10").status() == 200
    given = shop.give_notice(family.ann, "2027-06-30")
    expect notice_in(given) == "2027-01-08 2027-06-30 6706"
    expect shop.bill("2027-06").total_cents == 14706

    expect notice_in(shop.move_notice(family.ann, "2027-09-30")) == "2027-01-08 2027-09-30 657"
    expect shop.bill("2027-06").total_cents == 8000
    expect notice_in(shop.move_notice(family.ann, "2027-10-10")) == "2027-01-08 2027-10-10 0"
    expect shop.remove(family.ann, "notice").json_at("notice") == "null"
  })
}

test "one service of a switch moves alone, and the others' discounts follow it" with scenarios {
  with_family((shop, family) => {
    expect shop.give_switch_notice([family.home, family.ann], "2027-06-30").status() == 200
    expect shop.bill("2027-06").total_cents == 36620 and shop.bill("2027-07").total_cents == 2500

    expect notice_in(shop.move_notice(family.home, "2027-07-10")) == "2027-01-08 2027-07-10 21751"
    expect notice_in(shop.services(), "services.1.notice") == "2027-01-08 2027-06-30 6049"
    july = shop.bill("2027-07")
    expect shop.bill("2027-06").total_cents == 14049 and july.total_cents == 25541
    expect july.lines.filter(line => line.service == family.kid.id).sum(line => line.cents) == 2177
  })
}

test "a notice can be moved on its last day, but not once that has passed" with scenarios {
  with_family((shop, family) => {
    expect shop.give_notice(family.kid, "2027-01-08", given_on: "2026-12-20").status() == 200
    expect refusal(shop.move_notice(family.kid, "2027-01-07")) == "409 too_soon"
    expect notice_in(shop.move_notice(family.kid, "2027-01-08")) == "2027-01-08 2027-01-08 0"
    expect notice_in(shop.move_notice(family.kid, "2027-01-09")) == "2027-01-08 2027-01-09 0"

    expect shop.remove(family.kid, "notice").status() == 200
    expect shop.give_notice(family.kid, "2027-01-07", given_on: "2026-12-20").status() == 200
    for last_day in ["2027-01-06", "2027-02-28"] {
      expect refusal(shop.move_notice(family.kid, last_day)) == "409 already_ended"
    }

    expect notice_in(shop.services(), "services.2.notice") == "2026-12-20 2027-01-07 0"
  })
}

test "a move needs a notice, just a last day, and an agent from another household" with scenarios {
  with_family((shop, family) => {
    (no_notice, path) = (shop.move_notice(family.ann, "2027-06-30"), "{family.home.path()}/notice")
    expect no_notice.status() == 404
    expect no_notice.body == shop.remove(family.ann, "notice").body

    expect shop.give_notice(family.home, "2027-01-14", given_on: "2026-12-15").status() == 200
    (before, good) = (shop.services().body, notice_for("2027-06-30"))
    dated = notice_for("2027-06-30", given_on: "2027-01-08")
    for bad in [
      `{}`,
      `{"last_day":null}`,
      notice_for("2027-02-30"),
      notice_for("3000-01-01"),
      dated,
    ] {
      expect shop.agent.put(path, bad).status() == 400
    }

    expect refusal(shop.customer.put(path, good)) == "403 forbidden"
    expect refusal(shop.product.put(path, good)) == "403 not_allowed"
    expect give_role(log_in("boss"), shop.customer, "agent") == 200
    expect refusal(shop.customer.put(path, good)) == "403 not_allowed"
    expect shop.services().body == before
  })
}

test "notice given in a window is still free when it's moved after the window has closed"
    with scenarios {
  is_recorded_first = each(true, false)
  with_family((shop, family) => {
    rise = rise_from_march(400, "2026-12-01")
    if is_recorded_first { expect shop.raise_price(family.home, rise).status() == 200 }
    expect shop.give_notice(family.home, "2027-01-14", given_on: "2026-12-15").status() == 200
    expect shop.move_notice(family.home, "2027-01-21").status() == 200

    kill()
    start([])
    if not is_recorded_first { expect shop.raise_price(family.home, rise).status() == 200 }
    expect notice_in(shop.services(), "services.0.notice") == "2027-01-08 2027-01-21 0"
    expect shop.bill("2027-01").total_cents == 41382 - 35704
    expect refusal(shop.remove(family.home, "price-increases/2026-12-01")) == "409 relied_on"
  })
}

// Home is due to end on January 28, just before its upgrade to Fiber.
fn with_booked_upgrade(scene: fn(Shop, Sold)) {
  with_home_on(basic, (shop, home) => {
    expect shop.upgrade(home, shop.define(plain_fiber), "2027-02-01").status() == 200
    expect shop.give_notice(home, "2027-01-28", given_on: "2026-12-20")
        .int_at("notice.exit_fee_cents")
      == 0
    scene(shop, home)
  })
}

test "a later last day that would bring in a booked upgrade's exit fee is refused" with scenarios {
  with_booked_upgrade((shop, home) => {
    before = shop.services().body
    for last_day in ["2027-02-04", "2027-02-01", "2029-01-30"] {
      refused = shop.move_notice(home, last_day)
      expect notice_in(shop.services(), "services.0.notice") == "2026-12-20 2027-01-28 0"
      expect refusal(refused) == "409 raises_fee" and shop.services().body == before
      expect refused.contains("remove the booked upgrade first")
    }

    expect shop.services().json_at("services.0.notice.given_before") == "[]"
  })
}

test "an upgrade that starts after the last day can be removed, which lets that day be put off"
    with scenarios {
  with_booked_upgrade((shop, home) => {
    moved = shop.move_notice(home, "2027-01-31")
    expect notice_in(moved) == "2027-01-08 2027-01-31 0"
    removed = shop.remove(home, "upgrades/2027-02-01")
    expect removed.status() == 200 and removed.int_at("deals.size") == 1
    expect removed.json_at("notice") == moved.json_at("notice")

    expect notice_in(shop.move_notice(home, "2027-02-04")) == "2027-01-08 2027-02-04 0"
    expect shop.bill("2027-02").total_cents == 429
  })
}

test "a last day can be put off to the end of a booked upgrade's term, which then has to stay"
    with scenarios {
  with_booked_upgrade((shop, home) => {
    expect notice_in(shop.move_notice(home, "2029-01-31")) == "2027-01-08 2029-01-31 0"
    expect refusal(shop.remove(home, "upgrades/2027-02-01")) == "409 under_notice"
  })
}

test "a notice that was given in a window, or is moved in one, can be put off into an upgrade"
    with scenarios {
  rise = rise_from_march(400, each("2026-12-01", "2027-01-08"))
  with_booked_upgrade((shop, home) => {
    expect shop.raise_price(home, rise).status() == 200
    expect notice_in(shop.move_notice(home, "2027-02-04")) == "2027-01-08 2027-02-04 0"
  })
}

test "a moved notice still shows the date that made it free" with scenarios {
  with_home_on(plain_fiber, (shop, home) => {
    raised = shop.raise_price(home, rise_from_march(400, "2026-11-20"))
    expect raised.text_at("price_increases.0.free_through") == "2026-12-20"
    given = shop.give_notice(home, "2027-01-14", given_on: "2026-12-15")

    for last_day in ["2027-02-07", "2027-02-14"] {
      moved = shop.move_notice(home, last_day)
      expect moved.json_at("notice")
        == `{"given_on":"2027-01-08","given_before":["2026-12-15"],"last_day":"`
          + last_day
          + `","exit_fee_cents":0}`
      expect shop.services().json_at("services.0.notice") == moved.json_at("notice")
    }

    expect given.json_at("notice.given_before") == "[]"
    expect shop.remove(home, "notice").status() == 200
    again = shop.give_notice(home, "2027-02-14", given_on: "2026-12-15")
    expect again.json_at("notice.given_before") == "[]"
      and again.int_at("notice.exit_fee_cents") == 0

    expect shop.remove(home, "notice").status() == 200
    expect shop.give_switch_notice([home]).json_at("services.0.notice.given_before") == "[]"
    expect shop.move_notice(home, "2027-02-14").json_at("notice.given_before") == "[]"
  })
}

// The months of 2027 whose bills have an exit fee.
fn Shop.months_with_a_fee(self) -> List<Text> {
  @bills("months=12")
    .filter(bill => bill.lines.any(line => line.kind is :exit_fee))
    .map(bill => "{bill.month}")
}

test "when two agents move a notice at once, the second move is judged against the first"
    with scenarios {
  with_family((shop, family) => {
    expect shop.give_notice(family.home, "2027-01-14", given_on: "2026-12-15").status() == 200
    agents = [shop.agent, hire("al", "agent")]
    bodies = [notice_for("2027-01-21"), notice_for("2027-03-31")]
    replies = simulate(
      only: [],
      () => tasks.map_index(2, i => agents[i].put("{family.home.path()}/notice", bodies[i])),
    )

    // January 21 is too soon once the last day is in March, so March wins in either order.
    expect replies[0].status() == 200 or refusal(replies[0]) == "409 too_soon"
    expect replies[1].body == shop.services().json_at("services.0")
    expect shop.months_with_a_fee() == ["2027-03"]
  })
}

test "a move that races the removal of an upgrade never brings a fee" with scenarios {
  with_booked_upgrade((shop, home) => {
    (other, upgrade) = (hire("al", "agent"), "{home.path()}/upgrades/2027-02-01")
    replies = simulate(only: [], () => tasks.map_index(2, i => {
      if i == 0 { shop.move_notice(home, "2027-02-04") } else { other.delete(upgrade) }
    }))

    is_moved = replies[0].status() == 200
    expect replies[1].status() == 200 and (is_moved or refusal(replies[0]) == "409 raises_fee")
    expect notice_in(shop.services(), "services.0.notice")
      == if is_moved { "2027-01-08 2027-02-04 0" } else { "2026-12-20 2027-01-28 0" }
  })
}

test "whatever fails, a move leaves the old notice or the new one, and one exit fee"
    with scenarios {
  set_time_limit(5m)
  with_family((shop, family) => {
    expect shop.give_notice(family.home, "2027-01-14", given_on: "2026-12-15").status() == 200
    (agent, path) =
      (shop.agent.with_header("idempotency-key", "move"), "{family.home.path()}/notice")
    reply = simulate(() => agent.put(path, notice_for("2027-02-07")))

    (saved, moved) =
      (notice_in(shop.services(), "services.0.notice"), "2027-01-08 2027-02-07 34309")
    expect saved == moved
      or (saved == "2026-12-15 2027-01-14 36279" and reply.end is not :status(200))
    expect shop.months_with_a_fee() == if saved == moved { ["2027-02"] } else { ["2027-01"] }

    expect notice_in(agent.put(path, notice_for("2027-02-07"))) == moved
  })
}

// The next two tests find each route by themselves, and copy the requests that are sent here.
fn set_up_customer(name: Str) -> Customer {
  opened = open_shop(name)
  changed = change_password(opened.customer, "{name} password", "{name} password")
  shop = Shop { ..opened, customer: as_user(name).with_login(changed) }
  offer_id = shop.define(samples.phone())
  line = shop.sell(samples.phone(), label: "{name}'s line")
  for is_mistake in [true, false] {
    expect shop.upgrade(line, offer_id, "2027-04-01").status() == 200
    expect shop.suspend(line, "2027-07-01", "2027-07-14").status() == 200
    if is_mistake {
      expect shop.remove(line, "upgrades/2027-04-01").status() == 200
      expect shop.remove(line, "suspensions/2027-07-01").status() == 200
    }
  }

  expect shop.raise_price(line, april_rise).status() == 200
  fiber = shop.sell(samples.broadband())
  expect shop.give_switch_notice([line, fiber], "2027-06-30").status() == 200
  for each in [line, fiber] { expect shop.remove(each, "notice").status() == 200 }
  expect shop.give_notice(fiber, given_on: "2027-02-27").status() == 200
  expect shop.move_notice(fiber, "2027-07-31").status() == 200
  expect shop.customer.get("{shop.path()}/bills?from=2027-02&months=2").status() == 200
  expect shop.quotes(line, months: 2).status() == 200
  expect shop.switch_quotes([line], "&new_monthly_cents=500", months: 2).status() == 200

  spare = log_in(name)
  Customer {
    people: [shop.customer],
    staff: [log_in("boss"), shop.agent, shop.product],
    staff_only: ["/members/*", "POST DELETE /offers/*", "POST PUT DELETE /households/*"],
    refused: [(shop.product, "/households/*"), (shop.agent, "POST DELETE /offers/*")],
    leavers: [(spare, spare.new_request("POST", "/logout", ""))],
  }
}

test "each route keeps customers apart" with scenarios {
  set_time_limit(5m)
  access_test.run(with_server, set_up_customer, [:shared_reply("GET /offers")])
}

test "no sequence of requests breaks a rule or panics" (seed: request_search.Seed) with scenarios {
  set_time_limit(10m)
  request_search.run(with_server, seed, set_up_customer)
}

// Sells a service that has a record of each kind dated 2027-03-01.
fn Shop.sell_with_history(self, offer: Offer, has_notice: Bool) -> Sold {
  line = @sell(offer)
  expect @upgrade(line, @define(offer), "2027-03-01").status() == 200
  expect @suspend(line, "2027-03-01", "2027-03-14").status() == 200
  expect @raise_price(line, april_rise).status() == 200
  if has_notice { expect @give_notice(line).status() == 200 }

  line
}

// Each way to fill in a route with the ids that are asked about, or with the asker's own.
fn paths_for(route: Str, asked: Sold, own: Sold) -> List<Text> {
  var paths: List<Text> = [""]
  for segment in route.trim_prefix("/").split('/') {
    values: List<Text> = match segment {
      ":household" => [asked.household, own.household]
      ":on" => ["2027-03-01"]
      "switch-quotes" => [asked.id, own.id].map(id => "{segment}?services={id}&months=2")
      _ if segment.starts_with(":") => [asked.id, asked.household, own.id]
      else => [segment]
    }

    paths = paths.flat_map(path => values.map(value => "{path}/{value}"))
  }

  paths
}

fn replies_to(clients: [TestClient], method: Str, paths: [Text], bodies: [Text]) -> List<Text> {
  var replies = List<Text>()
  for client in clients {
    for path in paths {
      for body in bodies {
        reply = client.call(method, path, body)
        replies.push("{reply.status()} {reply.body}")
      }
    }
  }

  replies
}

fn sample_bodies(offer_id: Str, line: Sold) -> List<Text> {
  [
    new_service("New", offer_id),
    new_upgrade(offer_id, "2027-04-01"),
    new_suspension("2027-07-01", "2027-07-14"),
    json.encode(april_rise),
    switch_notice([line]),
    notice_for("2027-07-31"),
    `{"role":"agent"}`,
    `{}`,
  ]
}

fn bodies_for(method: Str, offer_id: Str, asked: Sold) -> List<Text> {
  if method is "GET" | "DELETE" { [""] } else { sample_bodies(offer_id, asked) }
}

// This finds each route by itself. server/two_worlds would too, but with three ids in a path it
// sends more requests than a test can hold.
test "an outsider can't tell a real household or service from a made-up or deleted one"
    with scenarios {
  set_time_limit(5m)
  has_notice = each(false, true)
  with_server(() => {
    // Bo's Bundle discount would apply if it counted Ann's phone line.
    (ann, bo) = (open_shop("ann"), open_shop("bo"))
    own = bo.sell_with_history(samples.broadband(), has_notice)
    outsiders = [bo.customer, ann.product, anonymous()]
    made_up = Sold { household: "nobody", id: "nothing" }
    offer_id = ann.define(samples.phone())

    for (method, route) in served_routes() {
      if method != "GET" and not route.has(':') { continue }
      real = ann.sell_with_history(samples.phone(), has_notice)
      bodies = bodies_for(method, offer_id, real)
      made_up_bodies = bodies_for(method, offer_id, made_up)
      (real_paths, made_up_paths) = (paths_for(route, real, own), paths_for(route, made_up, own))
      seen = replies_to(outsiders, method, real_paths, bodies)
      expect replies_to(outsiders, method, made_up_paths, made_up_bodies) == seen

      // An agent can tell. If this fails for a new route, add a body for it to `sample_bodies`.
      if route.contains(":household") {
        expect replies_to([ann.agent], method, real_paths[..1], bodies)
          != replies_to([ann.agent], method, made_up_paths[..1], made_up_bodies)
      }

      while ann.services().int_at("services.size") > 0 {
        first = Sold { ..real, id: ann.services().text_at("services.0.id") }
        expect ann.agent.delete(first.path()).status() == 204
      }

      expect replies_to(outsiders, method, real_paths, bodies) == seen
    }
  })
}

// This finds each route by itself too, and also tries services and offers that don't exist.
test "every well-formed write to an agent's or an admin's own household gets 403" with scenarios {
  set_time_limit(5m)
  (role, has_notice) = (each("agent", "admin"), each(false, true))
  with_server(() => {
    shop = open_shop_for(role)
    own = shop.sell_with_history(samples.phone(), has_notice)
    samples_to_send = sample_bodies(shop.define(samples.phone()), own)
      + sample_bodies("unknown", Sold { ..own, id: "unknown" })
    before = shop.services().body

    for (method, route) in served_routes() {
      if method == "GET" or not route.contains(":household") { continue }
      bodies: List<Text> = if method == "DELETE" { [""] } else { samples_to_send }
      var refused = 0
      for path in Set.of(paths_for(route, own, own)) {
        for body in bodies {
          elsewhere = shop.customer.call(method, path.replace(own.household, "nobody"), body)
          reply = shop.customer.call(method, path, body)
          if elsewhere.status() == 400 {
            expect reply.status() == 400
          } else {
            expect refusal(reply) == "403 not_allowed"
            refused += 1
          }
        }
      }

      expect refused > 0
    }

    expect shop.services().body == before
  })
}
