// These tests run the real server on a simulated network, disk and clock, from 2027-03-01.
import json
import tasks
import server/access_test { Customer }
import server/request_search
import server/scenarios {
  TestClient, anonymous, as_user, day, kill, move_clock, served_routes, start,
}
import ./offer { Offer }
import ./samples
import ./scenes/clients { change_password, give_role, hire, log_in, refusal }
import ./scenes/shop {
  Shop, Sold, april_rise, basic, new_service, new_suspension, new_upgrade, notice_for, notice_in,
  open_shop, open_shop_for, plain_fiber, rise_from_march, switch_notice, with_family, with_home_on,
}

pub fn with_server(scene: fn()) {
  scenarios.run(main, settings: ["ADMIN_NAME=boss", "ADMIN_PASSWORD=boss password"], scene)
}

pub fn on_january_8(scene: fn()) {
  with_server(() => {
    move_clock(day * -52)
    scene()
  })
}

test "notice given in a window is free, even if the increase is recorded afterward" with scenarios {
  with_server(() => {
    shop = open_shop()
    line = shop.sell(samples.phone())
    expect shop.give_notice(line).json_at("notice")
      == `{"given_on":"2027-03-01","given_before":[],"last_day":"2027-03-31","exit_fee_cents":13561}`
    expect shop.raise_price(line, april_rise).int_at("notice.exit_fee_cents") == 0
    expect shop.remove(line, "price-increases/2027-03-01").text_at("error") == "relied_on"
    expect shop.remove(line, "notice").json_at("notice") == "null"
  })
}

test "a last day can be put off by a week inside the notice period, which renews the notice"
    with scenarios {
  with_family((shop, family) => {
    expect notice_in(shop.give_notice(family.home, "2027-01-14", given_on: "2026-12-15"))
      == "2026-12-15 2027-01-14 36279"
    expect shop.bill("2027-01").total_cents == 41730

    moved = shop.move_notice(family.home, "2027-01-21")
    expect moved.status() == 200 and moved.body == shop.services().json_at("services.0")
    expect moved.json_at("notice")
      == `{"given_on":"2027-01-08","given_before":["2026-12-15"],"last_day":"2027-01-21","exit_fee_cents":35704}`
    expect shop.bill("2027-01").total_cents == 41382

    kill()
    start([])
    expect shop.services().json_at("services.0") == moved.body
    expect shop.bill("2027-01").total_cents == 41382
  })
}

test "a last day can only be brought forward as far as notice given today could name"
    with scenarios {
  with_family((shop, family) => {
    expect shop.give_notice(family.home, "2027-06-30", given_on: "2026-12-15").status() == 200
    expect refusal(shop.move_notice(family.home, "2027-02-06")) == "409 too_soon"
    expect notice_in(shop.services(), "services.0.notice") == "2026-12-15 2027-06-30 22571"

    expect notice_in(shop.move_notice(family.home, "2027-02-07")) == "2027-01-08 2027-02-07 34309"
    expect shop.bill("2027-02").total_cents == 39559 and shop.bill("2027-06").total_cents == 5000
  })
}

test "a moved notice's fee counts suspensions, and it can be moved again or withdrawn"
    with scenarios {
  with_family((shop, family) => {
    expect shop.suspend(family.ann, "2027-03-01", "2027-03-10").status() == 200
    given = shop.give_notice(family.ann, "2027-06-30")
    expect notice_in(given) == "2027-01-08 2027-06-30 6706"
    expect shop.bill("2027-06").total_cents == 14706

    expect notice_in(shop.move_notice(family.ann, "2027-09-30")) == "2027-01-08 2027-09-30 657"
    expect shop.bill("2027-06").total_cents == 8000
    expect notice_in(shop.move_notice(family.ann, "2027-10-10")) == "2027-01-08 2027-10-10 0"
    expect shop.remove(family.ann, "notice").json_at("notice") == "null"
  })
}

test "one service of a switch moves alone, and the others' discounts follow it" with scenarios {
  with_family((shop, family) => {
    expect shop.give_switch_notice([family.home, family.ann], "2027-06-30").status() == 200
    expect shop.bill("2027-06").total_cents == 36620 and shop.bill("2027-07").total_cents == 2500

    expect notice_in(shop.move_notice(family.home, "2027-07-10")) == "2027-01-08 2027-07-10 21751"
    expect notice_in(shop.services(), "services.1.notice") == "2027-01-08 2027-06-30 6049"
    july = shop.bill("2027-07")
    expect shop.bill("2027-06").total_cents == 14049 and july.total_cents == 25541
    expect july.lines.filter(line => line.service == family.kid.id).sum(line => line.cents) == 2177
  })
}

test "a notice can be moved on its last day, but not once that has passed" with scenarios {
  with_family((shop, family) => {
    expect shop.give_notice(family.kid, "2027-01-08", given_on: "2026-12-20").status() == 200
    expect refusal(shop.move_notice(family.kid, "2027-01-07")) == "409 too_soon"
    expect notice_in(shop.move_notice(family.kid, "2027-01-08")) == "2027-01-08 2027-01-08 0"
    expect notice_in(shop.move_notice(family.kid, "2027-01-09")) == "2027-01-08 2027-01-09 0"

    expect shop.remove(family.kid, "notice").status() == 200
    expect shop.give_notice(family.kid, "2027-01-07", given_on: "2026-12-20").status() == 200
    for last_day in ["2027-01-06", "2027-02-28"] {
      expect refusal(shop.move_notice(family.kid, last_day)) == "409 already_ended"
    }

    expect notice_in(shop.services(), "services.2.notice") == "2026-12-20 2027-01-07 0"
  })
}

test "a move needs a notice, just a last day, and an agent from another household" with scenarios {
  with_family((shop, family) => {
    (no_notice, path) = (shop.move_notice(family.ann, "2027-06-30"), "{family.home.path()}/notice")
    expect no_notice.status() == 404
    expect no_notice.body == shop.remove(family.ann, "notice").body

    expect shop.give_notice(family.home, "2027-01-14", given_on: "2026-12-15").status() == 200
    (before, good) = (shop.services().body, notice_for("2027-06-30"))
    dated = notice_for("2027-06-30", given_on: "2027-01-08")
    for bad in [
      `{}`,
      `{"last_day":null}`,
      notice_for("2027-02-30"),
      notice_for("3000-01-01"),
      dated,
    ] {
      expect shop.agent.put(path, bad).status() == 400
    }

    expect refusal(shop.customer.put(path, good)) == "403 forbidden"
    expect refusal(shop.product.put(path, good)) == "403 not_allowed"
    expect give_role(log_in("boss"), shop.customer, "agent") == 200
    expect refusal(shop.customer.put(path, good)) == "403 not_allowed"
    expect shop.services().body == before
  })
}

test "notice given in a window is still free when it's moved after the window has closed"
    with scenarios {
  is_recorded_first = each(true, false)
  with_family((shop, family) => {
    rise = rise_from_march(400, "2026-12-01")
    if is_recorded_first { expect shop.raise_price(family.home, rise).status() == 200 }
    expect shop.give_notice(family.home, "2027-01-14", given_on: "2026-12-15").status() == 200
    expect shop.move_notice(family.home, "2027-01-21").status() == 200

    kill()
    start([])
    if not is_recorded_first { expect shop.raise_price(family.home, rise).status() == 200 }
    expect notice_in(shop.services(), "services.0.notice") == "2027-01-08 2027-01-21 0"
    expect shop.bill("2027-01").total_cents == 41382 - 35704
    expect refusal(shop.remove(family.home, "price-increases/2026-12-01")) == "409 relied_on"
  })
}

// Home is due to end on January 28, just before its upgrade to Fiber.
fn with_booked_upgrade(scene: fn(Shop, Sold)) {
  with_home_on(basic, (shop, home) => {
    expect shop.upgrade(home, shop.define(plain_fiber), "2027-02-01").status() == 200
    expect shop.give_notice(home, "2027-01-28", given_on: "2026-12-20")
        .int_at("notice.exit_fee_cents")
      == 0
    scene(shop, home)
  })
}

test "a later last day that would bring in a booked upgrade's exit fee is refused" with scenarios {
  with_booked_upgrade((shop, home) => {
    before = shop.services().body
    for last_day in ["2027-02-04", "2027-02-01", "2029-01-30"] {
      refused = shop.move_notice(home, last_day)
      expect notice_in(shop.services(), "services.0.notice") == "2026-12-20 2027-01-28 0"
      expect refusal(refused) == "409 raises_fee" and shop.services().body == before
      expect refused.contains("remove the booked upgrade first")
    }

    expect shop.services().json_at("services.0.notice.given_before") == "[]"
  })
}

test "an upgrade that starts after the last day can be removed, which lets that day be put off"
    with scenarios {
  with_booked_upgrade((shop, home) => {
    moved = shop.move_notice(home, "2027-01-31")
    expect notice_in(moved) == "2027-01-08 2027-01-31 0"
    removed = shop.remove(home, "upgrades/2027-02-01")
    expect removed.status() == 200 and removed.int_at("deals.size") == 1
    expect removed.json_at("notice") == moved.json_at("notice")

    expect notice_in(shop.move_notice(home, "2027-02-04")) == "2027-01-08 2027-02-04 0"
    expect shop.bill("2027-02").total_cents == 429
  })
}

test "a last day can be put off to the end of a booked upgrade's term, which then has to stay"
    with scenarios {
  with_booked_upgrade((shop, home) => {
    expect notice_in(shop.move_notice(home, "2029-01-31")) == "2027-01-08 2029-01-31 0"
    expect refusal(shop.remove(home, "upgrades/2027-02-01")) == "409 under_notice"
  })
}

test "a notice that was given in a window, or is moved in one, can be put off into an upgrade"
    with scenarios {
  rise = rise_from_march(400, each("2026-12-01", "2027-01-08"))
  with_booked_upgrade((shop, home) => {
    expect shop.raise_price(home, rise).status() == 200
    expect notice_in(shop.move_notice(home, "2027-02-04")) == "2027-01-08 2027-02-04 0"
  })
}

test "a moved notice still shows the date that made it free" with scenarios {
  with_home_on(plain_fiber, (shop, home) => {
    raised = shop.raise_price(home, rise_from_march(400, "2026-11-20"))
    expect raised.text_at("price_increases.0.free_through") == "2026-12-20"
    given = shop.give_notice(home, "2027-01-14", given_on: "2026-12-15")

    for last_day in ["2027-02-07", "2027-02-14"] {
      moved = shop.move_notice(home, last_day)
      expect moved.json_at("notice")
        == `{"given_on":"2027-01-08","given_before":["2026-12-15"],"last_day":"`
          + last_day
          + `","exit_fee_cents":0}`
      expect shop.services().json_at("services.0.notice") == moved.json_at("notice")
    }

    expect given.json_at("notice.given_before") == "[]"
    expect shop.remove(home, "notice").status() == 200
    again = shop.give_notice(home, "2027-02-14", given_on: "2026-12-15")
    expect again.json_at("notice.given_before") == "[]"
      and again.int_at("notice.exit_fee_cents") == 0

    expect shop.remove(home, "notice").status() == 200
    expect shop.give_switch_notice([home]).json_at("services.0.notice.given_before") == "[]"
    expect shop.move_notice(home, "2027-02-14").json_at("notice.given_before") == "[]"
  })
}

// The months of 2027 whose bills have an exit fee.
fn Shop.months_with_a_fee(self) -> List<Text> {
  @bills("months=12")
    .filter(bill => bill.lines.any(line => line.kind is :exit_fee))
    .map(bill => "{bill.month}")
}

test "when two agents move a notice at once, the second move is judged against the first"
    with scenarios {
  with_family((shop, family) => {
    expect shop.give_notice(family.home, "2027-01-14", given_on: "2026-12-15").status() == 200
    agents = [shop.agent, hire("al", "agent")]
    bodies = [notice_for("2027-01-21"), notice_for("2027-03-31")]
    replies = simulate(
      only: [],
      () => tasks.map_index(2, i => agents[i].put("{family.home.path()}/notice", bodies[i])),
    )

    // January 21 is too soon once the last day is in March, so March wins in either order.
    expect replies[0].status() == 200 or refusal(replies[0]) == "409 too_soon"
    expect replies[1].body == shop.services().json_at("services.0")
    expect shop.months_with_a_fee() == ["2027-03"]
  })
}

test "a move that races the removal of an upgrade never brings a fee" with scenarios {
  with_booked_upgrade((shop, home) => {
    (other, upgrade) = (hire("al", "agent"), "{home.path()}/upgrades/2027-02-01")
    replies = simulate(only: [], () => tasks.map_index(2, i => {
      if i == 0 { shop.move_notice(home, "2027-02-04") } else { other.delete(upgrade) }
    }))

    is_moved = replies[0].status() == 200
    expect replies[1].status() == 200 and (is_moved or refusal(replies[0]) == "409 raises_fee")
    expect notice_in(shop.services(), "services.0.notice")
      == if is_moved { "2027-01-08 2027-02-04 0" } else { "2026-12-20 2027-01-28 0" }
  })
}

test "whatever fails, a move leaves the old notice or the new one, and one exit fee"
    with scenarios {
  set_time_limit(5m)
  with_family((shop, family) => {
    expect shop.give_notice(family.home, "2027-01-14", given_on: "2026-12-15").status() == 200
    (agent, path) =
      (shop.agent.with_header("idempotency-key", "move"), "{family.home.path()}/notice")
    reply = simulate(() => agent.put(path, notice_for("2027-02-07")))

    (saved, moved) =
      (notice_in(shop.services(), "services.0.notice"), "2027-01-08 2027-02-07 34309")
    expect saved == moved
      or (saved == "2026-12-15 2027-01-14 36279" and reply.end is not :status(200))
    expect shop.months_with_a_fee() == if saved == moved { ["2027-02"] } else { ["2027-01"] }

    expect notice_in(agent.put(path, notice_for("2027-02-07"))) == moved
  })
}

// The next two tests find each route by themselves, and copy the requests that are sent here.
fn set_up_customer(name: Str) -> Customer {
  opened = open_shop(name)
  changed = change_password(opened.customer, "{name} password", "{name} password")
  shop = Shop { ..opened, customer: as_user(name).with_login(changed) }
  offer_id = shop.define(samples.phone())
  line = shop.sell(samples.phone(), label: "{name}'s line")
  for is_mistake in [true, false] {
    expect shop.upgrade(line, offer_id, "2027-04-01").status() == 200
    expect shop.suspend(line, "2027-07-01", "2027-07-14").status() == 200
    if is_mistake {
      expect shop.remove(line, "upgrades/2027-04-01").status() == 200
      expect shop.remove(line, "suspensions/2027-07-01").status() == 200
    }
  }

  expect shop.raise_price(line, april_rise).status() == 200
  fiber = shop.sell(samples.broadband())
  expect shop.give_switch_notice([line, fiber], "2027-06-30").status() == 200
  for each in [line, fiber] { expect shop.remove(each, "notice").status() == 200 }
  expect shop.give_notice(fiber, given_on: "2027-02-27").status() == 200
  expect shop.move_notice(fiber, "2027-07-31").status() == 200
  expect shop.customer.get("{shop.path()}/bills?from=2027-02&months=2").status() == 200
  expect shop.quotes(line, months: 2).status() == 200
  expect shop.switch_quotes([line], "&new_monthly_cents=500", months: 2).status() == 200

  spare = log_in(name)
  Customer {
    people: [shop.customer],
    staff: [log_in("boss"), shop.agent, shop.product],
    staff_only: ["/members/*", "POST DELETE /offers/*", "POST PUT DELETE /households/*"],
    refused: [(shop.product, "/households/*"), (shop.agent, "POST DELETE /offers/*")],
    leavers: [(spare, spare.new_request("POST", "/logout", ""))],
  }
}

test "each route keeps customers apart" with scenarios {
  set_time_limit(5m)
  access_test.run(with_server, set_up_customer, [:shared_reply("GET /offers")])
}

test "no sequence of requests breaks a rule or panics" (seed: request_search.Seed) with scenarios {
  set_time_limit(10m)
  request_search.run(with_server, seed, set_up_customer)
}

// Sells a service that has a record of each kind dated 2027-03-01.
fn Shop.sell_with_history(self, offer: Offer, has_notice: Bool) -> Sold {
  line = @sell(offer)
  expect @upgrade(line, @define(offer), "2027-03-01").status() == 200
  expect @suspend(line, "2027-03-01", "2027-03-14").status() == 200
  expect @raise_price(line, april_rise).status() == 200
  if has_notice { expect @give_notice(line).status() == 200 }

  line
}

// Each way to fill in a route with the ids that are asked about, or with the asker's own.
fn paths_for(route: Str, asked: Sold, own: Sold) -> List<Text> {
  var paths: List<Text> = [""]
  for segment in route.trim_prefix("/").split('/') {
    values: List<Text> = match segment {
      ":household" => [asked.household, own.household]
      ":on" => ["2027-03-01"]
      "switch-quotes" => [asked.id, own.id].map(id => "{segment}?services={id}&months=2")
      _ if segment.starts_with(":") => [asked.id, asked.household, own.id]
      else => [segment]
    }

    paths = paths.flat_map(path => values.map(value => "{path}/{value}"))
  }

  paths
}

fn replies_to(clients: [TestClient], method: Str, paths: [Text], bodies: [Text]) -> List<Text> {
  var replies = List<Text>()
  for client in clients {
    for path in paths {
      for body in bodies {
        reply = client.call(method, path, body)
        replies.push("{reply.status()} {reply.body}")
      }
    }
  }

  replies
}

fn sample_bodies(offer_id: Str, line: Sold) -> List<Text> {
  [
    new_service("New", offer_id),
    new_upgrade(offer_id, "2027-04-01"),
    new_suspension("2027-07-01", "2027-07-14"),
    json.encode(april_rise),
    switch_notice([line]),
    notice_for("2027-07-31"),
    `{"role":"agent"}`,
    `{}`,
  ]
}

fn bodies_for(method: Str, offer_id: Str, asked: Sold) -> List<Text> {
  if method is "GET" | "DELETE" { [""] } else { sample_bodies(offer_id, asked) }
}

// This finds each route by itself. server/two_worlds would too, but with three ids in a path it
// sends more requests than a test can hold.
test "an outsider can't tell a real household or service from a made-up or deleted one"
    with scenarios {
  set_time_limit(5m)
  has_notice = each(false, true)
  with_server(() => {
    // Bo's Bundle discount would apply if it counted Ann's phone line.
    (ann, bo) = (open_shop("ann"), open_shop("bo"))
    own = bo.sell_with_history(samples.broadband(), has_notice)
    outsiders = [bo.customer, ann.product, anonymous()]
    made_up = Sold { household: "nobody", id: "nothing" }
    offer_id = ann.define(samples.phone())

    for (method, route) in served_routes() {
      if method != "GET" and not route.has(':') { continue }
      real = ann.sell_with_history(samples.phone(), has_notice)
      bodies = bodies_for(method, offer_id, real)
      made_up_bodies = bodies_for(method, offer_id, made_up)
      (real_paths, made_up_paths) = (paths_for(route, real, own), paths_for(route, made_up, own))
      seen = replies_to(outsiders, method, real_paths, bodies)
      expect replies_to(outsiders, method, made_up_paths, made_up_bodies) == seen

      // An agent can tell. If this fails for a new route, add a body for it to `sample_bodies`.
      if route.contains(":household") {
        expect replies_to([ann.agent], method, real_paths[..1], bodies)
          != replies_to([ann.agent], method, made_up_paths[..1], made_up_bodies)
      }

      while ann.services().int_at("services.size") > 0 {
        first = Sold { ..real, id: ann.services().text_at("services.0.id") }
        expect ann.agent.delete(first.path()).status() == 204
      }

      expect replies_to(outsiders, method, real_paths, bodies) == seen
    }
  })
}

// This finds each route by itself too, and also tries services and offers that don't exist.
test "every well-formed write to an agent's or an admin's own household gets 403" with scenarios {
  set_time_limit(5m)
  (role, has_notice) = (each("agent", "admin"), each(false, true))
  with_server(() => {
    shop = open_shop_for(role)
    own = shop.sell_with_history(samples.phone(), has_notice)
    samples_to_send = sample_bodies(shop.define(samples.phone()), own)
      + sample_bodies("unknown", Sold { ..own, id: "unknown" })
    before = shop.services().body

    for (method, route) in served_routes() {
      if method == "GET" or not route.contains(":household") { continue }
      bodies: List<Text> = if method == "DELETE" { [""] } else { samples_to_send }
      var refused = 0
      for path in Set.of(paths_for(route, own, own)) {
        for body in bodies {
          elsewhere = shop.customer.call(method, path.replace(own.household, "nobody"), body)
          reply = shop.customer.call(method, path, body)
          if elsewhere.status() == 400 {
            expect reply.status() == 400
          } else {
            expect refusal(reply) == "403 not_allowed"
            refused += 1
          }
        }
      }

      expect refused > 0
    }

    expect shop.services().body == before
  })
}
