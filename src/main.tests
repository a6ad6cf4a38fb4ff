// A scene runs the real server on a simulated network, disk and clock. Those here find every route
// by themselves. The rest are in scenes/, with a file for each subject, and the helpers that they
// share are in scenes/clients.tests and scenes/shop.tests.
import json
import server/access_test { Customer }
import server/request_search
import server/scenarios { TestClient, anonymous, as_user, day, move_clock, served_routes }
import ./offer { Offer }
import ./samples
import ./scenes/clients { change_password, log_in, refusal }
import ./scenes/shop {
  Shop, Sold, april_rise, new_service, new_suspension, new_upgrade, notice_for, open_shop,
  open_shop_for, switch_notice,
}

with scenarios

// ## Starting the server

// The date is 2027-03-01.
pub fn with_server(scene: fn()) {
  scenarios.run(main, settings: ["ADMIN_NAME=boss", "ADMIN_PASSWORD=boss password"], scene)
}

pub fn on_january_8(scene: fn()) {
  with_server(() => {
    move_clock(day * -52)
    scene()
  })
}

// ## The library's access test and request search

// Both of them copy the requests that are sent here.
fn set_up_customer(name: Str) -> Customer {
  opened = open_shop(name)
  changed = change_password(opened.customer, "{name} password", "{name} password")
  shop = Shop { ..opened, customer: as_user(name).with_login(changed) }
  offer_id = shop.define(samples.phone())
  line = shop.sell(samples.phone(), label: "{name}'s line")
  for is_mistake in [true, false] {
    expect shop.upgrade(line, offer_id, "2027-04-01").status() == 200
    expect shop.suspend(line, "2027-07-01", "2027-07-14").status() == 200
    if is_mistake {
      expect shop.remove(line, "upgrades/2027-04-01").status() == 200
      expect shop.remove(line, "suspensions/2027-07-01").status() == 200
    }
  }

  expect shop.raise_price(line, april_rise).status() == 200
  fiber = shop.sell(samples.broadband())
  expect shop.give_switch_notice([line, fiber], "2027-06-30").status() == 200
  for each in [line, fiber] { expect shop.remove(each, "notice").status() == 200 }
  expect shop.give_notice(fiber, given_on: "2027-02-27").status() == 200
  expect shop.move_notice(fiber, "2027-07-31").status() == 200
  expect shop.customer.get("{shop.path()}/bills?from=2027-02&months=2").status() == 200
  expect shop.quotes(line, months: 2).status() == 200
  expect shop.switch_quotes([line], "&new_monthly_cents=500", months: 2).status() == 200

  spare = log_in(name)
  Customer {
    people: [shop.customer],
    staff: [log_in("boss"), shop.agent, shop.product],
    staff_only: ["/members/*", "POST DELETE /offers/*", "POST PUT DELETE /households/*"],
    refused: [(shop.product, "/households/*"), (shop.agent, "POST DELETE /offers/*")],
    leavers: [(spare, spare.new_request("POST", "/logout", ""))],
  }
}

test "each route keeps customers apart" {
  set_time_limit(5m)
  access_test.run(with_server, set_up_customer, [:shared_reply("GET /offers")])
}

test "no sequence of requests breaks a rule or panics" (seed: request_search.Seed) {
  set_time_limit(10m)
  request_search.run(with_server, seed, set_up_customer)
}

// ## Outsiders, and staff in their own household

// Sells a service that has a record of each kind dated 2027-03-01.
fn Shop.sell_with_history(self, offer: Offer, has_notice: Bool) -> Sold {
  line = @sell(offer)
  expect @upgrade(line, @define(offer), "2027-03-01").status() == 200
  expect @suspend(line, "2027-03-01", "2027-03-14").status() == 200
  expect @raise_price(line, april_rise).status() == 200
  if has_notice { expect @give_notice(line).status() == 200 }
  line
}

// Each way to fill in a route with the ids that are asked about, or with the asker's own.
fn paths_for(route: Str, asked: Sold, own: Sold) -> List<Text> {
  var paths: List<Text> = [""]
  for segment in route.trim_prefix("/").split('/') {
    values: List<Text> = match segment {
      ":household" => [asked.household, own.household]
      ":on" => ["2027-03-01"]
      "switch-quotes" => [asked.id, own.id].map(id => "{segment}?services={id}&months=2")
      _ if segment.starts_with(":") => [asked.id, asked.household, own.id]
      else => [segment]
    }

    paths = paths.flat_map(path => values.map(value => "{path}/{value}"))
  }

  paths
}

fn replies_to(clients: [TestClient], method: Str, paths: [Text], bodies: [Text]) -> List<Text> {
  var replies = List<Text>()
  for client in clients {
    for path in paths {
      for body in bodies {
        reply = client.call(method, path, body)
        replies.push("{reply.status()} {reply.body}")
      }
    }
  }

  replies
}

fn sample_bodies(offer_id: Str, line: Sold) -> List<Text> {
  [
    new_service("New", offer_id),
    new_upgrade(offer_id, "2027-04-01"),
    new_suspension("2027-07-01", "2027-07-14"),
    json.encode(april_rise),
    switch_notice([line]),
    notice_for("2027-07-31"),
    `{"role":"agent"}`,
    `{}`,
  ]
}

fn bodies_for(method: Str, offer_id: Str, asked: Sold) -> List<Text> {
  if method is "GET" | "DELETE" { [""] } else { sample_bodies(offer_id, asked) }
}

// server/two_worlds would test this too, but with three ids in a path it sends more requests than a
// test can hold.
test "an outsider can't tell a real household or service from a made-up or deleted one" {
  set_time_limit(5m)
  has_notice = each(false, true)
  with_server(() => {
    // Bo's Bundle discount would apply if it counted Ann's phone line.
    (ann, bo) = (open_shop("ann"), open_shop("bo"))
    own = bo.sell_with_history(samples.broadband(), has_notice)
    outsiders = [bo.customer, ann.product, anonymous()]
    made_up = Sold { household: "nobody", id: "nothing" }
    offer_id = ann.define(samples.phone())

    for (method, route) in served_routes() {
      if method != "GET" and not route.has(':') { continue }
      real = ann.sell_with_history(samples.phone(), has_notice)
      bodies = bodies_for(method, offer_id, real)
      made_up_bodies = bodies_for(method, offer_id, made_up)
      (real_paths, made_up_paths) = (paths_for(route, real, own), paths_for(route, made_up, own))
      seen = replies_to(outsiders, method, real_paths, bodies)
      expect replies_to(outsiders, method, made_up_paths, made_up_bodies) == seen

      // An agent can tell. If this fails for a new route, add a body for it to `sample_bodies`.
      if route.contains(":household") {
        expect replies_to([ann.agent], method, real_paths[..1], bodies)
          != replies_to([ann.agent], method, made_up_paths[..1], made_up_bodies)
      }

      while ann.services().int_at("services.size") > 0 {
        first = Sold { ..real, id: ann.services().text_at("services.0.id") }
        expect ann.agent.delete(first.path()).status() == 204
      }

      expect replies_to(outsiders, method, real_paths, bodies) == seen
    }
  })
}

// This also tries services and offers that don't exist.
test "every well-formed write to an agent's or an admin's own household gets 403" {
  set_time_limit(5m)
  (role, has_notice) = (each("agent", "admin"), each(false, true))
  with_server(() => {
    shop = open_shop_for(role)
    own = shop.sell_with_history(samples.phone(), has_notice)
    samples_to_send = sample_bodies(shop.define(samples.phone()), own)
      + sample_bodies("unknown", Sold { ..own, id: "unknown" })
    before = shop.services().body

    for (method, route) in served_routes() {
      if method == "GET" or not route.contains(":household") { continue }
      bodies: List<Text> = if method == "DELETE" { [""] } else { samples_to_send }
      var refused = 0
      for path in Set.of(paths_for(route, own, own)) {
        for body in bodies {
          elsewhere = shop.customer.call(method, path.replace(own.household, "nobody"), body)
          reply = shop.customer.call(method, path, body)
          if elsewhere.status() == 400 {
            expect reply.status() == 400
          } else {
            expect refusal(reply) == "403 not_allowed"
            refused += 1
          }
        }
      }

      expect refused > 0
    }

    expect shop.services().body == before
  })
}
