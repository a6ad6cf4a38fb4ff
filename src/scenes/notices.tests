// Giving notice for one service, and moving its last day.
import tasks
import server/scenarios { kill, start }
import ../main { on_january_8, with_server }
import ../samples
import ./clients { give_role, hire, log_in, refusal }
import ./shop {
  Shop, Sold, april_rise, basic, notice_for, notice_in, open_shop, plain_fiber, rise_from_march,
  with_family, with_home_on,
}

with scenarios

// Home is due to end on January 28, just before its upgrade to Fiber.
fn with_booked_upgrade(scene: fn(Shop, Sold)) {
  with_home_on(basic, (shop, home) => {
    expect shop.upgrade(home, shop.define(plain_fiber), "2027-02-01").status() == 200
    expect shop.give_notice(home, "2027-01-28", given_on: "2026-12-20")
        .int_at("notice.exit_fee_cents")
      == 0
    scene(shop, home)
  })
}

// The months of 2027 whose bills have an exit fee.
fn Shop.months_with_a_fee(self) -> List<Text> {
  @bills("months=12")
    .filter(bill => bill.lines.any(line => line.kind is :exit_fee))
    .map(bill => "{bill.month}")
}

// ## Giving notice

test "notice given in a window is free, even if the increase is recorded afterward" {
  with_server(() => {
    shop = open_shop()
    line = shop.sell(samples.phone())
    expect shop.give_notice(line).json_at("notice")
      == `{"given_on":"2027-03-01","given_before":[],"last_day":"2027-03-31","exit_fee_cents":13561}`
    expect shop.raise_price(line, april_rise).int_at("notice.exit_fee_cents") == 0
    expect shop.remove(line, "price-increases/2027-03-01").text_at("error") == "relied_on"
    expect shop.remove(line, "notice").json_at("notice") == "null"
  })
}

test "notice before a service starts leaves its first day, and the fee for the rest of the term" {
  on_january_8(() => {
    shop = open_shop()
    home = shop.sell(plain_fiber, "2027-03-01")
    expect notice_in(shop.give_notice(home)) == "2027-01-08 2027-03-01 59917"
    expect shop.bills("from=2027-02&months=3").map(bill => bill.total_cents) == [0, 60094, 0]
  })
}

test "a suspension can put a fee on a notice that had none, until its last day is moved" {
  with_home_on(plain_fiber, (shop, home) => {
    expect notice_in(shop.give_notice(home, "2028-03-31")) == "2027-01-08 2028-03-31 0"
    suspended = shop.suspend(home, "2027-06-01", "2027-08-31")
    expect suspended.status() == 200 and suspended.text_at("committed_through") == "2028-07-01"
    expect notice_in(suspended) == "2027-01-08 2028-03-31 7551"
    expect notice_in(shop.move_notice(home, "2028-07-01")) == "2027-01-08 2028-07-01 0"
  })
}

// ## Moving a last day

test "a last day can be put off by a week inside the notice period, which renews the notice" {
  with_family((shop, family) => {
    expect notice_in(shop.give_notice(family.home, "2027-01-14", given_on: "2026-12-15"))
      == "2026-12-15 2027-01-14 36279"
    expect shop.bill("2027-01").total_cents == 41730

    moved = shop.move_notice(family.home, "2027-01-21")
    expect moved.status() == 200 and moved.body == shop.services().json_at("services.0")
    expect moved.json_at("notice")
      == `{"given_on":"2027-01-08","given_before":["2026-12-15"],"last_day":"2027-01-21","exit_fee_cents":35704}`
    expect shop.bill("2027-01").total_cents == 41382

    kill()
    start([])
    expect shop.services().json_at("services.0") == moved.body
    expect shop.bill("2027-01").total_cents == 41382
  })
}

test "a last day can only be brought forward as far as notice given today could name" {
  with_family((shop, family) => {
    expect shop.give_notice(family.home, "2027-06-30", given_on: "2026-12-15").status() == 200
    expect refusal(shop.move_notice(family.home, "2027-02-06")) == "409 too_soon"
    expect notice_in(shop.services(), "services.0.notice") == "2026-12-15 2027-06-30 22571"

    expect notice_in(shop.move_notice(family.home, "2027-02-07")) == "2027-01-08 2027-02-07 34309"
    expect shop.bill("2027-02").total_cents == 39559 and shop.bill("2027-06").total_cents == 5000
  })
}

test "a moved notice's fee counts suspensions, and it can be moved again or withdrawn" {
  with_family((shop, family) => {
    expect shop.suspend(family.ann, "2027-03-01", "2027-03-10").status() == 200
    given = shop.give_notice(family.ann, "2027-06-30")
    expect notice_in(given) == "2027-01-08 2027-06-30 6706"
    expect shop.bill("2027-06").total_cents == 14706

    expect notice_in(shop.move_notice(family.ann, "2027-09-30")) == "2027-01-08 2027-09-30 657"
    expect shop.bill("2027-06").total_cents == 8000
    expect notice_in(shop.move_notice(family.ann, "2027-10-10")) == "2027-01-08 2027-10-10 0"
    expect shop.remove(family.ann, "notice").json_at("notice") == "null"
  })
}

test "one service of a switch moves alone, and the others' discounts follow it" {
  with_family((shop, family) => {
    expect shop.give_switch_notice([family.home, family.ann], "2027-06-30").status() == 200
    expect shop.bill("2027-06").total_cents == 36620 and shop.bill("2027-07").total_cents == 2500

    expect notice_in(shop.move_notice(family.home, "2027-07-10")) == "2027-01-08 2027-07-10 21751"
    expect notice_in(shop.services(), "services.1.notice") == "2027-01-08 2027-06-30 6049"
    july = shop.bill("2027-07")
    expect shop.bill("2027-06").total_cents == 14049 and july.total_cents == 25541
    expect july.lines.filter(line => line.service == family.kid.id).sum(line => line.cents) == 2177
  })
}

test "a notice can be moved on its last day, but not once that has passed" {
  with_family((shop, family) => {
    expect shop.give_notice(family.kid, "2027-01-08", given_on: "2026-12-20").status() == 200
    expect refusal(shop.move_notice(family.kid, "2027-01-07")) == "409 too_soon"
    expect notice_in(shop.move_notice(family.kid, "2027-01-08")) == "2027-01-08 2027-01-08 0"
    expect notice_in(shop.move_notice(family.kid, "2027-01-09")) == "2027-01-08 2027-01-09 0"

    expect shop.remove(family.kid, "notice").status() == 200
    expect shop.give_notice(family.kid, "2027-01-07", given_on: "2026-12-20").status() == 200
    for last_day in ["2027-01-06", "2027-02-28"] {
      expect refusal(shop.move_notice(family.kid, last_day)) == "409 already_ended"
    }

    expect notice_in(shop.services(), "services.2.notice") == "2026-12-20 2027-01-07 0"
  })
}

test "a move needs a notice, just a last day, and an agent from another household" {
  with_family((shop, family) => {
    (no_notice, path) = (shop.move_notice(family.ann, "2027-06-30"), "{family.home.path()}/notice")
    expect no_notice.status() == 404
    expect no_notice.body == shop.remove(family.ann, "notice").body

    expect shop.give_notice(family.home, "2027-01-14", given_on: "2026-12-15").status() == 200
    (before, good) = (shop.services().body, notice_for("2027-06-30"))
    dated = notice_for("2027-06-30", given_on: "2027-01-08")
    for bad in [
      `{}`,
      `{"last_day":null}`,
      notice_for("2027-02-30"),
      notice_for("3000-01-01"),
      dated,
    ] {
      expect shop.agent.put(path, bad).status() == 400
    }

    expect refusal(shop.customer.put(path, good)) == "403 forbidden"
    expect refusal(shop.product.put(path, good)) == "403 not_allowed"
    expect give_role(log_in("boss"), shop.customer, "agent") == 200
    expect refusal(shop.customer.put(path, good)) == "403 not_allowed"
    expect shop.services().body == before
  })
}

// ## Moves and free windows

test "notice given in a window is still free when it's moved after the window has closed" {
  is_recorded_first = each(true, false)
  with_family((shop, family) => {
    rise = rise_from_march(400, "2026-12-01")
    if is_recorded_first { expect shop.raise_price(family.home, rise).status() == 200 }
    expect shop.give_notice(family.home, "2027-01-14", given_on: "2026-12-15").status() == 200
    expect shop.move_notice(family.home, "2027-01-21").status() == 200

    kill()
    start([])
    if not is_recorded_first { expect shop.raise_price(family.home, rise).status() == 200 }
    expect notice_in(shop.services(), "services.0.notice") == "2027-01-08 2027-01-21 0"
    expect shop.bill("2027-01").total_cents == 41382 - 35704
    expect refusal(shop.remove(family.home, "price-increases/2026-12-01")) == "409 relied_on"
  })
}

test "a moved notice still shows the date that made it free" {
  with_home_on(plain_fiber, (shop, home) => {
    raised = shop.raise_price(home, rise_from_march(400, "2026-11-20"))
    expect raised.text_at("price_increases.0.free_through") == "2026-12-20"
    given = shop.give_notice(home, "2027-01-14", given_on: "2026-12-15")

    for last_day in ["2027-02-07", "2027-02-14"] {
      moved = shop.move_notice(home, last_day)
      expect moved.json_at("notice")
        == `{"given_on":"2027-01-08","given_before":["2026-12-15"],"last_day":"`
          + last_day
          + `","exit_fee_cents":0}`
      expect shop.services().json_at("services.0.notice") == moved.json_at("notice")
    }

    expect given.json_at("notice.given_before") == "[]"
    expect shop.remove(home, "notice").status() == 200
    again = shop.give_notice(home, "2027-02-14", given_on: "2026-12-15")
    expect again.json_at("notice.given_before") == "[]"
      and again.int_at("notice.exit_fee_cents") == 0

    expect shop.remove(home, "notice").status() == 200
    expect shop.give_switch_notice([home]).json_at("services.0.notice.given_before") == "[]"
    expect shop.move_notice(home, "2027-02-14").json_at("notice.given_before") == "[]"
  })
}

// ## Moves and booked upgrades

test "a later last day that would bring in a booked upgrade's exit fee is refused" {
  with_booked_upgrade((shop, home) => {
    before = shop.services().body
    for last_day in ["2027-02-04", "2027-02-01", "2029-01-30"] {
      refused = shop.move_notice(home, last_day)
      expect notice_in(shop.services(), "services.0.notice") == "2026-12-20 2027-01-28 0"
      expect refusal(refused) == "409 raises_fee" and shop.services().body == before
      expect refused.contains("remove the booked upgrade first")
    }

    expect shop.services().json_at("services.0.notice.given_before") == "[]"
  })
}

test "an upgrade that starts after the last day can be removed, which lets that day be put off" {
  with_booked_upgrade((shop, home) => {
    moved = shop.move_notice(home, "2027-01-31")
    expect notice_in(moved) == "2027-01-08 2027-01-31 0"
    removed = shop.remove(home, "upgrades/2027-02-01")
    expect removed.status() == 200 and removed.int_at("deals.size") == 1
    expect removed.json_at("notice") == moved.json_at("notice")

    expect notice_in(shop.move_notice(home, "2027-02-04")) == "2027-01-08 2027-02-04 0"
    expect shop.bill("2027-02").total_cents == 429
  })
}

test "a last day can be put off to the end of a booked upgrade's term, which then has to stay" {
  with_booked_upgrade((shop, home) => {
    expect notice_in(shop.move_notice(home, "2029-01-31")) == "2027-01-08 2029-01-31 0"
    expect refusal(shop.remove(home, "upgrades/2027-02-01")) == "409 under_notice"
  })
}

test "a notice that was given in a window, or is moved in one, can be put off into an upgrade" {
  rise = rise_from_march(400, each("2026-12-01", "2027-01-08"))
  with_booked_upgrade((shop, home) => {
    expect shop.raise_price(home, rise).status() == 200
    expect notice_in(shop.move_notice(home, "2027-02-04")) == "2027-01-08 2027-02-04 0"
  })
}

// ## Races, faults and repeats

test "when two agents move a notice at once, the second move is judged against the first" {
  with_family((shop, family) => {
    expect shop.give_notice(family.home, "2027-01-14", given_on: "2026-12-15").status() == 200
    agents = [shop.agent, hire("al", "agent")]
    bodies = [notice_for("2027-01-21"), notice_for("2027-03-31")]
    replies = simulate(
      only: [],
      () => tasks.map_index(2, i => agents[i].put("{family.home.path()}/notice", bodies[i])),
    )

    // January 21 is too soon once the last day is in March, so March wins in either order.
    expect replies[0].status() == 200 or refusal(replies[0]) == "409 too_soon"
    expect replies[1].body == shop.services().json_at("services.0")
    expect shop.months_with_a_fee() == ["2027-03"]
  })
}

test "a move that races the removal of an upgrade never brings a fee" {
  with_booked_upgrade((shop, home) => {
    (other, upgrade) = (hire("al", "agent"), "{home.path()}/upgrades/2027-02-01")
    replies = simulate(only: [], () => tasks.map_index(2, i => {
      if i == 0 { shop.move_notice(home, "2027-02-04") } else { other.delete(upgrade) }
    }))

    is_moved = replies[0].status() == 200
    expect replies[1].status() == 200 and (is_moved or refusal(replies[0]) == "409 raises_fee")
    expect notice_in(shop.services(), "services.0.notice")
      == if is_moved { "2027-01-08 2027-02-04 0" } else { "2026-12-20 2027-01-28 0" }
  })
}

test "whatever fails, a move leaves the old notice or the new one, and one exit fee" {
  set_time_limit(5m)
  with_family((shop, family) => {
    expect shop.give_notice(family.home, "2027-01-14", given_on: "2026-12-15").status() == 200
    (agent, path) =
      (shop.agent.with_header("idempotency-key", "move"), "{family.home.path()}/notice")
    reply = simulate(() => agent.put(path, notice_for("2027-02-07")))

    (saved, moved) =
      (notice_in(shop.services(), "services.0.notice"), "2027-01-08 2027-02-07 34309")
    expect saved == moved
      or (saved == "2026-12-15 2027-01-14 36279" and reply.end is not :status(200))
    expect shop.months_with_a_fee() == if saved == moved { ["2027-02"] } else { ["2027-01"] }

    expect notice_in(agent.put(path, notice_for("2027-02-07"))) == moved
  })
}

test "a repeated move runs again if it was refused, and gets its first reply if it was saved" {
  with_home_on(plain_fiber, (shop, home) => {
    repeating = Shop { ..shop, agent: shop.agent.with_header("idempotency-key", "move") }
    expect repeating.move_notice(home, "2027-06-30").status() == 404
    expect shop.give_notice(home).status() == 200
    moved = repeating.move_notice(home, "2027-06-30")
    expect moved.status() == 200 and moved.int_at("notice.exit_fee_cents") == 22571

    expect shop.remove(home, "notice").status() == 200
    again = repeating.move_notice(home, "2027-06-30")
    expect again.status() == 200 and again.body == moved.body
    expect shop.services().json_at("services.0.notice") == "null"
  })
}
