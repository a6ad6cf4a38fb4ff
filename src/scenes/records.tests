// Recording services, and their upgrades, suspensions and price increases.
import json
import tasks
import server/scenarios { day, wait }
import ../main { on_january_8, with_server }
import ../offer { Offer }
import ../samples
import ./clients { hire, refusal, send_at_once }
import ./shop {
  Rise, april_rise, basic, flex, new_service, new_suspension, notice_in, open_shop, plain_fiber,
  rise_from_march, with_home_on,
}

with scenarios

const plus_offer = Offer {
  ..samples.phone(),
  name: "Plus",
  monthly_cents: 3000,
  minimum_term_months: 24,
  exit_fee_per_month_cents: 2500,
}

// ## Services

test "a service that has ended counts toward a household's 50, until it's deleted" {
  with_home_on(flex, (shop, ended) => {
    expect shop.give_notice(ended, "2026-06-01", given_on: "2026-06-01").status() == 200
    (path, sale) = ("{shop.path()}/services", new_service("Line", shop.define(flex), "2026-04-01"))
    for _ in 1..50 { expect shop.agent.post(path, sale).status() == 201 }

    refused = shop.agent.post(path, sale)
    expect refusal(refused) == "409 conflict"
    expect refused.text_at("message") == "a household can have at most 50 services"
    expect shop.services().int_at("services.size") == 50

    expect shop.agent.delete(ended.path()).status() == 204
    expect shop.agent.post(path, sale).status() == 201
  })
}

// ## Upgrades and suspensions

test "agents record upgrades and suspensions, and remove mistaken ones" {
  with_server(() => {
    shop = open_shop()
    line = shop.sell(samples.phone())
    expect shop.suspend(line, "2027-07-01", "2027-07-14").text_at("committed_through")
      == "2028-01-14"
    upgraded = shop.upgrade(line, shop.define(samples.phone()), "2027-04-01")
    expect upgraded.text_at("committed_through") == "2028-04-14"

    expect shop.remove(line, "suspensions/2027-07-01").text_at("committed_through") == "2028-03-31"
    expect shop.remove(line, "upgrades/2027-04-01").text_at("committed_through") == "2027-12-31"
    expect shop.remove(line, "upgrades/2027-04-01").status() == 404

    for last_day in ["2027-06-30", "2027-07-32", "9999-12-31"] {
      expect shop.suspend(line, "2027-07-01", last_day).status() == 400
    }
  })
}

test "a customer who's due to move to a plan with no term is shown as committed until then" {
  (moves_on, committed_through) = each(("2028-03-01", "2027-12-31"), ("2027-09-01", "2027-09-01"))
  with_server(() => {
    shop = open_shop()
    line = shop.sell(samples.phone())
    rolling = shop.define(Offer { ..samples.phone(), minimum_term_months: 0 })
    expect shop.upgrade(line, rolling, moves_on).status() == 200

    found = shop.quotes(line)
    expect found.text_at("first_without_exit_fee.last_day") == committed_through
    expect shop.services().json_at("services.0.committed_through") == json.quote(committed_through)
  })
}

// ## Price increases, and the deals that they belong to

test "a price increase opens a window for 30 days, unless the agent says otherwise" {
  with_server(() => {
    shop = open_shop()
    line = shop.sell(samples.phone())
    expect shop.raise_price(line, april_rise).text_at("free_to_cancel_through") == "2027-03-31"
    expect shop.remove(line, "price-increases/2027-03-01").json_at("free_to_cancel_through")
      == "null"

    short = Rise { ..april_rise, announced_on: "2027-02-20", free_through: "2027-03-01" }
    expect shop.raise_price(line, Rise { ..short, free_through: "2027-02-19" }).status() == 400
    expect shop.raise_price(line, Rise { ..short, effective_on: "2027-02-19" }).status() == 400
    expect shop.raise_price(line, short).text_at("free_to_cancel_through") == "2027-03-01"
    wait(day)
    expect shop.services().json_at("services.0.free_to_cancel_through") == "null"
  })
}

test "a customer who upgrades on hearing of a price increase doesn't pay it on their new deal" {
  with_server(() => {
    shop = open_shop()
    line = shop.sell(samples.phone())
    plus = shop.define(Offer { ..samples.phone(), monthly_cents: 3000 })
    expect shop.raise_price(line, april_rise).status() == 200

    same_day = shop.upgrade(line, plus, "2027-03-01")
    expect same_day.status() == 409 and same_day.text_at("error") == "day_of_increase"
    expect shop.upgrade(line, plus, "2027-03-02").status() == 200
    expect shop.bill("2027-04").total_cents == 3000
  })
}

test "a backdated upgrade doesn't take over the old deal's price increase" {
  on_january_8(() => {
    shop = open_shop()
    line = shop.sell(samples.phone(), "2026-06-01")
    plus = shop.define(plus_offer)
    expect shop.raise_price(line, rise_from_march(300, "2027-01-05")).status() == 200

    for starts_on in ["2027-01-01", "2027-01-05"] {
      refused = shop.upgrade(line, plus, starts_on)
      expect shop.bill("2027-03").total_cents == 2300
      expect refusal(refused) == "409 day_of_increase"
      expect refused.contains("after that day") and refused.contains("remove the increase first")
    }

    expect shop.upgrade(line, plus, "2027-01-06").status() == 200
    expect shop.bill("2027-03").total_cents == 3000
  })
}

test "an increase is moved to a backdated upgrade by removing it and recording it again" {
  on_january_8(() => {
    shop = open_shop()
    line = shop.sell(samples.phone(), "2026-06-01")
    (plus, rise) = (shop.define(plus_offer), rise_from_march(300, "2027-01-05"))
    expect shop.raise_price(line, rise).status() == 200
    expect shop.remove(line, "price-increases/2027-01-05").status() == 200

    expect shop.upgrade(line, plus, "2027-01-01").status() == 200
    expect shop.bill("2027-03").total_cents == 3000
    expect shop.raise_price(line, rise).status() == 200
    expect shop.bill("2027-03").total_cents == 3300
  })
}

test "removing an upgrade doesn't hand its price increase to the old deal" {
  on_january_8(() => {
    shop = open_shop()
    line = shop.sell(samples.phone(), "2026-06-01")
    plus = shop.define(plus_offer)
    expect shop.upgrade(line, plus, "2027-01-01").status() == 200
    expect shop.raise_price(line, rise_from_march(500, "2027-01-05")).status() == 200

    refused = shop.remove(line, "upgrades/2027-01-01")
    expect shop.bill("2027-03").total_cents == 3500
    expect refusal(refused) == "409 has_increase" and refused.contains("remove the increase first")

    expect shop.remove(line, "price-increases/2027-01-05").status() == 200
    expect shop.remove(line, "upgrades/2027-01-01").status() == 200
    expect shop.bill("2027-03").total_cents == 2000
  })
}

test "the upgrades before and after the one that has an increase can be removed" {
  on_january_8(() => {
    shop = open_shop()
    line = shop.sell(samples.phone(), "2026-06-01")
    (talk, plus) = (shop.define(samples.phone()), shop.define(plus_offer))
    expect shop.upgrade(line, talk, "2026-09-01").status() == 200
    expect shop.upgrade(line, plus, "2026-12-01").status() == 200
    expect shop.raise_price(line, rise_from_march(500, "2026-12-01")).status() == 200
    expect shop.upgrade(line, talk, "2027-02-01").status() == 200

    expect shop.remove(line, "upgrades/2027-02-01").status() == 200
    expect shop.remove(line, "upgrades/2026-09-01").status() == 200
    refused = shop.remove(line, "upgrades/2026-12-01")
    expect shop.bill("2027-03").total_cents == 3500
    expect refusal(refused) == "409 has_increase"
  })
}

test "a rise that's announced before a booked upgrade ends with it, but its window frees both" {
  with_home_on(basic, (shop, home) => {
    expect shop.upgrade(home, shop.define(plain_fiber), "2027-03-01").status() == 200
    raised = shop.raise_price(home, Rise { monthly_cents: 400, effective_on: "2027-02-01" })
    expect raised.text_at("free_to_cancel_through") == "2027-02-07"
    expect shop.bills("months=3").map(bill => bill.total_cents) == [3000, 3400, 5500]
    expect notice_in(shop.give_notice(home, "2027-06-30")) == "2027-01-08 2027-06-30 0"
  })
}

// ## Races, faults and repeats

test "when two agents record the same suspension at once, it counts once" {
  with_server(() => {
    shop = open_shop()
    (agents, line) = ([shop.agent, hire("al", "agent")], shop.sell(samples.phone()))
    replies = simulate(
      only: [],
      () => tasks.map_index(
        2,
        i => agents[i].post(
          "{line.path()}/suspensions",
          new_suspension("2027-07-01", "2027-07-14"),
        ),
      ),
    )
    expect replies.count(reply => reply.status() == 200) == 1
    expect replies.any(
      reply => reply.status() == 409 and reply.text_at("error") == "already_suspended"
    )
    expect shop.services().text_at("services.0.committed_through") == "2028-01-14"
  })
}

// This runs many times, with a crash, a power loss or a bad disk at each write in turn.
test "whatever fails, an acknowledged record is kept and a retry doesn't save it twice" {
  set_time_limit(5m)
  with_server(() => {
    shop = open_shop()
    line = shop.sell(samples.phone())
    requests = [
      ("{line.path()}/suspensions", new_suspension("2027-07-01", "2027-07-14")),
      ("{line.path()}/price-increases", json.encode(april_rise)),
      ("{shop.path()}/services", new_service("Second", shop.define(samples.phone()))),
    ]

    replies = simulate(() => send_at_once(shop.agent, requests))
    saved = shop.services()
    for at, path in ["services.0.suspensions.size", "services.0.price_increases.size"] {
      if replies[at].end is :status(200) { expect saved.int_at(path) == 1 }
    }

    if replies[2].end is :status(201) { expect saved.int_at("services.size") == 2 }

    expect send_at_once(shop.agent, requests).map(reply => reply.status()) == [200, 200, 201]
    after = shop.services()
    expect after.int_at("services.size") == 2
      and after.int_at("services.0.price_increases.size") == 1
    expect after.text_at("services.0.committed_through") == "2028-01-14"
  })
}
