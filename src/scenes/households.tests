// Who may see a household, and who may change it. src/main.tests tries that on every route.
import json
import server/scenarios
import ../main { on_january_8, with_server }
import ../samples
import ./clients { log_in, refusal, sign_up }
import ./shop {
  Rise, Sold, april_rise, new_service, new_suspension, new_upgrade, open_shop, open_shop_for,
  switch_notice,
}

with scenarios

test "a household is shown to its customer and to agents, and only agents change it" {
  with_server(() => {
    shop = open_shop()
    (line, bo) = (shop.sell(samples.phone()), sign_up("bo"))
    switch_quotes = "{shop.path()}/switch-quotes?services={line.id}"
    for path in [
      "{shop.path()}/services",
      "{shop.path()}/bills",
      "{line.path()}/quotes",
      switch_quotes,
    ] {
      shown = shop.customer.get(path)
      expect shown.status() == 200 and shop.agent.get(path).body == shown.body
      for other in [bo, shop.product] { expect other.get(path).status() == 404 }
    }

    expect shop.agent.get("/households/nobody/services").status() == 404
    sale = new_service("Stray", shop.define(samples.phone()))
    expect shop.agent.post("/households/nobody/services", sale).status() == 404
    as_his_own = Sold { ..line, household: bo.get("/me").text_at("id") }
    expect bo.get("{as_his_own.path()}/quotes").status() == 404

    for other in [shop.customer, shop.product] { expect other.delete(line.path()).status() == 403 }
    expect shop.agent.delete(line.path()).status() == 204
    expect shop.services().int_at("services.size") == 0
  })
}

test "a write to a household by anyone but an agent gets 403, whatever else is wrong with it" {
  with_server(() => {
    shop = open_shop()
    line = shop.sell(samples.phone())
    mistakes: List<(Text, Text, Int)> = [
      ("{shop.path()}/services", new_service("Mine", "unknown"), 409),
      ("{line.path()}/upgrades", new_upgrade("unknown", "2027-04-01"), 409),
      ("{line.path()}/suspensions", new_suspension("2027-07-01", "2027-06-30"), 400),
      (
        "{line.path()}/price-increases",
        json.encode(Rise { ..april_rise, effective_on: "2027-02-01" }),
        400,
      ),
      ("{line.path()}/notice", `{"last_day":"soon"}`, 400),
      ("{shop.path()}/notice", switch_notice([]), 400),
    ]

    for (path, body, status_for_agent) in mistakes {
      expect shop.agent.post(path, body).status() == status_for_agent
      expect refusal(shop.product.post(path, body)) == "403 not_allowed"
      expect refusal(shop.customer.post(path, body)) == "403 forbidden"
    }
  })
}

test "agents and admins can't get out of their own exit fee, and a colleague still serves them" {
  role = each("agent", "admin")
  on_january_8(() => {
    shop = open_shop_for(role)
    (owner, line) = (shop.customer, shop.sell(samples.phone(), "2026-12-01"))
    waiver =
      owner.post("{line.path()}/price-increases", `{"monthly_cents":1,"effective_on":"2999-01-01"}`)
    found = owner.get("{line.path()}/quotes")
    expect found.text_at("quotes.0.last_day") == "2027-02-07"
    expect found.int_at("quotes.0.exit_fee_cents") == 14597
    expect refusal(waiver) == "403 not_allowed"
    expect refusal(owner.delete(line.path())) == "403 not_allowed"

    expect owner.get("{shop.path()}/bills").status() == 200
    expect shop.give_notice(line).int_at("notice.exit_fee_cents") == 14597
    expect log_in("boss").delete("{line.path()}/notice").status() == 200
  })
}
