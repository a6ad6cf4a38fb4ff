// Bills and quotes refuse a query name that they don't take.
import server/scenarios { served_routes }
import ./clients { field_refusal, sign_up }
import ./shop { plain_fiber, with_home_on }

with scenarios

// Each name that bills or quotes take, with a value that suits it.
fn projection_params(id: Str) -> List<(Text, Text)> {
  [
    ("from", "2027-02"),
    ("months", "2"),
    ("services", id),
    ("new_monthly_cents", "9000"),
    ("new_setup_cents", "2000"),
  ]
}

fn names_taken_by(route: Str) -> List<Text> {
  match route.cut_last('/').1 else "" {
    "bills" => ["from", "months"]
    "quotes" => ["months"]
    "switch-quotes" => ["services", "months", "new_monthly_cents", "new_setup_cents"]
    else => panic("list the query names of this new route")
  }
}

test "a misspelled price is refused, and isn't quoted as a free replacement" {
  with_home_on(plain_fiber, (shop, home) => {
    (ann, switch) = (shop.customer, "{shop.path()}/switch-quotes?services={home.id}")
    for ending in ["", "&"] {
      expect ann.get("{switch}&new_monthly_cents=9000{ending}").json_at("staying_costs_least")
        == "true"
    }

    misspelled = ann.get("{switch}&new_monthly=9000")
    expect misspelled.status() == 400
    expect field_refusal(misspelled) == "400 unknown_name new_monthly"
    expect field_refusal(ann.get("{home.path()}/quotes?from=2027-02")) == "400 unknown_name from"
    expect field_refusal(ann.get("{shop.path()}/bills?month=3")) == "400 unknown_name month"
    expect ann.get("{shop.path()}/bills?from=2027-02&months=3").int_at("bills.size") == 3
  })
}

// This finds each route that reads a household by itself.
test "bills and quotes refuse any name that they don't take, whatever else is wrong" {
  has_notice = each(false, true)
  with_home_on(plain_fiber, (shop, home) => {
    if has_notice { expect shop.give_switch_notice([home]).status() == 200 }
    (params, bo) = (projection_params(home.id), sign_up("bo"))
    names = params.flat_map(((name, _)) => {
      [copy name, name.upper_ascii(), copy name[..name.size - 1], "{name}[]", "{name} ", "?{name}"]
    })

    for (method, route) in served_routes() {
      if method != "GET" or not route.contains(":household") or route.ends_with("/services") {
        continue
      }

      taken = names_taken_by(route)
      good = params
        .filter(((name, _)) => taken.has(name))
        .map(((name, value)) => "{name}={value}")
        .join("&")
      real = route.replace(":household", home.household).replace(":id", home.id)
      made_up = route.replace(":household", "nobody").replace(":id", "nothing")
      shown = shop.customer.get("{real}?{good}")
      expect shown.status() == if has_notice and route.ends_with("quotes") { 409 } else { 200 }
      expect shop.customer.get("{real}?&{good.replace("months", "%6Donths")}&&").body == shown.body

      for name in names.filter(name => not taken.has(name)) {
        sent = name.percent_encode()
        for query in ["{good}&{sent}=1", "{sent}=&{good}", copy sent, "months=0&{sent}=1"] {
          refused = shop.customer.get("{real}?{query}")
          expect refused.status() == 400
          expect field_refusal(refused) == "400 unknown_name {name}"
          for path in [real, made_up] { expect bo.get("{path}?{query}").body == refused.body }
        }
      }
    }
  })
}

test "other routes ignore a query name that they don't take" {
  with_home_on(plain_fiber, (shop, _) => {
    for path in ["/me?", "/members?name=ann&", "/offers?", "{shop.path()}/services?"] {
      expect shop.agent.get("{path}month=3").status() == 200
    }
  })
}
