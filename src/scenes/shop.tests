// Helpers for scenes about a household: a customer, their services, and the staff who serve them.
import json { Json }
import server/scenarios { Reply, TestClient }
import ../bill { Bill }
import ../main { on_january_8 }
import ../offer { Condition, Discount, Offer }
import ./clients { give_role, hire, log_in, sign_up }

// ## The people

// `household` is the id of the customer's household.
pub data Shop { household: Text, customer: TestClient, agent: TestClient, product: TestClient }

pub fn Shop.path(self) -> Text { "/households/{@household}" }

pub fn open_shop(name: Str = "ann") -> Shop {
  customer = sign_up(name)
  Shop {
    household: customer.get("/me").text_at("id"),
    customer,
    agent: hire("agent-of-{name}", "agent"),
    product: hire("product-of-{name}", "product"),
  }
}

// The customer is on the staff too.
pub fn open_shop_for(role: Str) -> Shop {
  shop = open_shop()
  expect give_role(log_in("boss"), shop.customer, role) == 200
  shop
}

// ## Selling

// How a scene refers to a service.
pub data Sold { household: Text, id: Text }

pub fn Sold.path(self) -> Text { "/households/{@household}/services/{@id}" }

pub fn Shop.define(self, offer: Offer) -> Text {
  @product.post("/offers", json.encode(offer)).text_at("id")
}

pub fn new_service(label: Str, offer_id: Str, starts_on: Str = "2027-01-01") -> Text {
  json.object().put("label", label).put("offer", offer_id).put("starts_on", starts_on).finish()
}

// The label is the offer's name, unless it's given.
pub fn Shop.sell(self, offer: Offer, starts_on: Str = "2027-01-01", label: Str? = none) -> Sold {
  sale = new_service(label else offer.name, @define(offer), starts_on)
  Sold { household: @household, id: @agent.post("{@path()}/services", sale).text_at("id") }
}

// ## What the agent records
// Each body has a function or a type of its own, for the scenes that send it in some other way.

pub fn new_upgrade(offer_id: Str, starts_on: Str) -> Text {
  json.object().put("offer", offer_id).put("starts_on", starts_on).finish()
}

pub fn Shop.upgrade(self, line: Sold, offer_id: Str, starts_on: Str) -> Reply {
  @agent.post("{line.path()}/upgrades", new_upgrade(offer_id, starts_on))
}

pub fn new_suspension(first_day: Str, last_day: Str) -> Text {
  json.object().put("first_day", first_day).put("last_day", last_day).finish()
}

pub fn Shop.suspend(self, line: Sold, first_day: Str, last_day: Str) -> Reply {
  @agent.post("{line.path()}/suspensions", new_suspension(first_day, last_day))
}

pub data Rise {
  monthly_cents: Int,
  effective_on: Text,
  announced_on: Text? = none,
  free_through: Text? = none,
}

pub Rise is Json

pub const april_rise = Rise { monthly_cents: 300, effective_on: "2027-04-01" }

pub fn rise_from_march(monthly_cents: Int, announced_on: Str) -> Rise {
  Rise { monthly_cents, effective_on: "2027-03-01", announced_on }
}

pub fn Shop.raise_price(self, line: Sold, rise: Rise) -> Reply {
  @agent.post("{line.path()}/price-increases", json.encode(rise))
}

data NoticeDates is Json { last_day: Text?, given_on: Text? }

// This leaves out a date that's none, where `switch_notice` sends null.
pub fn notice_for(last_day: Str? = none, given_on: Str? = none) -> Text {
  json.encode(NoticeDates { last_day, given_on })
}

pub fn Shop.give_notice(self, line: Sold, last_day: Str? = none, given_on: Str? = none) -> Reply {
  @agent.post("{line.path()}/notice", notice_for(last_day, given_on))
}

pub fn Shop.move_notice(self, line: Sold, last_day: Str) -> Reply {
  @agent.put("{line.path()}/notice", notice_for(last_day))
}

pub fn switch_notice(leaving: [Sold], last_day: Str? = none, given_on: Str? = none) -> Text {
  ids = leaving.map(line => line.id)
  json.object().put("services", ids).put("last_day", last_day).put("given_on", given_on).finish()
}

pub fn Shop.give_switch_notice(
  self,
  leaving: [Sold],
  last_day: Str? = none,
  given_on: Str? = none,
) -> Reply {
  @agent.post("{@path()}/notice", switch_notice(leaving, last_day, given_on))
}

// `record` is like "notice" or "upgrades/2027-04-01".
pub fn Shop.remove(self, line: Sold, record: Str) -> Reply {
  @agent.delete("{line.path()}/{record}")
}

// ## What the customer sees

pub fn Shop.services(self) -> Reply { @customer.get("{@path()}/services") }

// A notice's date, last day and fee.
pub fn notice_in(reply: Reply, path: Str = "notice") -> Text {
  ["given_on", "last_day", "exit_fee_cents"].map(field => reply.text_at("{path}.{field}")).join(" ")
}

pub fn Shop.bills(self, query: Str) -> List<Bill> {
  json.decode<List<Bill>>(@customer.get("{@path()}/bills?{query}").json_at("bills"))
}

pub fn Shop.bill(self, month: Str) -> Bill { @bills("from={month}&months=1")[0] }

pub fn Shop.two_years_of_bills(self) -> Int {
  bills = @bills("months=24")
  expect bills.size == 24
  bills.sum(bill => bill.total_cents)
}

pub fn Shop.quotes(self, line: Sold, months: Int? = none) -> Reply {
  query = if months is some(count) { "?months={count}" } else { "" }
  @customer.get("{line.path()}/quotes{query}")
}

pub fn Shop.switch_quotes(self, leaving: [Sold], query: Str = "", months: Int = 24) -> Reply {
  ids = leaving.map(line => line.id).join(",")
  @customer.get("{@path()}/switch-quotes?services={ids}&months={months}{query}")
}

// ## Households that many scenes begin with

const bundled_fiber = Offer {
  name: "Fiber",
  kind: :broadband,
  monthly_cents: 5500,
  minimum_term_months: 24,
  notice_days: 30,
  exit_fee_per_month_cents: 2500,
  discounts: [
    Discount { name: "Welcome", monthly_cents: 2000, months: 12 },
    Discount { name: "Bundle", monthly_cents: 500, requires: Condition { kind: :phone } },
  ],
}

const bundled_talk = Offer {
  name: "Talk",
  kind: :phone,
  monthly_cents: 2500,
  minimum_term_months: 12,
  notice_days: 14,
  exit_fee_per_month_cents: 2000,
  discounts: [
    Discount { name: "Bundle", monthly_cents: 1000, requires: Condition { kind: :broadband } },
  ],
}

pub const plain_fiber = Offer { ..bundled_fiber, discounts: [] }

pub const basic = Offer {
  ..plain_fiber,
  name: "Basic",
  monthly_cents: 3000,
  minimum_term_months: 0,
  exit_fee_per_month_cents: 0,
}

pub const flex = Offer {
  name: "Flex",
  kind: :phone,
  monthly_cents: 1500,
  minimum_term_months: 0,
  notice_days: 0,
  exit_fee_per_month_cents: 0,
}

// A household's broadband and its two phones.
pub data Family { home: Sold, ann: Sold, kid: Sold }

pub fn Shop.sell_to_family(self) -> Family {
  Family {
    home: @sell(bundled_fiber, "2026-04-01", label: "Home"),
    ann: @sell(bundled_talk, "2026-10-01", label: "Ann"),
    kid: @sell(bundled_talk, "2025-12-01", label: "Kid"),
  }
}

pub fn with_family(scene: fn(Shop, Family)) {
  on_january_8(() => {
    shop = open_shop()
    scene(shop, shop.sell_to_family())
  })
}

// The scene is given the household's only service, which began on 2026-04-01.
pub fn with_home_on(offer: Offer, scene: fn(Shop, Sold)) {
  on_january_8(() => {
    shop = open_shop()
    scene(shop, shop.sell(offer, "2026-04-01", label: "Home"))
  })
}
