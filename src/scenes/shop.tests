// Helpers for scenes about a household: a customer, their services, and the staff who serve them.
import json
import server/scenarios { Reply, TestClient }
import ../main { on_january_8 }
import ../offer { Condition, Discount, Offer }
import ./clients { give_role, hire, log_in, sign_up }

// ## The people

// `household` is the id of the customer's household.
pub data Shop { household: Text, customer: TestClient, agent: TestClient, product: TestClient }

pub fn Shop.path(self) -> Text { "/households/{@household}" }

pub fn open_shop(name: Str = "ann") -> Shop {
  customer = sign_up(name)
  Shop {
    household: customer.get("/me").text_at("id"),
    customer,
    agent: hire("agent-of-{name}", "agent"),
    product: hire("product-of-{name}", "product"),
  }
}

// The customer is on the staff too.
pub fn open_shop_for(role: Str) -> Shop {
  shop = open_shop()
  expect give_role(log_in("boss"), shop.customer, role) == 200
  shop
}

// ## Selling

// How a scene refers to a service.
pub data Sold { household: Text, id: Text }

pub fn Sold.path(self) -> Text { "/households/{@household}/services/{@id}" }

pub fn Shop.define(self, offer: Offer) -> Text {
  @product.post("/offers", json.encode(offer)).text_at("id")
}

pub fn new_service(label: Str, offer_id: Str, starts_on: Str = "2027-01-01") -> Text {
  json.object().put("label", label).put("offer", offer_id).put("starts_on", starts_on).finish()
}

// The label is the offer's name, unless it's given.
pub fn Shop.sell(self, offer: Offer, starts_on: Str = "2027-01-01", label: Str? = none) -> Sold {
  sale = new_service(label else offer.name, @define(offer), starts_on)
  Sold { household: @household, id: @agent.post("{@path()}/services", sale).text_at("id") }
}

// ## Reading

pub fn Shop.services(self) -> Reply { @customer.get("{@path()}/services") }

// ## Households that many scenes begin with

const bundled_fiber = Offer {
  name: "Fiber",
  kind: :broadband,
  monthly_cents: 5500,
  minimum_term_months: 24,
  notice_days: 30,
  exit_fee_per_month_cents: 2500,
  discounts: [
    Discount { name: "Welcome", monthly_cents: 2000, months: 12 },
    Discount { name: "Bundle", monthly_cents: 500, requires: Condition { kind: :phone } },
  ],
}

const bundled_talk = Offer {
  name: "Talk",
  kind: :phone,
  monthly_cents: 2500,
  minimum_term_months: 12,
  notice_days: 14,
  exit_fee_per_month_cents: 2000,
  discounts: [
    Discount { name: "Bundle", monthly_cents: 1000, requires: Condition { kind: :broadband } },
  ],
}

pub const plain_fiber = Offer { ..bundled_fiber, discounts: [] }

pub const basic = Offer {
  ..plain_fiber,
  name: "Basic",
  monthly_cents: 3000,
  minimum_term_months: 0,
  exit_fee_per_month_cents: 0,
}

// A household's broadband and its two phones.
pub data Family { home: Sold, ann: Sold, kid: Sold }

pub fn Shop.sell_to_family(self) -> Family {
  Family {
    home: @sell(bundled_fiber, "2026-04-01", label: "Home"),
    ann: @sell(bundled_talk, "2026-10-01", label: "Ann"),
    kid: @sell(bundled_talk, "2025-12-01", label: "Kid"),
  }
}

pub fn with_family(scene: fn(Shop, Family)) {
  on_january_8(() => {
    shop = open_shop()
    scene(shop, shop.sell_to_family())
  })
}

// The scene is given the household's only service, which began on 2026-04-01.
pub fn with_home_on(offer: Offer, scene: fn(Shop, Sold)) {
  on_january_8(() => {
    shop = open_shop()
    scene(shop, shop.sell(offer, "2026-04-01", label: "Home"))
  })
}
