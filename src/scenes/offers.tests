// Defining, listing and withdrawing offers.
import json
import server/scenarios { Reply, anonymous }
import ../main { with_server }
import ../offer { Offer }
import ../samples
import ./clients { hire, log_in, sign_up }
import ./shop { basic, flex, new_service, open_shop, plain_fiber }

with scenarios

fn names_in(page: Reply) -> List<Text> {
  json.decode<List<Offer>>(page.json_at("offers")).map(offer => offer.name)
}

test "staff define an offer, and customers can't" {
  with_server(() => {
    offer = json.encode(samples.phone())
    created = log_in("boss").post("/offers", offer)
    expect created.status() == 201 and created.int_at("monthly_cents") == 2000
    expect sign_up("ann").post("/offers", offer).status() == 403
    expect anonymous().post("/offers", offer).status() == 401
  })
}

test "an offer that's out of range is refused, with the field at fault" {
  with_server(() => {
    refused = log_in("boss").post("/offers", json.encode(samples.phone()).replace("2000", "-1"))
    expect refused.status() == 400 and refused.text_at("field") == "monthly_cents"
  })
}

test "an offer is listed until product staff withdraw it" {
  with_server(() => {
    (agent, product, ann) = (hire("al", "agent"), hire("pat", "product"), sign_up("ann"))
    expect agent.post("/offers", json.encode(samples.phone())).status() == 403
    id = product.post("/offers", json.encode(samples.phone())).text_at("id")
    expect ann.get("/offers").text_at("offers.0.id") == id

    expect agent.delete("/offers/{id}").status() == 403
    expect product.delete("/offers/{id}").status() == 204
    expect product.delete("/offers/{id}").status() == 404
    expect ann.get("/offers").int_at("offers.size") == 0
  })
}

test "offers are listed in the order that they were defined, in pages of 1 to 200" {
  with_server(() => {
    shop = open_shop()
    for offer in [plain_fiber, basic, flex] { _ = shop.define(offer) }
    first = shop.customer.get("/offers?limit=2")
    expect names_in(first) == ["Fiber", "Basic"]
    second = shop.customer.get("/offers?limit=2&from={first.text_at("next").percent_encode()}")
    expect names_in(second) == ["Flex"] and second.json_at("next") == "null"

    for (limit, status) in [(200, 200), (0, 400), (201, 400)] {
      expect shop.customer.get("/offers?limit={limit}").status() == status
    }
  })
}

test "a deal stays as it was signed when its offer is withdrawn" {
  with_server(() => {
    shop = open_shop()
    offer_id = shop.define(samples.phone())
    expect shop.agent.post("{shop.path()}/services", new_service("Mine", offer_id)).status() == 201
    before = shop.services()
    expect before.text_at("services.0.committed_through") == "2027-12-31"

    expect shop.product.delete("/offers/{offer_id}").status() == 204
    expect shop.services().body == before.body
    late = shop.agent.post("{shop.path()}/services", new_service("Late", offer_id))
    expect late.status() == 409 and late.text_at("error") == "not_on_sale"
  })
}
