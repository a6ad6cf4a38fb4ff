// These tests run the real server on a simulated network, disk and clock, from 2027-03-01.
import json
import server/scenarios { TestClient, anonymous, as_user }
import ./samples

fn with_server(scene: fn()) {
  scenarios.run(main, settings: ["ADMIN_NAME=boss", "ADMIN_PASSWORD=boss password"], scene)
}

fn sign_up(name: Str) -> TestClient {
  as_user(name).with_login(anonymous().post("/join", "name={name}&password={name}+password", :form))
}

fn log_in(name: Str) -> TestClient {
  as_user(name)
    .with_login(anonymous().post("/login", "name={name}&password={name}+password", :form))
}

test "staff define an offer, and customers can't" with scenarios {
  with_server(() => {
    offer = json.encode(samples.phone())
    created = log_in("boss").post("/offers", offer)
    expect created.status() == 201 and created.int_at("monthly_cents") == 2000
    expect sign_up("ann").post("/offers", offer).status() == 403
    expect anonymous().post("/offers", offer).status() == 401
  })
}

test "an offer that's out of range is refused, with the field at fault" with scenarios {
  with_server(() => {
    refused = log_in("boss").post("/offers", json.encode(samples.phone()).replace("2000", "-1"))
    expect refused.status() == 400 and refused.text_at("field") == "monthly_cents"
  })
}
