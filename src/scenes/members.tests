// Joining, finding members, and roles.
import json
import tasks
import server/scenarios { Reply, TestClient, anonymous, as_user, kill, start }
import ../access { Role }
import ../main { with_server }
import ../samples
import ./clients { give_role, hire, log_in, send_login, sign_up }
import ./shop { open_shop }

with scenarios

fn look_up(client: TestClient, name: Str) -> Reply {
  client.get("/members?name={name.percent_encode()}")
}

// ## Joining, and logging in and out

test "a member can join and log in with a form, as well as with JSON" {
  with_server(() => {
    for path in ["/join", "/login"] {
      reply = anonymous().post(path, "name=ann&password=ann+password", :form)
      expect as_user("ann").with_login(reply).get("/me").text_at("name") == "ann"
    }

    expect log_in("ann").get("/me").status() == 200
  })
}

test "logging out ends just that token, and the health check needs none" {
  with_server(() => {
    (ann, elsewhere) = (sign_up("ann"), log_in("ann"))
    expect ann.post("/logout", "").status() == 204
    expect ann.get("/me").status() == 401 and elsewhere.get("/me").status() == 200
    expect anonymous().get("/healthz").status() == 200
  })
}

// ## Finding a member

test "staff find a member whose name is an email address" {
  name = each("ann@example.com", "Ann.Lee@Example.com", "a@b")
  with_server(() => {
    (agent, bo) = (hire("al", "agent"), sign_up("bo"))
    shown = sign_up(name).get("/me")
    expect shown.text_at("name") == name
    for is_restarted in [false, true] {
      if is_restarted {
        kill()
        start([])
      }

      for spelling in [copy name, name.upper_ascii(), name.lower_ascii()] {
        expect look_up(agent, spelling).body == shown.body
      }
    }

    expect look_up(agent, "nobody@example.com").status() == 404
    expect look_up(bo, name).status() == 403
  })
}

test "staff find a member by just the spellings that they can log in with" {
  name = each("ann", "José", "Straße", "İpek", "ann lee", "@ann", "a&b=c%20")
    + each("", "@example.com", "+1@Müller.de")
  with_server(() => {
    agent = hire("al", "agent")
    id = send_login("/join", name, "her own password").text_at("id")
    for spelling in [
      copy name,
      name.upper_ascii(),
      name.replace("é", "e\u{301}"),
      " {name} ",
      "{name}.",
    ] {
      (login, found) =
        (send_login("/login", spelling, "her own password"), look_up(agent, spelling))
      if login.status() == 200 {
        expect login.text_at("id") == id and found.text_at("id") == id
      } else {
        expect spelling != name and login.status() == 401 and found.status() == 404
      }
    }
  })
}

// ## Roles

test "only an admin gives roles, and they apply at once" {
  with_server(() => {
    (agent, product, ann) = (hire("al", "agent"), hire("pat", "product"), sign_up("ann"))
    for client in [agent, product, ann] { expect give_role(client, ann, "agent") == 403 }
    expect agent.get("/members?name=ann").text_at("role") == "customer"
    expect agent.get("/members?name=nobody").status() == 404
    expect product.get("/members?name=ann").status() == 403

    expect give_role(log_in("boss"), agent, "customer") == 200
    expect agent.get("/members?name=ann").status() == 403
  })
}

test "an admin who was made by mistake can be removed" {
  with_server(() => {
    (shop, al) = (open_shop(), hire("al", "admin"))
    expect give_role(log_in("boss"), al, "customer") == 200
    expect al.get("{shop.path()}/services").status() == 404
  })
}

test "an admin can change any other member's role, and their old rights end at once" {
  (was, now) = (each(Role.all), each(Role.all))
  with_server(() => {
    (shop, al) = (open_shop(), hire("al", was.name))
    expect give_role(log_in("boss"), al, now.name) == 200
    expect al.get("/me").text_at("role") == now.name

    expect al.get("{shop.path()}/services").status()
      == if now is :agent | :admin { 200 } else { 404 }
    expect al.post("/offers", json.encode(samples.phone())).status()
      == if now is :product | :admin { 201 } else { 403 }
    expect give_role(al, shop.customer, "agent") == if now is :admin { 200 } else { 403 }
  })
}

test "one admin is always left, even when two demote each other at once" {
  with_server(() => {
    admins = [log_in("boss"), hire("al", "admin")]
    for admin in admins { expect give_role(admin, admin, "agent") == 403 }

    statuses = simulate(
      only: [],
      () => tasks.map_index(2, i => give_role(admins[i], admins[1 - i], "agent")),
    )
    expect statuses.count(status => status == 200) == 1
    expect admins.count(admin => admin.get("/me").text_at("role") == "admin") == 1
  })
}
