// Changing a password.
import tasks
import server/scenarios { Reply, TestClient, anonymous, as_user, kill, start, wait }
import ../main { with_server }
import ../samples
import ./clients { change_password, log_in, refusal, send_login, sign_up }
import ./shop { open_shop }

with scenarios

// How many whole seconds ten wrong guesses take, one after another.
fn seconds_to_guess(status: Int, guess: fn(Str) -> Reply) -> Int {
  began = Clock.monotonic()
  for number in 0..10 { expect guess("guess number {number}").status() == status }
  (Clock.monotonic() - began).seconds()
}

// ## One change

test "a new password shuts out the old one, and every earlier token" {
  with_server(() => {
    shop = open_shop()
    _ = shop.sell(samples.phone())
    (ann, elsewhere) = (shop.customer, log_in("ann"))
    (me, services) = (ann.get("/me").body, shop.services().body)
    expect refusal(change_password(ann, "a wrong guess", "a fresh secret")) == "403 bad_password"
    expect change_password(ann, "ann password", "short").status() == 400
    expect change_password(anonymous(), "ann password", "a fresh secret").status() == 401
    for client in [ann, elsewhere, log_in("ann")] { expect client.get("/me").body == me }

    changed = change_password(ann, "ann password", "a fresh secret")
    expect changed.status() == 200
    renewed = as_user("ann").with_header("authorization", "Bearer {changed.text_at("token")}")
    for is_restarted in [false, true] {
      if is_restarted {
        kill()
        start([])
      }

      for client in [ann, elsewhere] { expect client.get("/me").status() == 401 }
      expect renewed.get("/me").body == me
        and renewed.get("{shop.path()}/services").body == services
      expect send_login("/login", "ann", "ann password").status() == 401
      expect send_login("/login", "ann", "a fresh secret").status() == 200
      expect shop.agent.get("/me").status() == 200
    }
  })
}

test "a new password is refused just when joining would refuse it" {
  name = each("annabel.lee@example.com", "İrène Straße")
  password: Text = each(
    "",
    "7 chars",
    "8 chars!",
    "password",
    "xy".repeat(2048),
    "xy".repeat(2048) + "z",
    copy name,
    "{name}!",
    " {name.upper_ascii()}\u{a0}",
    "annabel.lee",
    "ire\u{300}ne strasse",
  )

  var refused: Text? = none
  with_server(() => {
    joined = send_login("/join", name, password)
    if joined.status() != 200 { refused = refusal(joined) }
  })

  with_server(() => {
    member = sign_up(name)
    changed = change_password(member, "{name} password", password)
    expect if refused is some(why) { refusal(changed) == why } else { changed.status() == 200 }
    for old_way_in in [member.get("/me"), send_login("/login", name, "{name} password")] {
      expect old_way_in.status() == if refused is none { 401 } else { 200 }
    }
  })
}

test "a password change needs the caller's old password, and can't name anyone else" {
  with_server(() => {
    (boss, ann) = (log_in("boss"), sign_up("ann"))
    for guess in ["", "ann password"] {
      expect refusal(change_password(boss, guess, "a fresh secret")) == "403 bad_password"
    }

    for body in [
      `{"new_password":"a fresh secret"}`,
      `{"old_password":null,"new_password":"a fresh secret"}`,
      `{"old_password":"boss password"}`,
      `{"old_password":"boss password","new_password":"a fresh secret","name":"ann"}`,
    ] {
      expect boss.put("/me/password", body).status() == 400
    }

    for client in [boss, ann, log_in("boss"), log_in("ann")] {
      expect client.get("/me").status() == 200
    }
  })
}

test "guesses at the old password are slowed like those at a login, and then get 429" {
  with_server(() => {
    (ann, elsewhere) = (sign_up("ann"), log_in("ann"))
    expect seconds_to_guess(401, guess => send_login("/login", "ann", guess)) == 7
    expect seconds_to_guess(403, guess => change_password(ann, guess, "a fresh secret")) == 7
    expect refusal(change_password(elsewhere, "ann password", "a fresh secret")) == "429 too_many"

    wait(30s)
    expect change_password(ann, "ann password", "a fresh secret").status() == 200
  })
}

// ## Races, faults and repeats

test "of two password changes at once just one works, and a login that races them is shut out" {
  with_server(() => {
    (clients, secrets) = ([sign_up("ann"), log_in("ann")], ["a fresh secret", "another secret"])
    replies = simulate(only: [], () => tasks.map_index(3, i => {
      if i < 2 {
        change_password(clients[i], "ann password", secrets[i])
      } else {
        send_login("/login", "ann", "ann password")
      }
    }))

    won = if replies[0].status() == 200 { 0 } else { 1 }
    expect replies[won].status() == 200 and replies[1 - won].status() is 401 | 403
    for at, reply in replies {
      if reply.status() != 200 { continue }
      expect as_user("ann").with_login(reply).get("/me").status()
        == if at == won { 200 } else { 401 }
    }

    for client in clients { expect client.get("/me").status() == 401 }
    for secret in [secrets[1 - won], "ann password"] {
      expect send_login("/login", "ann", secret).status() == 401
    }

    expect send_login("/login", "ann", secrets[won]).status() == 200
  })
}

test "whatever fails, a password is changed along with its tokens, or neither is" {
  set_time_limit(5m)
  with_server(() => {
    (ann, elsewhere) = (sign_up("ann"), log_in("ann"))
    reply = simulate(() => change_password(ann, "ann password", "a fresh secret"))

    is_changed = send_login("/login", "ann", "a fresh secret").status() == 200
    expect is_changed or reply.end is not :status(200)
    for old_way_in in [
      ann.get("/me"),
      elsewhere.get("/me"),
      send_login("/login", "ann", "ann password"),
    ] {
      expect old_way_in.status() == if is_changed { 401 } else { 200 }
    }
  })
}

test "repeating an idempotency key gives nobody a token after a password change" {
  with_server(() => {
    ann = sign_up("ann").with_header("idempotency-key", "change")
    (thief, old_login) =
      (anonymous().with_header("idempotency-key", "login"), "name=ann&password=ann+password")
    expect thief.post("/login", old_login, :form).status() == 200
    expect change_password(ann, "ann password", "a fresh secret").status() == 200

    expect change_password(ann, "ann password", "a fresh secret").status() == 401
    expect thief.post("/login", old_login, :form).status() == 401
  })
}

// ## Any run of logins, changes and restarts, against a plain model

// A restart mustn't bring back the admin's ADMIN_PASSWORD.
type Person = boss | ann

// Two members may have the same password, and a new one may be the same as the old.
table Secret | text: Str {
  first      | "boss password"
  second     | "a fresh secret"
  third      | "A fresh secret"
}

type AccountStep = log_in(Person, Secret) | change(Person, from: Secret, to: Secret) | restart
type AccountSteps = List<AccountStep> where it.size <= 8

data Token { person: Person, client: TestClient, is_live: Bool = true }

fn token_in(reply: Reply, person: Person) -> Token {
  Token { person, client: as_user(person.name).with_login(reply) }
}

test "only a member's latest password, and tokens issued under it, let anyone in" (
  steps: AccountSteps,
) {
  with_server(() => {
    var secrets = Map.of(Person.all, person => (person, Secret.first))
    var tokens: List<Token> = [
      token_in(send_login("/login", "boss", Secret.first.text), :boss),
      token_in(send_login("/join", "ann", Secret.first.text), :ann),
    ]

    for step in steps {
      match step {
        :log_in(person, secret) => {
          reply = send_login("/login", person.name, secret.text)
          expect reply.status() == if secrets.get(person) == secret { 200 } else { 401 }
          if reply.status() == 200 { tokens.push(token_in(reply, person)) }
        }
        :change(person, from, to) => {
          own = tokens.last_where(token => token.person == person) else panic("each has a token")
          reply = change_password(own.client, from.text, to.text)
          expect reply.status() == if secrets.get(person) == from { 200 } else { 403 }
          if reply.status() == 200 {
            for edit token in tokens {
              if token.person == person { token.is_live = false }
            }

            tokens.push(token_in(reply, person))
            secrets[person] = to
          }
        }
        :restart => {
          kill()
          start([])
        }
      }

      for token in tokens {
        me = token.client.get("/me")
        expect if token.is_live {
          me.text_at("name") == token.person.name
        } else {
          me.status() == 401
        }
      }
    }

    for person, latest in secrets {
      for secret in Secret.all {
        expect send_login("/login", person.name, secret.text).status()
          == if secret == latest { 200 } else { 401 }
      }
    }
  })
}
