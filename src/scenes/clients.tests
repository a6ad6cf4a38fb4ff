// Helpers for every scene: signing people in, reading a refusal and repeating requests.
import json
import tasks
import server/scenarios { Reply, TestClient, anonymous, as_user }

// `path` is /join or /login.
pub fn send_login(path: Str, name: Str, password: Str) -> Reply {
  anonymous().post(path, json.object().put("name", name).put("password", password).finish())
}

// Ann's password is "ann password", and so on.
fn signed_in_by(path: Str, name: Str) -> TestClient {
  as_user(name).with_login(send_login(path, name, "{name} password"))
}

pub fn sign_up(name: Str) -> TestClient { signed_in_by("/join", name) }

pub fn log_in(name: Str) -> TestClient { signed_in_by("/login", name) }

pub fn give_role(admin: TestClient, member: TestClient, role: Str) -> Int {
  id = member.get("/me").text_at("id")
  admin.put("/members/{id}/role", json.object().put("role", role).finish()).status()
}

pub fn hire(name: Str, role: Str) -> TestClient {
  member = sign_up(name)
  expect give_role(log_in("boss"), member, role) == 200
  member
}

pub fn change_password(client: TestClient, old_password: Str, new_password: Str) -> Reply {
  change = json.object().put("old_password", old_password).put("new_password", new_password)
  client.put("/me/password", change.finish())
}

// The status and the code.
pub fn refusal(reply: Reply) -> Text { "{reply.status()} {reply.text_at("error")}" }

// The status, the code and the field at fault.
pub fn field_refusal(reply: Reply) -> Text { "{refusal(reply)} {reply.text_at("field")}" }

// Each request is a path and a body. Sending them again repeats their idempotency keys.
pub fn send_at_once(agent: TestClient, requests: [(Text, Text)]) -> List<Reply> {
  tasks.map_index(requests.size, i => {
    agent.with_header("idempotency-key", "key-{i}").post(requests[i].0, requests[i].1)
  })
}
