// What the scenes share. They run the real server beside an empty database, on a simulated network
// and a clock that starts on 2027-03-01.
import json
import keys { FakeKeys }
import server/scenarios { Reply, TestClient, as_user }
import ./amounts { Line, Quantity }

const admin_token: Str = "the admin's token for tests"

// The test database accepts any client, so its password is empty.
pub fn test_keys() -> FakeKeys {
  FakeKeys.with_keys([("DATABASE_URL", "".bytes), ("ADMIN_TOKEN", admin_token.bytes)])
}

pub fn with_token(name: Str, token: Str) -> TestClient {
  as_user(name).with_header("authorization", "Bearer {token}")
}

pub fn owner() -> TestClient { with_token("admin", admin_token) }

pub fn hire(name: Str, role: Str) -> TestClient {
  body = json.object().text("name", name).text("role", role).finish()
  id = owner().post("/accounts", body).int_at("id")
  with_token(name, owner().post("/accounts/{id}/token", "").text_at("token"))
}

// Sends what a scene's set-up needs, as the owner.
pub fn add(path: Str, body: Str) -> Reply {
  reply = owner().post(path, body)
  expect reply.status() == 201
  reply
}

// A refusal's code and the name that it's about.
pub fn refusal(reply: Reply, status: Int = 422) -> Text {
  expect reply.status() == status
  "{reply.text_at("code")}: {reply.text_at("name")}"
}

// A liter of sauce holds 2 kg of tomato.
pub fn add_items() {
  _ = add("/items", `{"name":"tomato","unit":"kg"}`)
  _ = add("/items", `{"name":"cheese","unit":"kg"}`)
  _ = add(
    "/items",
    `{"name":"sauce","unit":"l","recipe":{"makes":3,"lines":[{"item":"tomato","quantity":6}]}}`,
  )
}

pub fn add_menu() {
  add_items()
  _ = add(
    "/dishes",
    `{"name":"pizza","lines":[{"item":"sauce","quantity":0.1},{"item":"cheese","quantity":0.2}]}`,
  )
  _ = add("/dishes", `{"name":"salad","lines":[{"item":"tomato","quantity":0.3}]}`)
  _ = add("/dishes", `{"name":"extra cheese","lines":[{"item":"cheese","quantity":0.05}]}`)
}

// 22:00 on a day of February.
pub fn evening(day: Int) -> Moment { Moment.from_seconds(1_801_519_200) + 24h * (day - 1) }

expect "{evening(1)}".starts_with("2027-02-01T22:00:00")

// Counts the shelves that evening, and returns the count's id.
pub fn count(day: Int, shelves: [(Str, Quantity)]) -> Int {
  lines = shelves.map(((item, quantity)) => Line { item, quantity })
  body = json.object().put("at", evening(day)).put("lines", lines)
  add("/counts", body.finish()).int_at("id")
}
