// What the scenes share. They run the real server beside an empty database, on a simulated network
// and a clock that starts on 2027-03-01.
import json
import keys { FakeKeys }
import server/scenarios { TestClient, as_user }

const admin_token: Str = "the admin's token for tests"

// The test database accepts any client, so its password is empty.
pub fn test_keys() -> FakeKeys {
  FakeKeys.with_keys([("DATABASE_URL", "".bytes), ("ADMIN_TOKEN", admin_token.bytes)])
}

fn with_token(name: Str, token: Str) -> TestClient {
  as_user(name).with_header("authorization", "Bearer {token}")
}

pub fn owner() -> TestClient { with_token("admin", admin_token) }

pub fn hire(name: Str, role: Str) -> TestClient {
  body = json.object().text("name", name).text("role", role).finish()
  id = owner().post("/accounts", body).int_at("id")
  with_token(name, owner().post("/accounts/{id}/token", "").text_at("token"))
}
