// Runs the real server beside a new database, on a simulated network and clock, and signs in to it.
import json
import keys { FakeKeys }
import sql
import server/db { Schema }
import server/scenarios { TestClient, as_user }
import server/test_db
import /src/database { Migrations }
import /src/main

// ## The server

const admin_token: Str = "the admin's token for tests"

// The test database accepts any client, so its password is empty.
pub fn test_keys() -> FakeKeys {
  FakeKeys.with_keys([("DATABASE_URL", "".bytes), ("ADMIN_TOKEN", admin_token.bytes)])
}

pub fn with_server(inserts: [Sql] = [], scene: fn()) {
  test_db.run(main.main, Migrations.steps, inserts: inserts, scene)
}

// An earlier build is named for the first of the migrations in src/database.stet that it lacked,
// and had run all of those above that one.
pub table EarlierBuild            | migrations_run: Size {
  before_drop_false_spans         | 9
  before_index_upload_in_any_case | 10
  before_create_source            | 12
  before_add_upload_name_key      | 14
}

// The server starts on a database in which that build saved these rows, and migrates it.
pub fn after_upgrade(build: EarlierBuild, saved: Sql, scene: fn()) {
  test_db.run(main.main, Migrations.steps[..build.migrations_run], inserts: [saved], scene)
}

// Changes the database behind the server's back.
pub fn execute(statement: sql.Statement) {
  with db.Pool = db.new_pool(), db.Db = test_db.of_scene() { _ = db.execute(statement) }
}

// ## Callers

pub fn with_token(name: Str, token: Str) -> TestClient {
  as_user(name).with_header("authorization", "Bearer {token}")
}

pub fn owner() -> TestClient { with_token("admin", admin_token) }

pub fn hire(name: Str, role: Str) -> TestClient {
  body = json.object().text("name", name).text("role", role).finish()
  id = owner().post("/accounts", body).int_at("id")
  with_token(name, owner().post("/accounts/{id}/token", "").text_at("token"))
}
