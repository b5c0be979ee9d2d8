// What each role may do, and sweeps of every route that any of them can call.
import keys
import server/access_test { Customer }
import server/request_search
import server/scenarios { anonymous }
import server/test_db
import server/two_worlds
import ./support/api
import ./support/harness { hire, with_server }
import ./support/replies { created, id_of, stored }
import ./support/times { evening }
import ./support/trattoria { add_items, add_menu, delivery_body, upload_body }

with scenarios
with Keys, keys.KeyChecks = harness.test_keys()

test "managers read the report, and cooks don't" {
  with_server(() => {
    add_items()
    ids = [1, 8].map(day => id_of(api.count(evening(day), [("cheese", 1)])))
    path = "/report?opening={ids[0]}&closing={ids[1]}"
    expect hire("mia", "manager").get(path).status() == 200
    expect hire("cy", "cook").get(path).status() == 403
    expect anonymous().get(path).status() == 401
  })
}

// With the sales, a cook could work the report out from the records.
test "a cook can't tell what was sold" {
  set_time_limit(5m)
  two_worlds.run(with_server, worlds => {
    add_menu()
    (mia, cy) = (hire("mia", "manager"), hire("cy", "cook"))
    stored(api.set_stocked("sauce", from: evening(1)))
    for day in [1, 8] {
      created(api.count(evening(day), [("tomato", 10), ("sauce", 1), ("cheese", 2)]))
    }

    _ = worlds.secretly(
      owner: mia,
      outsiders: [cy, anonymous()],
      () => mia.put("/sales/feb-3", upload_body),
    )
    expect cy.post("/deliveries", delivery_body).status() == 201
    expect cy.delete("/items/cheese").status() == 403
    expect anonymous().delete("/items/cheese").status() == 401
  })
}

table status_for(method: Str) -> Int {
  "GET"  => 200
  "POST" => 201
  else   => 204
}

test "sources are for managers, and not for cooks" {
  with_server(() => {
    (mia, cy) = (hire("mia", "manager"), hire("cy", "cook"))
    for (method, path, body) in [
      ("PUT", "/sources/till", `{"from":"2026-06-02T00:00:00Z"}`),
      ("GET", "/sources", ""),
      ("DELETE", "/sources/till", ""),
    ] {
      expect cy.call(method, path, body).status() == 403
      expect mia.call(method, path, body).status() == status_for(method)
    }
  })
}

// ## Every route

// Gives each route a request that works, for the access test to copy.
fn set_up_staff(name: Str) -> Customer {
  (manager, cook) = (hire("{name} the manager", "manager"), hire("{name} the cook", "cook"))
  month = if name == access_test.names[0] { "01" } else { "02" }
  for (method, path, body) in [
    ("POST", "/items", `{"name":"NAME-raw","unit":"kg"}`),
    ("POST", "/items", `{"name":"NAME-sauce","unit":"l","recipe":{"makes":1,LINES}}`),
    ("PUT", "/items/NAME-sauce/recipe", `{"makes":2,LINES}`),
    ("PUT", "/items/NAME-sauce/stocked", `{"from":"2026-01-01T00:00:00Z"}`),
    ("POST", "/items", `{"name":"NAME-spare","unit":"kg"}`),
    ("DELETE", "/items/NAME-spare", ""),
    ("POST", "/items", `{"name":"NAME-spare","unit":"kg"}`),
    ("POST", "/dishes", `{"name":"NAME-dish",LINES}`),
    ("PUT", "/dishes/NAME-dish/recipe", `{"from":"2026-01-01T00:00:00Z",BOTH}`),
    ("POST", "/dishes", `{"name":"NAME-spare",LINES}`),
    ("DELETE", "/dishes/NAME-spare", ""),
    ("POST", "/dishes", `{"name":"NAME-spare",LINES}`),
    ("POST", "/deliveries", `{AT,"lines":[{"item":"NAME-raw","quantity":1,"cost":1}]}`),
    (
      "POST",
      "/batches",
      `{AT,"item":"NAME-sauce","made":1,"used":[{"item":"NAME-raw","quantity":1},{"item":"NAME-sauce","quantity":1}]}`,
    ),
    ("POST", "/waste", `{AT,LINES}`),
    ("PUT", "/sales/NAME", `{"sales":[{AT,"dish":"NAME-dish","servings":1,CHANGES}]}`),
    (
      "PUT",
      "/sources/NAME-spare",
      `{"from":"2025-01-01T00:00:00Z","until":"2025-02-01T00:00:00Z"}`,
    ),
    ("DELETE", "/sources/NAME-spare", ""),
    (
      "PUT",
      "/sources/NAME-spare",
      `{"from":"2025-01-01T00:00:00Z","until":"2025-02-01T00:00:00Z"}`,
    ),
    (
      "PUT",
      "/sources/NAME",
      `{"from":"2026-MONTH-01T00:00:00Z","until":"2026-MONTH-20T00:00:00Z"}`,
    ),
    (
      "PUT",
      "/sales/NAME-closed",
      `{"source":"NAME","from":"2026-MONTH-02T00:00:00Z","to":"2026-MONTH-03T00:00:00Z","sales":[]}`,
    ),
    ("POST", "/counts", `{"at":"2027-MONTH-01T00:00:00Z",LINES}`),
    ("POST", "/counts", `{AT,LINES}`),
  ] {
    filled = body
      .replace("AT", `"at":"2027-MONTH-02T00:00:00Z"`)
      .replace("CHANGES", `"extras":["NAME-dish","NAME-dish"],"without":["NAME-raw","NAME-sauce"]`)
      .replace(
        "BOTH",
        `"lines":[{"item":"NAME-raw","quantity":1},{"item":"NAME-sauce","quantity":1}]`,
      )
      .replace("LINES", `"lines":[{"item":"NAME-raw","quantity":1}]`)
      .replace("MONTH", month)
      .replace("NAME", name)
    expect manager.call(method, path.replace("NAME", name), filled).status() == status_for(method)
  }

  id = cook.get("/records?kind=count").int_at("items.0.id")
  more = `{"lines":[{"item":"NAME-sauce","quantity":1}]}`.replace("NAME", name)
  expect cook.post("/counts/{id}/lines", more).status() == 200

  expect manager.get("/report?opening={id - 1}&closing={id}").status() == 200

  raw = "{name}-raw"
  Customer {
    people: [hire("{name} the owner", "owner"), manager, cook],
    never_changes: [
      ([cook], "select * from item"),
      ([cook], "select * from prep_line"),
      ([cook], "select * from dish"),
      ([cook], "select * from dish_line"),
      ([cook], "select * from source"),
      ([cook], "select * from upload"),
      ([cook], "select * from sale"),
      ([cook], "select * from record where id <= {id}"),
      // They may add to a count, but each of these has this item already.
      ([cook], "select * from record_line where record_id <= {id} and item = {raw}"),
      ([manager, cook], "select id, role, token_hash::text from account"),
    ],
    refused: [
      (manager, "/accounts/*"),
      (cook, "PUT DELETE /*"),
      (cook, "POST /* except /deliveries /batches /waste /counts/*"),
      (cook, "GET /* except /items /dishes /records/* /healthz"),
    ],
  }
}

// This finds each route by itself, so it covers those that are added later.
test "each route refuses the roles that it isn't for" {
  set_time_limit(5m)
  access_test.run(with_server, set_up_staff, [:shared("/*")], read_rows: test_db.rows)
}

test "no request makes the server fail" (seed: request_search.Seed) {
  set_time_limit(5m)
  request_search.run(with_server, seed, set_up_staff, requests: 150)
}
