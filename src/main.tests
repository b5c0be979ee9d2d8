import server/db { Schema }
import server/scenarios { anonymous }
import server/test_db
import ./scenes { hire, owner }

with scenarios
with Keys, KeyChecks = scenes.test_keys()

fn with_server(scene: fn()) { test_db.run(main, database.Migrations.steps, scene) }

// ## Accounts

test "only an owner hands out tokens, and a new token ends the last one" {
  with_server(() => {
    mia = hire("mia", "manager")
    expect anonymous().post("/accounts/2/token", "").status() == 401
    expect mia.post("/accounts/2/token", "").status() == 403
    expect owner().post("/accounts/2/token", "").status() == 201
    expect mia.post("/accounts/2/token", "").status() == 401
  })
}

// ## Items

test "a manager adds an item once, however it's capitalized" {
  with_server(() => {
    (mia, cy) = (hire("mia", "manager"), hire("cy", "cook"))
    expect cy.post("/items", `{"name":"tomato","unit":"kg"}`).status() == 403
    expect mia.post("/items", `{"name":"tomato","unit":"kg"}`).status() == 201
    expect mia.post("/items", `{"name":"Tomato","unit":"g"}`).status() == 409
    expect mia.post("/items", `{"name":"tomato ","unit":"g"}`).status() == 400
  })
}
