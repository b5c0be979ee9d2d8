// Deliveries, batches, waste and counts.
import keys
import tasks
import server/scenarios
import server/test_db
import ./support/api
import ./support/harness { hire, with_server }
import ./support/replies { created, id_of, refusal }
import ./support/times { evening }
import ./support/trattoria { add_items, delivery_body }

with scenarios
with Keys, keys.KeyChecks = harness.test_keys()

test "a record that makes no sense is refused" {
  with_server(() => {
    add_items()
    cy = hire("cy", "cook")
    expect cy.post("/deliveries", delivery_body).status() == 201
    expect refusal(cy.post("/deliveries", delivery_body.replace("tomato", "sauce")))
      == "not_raw: sauce"
    expect refusal(cy.post("/deliveries", delivery_body.replace("tomato", "kale")))
      == "unknown_item: kale"
    for (right, wrong) in [
      (":20,", ":0,"),
      (":20,", ":0.0001,"),
      (":50", ":-1"),
      ("2027", "2072"),
    ] {
      expect cy.post("/deliveries", delivery_body.replace(right, wrong)).status() == 400
    }

    expect cy.post("/waste", `{"at":"2027-02-02T08:00:00Z","lines":[]}`).status() == 400
    counted = `{"at":"2027-02-02T08:00:00Z","lines":[{"item":"tomato","quantity":5}]}`
    expect cy.post("/counts", counted.replace(":5", ":null")).status() == 400
    expect cy.post("/counts", counted).status() == 201
    expect cy.post("/counts", counted).status() == 409
  })
}

test "a batch that says what it used has to cover its recipe" {
  with_server(() => {
    add_items()
    created(api.make_batch(evening(2), "sauce", 3, used: [("tomato", 7)]))
    expect refusal(api.make_batch(evening(2), "sauce", 3, used: [("cheese", 7)]))
      == "not_listed: tomato"
    expect refusal(api.make_batch(evening(2), "cheese", 3, used: [("tomato", 7)]))
      == "not_prepared: cheese"
  })
}

test "a retry doesn't deliver twice, even if a reply is lost" {
  with_server(() => {
    add_items()
    cy = hire("cy", "cook").with_header("idempotency-key", "k")
    _ = simulate(only: [:lost_reply], () => cy.post("/deliveries", delivery_body))
    expect cy.post("/deliveries", delivery_body).status() == 201
    expect test_db.rows("select item from record_line").size == 1
  })
}

test "a record that's sent three times at once under one key is saved once" {
  (path, body) = each(
    ("/deliveries", delivery_body),
    ("/waste", delivery_body.replace(`,"cost":50`, "")),
    ("/batches", `{"at":"2027-02-02T08:00:00Z","item":"sauce","made":3}`),
  )
  with_server(() => {
    add_items()
    cy = hire("cy", "cook").with_header("idempotency-key", "k")
    ids = simulate(only: [], () => tasks.map_index(3, _ => cy.post(path, body).int_at("id")))
    expect ids == [1, 1, 1] and test_db.rows("select id from record").size == 1
  })
}

test "a count says what's missing, and cooks can finish it together" {
  with_server(() => {
    add_items()
    cooks = [hire("cy", "cook"), hire("di", "cook"), hire("ed", "cook")]
    begun = api.count(evening(1), [("tomato", 0)])
    expect begun.json_at("missing") == `["cheese","sauce"]`

    id = id_of(begun)
    shelves = ["sauce", "sauce", "cheese"]
    statuses = tasks.map_index(3, at => {
      body = `{"lines":[{"item":"ITEM","quantity":2}]}`.replace("ITEM", shelves[at])
      cooks[at].post("/counts/{id}/lines", body).status()
    })

    expect statuses.sorted() == [200, 200, 422]
    expect cooks[0].get("/records/{id}").int_at("lines.size") == 3
  })
}

test "anyone on the staff reads the records, and only a manager removes one" {
  with_server(() => {
    add_items()
    (mia, cy) = (hire("mia", "manager"), hire("cy", "cook"))
    id = cy.post("/deliveries", delivery_body).int_at("id")
    created(api.make_batch(evening(3) - 14h, "sauce", 3))

    expect cy.get("/records").text_at("items.0.kind") == "batch"
    expect cy.get("/records?kind=delivery").int_at("items.0.recorded_by") == 3
    expect cy.get("/records/{id}").json_at("lines")
      == `[{"item":"tomato","quantity":20.000,"cost":50.00}]`
    expect cy.post("/counts/{id}/lines", `{"lines":[{"item":"sauce","quantity":2}]}`).status()
      == 404
    expect cy.delete("/records/{id}").status() == 403
    expect mia.delete("/records/{id}").status() == 204
    expect cy.get("/records/{id}").status() == 404
  })
}
