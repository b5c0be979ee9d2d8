// The catalog of items, and the recipes of prepared ones.
import keys
import tasks
import server/scenarios
import ./support/api { Prep }
import ./support/harness { hire, owner, with_server }
import ./support/replies { created, refusal, stored }
import ./support/trattoria { add_items }

with scenarios
with Keys, keys.KeyChecks = harness.test_keys()

test "a sauce's recipe can be corrected, but only to one that can be made" {
  with_server(() => {
    add_items()
    for (item, why) in [("sauce", "bad_recipe: sauce"), ("basil", "unknown_item: basil")] {
      expect refusal(api.correct_recipe("sauce", Prep { makes: 1, lines: [(item, 1)] })) == why
    }

    path = "/items/sauce/recipe"
    expect owner().put(path, `{"makes":0,"lines":[{"item":"tomato","quantity":1}]}`).status() == 400
    expect owner().put(path, `{"makes":1,"lines":[]}`).status() == 400

    corrected = Prep { makes: 4, lines: [("tomato", 5)] }
    expect refusal(api.correct_recipe("cheese", corrected)) == "not_prepared: cheese"
    stored(api.correct_recipe("sauce", corrected))
    expect hire("cy", "cook").get("/items").json_at("items.1.recipe")
      == `{"makes":4.000,"lines":[{"item":"tomato","quantity":5.000}]}`
  })
}

test "a unit that can't be stored is refused, whatever else is wrong with the item" {
  with_server(() => {
    add_items()
    for name in ["basil", "tomato"] {
      reply = api.add_item(name, "k\u{0}", Prep { makes: 1, lines: [("kale", 1)] })
      expect reply.status() == 400 and reply.body == `{"error":"a value is invalid"}`
    }
  })
}

test "an item can be removed only while nothing names it" {
  with_server(() => {
    add_items()
    created(api.add_item("half/half", "l"))
    expect owner().delete("/items/half%2Fhalf").status() == 204
    expect owner().delete("/items/tomato").status() == 409
    expect owner().delete("/items/sauce").status() == 204
    expect owner().delete("/items/tomato").status() == 204
  })
}

test "two corrections at once can't make two sauces out of each other" {
  with_server(() => {
    add_items()
    created(api.add_item("dip", "l", Prep { makes: 1, lines: [("cheese", 1)] }))
    sauces = ["sauce", "dip"]
    statuses = tasks.map_index(2, at => {
      api.correct_recipe(sauces[at], Prep { makes: 1, lines: [(sauces[1 - at], 1)] }).status()
    })

    expect statuses.sorted() == [204, 422]
  })
}
