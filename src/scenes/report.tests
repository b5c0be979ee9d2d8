// A report's periods and amounts.
import keys
import server/scenarios { kill, start }
import ./support/api { Prep, Sale }
import ./support/harness { owner, with_server }
import ./support/model { Action, Model, When }
import ./support/pizzeria { pizzas }
import ./support/replies { created, figure, id_of, paths_in, stored }
import ./support/times { evening, june }
import ./support/trattoria { add_items, add_menu }

with scenarios
with Keys, keys.KeyChecks = harness.test_keys()

test "a week's records become a ranked report, which outlasts a restart" {
  with_server(() => {
    add_menu()
    created(api.deliver(june(20), [("cheese", 5, 40)]))
    created(api.deliver(june(10), [("cheese", 5, 10)]))
    created(api.count(evening(1), [("tomato", 10), ("sauce", 1), ("cheese", 20)]))
    created(api.deliver(evening(2) - 14h, [("tomato", 20, 50)]))
    created(api.make_batch(evening(2) - 13h, "sauce", 6, used: [("tomato", 13)]))
    created(api.waste(evening(4) - 13h, [("sauce", 0.5)], "burnt"))
    stored(api.upload("week-5", [
      pizzas(evening(3), 30),
      Sale { ..pizzas(evening(3), 10), extras: ["extra cheese", "extra cheese"] },
      Sale { ..pizzas(evening(4), 5), without: ["cheese"] },
      Sale { at: evening(5), dish: "salad", servings: 10 },
    ]))
    created(api.count(evening(8), [("tomato", 12), ("sauce", 2), ("cheese", 9.5)]))
    kill()
    start([])

    found = owner().get("/report")
    expect found.text_at("gaps.0.ingredient") == "cheese"
      and found.json_at("gaps.0.gap_cost") == "12.00"
    expect found.json_at("gaps.0.amounts.expected") == "9.000"
    expect found.json_at("gaps.1.gap_cost") == "7.50"
      and found.json_at("gaps.1.waste_cost") == "2.50"
    expect found.json_at("gaps.1.amounts")
      == `{"opening":12.000,"delivered":20.000,"closing":16.000,"used":16.000,`
        + `"expected":12.000,"wasted":1.000,"gap":3.000,"rounding":0.000,"batch_excess":1.000}`
    expect found.int_at("unknown.size") == 0
  })
}

test "a tub that nobody counted makes its ingredients unknown, until someone does" {
  with_server(() => {
    add_items()
    created(api.count(evening(1), [("tomato", 10), ("sauce", 0), ("cheese", 2)]))
    id = id_of(api.count(evening(8), [("tomato", 4), ("cheese", 0)]))

    before = owner().get("/report")
    expect before.text_at("unknown.0.ingredient") == "tomato"
    expect before.json_at("unknown.0.missing") == `{"opening":[],"closing":["sauce"]}`
    expect before.json_at("unknown.0.amounts.closing") == "null"
    expect before.json_at("gaps.0.amounts.gap") == "2.000"
      and before.json_at("gaps.0.gap_cost") == "null"

    expect api.extend_count(id, [("sauce", 3)]).status() == 200
    after = owner().get("/report")
    expect after.int_at("unknown.size") == 0 and after.json_at("gaps.1.amounts.used") == "0.000"
  })
}

test "each sale is in one period, under the recipe of its time" {
  with_server(() => {
    add_menu()
    expect owner().get("/report").status() == 409
    ids = [1, 8, 15].map(day => id_of(api.count(evening(day), [("tomato", 0), ("sauce", 0)])))
    stored(api.upload("all", [
      Sale { at: evening(1), dish: "salad", servings: 5_000 },
      Sale { at: evening(8), dish: "salad", servings: 1 },
      Sale { at: evening(9) - 10h, dish: "salad", servings: 10 },
      Sale { at: evening(10) - 10h, dish: "salad", servings: 100 },
    ]))
    stored(api.change_recipe("salad", evening(10) - 10h, [("tomato", 1)]))

    expected = "gaps.0.amounts.expected"
    expect owner().get("/report?closing={ids[1]}").json_at(expected) == "0.300"
    expect owner().get("/report").json_at(expected) == "103.000"
    expect owner().get("/report?opening={ids[0]}").json_at(expected) == "103.300"
    expect owner().get("/report?opening={ids[2]}").status() == 400
    expect owner().get("/report?opening=99").status() == 404
  })
}

test "a batch that made nothing is all excess, and leaves the gap as it is" {
  with_server(() => {
    pizzeria.open_with_flour()
    created(api.add_item("mornay", "kg", Prep { makes: 1, lines: [("cheese", 0.2)] }))
    counts = owner().get("/records?kind=count")
    for count in paths_in(counts, "items") {
      expect api.extend_count(counts.int_at("{count}.id"), [("mornay", 0)]).status() == 200
    }

    created(api.make_batch(june(3), "mornay", 0, used: [("cheese", 1.5)]))
    expect figure("cheese", "amounts.batch_excess") == "1.500"
    expect figure("cheese", "amounts.gap") == "2.000"
  })
}

test "a query's unknown fields are ignored" {
  with_server(() => {
    pizzeria.open_with_flour()
    expect owner().get("/report?from=1").body == owner().get("/report").body
  })
}

test "the report on any two counts takes just the records and sales between them" (
  actions: [Action; 30],
) {
  set_time_limit(5m)
  with_server(() => {
    var model = Model()
    for day in [1, 3, 5] {
      model.act(:count(When { day, nudge: :exactly }, [9, 8, 7, 6], none))
    }

    for action in actions { model.act(action) }
    model.check_every_report()
  })
}
