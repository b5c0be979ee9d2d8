import keys
import sql
import tasks
import server/scenarios { Reply, kill, start }
import server/test_db
import ./amounts { Amount, Quantity }
import ./scenes/support/api { Covering, Lines, Prep, Sale }
import ./scenes/support/books
import ./scenes/support/harness { after_upgrade, owner, with_server }
import ./scenes/support/model { Action, Food, Model, Nudge, SourceAction, When }
import ./scenes/support/pizzeria { pizzas }
import ./scenes/support/replies {
  created, first_gap, id_of, missing_sales, refusal, stored, upload_names,
}
import ./scenes/support/times { evening, june }
import ./scenes/support/trattoria { add_items, add_menu, upload_body }
import ./scenes/support/weeks { usual_sales }

with scenarios
with Keys, keys.KeyChecks = harness.test_keys()

// ## Dishes

test "spans are checked against the recipes as they'd stand, and a refusal keeps them all" {
  with_server(() => {
    pizzeria.open()
    created(api.add_item("truffle", "g"))
    stored(api.set_stocked("truffle", until: june(14)))

    truffled: Lines = [("cheese", 0.12), ("truffle", 2)]
    stored(api.change_recipe("pizza", june(8), truffled))

    listed = owner().get("/dishes").body
    expect refusal(api.change_recipe("pizza", june(8), truffled, replace_later: true))
      == "not_stocked: truffle"
    expect owner().get("/dishes").body == listed
    expect pizzeria.recipes() == ["0.100", "0.120", "0.200"]
  })
}

// ## Sales

test "sales that are uploaded again, even at the same time, are kept once" {
  with_server(() => {
    add_menu()
    expect tasks.map_index(3, _ => owner().put("/sales/feb-3", upload_body).status())
      == [204, 204, 204]
    expect test_db.rows("select dish from sale").size == 2  // the pizza and its extra
    expect owner().get("/sales").int_at("items.size") == 1
    expect owner().delete("/dishes/pizza").status() == 409

    expect owner().delete("/sales/feb-3").status() == 204
    expect test_db.rows("select dish from sale").size == 0
  })
}

test "an upload with a bad sale is refused, and the earlier one stays" {
  with_server(() => {
    add_menu()
    expect owner().put("/sales/feb-3", upload_body).status() == 204
    for (right, wrong, why) in [
      ("pizza", "pie", "unknown_dish: pie"),
      ("pizza", `p\u0000`, "unknown_dish: p\u{0}"),
      ("extra cheese", "ham", "unknown_dish: ham"),
      ("sauce", "tomato", "not_in_recipe: tomato"),
      (`"sauce"`, `"sauce","sauce"`, "listed_twice: sauce"),
    ] {
      expect refusal(owner().put("/sales/feb-3", upload_body.replace(right, wrong))) == why
    }

    for year in ["0000", "1969", "9999"] {
      reply = owner().put("/sales/feb-3", upload_body.replace("2027", year))
      expect reply.status() == 400 and reply.contains("before 1970")
    }

    expect test_db.rows("select dish from sale").size == 2
  })
}

// ## Sources

test "a source is added, given a new span, listed by name and removed" {
  with_server(() => {
    expect owner().get("/sources").body == `{"sources":[]}`
    stored(api.set_source("till", june(1), june(30)))
    stored(api.set_source("app/web", june(7), june(12)))
    stored(api.set_source("till", june(2)))
    expect owner().get("/sources").json_at("sources")
      == `[{"name":"app/web","from":"2026-06-07T00:00:00.000Z","until":"2026-06-12T00:00:00.000Z"},`
        + `{"name":"till","from":"2026-06-02T00:00:00.000Z"}]`

    expect owner().delete("/sources/Till").status() == 404
    expect owner().delete("/sources/app%2Fweb").status() == 204
    expect owner().get("/sources").int_at("sources.size") == 1
  })
}

test "a source's span starts before it ends, and not before 1970" {
  with_server(() => {
    expect api.set_source("till", june(2), june(2)).status() == 400
    expect api.set_source("till", june(2), june(1)).status() == 400
    expect api.set_source("till", Moment.epoch() - 1us).status() == 400
    expect owner().put("/sources/till", `{"until":"2026-06-02T00:00:00Z"}`).status() == 400
    expect owner().get("/sources").int_at("sources.size") == 0

    stored(api.set_source("till", Moment.epoch(), Moment.epoch() + 1us))
    stored(api.set_source("till", june(1_000), june(2_000)))
  })
}

test "there are 20 sources at most, and each can still be changed" {
  with_server(() => {
    for number in 0..19 { stored(api.set_source("till {number}", june(2))) }
    statuses = simulate(only: [], () => tasks.map_index(2, at => {
      api.set_source("app {at}", june(2)).status()
    }))

    expect statuses.sorted() == [204, 409]
    expect api.set_source("one more", june(2)).text_at("code") == "full"
    stored(api.set_source("till 0", june(3)))
    expect owner().get("/sources").int_at("sources.size") == 20
  })
}

// ## Uploads that cover a stretch of a source

test "an empty upload needs a source, and is listed by the end of its stretch" {
  with_server(() => {
    pizzeria.open_with_a_day_missing()
    stored(api.upload("c", [], Covering("till", june(5), june(6))))
    empty = api.upload("d", [])
    expect empty.status() == 422 and empty.text_at("code") == "no_sales"
    expect upload_names() == ["b", "c", "a"]

    stored(api.upload("old", [pizzas(june(1), 1)]))
    first = owner().get("/sales?limit=2")
    expect first.json_at("items")
      == `[{"name":"b","sales":1,"first_at":"2026-06-08T00:00:00.000Z","last_at":"2026-06-08T00:00:00.000Z",`
        + `"source":"till","from":"2026-06-06T00:00:00.000Z","to":"2026-06-09T00:00:00.000Z"},`
        + `{"name":"c","sales":0,"source":"till","from":"2026-06-05T00:00:00.000Z","to":"2026-06-06T00:00:00.000Z"}]`
    second = owner().get("/sales?limit=2&after={first.text_at("next")}")
    expect second.text_at("items.0.name") == "a"
    expect second.json_at("items.1")
      == `{"name":"old","sales":1,"first_at":"2026-06-01T00:00:00.000Z","last_at":"2026-06-01T00:00:00.000Z"}`
  })
}

test "an upload gives all three of its source and times, in order, from 1970 up to a day ahead" {
  with_server(() => {
    pizzeria.add_till()
    fields = [`"source":"till",`, `"from":"2026-06-02T00:00:00Z",`, `"to":"2026-06-03T00:00:00Z",`]
    sales = `"sales":[{"at":"2026-06-03T00:00:00Z","dish":"pizza","servings":1}]}`
    for one in fields {
      for given in [Text(one), fields.join("").replace(one, "")] {
        expect owner().put("/sales/a", "\{{given}{sales}").status() == 400
      }
    }

    expect api.upload("a", [], Covering("till", june(3), june(3))).status() == 400
    expect api.upload("a", [], Covering("till", june(4), june(3))).status() == 400
    expect api.upload("a", [], Covering("till", Moment.epoch() - 1us, june(3))).status() == 400
    expect api.upload("a", [], Covering("till", june(3), Clock.now() + 24h + 1m)).status() == 400
    expect upload_names() == []
    stored(api.upload("a", [], Covering("till", june(3), Clock.now() + 24h)))
    stored(owner().put("/sales/b", "\{{fields.join("")}{sales}"))
  })
}

test "a source's time is covered once, however the upload is named" {
  with_server(() => {
    pizzeria.open_with_a_day_missing()
    expect refusal(
      api.upload("a-again", [pizzas(june(4), 40)], Covering("till", june(2), june(5))),
      409,
    ) == "overlap: a"
    stored(api.upload("a", [pizzas(june(4), 40)], Covering("till", june(2), june(5))))
    expect refusal(api.upload("c", [], Covering("till", june(4), june(7))), 409) == "overlap: a"
    expect refusal(api.upload("c", [], Covering("till", june(5) - 1us, june(6))), 409)
      == "overlap: a"
    expect refusal(api.upload("c", [], Covering("till", june(5), june(6) + 1us)), 409)
      == "overlap: b"
    expect refusal(api.upload("a", [], Covering("till", june(2), june(7))), 409) == "overlap: b"
    expect upload_names() == ["b", "a"]

    stored(api.set_source("app", june(2)))
    stored(api.upload("c", [], Covering("app", june(2), june(9))))
  })
}

test "of two uploads for a source that are sent at once, both are kept unless they overlap" {
  (from, second_status, kept) = each((5, 409, 3), (9, 204, 4))
  with_server(() => {
    pizzeria.open_with_a_day_missing()
    days = [5, from]
    statuses = simulate(only: [], () => tasks.map_index(2, at => {
      api.upload("c{at}", [], Covering("till", june(days[at]), june(days[at] + 1))).status()
    }))

    expect statuses.sorted() == [204, second_status] and upload_names().size == kept
  })
}

test "an upload has to fit its stretch and its source, which stays while it's named" {
  with_server(() => {
    pizzeria.open_with_a_day_missing()
    (before, listed) = (owner().get("/report").body, owner().get("/sales").body)
    for at in [june(5), june(6) + 1us] {
      expect refusal(api.upload("c", [pizzas(at, 1)], Covering("till", june(5), june(6))))
        == "outside_upload: c"
    }

    expect refusal(api.upload("c", [], Covering("till", june(1), june(2))))
      == "outside_source: till"
    expect refusal(api.upload("a", [], Covering("till", june(2) - 1us, june(5))))
      == "outside_source: till"
    expect refusal(api.upload("c", [], Covering("tll", june(5), june(6)))) == "unknown_source: tll"
    expect refusal(api.upload("c", [], Covering("Till", june(5), june(6))))
      == "unknown_source: Till"
    expect owner().delete("/sources/till").status() == 409
    expect owner().get("/report").body == before and owner().get("/sales").body == listed

    for name in ["a", "b"] { expect owner().delete("/sales/{name}").status() == 204 }
    expect owner().delete("/sources/till").status() == 204
  })
}

test "a sale needs a source just while one is due" {
  with_server(() => {
    pizzeria.open_with_a_day_missing()
    expect refusal(api.upload("new", [pizzas(june(3), 1)])) == "source_needed: till"
    expect refusal(api.upload("a", [pizzas(june(1), 1), pizzas(june(2) + 1us, 1)]))
      == "source_needed: till"
    stored(api.upload("old", [pizzas(june(2), 1)]))

    stored(api.set_source("till", june(2), june(9)))
    expect refusal(api.upload("new", [pizzas(june(9), 1)])) == "source_needed: till"
    stored(api.upload("either-side", [pizzas(june(1), 1), pizzas(june(9) + 1us, 1)]))
  })
}

test "a span that would put a saved upload at fault is refused, and names it" {
  with_server(() => {
    pizzeria.open_with_a_day_missing()
    stored(api.upload("old", [pizzas(june(2), 1)]))
    listed = owner().get("/sources").body

    expect refusal(api.set_source("till", june(2), june(8))) == "outside_source: b"
    expect refusal(api.set_source("till", june(2), june(9) - 1us)) == "outside_source: b"
    expect refusal(api.set_source("till", june(2) + 1us, june(8))) == "outside_source: a"
    expect refusal(api.set_source("till", june(1))) == "source_needed: old"
    expect refusal(api.set_source("app", june(1), june(2))) == "source_needed: old"
    expect owner().get("/sources").body == listed

    stored(api.set_source("till", june(2), june(9)))
    stored(api.upload("old", [pizzas(june(1), 1), pizzas(june(10), 1)]))
    stored(api.set_source("app", june(1), june(10) - 1us))
  })
}

type Clash = span_and_plain_upload | span_and_stretch | removal_and_stretch

test "of a change to a source and an upload that are at odds and sent at once, just one is kept" {
  clash = each(Clash.all)
  with_server(() => {
    pizzeria.add_till()
    statuses = simulate(only: [], () => tasks.map_index(2, at => {
      reply = match (clash, at) {
        (:span_and_plain_upload, 0) => api.set_source("app", june(1))
        (:span_and_plain_upload, _) => api.upload("a", [pizzas(june(2), 1)])
        (:span_and_stretch, 0) => api.set_source("till", june(2), june(3))
        (:removal_and_stretch, 0) => owner().delete("/sources/till")
        else => api.upload("a", [], Covering("till", june(2), june(5)))
      }

      reply.status()
    }))

    refused = if clash is :removal_and_stretch { 409 } else { 422 }
    expect statuses == if upload_names().is_empty() { [204, 422] } else { [refused, 204] }
  })
}

// ## The report

test "a week's records become a ranked report, which outlasts a restart" {
  with_server(() => {
    add_menu()
    created(api.deliver(june(20), [("cheese", 5, 40)]))
    created(api.deliver(june(10), [("cheese", 5, 10)]))
    created(api.count(evening(1), [("tomato", 10), ("sauce", 1), ("cheese", 20)]))
    created(api.deliver(evening(2) - 14h, [("tomato", 20, 50)]))
    created(api.make_batch(evening(2) - 13h, "sauce", 6, used: [("tomato", 13)]))
    created(api.waste(evening(4) - 13h, [("sauce", 0.5)], "burnt"))
    stored(api.upload("week-5", [
      pizzas(evening(3), 30),
      Sale { ..pizzas(evening(3), 10), extras: ["extra cheese", "extra cheese"] },
      Sale { ..pizzas(evening(4), 5), without: ["cheese"] },
      Sale { at: evening(5), dish: "salad", servings: 10 },
    ]))
    created(api.count(evening(8), [("tomato", 12), ("sauce", 2), ("cheese", 9.5)]))
    kill()
    start([])

    found = owner().get("/report")
    expect found.text_at("gaps.0.ingredient") == "cheese"
      and found.json_at("gaps.0.gap_cost") == "12.00"
    expect found.json_at("gaps.0.amounts.expected") == "9.000"
    expect found.json_at("gaps.1.gap_cost") == "7.50"
      and found.json_at("gaps.1.waste_cost") == "2.50"
    expect found.json_at("gaps.1.amounts")
      == `{"opening":12.000,"delivered":20.000,"closing":16.000,"used":16.000,`
        + `"expected":12.000,"wasted":1.000,"gap":3.000,"rounding":0.000,"batch_excess":1.000}`
    expect found.int_at("unknown.size") == 0
  })
}

test "a tub that nobody counted makes its ingredients unknown, until someone does" {
  with_server(() => {
    add_items()
    created(api.count(evening(1), [("tomato", 10), ("sauce", 0), ("cheese", 2)]))
    id = id_of(api.count(evening(8), [("tomato", 4), ("cheese", 0)]))

    before = owner().get("/report")
    expect before.text_at("unknown.0.ingredient") == "tomato"
    expect before.json_at("unknown.0.missing") == `{"opening":[],"closing":["sauce"]}`
    expect before.json_at("unknown.0.amounts.closing") == "null"
    expect before.json_at("gaps.0.amounts.gap") == "2.000"
      and before.json_at("gaps.0.gap_cost") == "null"

    expect api.extend_count(id, [("sauce", 3)]).status() == 200
    after = owner().get("/report")
    expect after.int_at("unknown.size") == 0 and after.json_at("gaps.1.amounts.used") == "0.000"
  })
}

test "each sale is in one period, under the recipe of its time" {
  with_server(() => {
    add_menu()
    expect owner().get("/report").status() == 409
    ids = [1, 8, 15].map(day => id_of(api.count(evening(day), [("tomato", 0), ("sauce", 0)])))
    stored(api.upload("all", [
      Sale { at: evening(1), dish: "salad", servings: 5_000 },
      Sale { at: evening(8), dish: "salad", servings: 1 },
      Sale { at: evening(9) - 10h, dish: "salad", servings: 10 },
      Sale { at: evening(10) - 10h, dish: "salad", servings: 100 },
    ]))
    stored(api.change_recipe("salad", evening(10) - 10h, [("tomato", 1)]))

    expected = "gaps.0.amounts.expected"
    expect owner().get("/report?closing={ids[1]}").json_at(expected) == "0.300"
    expect owner().get("/report").json_at(expected) == "103.000"
    expect owner().get("/report?opening={ids[0]}").json_at(expected) == "103.300"
    expect owner().get("/report?opening={ids[2]}").status() == 400
    expect owner().get("/report?opening=99").status() == 404
  })
}

test "the report points to the extra that's overfilled, and to the dish behind a sauce" {
  with_server(() => {
    add_menu()
    var cheese: Amount = 100, sauce: Amount = 100, tomato: Amount = 100
    created(api.count(evening(1), [("tomato", tomato), ("sauce", sauce), ("cheese", cheese)]))
    for (day, pizza, extra, salad) in [
      (2, 40, 5, 30),
      (3, 80, 5, 10),
      (4, 40, 25, 10),
      (5, 80, 25, 30),
    ] {
      // They're sold at the very time of the count.
      stored(api.upload("feb-{day}", [
        pizzas(evening(day), pizza),
        Sale { at: evening(day), dish: "extra cheese", servings: extra },
        Sale { at: evening(day), dish: "salad", servings: salad },
      ]))

      // An extra gets 80 g of cheese and not 50, and a pizza 120 ml of sauce and not 100.
      cheese -= Amount.units(200 * pizza + 80 * extra)
      sauce -= Amount.units(120 * pizza)
      tomato -= Amount.units(300 * salad)
      created(api.count(evening(day), [("tomato", tomato), ("sauce", sauce), ("cheese", cheese)]))
      if day == 3 {
        expect owner().get("/report").json_at("gaps.0.trend") == `{"periods":2,"dishes":null}`
      }
    }

    found = owner().get("/report")
    expect found.json_at("gaps.0.trend.dishes")
      == `[{"dish":"extra cheese","in_recipe":true,"correlation":1.000,"gap_per_serving":0.030}]`
    expect found.json_at("gaps.1.trend.dishes")
      == `[{"dish":"pizza","in_recipe":true,"correlation":1.000,"gap_per_serving":0.040}]`
  })
}

test "a sauce needs no count while a manager says that it wasn't stocked" {
  with_server(() => {
    add_items()
    created(api.count(evening(1), [("tomato", 10), ("cheese", 2)]))
    created(api.make_batch(evening(3) - 14h, "sauce", 3))
    created(api.count(evening(8), [("tomato", 4), ("sauce", 3), ("cheese", 2)]))
    expect owner().get("/report").int_at("unknown.size") == 1

    // The batch and the count each show that there was some.
    expect refusal(api.set_stocked("sauce", from: evening(3) + 2h)) == "was_stocked: sauce"
    expect refusal(api.set_stocked("sauce", until: evening(3) + 2h)) == "was_stocked: sauce"

    stored(api.set_stocked("sauce", from: evening(3) - 14h, until: evening(9) + 2h))
    expect owner().get("/report").json_at("gaps.1.amounts.gap") == "0.000"

    expect refusal(api.count(evening(15), [("sauce", 1)])) == "not_stocked: sauce"
    for (day, missing) in [(15, `["cheese"]`), (9, `["cheese","sauce"]`)] {
      counted = api.count(evening(day), [("tomato", 1)])
      expect counted.status() == 201 and counted.json_at("missing") == missing
    }
  })
}

fn sell_one(day: Int, dish: Str, extras: List<Text> = [], without: List<Text> = []) -> Reply {
  api.upload("feb-{day}", [Sale { at: evening(day), dish, servings: 1, extras, without }])
}

test "a sauce that was being sold can't be said to have come later, and so stays unknown" {
  with_server(() => {
    add_menu()
    for day in [1, 8] {
      created(api.count(evening(day), [("tomato", 10), ("cheese", 2)]))
    }

    stored(sell_one(3, "pizza"))

    expect refusal(api.set_stocked("sauce", from: evening(20))) == "was_stocked: sauce"
    expect refusal(api.set_stocked("sauce", until: evening(2))) == "was_stocked: sauce"
    expect owner().get("/report").text_at("unknown.0.ingredient") == "tomato"
    stored(api.set_stocked("sauce", from: evening(3), until: evening(3)))
  })
}

test "a sale can't have an item that wasn't stocked, by an extra or a new recipe either" {
  with_server(() => {
    add_menu()
    stored(api.set_stocked("cheese", from: evening(10), until: evening(20)))
    expect refusal(sell_one(9, "pizza")) == "not_stocked: cheese"
    expect refusal(sell_one(21, "salad", extras: ["extra cheese"])) == "not_stocked: cheese"
    expect owner().get("/sales").int_at("items.size") == 0
    stored(sell_one(9, "pizza", without: ["cheese"]))

    stored(sell_one(5, "salad"))
    expect refusal(api.change_recipe("salad", evening(5), [("cheese", 1)])) == "not_stocked: cheese"
    stored(api.change_recipe("salad", evening(6), [("cheese", 1)]))
  })
}

test "a batch that follows its recipe has the recipe's items" {
  with_server(() => {
    add_items()
    stored(api.set_stocked("tomato", until: evening(4)))
    expect refusal(api.make_batch(evening(5), "sauce", 3)) == "not_stocked: tomato"
    created(api.make_batch(evening(4), "sauce", 3))
    expect refusal(api.set_stocked("tomato", until: evening(3))) == "was_stocked: tomato"

    stored(api.set_stocked("cheese", until: evening(3)))
    cheesy = Prep { makes: 1, lines: [("cheese", 1)] }
    expect refusal(api.correct_recipe("sauce", cheesy)) == "not_stocked: cheese"
  })
}

test "a sauce can outlast what it's made from, but can't come before it" {
  with_server(() => {
    add_menu()
    stored(sell_one(5, "pizza"))
    expect refusal(api.set_stocked("tomato", from: evening(6))) == "was_stocked: tomato"
    stored(api.set_stocked("tomato", from: evening(3), until: evening(4)))
    expect refusal(sell_one(2, "pizza")) == "not_stocked: tomato"
    stored(sell_one(9, "pizza"))
  })
}

test "of a span and a sale that are at odds and sent at once, just one is kept" {
  with_server(() => {
    add_menu()
    statuses = simulate(only: [], () => tasks.map_index(2, at => {
      if at == 0 {
        api.set_stocked("sauce", from: evening(20)).status()
      } else {
        sell_one(3, "pizza").status()
      }
    }))

    expect statuses.sorted() == [204, 422]
  })
}

test "an upgrade drops a saved span that a sale contradicts, so the sauce is unknown again" {
  saved: Sql = """
    insert into item (name, unit) values ('tomato', 'kg');
    insert into item (name, unit, makes, stocked_from) values ('sauce', 'l', 3, '2027-02-20Z');
    insert into prep_line values ('sauce', 'tomato', 6);
    insert into dish values ('pasta');
    insert into dish_line values ('pasta', 'epoch', 'sauce', 1);
    insert into upload values ('feb-3', 1, '2027-02-03Z', '2027-02-03Z');
    insert into sale values ('feb-3', '2027-02-03Z', 'pasta', 1, '[]')
    """
  after_upgrade(:before_drop_false_spans, saved, () => {
    for day in [1, 8] { created(api.count(evening(day), [("tomato", 10)])) }
    expect owner().get("/report").int_at("unknown.size") == 1
  })
}

// ## The dish behind a gap

const late_lemonade: List<Int> = [0, 0, 0, 0, 50, 50, 50, 50]

test "a dish that gains an ingredient is named for its gap" {
  with_server(() => {
    weeks.open("cheese")
    stored(api.change_recipe("pizza", weeks.time_of_count(4), [("flour", 0.25), ("cheese", 0.1)]))
    weeks.sell_weekly("pizza", usual_sales)
    weeks.sell_weekly("lemonade", late_lemonade)
    weeks.count_weekly("cheese", [1_000, 1_000, 1_000, 1_000, 1_000, 990.4, 976, 965.2, 952])
    expect weeks.trend("cheese")
      == "gap 2.200, periods 8, dishes [(pizza, true, 1.000, 0.020), (lemonade, false, 0.976, 0.040)]"
  })
}

const plain_sales: List<Int> = [60, 30, 40, 70, 50, 20, 70, 60]

fn sell_burgers(plain: [Int]) {
  weeks.open("cheese")
  created(api.add_dish("burger", [("flour", 0.1), ("cheese", 0.02)]))
  weeks.sell_weekly("burger", usual_sales)
  weeks.sell_weekly("burger", plain, without: ["cheese"])
}

test "a dish that's often ordered without an ingredient is named for the servings that have it" {
  (plain, named) = each(
    (plain_sales, "(burger, true, 1.000, 0.010)"),
    (usual_sales, "(burger, true, 1.000, 0.010), (burger, false, 1.000, 0.010)"),
  )
  with_server(() => {
    sell_burgers(plain)
    weeks.count_weekly("cheese", [1_000, 997.6, 994, 991.3, 988, 985.6, 982, 979.3, 976])
    expect weeks.trend("cheese") == "gap 1.100, periods 8, dishes [{named}]"
  })
}

test "servings that get what was to be left out are named, as not meant to have it" {
  with_server(() => {
    sell_burgers(plain_sales)
    weeks.count_weekly("cheese", [1_000, 997.2, 994.2, 991.6, 988, 985.4, 982.6, 979.4, 976])
    expect weeks.trend("cheese") == "gap 1.200, periods 8, dishes [(burger, false, 1.000, 0.020)]"
  })
}

test "a serving without an ingredient is still meant to have some, if its sauce does" {
  with_server(() => {
    sell_burgers(plain_sales)
    created(api.add_item("mornay", "kg", Prep { makes: 1, lines: [("cheese", 0.2)] }))
    stored(api.change_recipe("burger", weeks.time_of_count(0), [
      ("flour", 0.1),
      ("cheese", 0.02),
      ("mornay", 0.05),
    ]))
    weeks.count_weekly(
      "cheese",
      [1_000, 995.6, 990.2, 985.8, 980, 975.8, 970.6, 965.6, 960],
      empty: ["mornay"],
    )
    expect weeks.trend("cheese") == "gap 1.700, periods 8, dishes [(burger, true, 1.000, 0.010)]"
  })
}

// Burrata is first delivered, counted and put on pizzas at the time of this count.
fn bring_in_burrata(first: Int, counted: [Quantity]) {
  weeks.open("burrata")
  created(api.deliver(weeks.time_of_count(first), [("burrata", 100, 1_000)]))
  stored(api.change_recipe("pizza", weeks.time_of_count(first), [
    ("flour", 0.25),
    ("burrata", 0.1),
  ]))
  weeks.sell_weekly("pizza", usual_sales)
  weeks.sell_weekly("lemonade", late_lemonade)
  weeks.count_weekly("burrata", counted, first)
}

test "a new ingredient's stocked span doesn't change its trend" {
  days_early = each(0, 3)
  with_server(() => {
    bring_in_burrata(4, [100, 90.4, 76, 65.2, 52])
    named = "gap 2.200, periods 4, dishes [(pizza, true, 1.000, 0.020)]"
    expect weeks.trend("burrata") == named
    stored(api.set_stocked("burrata", from: weeks.time_of_count(4) - 24h * days_early))
    expect weeks.trend("burrata") == named
  })
}

test "a stocked span of one week is too short for a trend" {
  with_server(() => {
    bring_in_burrata(7, [100, 86.8])
    stored(api.set_stocked("burrata", from: weeks.time_of_count(7)))
    expect weeks.trend("burrata") == "gap 2.200, periods 1, dishes null"
  })
}

test "a trend ends where its ingredient's stocked span does" {
  with_server(() => {
    weeks.open("burrata")
    stored(api.change_recipe("pizza", weeks.time_of_count(0), [("flour", 0.25), ("burrata", 0.1)]))
    stored(api.change_recipe("pizza", weeks.time_of_count(4), [("flour", 0.25)]))
    weeks.sell_weekly("pizza", usual_sales)
    weeks.sell_weekly("lemonade", [50, 50, 50, 50])
    weeks.count_weekly("burrata", [48, 38.4, 24, 13.2, 0])
    stored(api.set_stocked("burrata", until: weeks.time_of_count(4)))
    expect weeks.trend("burrata") == "gap 0.000, periods 4, dishes [(pizza, true, 1.000, 0.020)]"
  })
}

// ## Missing sales

test "a day that nobody uploaded is missing, until someone does" {
  with_server(() => {
    pizzeria.open_with_a_day_missing()
    found = owner().get("/report")
    expect found.json_at("missing_sales")
      == `[{"source":"till","from":"2026-06-05T00:00:00.000Z","to":"2026-06-06T00:00:00.000Z"}]`
    expect found.json_at("gaps") == "[]"
    expect found.json_at("unknown")
      == `[{"ingredient":"cheese","unit":"kg","gap_cost":null,"waste_cost":0.00,`
        + `"used_cost":200.00,"unit_cost":10.000000,`
        + `"amounts":{"opening":50.000,"delivered":0.000,"closing":30.000,"used":20.000,`
        + `"expected":null,"wasted":0.000,"gap":null,"rounding":null,"batch_excess":0.000},`
        + `"missing":{"opening":[],"closing":[]},"trend":{"periods":0,"dishes":null}}]`

    stored(api.upload("c", [pizzas(june(6), 10)], Covering("till", june(5), june(6))))
    expect missing_sales() == []
    expect first_gap() == "expected 20.000, gap 0.000, cost 0.00"

    for name in ["c", "b"] { expect owner().delete("/sales/{name}").status() == 204 }
    expect missing_sales() == ["till 05-09"]
  })
}

test "sales that are missing just outside a report's period leave its gaps known" {
  with_server(() => {
    pizzeria.open_with_a_day_missing()
    (fifth, sixth) =
      (id_of(api.count(june(5), [("cheese", 41)])), id_of(api.count(june(6), [("cheese", 40)])))
    expect first_gap("closing={fifth}") == "expected 8.000, gap 1.000, cost 10.00"
    expect first_gap() == "expected 10.000, gap 0.000, cost 0.00"
    expect missing_sales() == []
    for query in ["closing={sixth}", "opening={fifth}"] {
      expect owner().get("/report?{query}").json_at("gaps") == "[]"
    }
  })
}

test "a day when the restaurant was closed has no sales, and none missing" {
  with_server(() => {
    pizzeria.open_with_a_day_missing()
    stored(api.upload("c", [], Covering("till", june(5), june(6))))
    expect missing_sales() == []
    expect first_gap() == "expected 18.000, gap 2.000, cost 20.00"
  })
}

test "each source's sales are missing by themselves, and add up once they're there" {
  with_server(() => {
    pizzeria.open_with_a_day_missing()
    stored(api.set_source("app", june(7), june(12)))
    expect missing_sales() == ["till 05-06", "app 07-09"]

    stored(api.upload("c", [pizzas(june(6), 10)], Covering("till", june(5), june(6))))
    stored(
      api.upload("d", [pizzas(june(8), 5), pizzas(june(11), 7)], Covering("app", june(7), june(12)))
    )
    expect missing_sales() == []
    expect first_gap() == "expected 21.000, gap -1.000, cost -10.00"
  })
}

test "what an upload covered is missing again, once it's replaced by one that doesn't" {
  with_server(() => {
    pizzeria.open_with_a_day_missing()
    stored(api.set_source("app", june(2), june(4)))
    stored(api.upload("b", [], Covering("app", june(3), june(4))))
    expect missing_sales() == ["app 02-03", "till 05-09"]

    stored(api.upload("a", [pizzas(june(1), 1)]))
    expect missing_sales() == ["app 02-03", "till 02-09"]
  })
}

// Four weeks from June 2, of which the third isn't uploaded. Each pizza gets 0.1 kg too much.
fn trade_for_four_weeks() {
  pizzeria.add_till()
  for (day, cheese) in [(2, 50), (9, 47), (23, 29), (30, 20)] {
    created(api.count(june(day), [("cheese", Quantity(cheese))]))
  }

  for (day, sold) in [(2, 10), (9, 20), (23, 30)] {
    stored(
      api.upload(
        "june-{day}",
        [pizzas(june(day + 1), sold)],
        Covering("till", june(day), june(day + 7)),
      )
    )
  }
}

test "a trend leaves out a week whose sales are missing, until they're uploaded" {
  with_server(() => {
    trade_for_four_weeks()
    created(api.count(june(16), [("cheese", 41)]))
    expect missing_sales() == []
    expect first_gap() == "expected 6.000, gap 3.000, cost 30.00"

    dishes =
      `"dishes":[{"dish":"pizza","in_recipe":true,"correlation":1.000,"gap_per_serving":0.100}]}`
    expect owner().get("/report").json_at("gaps.0.trend") == `{"periods":3,` + dishes
    stored(api.upload("june-16", [pizzas(june(17), 40)], Covering("till", june(16), june(23))))
    expect owner().get("/report").json_at("gaps.0.trend") == `{"periods":4,` + dishes
  })
}

test "a trend leaves out the week that a partial count joins to one whose sales are missing" {
  with_server(() => {
    trade_for_four_weeks()
    created(api.add_item("basil"))
    created(api.count(june(16), [("basil", 1)]))
    found = owner().get("/report")
    expect found.text_at("gaps.0.ingredient") == "cheese"
    expect found.json_at("gaps.0.trend") == `{"periods":2,"dishes":null}`
  })
}

test "an earlier build's uploads may overlap or skip a day, and are reported as they were" {
  saved: Sql = """
    insert into item (name, unit) values ('cheese', 'kg');
    insert into dish values ('pizza');
    insert into dish_line values ('pizza', 'epoch', 'cheese', 0.2);
    insert into upload values ('a', 2, '2026-06-03Z', '2026-06-05Z'), ('b', 2, '2026-06-04Z', '2026-06-08Z');
    insert into sale select name, unnest(array[first_at, last_at]), 'pizza', 20, '[]' from upload
    """
  after_upgrade(:before_create_source, saved, () => {
    created(api.count(june(2), [("cheese", 50)]))
    created(api.count(june(9), [("cheese", 30)]))
    expect owner().get("/sources").body == `{"sources":[]}`
    expect owner().get("/report").body
      == `{"from":"2026-06-02T00:00:00.000Z","to":"2026-06-09T00:00:00.000Z","gaps":[`
        + `{"ingredient":"cheese","unit":"kg","gap_cost":null,"waste_cost":null,`
        + `"used_cost":null,"unit_cost":null,`
        + `"amounts":{"opening":50.000,"delivered":0.000,"closing":30.000,"used":20.000,`
        + `"expected":16.000,"wasted":0.000,"gap":4.000,"rounding":0.000,"batch_excess":0.000},`
        + `"missing":{"opening":[],"closing":[]},"trend":{"periods":1,"dishes":null}}],`
        + `"unknown":[],"missing_sales":[],"totals":{"used_cost":0.00,"waste_cost":0.00,`
        + `"gap_cost":0.00,"loss_cost":0.00,"unpriced":["cheese"]}}`

    stored(api.upload("a", [pizzas(june(3), 30), pizzas(june(5), 30)]))
    expect owner().delete("/sales/b").status() == 204
    expect first_gap() == "expected 12.000, gap 8.000, cost null"
  })
}

// ## What the period's food cost

test "each ingredient's use is priced, and the report adds up the costs" {
  with_server(() => {
    books.open_for_a_week()
    expect books.costs("cheese") == "used 200.00, waste 5.00, gap 15.00"
    expect books.costs("flour") == "used 30.00, waste 0.00, gap -3.75"
    expect owner().get("/report").json_at("totals")
      == `{"used_cost":230.00,"waste_cost":5.00,"gap_cost":11.25,"loss_cost":15.00,"unpriced":[]}`
  })
}

test "an ingredient that was never paid for has no cost" {
  with_server(() => {
    books.open()
    for name in ["basil", "Salt"] { created(api.add_item(name)) }
    created(api.deliver(june(1), [("Salt", 2, 0)]))
    created(api.count(june(2), [("cheese", 50), ("flour", 40), ("basil", 3), ("Salt", 5)]))
    created(api.count(june(9), [("cheese", 30), ("flour", 20), ("basil", 1), ("Salt", 5)]))
    for name in ["basil", "Salt"] {
      expect books.costs(name) == "used null, waste null, gap null"
    }

    expect books.totals()
      == "used 230.00, waste 5.00, gap 11.25, loss 15.00, without Salt, without basil"
  })
}

test "what went into a sauce is paid for once" {
  with_server(() => {
    books.open()
    created(api.add_item("tomato"))
    created(api.deliver(june(1), [("tomato", 30, 60)]))
    created(api.add_item("sauce", "l", Prep { makes: 3, lines: [("tomato", 6)] }))
    created(api.add_dish("pasta", [("sauce", 0.2)]))
    books.sell_in_first_week([("pizza", 90), ("pasta", 20)])
    created(api.count(june(2), [("cheese", 50), ("flour", 40), ("tomato", 10), ("sauce", 3)]))
    created(api.count(june(9), [("cheese", 30), ("flour", 20), ("tomato", 4), ("sauce", 1.5)]))
    expect books.costs("tomato") == "used 18.00, waste 0.00, gap 2.00"
    expect books.totals() == "used 248.00, waste 5.00, gap 13.25, loss 17.00"
  })
}

test "each cost is rounded to the cent by itself" {
  with_server(() => {
    names: List<Str> = ["oats", "rice", "rye"]
    for name in names {
      created(api.add_item(name))
      created(api.deliver(june(1), [(name, 3, 1)]))
    }

    created(api.count(june(2), [("oats", 3), ("rice", 3), ("rye", 3)]))
    created(api.count(june(9), [("oats", 2), ("rice", 2), ("rye", 2)]))
    for name in names {
      expect books.costs(name) == "used 0.33, waste 0.00, gap 0.33"
    }

    expect books.totals() == "used 0.99, waste 0.00, gap 0.99, loss 0.99"
  })
}

test "half a cent of use goes to the even cent, as a gap's does" {
  with_server(() => {
    for name in ["oats", "rice"] {
      created(api.add_item(name))
      created(api.deliver(june(1), [(name, 2, 0.01)]))
    }

    created(api.count(june(2), [("oats", 5), ("rice", 7)]))
    created(api.count(june(9), [("oats", 0), ("rice", 0)]))
    expect books.costs("oats") == "used 0.02, waste 0.00, gap 0.02"
    expect books.costs("rice") == "used 0.04, waste 0.00, gap 0.04"
  })
}

test "stock that grew with no delivery has a negative cost" {
  with_server(() => {
    books.open_for_a_week(cheese_left: 32, flour_left: 44)
    expect books.costs("flour") == "used -6.00, waste 0.00, gap -39.75"
    expect books.totals() == "used 174.00, waste 5.00, gap -44.75, loss 0.00"
  })
}

test "each report prices its own period, so two weeks needn't add up to the fortnight" {
  with_server(() => {
    books.open()
    first = id_of(api.count(june(2), [("cheese", 50), ("flour", 40)]))
    second = id_of(api.count(june(9), [("cheese", 30), ("flour", 20)]))
    created(api.deliver(june(10), [("cheese", 10, 140)]))
    stored(api.upload("second-week", [pizzas(june(12), 40)], Covering("till", june(9), june(16))))
    created(api.count(june(16), [("cheese", 30), ("flour", 10)]))

    expect books.totals() == "used 155.00, waste 0.00, gap 28.00, loss 28.00"
    expect books.totals("opening={first}") == "used 465.00, waste 7.00, gap 45.25, loss 49.00"
    expect books.totals("closing={second}") == "used 230.00, waste 5.00, gap 11.25, loss 15.00"
  })
}

test "use that a count leaves unknown has no cost, and no total until it's counted" {
  with_server(() => {
    books.open()
    created(api.count(june(2), [("cheese", 50), ("flour", 40)]))
    id = id_of(api.count(june(9), [("flour", 20)]))
    expect books.costs("cheese") == "used null, waste 5.00, gap null"
    expect books.totals() == "used null, waste 5.00, gap null, loss null"

    expect api.extend_count(id, [("cheese", 30)]).status() == 200
    expect books.totals() == "used 230.00, waste 5.00, gap 11.25, loss 15.00"
  })
}

test "while sales are missing, what the food cost is known, and what was lost isn't" {
  with_server(() => {
    books.open_for_a_week()
    expect owner().delete("/sales/first-week").status() == 204
    expect books.totals() == "used 230.00, waste 5.00, gap null, loss null"
  })
}

test "an ingredient with no price adds nothing, even if nobody counted it" {
  with_server(() => {
    books.open_for_a_week()
    created(api.add_item("basil"))
    expect books.totals() == "used 230.00, waste 5.00, gap 11.25, loss 15.00, without basil"
  })
}

test "a cost or a sum that's too large to show is refused" {
  with_server(() => {
    for name in ["saffron", "truffle"] {
      created(api.add_item(name))
      created(api.deliver(june(1), [(name, 0.001, 1_000_000_000)]))
    }

    first = id_of(api.count(june(2), [("saffron", 100_000), ("truffle", 50_000)]))
    second = id_of(api.count(june(9), [("saffron", 50_000), ("truffle", 50_000)]))
    third = id_of(api.count(june(16), [("saffron", 0), ("truffle", 0)]))
    half = "50000000000000000.00"
    expect books.totals("closing={second}") == "used {half}, waste 0.00, gap {half}, loss {half}"

    // In the second week each cost fits, and over the fortnight the saffron's doesn't.
    for opening in [second, first] {
      reply = owner().get("/report?opening={opening}&closing={third}")
      expect reply.status() == 422 and reply.text_at("code") == "too_large"
    }
  })
}

// ## The SQL against a plain model

test "the report on any two counts takes just the records and sales between them" (
  actions: [Action; 30],
) {
  set_time_limit(5m)
  with_server(() => {
    var model = Model()
    for day in [1, 3, 5] {
      model.act(:count(When { day, nudge: :exactly }, [9, 8, 7, 6], none))
    }

    for action in actions { model.act(action) }
    model.check_every_report()
  })
}

test "a change is refused just if it would contradict a stocked span" (
  steps: [(Action, Food, When, Bool); 12],
) {
  set_time_limit(5m)
  with_server(() => {
    var model = Model()
    for (action, food, when, is_start) in steps {
      model.act(action)
      model.act(if is_start { :stock(food, when, none) } else { :stock(food, none, when) })
    }

    model.check_every_report()
  })
}

test "sources and uploads are refused just if they disagree, and the report has what's left" (
  steps: [([SourceAction; 3], Action); 10],
) {
  set_time_limit(5m)
  with_server(() => {
    var model = Model()
    for day in 1..=5 {
      model.act(:count(When { day, nudge: :exactly }, [9, 8, 7, 6], none))
    }

    model.act_on_source(:set_source(:till, When { day: 2, nudge: :exactly }, none))

    for (on_sources, action) in steps {
      for one in on_sources { model.act_on_source(one) }
      model.act(action)
    }

    model.check_every_report()
  })
}

test "an upgrade drops just the ends of saved spans that are contradicted" (
  actions: [Action; 6],
  spans: [(When, When); 4],
) {
  set_time_limit(5m)
  with_server(() => {
    var model = Model()
    for action in actions { model.act(action) }
    model.upgrade_with(spans)
  })
}

type Weeks = Int where 1 <= it <= 30

test "a trend goes back 26 weeks, to the microsecond, or to the opening count" (
  nudges: [Nudge; 33],
  span: Weeks,
) {
  set_time_limit(5m)
  with_server(() => {
    var model = Model()
    model.trade(
      List.filled_by(
        33,
        week => When { day: 1, nudge: nudges[week] }.time() - 24h * 7 * (32 - week),
      )
    )
    for last in 30..33 {
      for weeks in [1, 26, 27, span] { model.check_report(last - weeks, last) }
    }
  })
}

test "a trend is split at the latest 200 counts, and a longer report still takes everything" {
  set_time_limit(5m)
  with_server(() => {
    var model = Model()
    model.trade(List.filled_by(204, at => evening(1) - 12h * (203 - at)))
    for last in [198, 199, 200, 203] {
      for first in [0, 1, 3, 4, 5, last - 1] { model.check_report(first, last) }
    }

    expect owner().get("/report").int_at("gaps.0.trend.periods") == 199
  })
}
