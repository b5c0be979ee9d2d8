import keys
import sql
import tasks
import server/scenarios { Reply, kill, start }
import ./amounts { Amount, Quantity }
import ./scenes/support/api { Covering, Lines, Prep, Sale }
import ./scenes/support/books
import ./scenes/support/harness { after_upgrade, owner, with_server }
import ./scenes/support/model { Action, Food, Model, Nudge, When }
import ./scenes/support/pizzeria { pizzas }
import ./scenes/support/replies { created, first_gap, id_of, missing_sales, refusal, stored }
import ./scenes/support/times { evening, june }
import ./scenes/support/trattoria { add_items, add_menu }
import ./scenes/support/weeks { usual_sales }

with scenarios
with Keys, keys.KeyChecks = harness.test_keys()

// ## Dishes

test "spans are checked against the recipes as they'd stand, and a refusal keeps them all" {
  with_server(() => {
    pizzeria.open()
    created(api.add_item("truffle", "g"))
    stored(api.set_stocked("truffle", until: june(14)))

    truffled: Lines = [("cheese", 0.12), ("truffle", 2)]
    stored(api.change_recipe("pizza", june(8), truffled))

    listed = owner().get("/dishes").body
    expect refusal(api.change_recipe("pizza", june(8), truffled, replace_later: true))
      == "not_stocked: truffle"
    expect owner().get("/dishes").body == listed
    expect pizzeria.recipes() == ["0.100", "0.120", "0.200"]
  })
}

// ## The report

test "a week's records become a ranked report, which outlasts a restart" {
  with_server(() => {
    add_menu()
    created(api.deliver(june(20), [("cheese", 5, 40)]))
    created(api.deliver(june(10), [("cheese", 5, 10)]))
    created(api.count(evening(1), [("tomato", 10), ("sauce", 1), ("cheese", 20)]))
    created(api.deliver(evening(2) - 14h, [("tomato", 20, 50)]))
    created(api.make_batch(evening(2) - 13h, "sauce", 6, used: [("tomato", 13)]))
    created(api.waste(evening(4) - 13h, [("sauce", 0.5)], "burnt"))
    stored(api.upload("week-5", [
      pizzas(evening(3), 30),
      Sale { ..pizzas(evening(3), 10), extras: ["extra cheese", "extra cheese"] },
      Sale { ..pizzas(evening(4), 5), without: ["cheese"] },
      Sale { at: evening(5), dish: "salad", servings: 10 },
    ]))
    created(api.count(evening(8), [("tomato", 12), ("sauce", 2), ("cheese", 9.5)]))
    kill()
    start([])

    found = owner().get("/report")
    expect found.text_at("gaps.0.ingredient") == "cheese"
      and found.json_at("gaps.0.gap_cost") == "12.00"
    expect found.json_at("gaps.0.amounts.expected") == "9.000"
    expect found.json_at("gaps.1.gap_cost") == "7.50"
      and found.json_at("gaps.1.waste_cost") == "2.50"
    expect found.json_at("gaps.1.amounts")
      == `{"opening":12.000,"delivered":20.000,"closing":16.000,"used":16.000,`
        + `"expected":12.000,"wasted":1.000,"gap":3.000,"rounding":0.000,"batch_excess":1.000}`
    expect found.int_at("unknown.size") == 0
  })
}

test "a tub that nobody counted makes its ingredients unknown, until someone does" {
  with_server(() => {
    add_items()
    created(api.count(evening(1), [("tomato", 10), ("sauce", 0), ("cheese", 2)]))
    id = id_of(api.count(evening(8), [("tomato", 4), ("cheese", 0)]))

    before = owner().get("/report")
    expect before.text_at("unknown.0.ingredient") == "tomato"
    expect before.json_at("unknown.0.missing") == `{"opening":[],"closing":["sauce"]}`
    expect before.json_at("unknown.0.amounts.closing") == "null"
    expect before.json_at("gaps.0.amounts.gap") == "2.000"
      and before.json_at("gaps.0.gap_cost") == "null"

    expect api.extend_count(id, [("sauce", 3)]).status() == 200
    after = owner().get("/report")
    expect after.int_at("unknown.size") == 0 and after.json_at("gaps.1.amounts.used") == "0.000"
  })
}

test "each sale is in one period, under the recipe of its time" {
  with_server(() => {
    add_menu()
    expect owner().get("/report").status() == 409
    ids = [1, 8, 15].map(day => id_of(api.count(evening(day), [("tomato", 0), ("sauce", 0)])))
    stored(api.upload("all", [
      Sale { at: evening(1), dish: "salad", servings: 5_000 },
      Sale { at: evening(8), dish: "salad", servings: 1 },
      Sale { at: evening(9) - 10h, dish: "salad", servings: 10 },
      Sale { at: evening(10) - 10h, dish: "salad", servings: 100 },
    ]))
    stored(api.change_recipe("salad", evening(10) - 10h, [("tomato", 1)]))

    expected = "gaps.0.amounts.expected"
    expect owner().get("/report?closing={ids[1]}").json_at(expected) == "0.300"
    expect owner().get("/report").json_at(expected) == "103.000"
    expect owner().get("/report?opening={ids[0]}").json_at(expected) == "103.300"
    expect owner().get("/report?opening={ids[2]}").status() == 400
    expect owner().get("/report?opening=99").status() == 404
  })
}

test "the report points to the extra that's overfilled, and to the dish behind a sauce" {
  with_server(() => {
    add_menu()
    var cheese: Amount = 100, sauce: Amount = 100, tomato: Amount = 100
    created(api.count(evening(1), [("tomato", tomato), ("sauce", sauce), ("cheese", cheese)]))
    for (day, pizza, extra, salad) in [
      (2, 40, 5, 30),
      (3, 80, 5, 10),
      (4, 40, 25, 10),
      (5, 80, 25, 30),
    ] {
      // They're sold at the very time of the count.
      stored(api.upload("feb-{day}", [
        pizzas(evening(day), pizza),
        Sale { at: evening(day), dish: "extra cheese", servings: extra },
        Sale { at: evening(day), dish: "salad", servings: salad },
      ]))

      // An extra gets 80 g of cheese and not 50, and a pizza 120 ml of sauce and not 100.
      cheese -= Amount.units(200 * pizza + 80 * extra)
      sauce -= Amount.units(120 * pizza)
      tomato -= Amount.units(300 * salad)
      created(api.count(evening(day), [("tomato", tomato), ("sauce", sauce), ("cheese", cheese)]))
      if day == 3 {
        expect owner().get("/report").json_at("gaps.0.trend") == `{"periods":2,"dishes":null}`
      }
    }

    found = owner().get("/report")
    expect found.json_at("gaps.0.trend.dishes")
      == `[{"dish":"extra cheese","in_recipe":true,"correlation":1.000,"gap_per_serving":0.030}]`
    expect found.json_at("gaps.1.trend.dishes")
      == `[{"dish":"pizza","in_recipe":true,"correlation":1.000,"gap_per_serving":0.040}]`
  })
}

test "a sauce needs no count while a manager says that it wasn't stocked" {
  with_server(() => {
    add_items()
    created(api.count(evening(1), [("tomato", 10), ("cheese", 2)]))
    created(api.make_batch(evening(3) - 14h, "sauce", 3))
    created(api.count(evening(8), [("tomato", 4), ("sauce", 3), ("cheese", 2)]))
    expect owner().get("/report").int_at("unknown.size") == 1

    // The batch and the count each show that there was some.
    expect refusal(api.set_stocked("sauce", from: evening(3) + 2h)) == "was_stocked: sauce"
    expect refusal(api.set_stocked("sauce", until: evening(3) + 2h)) == "was_stocked: sauce"

    stored(api.set_stocked("sauce", from: evening(3) - 14h, until: evening(9) + 2h))
    expect owner().get("/report").json_at("gaps.1.amounts.gap") == "0.000"

    expect refusal(api.count(evening(15), [("sauce", 1)])) == "not_stocked: sauce"
    for (day, missing) in [(15, `["cheese"]`), (9, `["cheese","sauce"]`)] {
      counted = api.count(evening(day), [("tomato", 1)])
      expect counted.status() == 201 and counted.json_at("missing") == missing
    }
  })
}

fn sell_one(day: Int, dish: Str, extras: List<Text> = [], without: List<Text> = []) -> Reply {
  api.upload("feb-{day}", [Sale { at: evening(day), dish, servings: 1, extras, without }])
}

test "a sauce that was being sold can't be said to have come later, and so stays unknown" {
  with_server(() => {
    add_menu()
    for day in [1, 8] {
      created(api.count(evening(day), [("tomato", 10), ("cheese", 2)]))
    }

    stored(sell_one(3, "pizza"))

    expect refusal(api.set_stocked("sauce", from: evening(20))) == "was_stocked: sauce"
    expect refusal(api.set_stocked("sauce", until: evening(2))) == "was_stocked: sauce"
    expect owner().get("/report").text_at("unknown.0.ingredient") == "tomato"
    stored(api.set_stocked("sauce", from: evening(3), until: evening(3)))
  })
}

test "a sale can't have an item that wasn't stocked, by an extra or a new recipe either" {
  with_server(() => {
    add_menu()
    stored(api.set_stocked("cheese", from: evening(10), until: evening(20)))
    expect refusal(sell_one(9, "pizza")) == "not_stocked: cheese"
    expect refusal(sell_one(21, "salad", extras: ["extra cheese"])) == "not_stocked: cheese"
    expect owner().get("/sales").int_at("items.size") == 0
    stored(sell_one(9, "pizza", without: ["cheese"]))

    stored(sell_one(5, "salad"))
    expect refusal(api.change_recipe("salad", evening(5), [("cheese", 1)])) == "not_stocked: cheese"
    stored(api.change_recipe("salad", evening(6), [("cheese", 1)]))
  })
}

test "a batch that follows its recipe has the recipe's items" {
  with_server(() => {
    add_items()
    stored(api.set_stocked("tomato", until: evening(4)))
    expect refusal(api.make_batch(evening(5), "sauce", 3)) == "not_stocked: tomato"
    created(api.make_batch(evening(4), "sauce", 3))
    expect refusal(api.set_stocked("tomato", until: evening(3))) == "was_stocked: tomato"

    stored(api.set_stocked("cheese", until: evening(3)))
    cheesy = Prep { makes: 1, lines: [("cheese", 1)] }
    expect refusal(api.correct_recipe("sauce", cheesy)) == "not_stocked: cheese"
  })
}

test "a sauce can outlast what it's made from, but can't come before it" {
  with_server(() => {
    add_menu()
    stored(sell_one(5, "pizza"))
    expect refusal(api.set_stocked("tomato", from: evening(6))) == "was_stocked: tomato"
    stored(api.set_stocked("tomato", from: evening(3), until: evening(4)))
    expect refusal(sell_one(2, "pizza")) == "not_stocked: tomato"
    stored(sell_one(9, "pizza"))
  })
}

test "of a span and a sale that are at odds and sent at once, just one is kept" {
  with_server(() => {
    add_menu()
    statuses = simulate(only: [], () => tasks.map_index(2, at => {
      if at == 0 {
        api.set_stocked("sauce", from: evening(20)).status()
      } else {
        sell_one(3, "pizza").status()
      }
    }))

    expect statuses.sorted() == [204, 422]
  })
}

test "an upgrade drops a saved span that a sale contradicts, so the sauce is unknown again" {
  saved: Sql = """
    insert into item (name, unit) values ('tomato', 'kg');
    insert into item (name, unit, makes, stocked_from) values ('sauce', 'l', 3, '2027-02-20Z');
    insert into prep_line values ('sauce', 'tomato', 6);
    insert into dish values ('pasta');
    insert into dish_line values ('pasta', 'epoch', 'sauce', 1);
    insert into upload values ('feb-3', 1, '2027-02-03Z', '2027-02-03Z');
    insert into sale values ('feb-3', '2027-02-03Z', 'pasta', 1, '[]')
    """
  after_upgrade(:before_drop_false_spans, saved, () => {
    for day in [1, 8] { created(api.count(evening(day), [("tomato", 10)])) }
    expect owner().get("/report").int_at("unknown.size") == 1
  })
}

// ## The dish behind a gap

const late_lemonade: List<Int> = [0, 0, 0, 0, 50, 50, 50, 50]

test "a dish that gains an ingredient is named for its gap" {
  with_server(() => {
    weeks.open("cheese")
    stored(api.change_recipe("pizza", weeks.time_of_count(4), [("flour", 0.25), ("cheese", 0.1)]))
    weeks.sell_weekly("pizza", usual_sales)
    weeks.sell_weekly("lemonade", late_lemonade)
    weeks.count_weekly("cheese", [1_000, 1_000, 1_000, 1_000, 1_000, 990.4, 976, 965.2, 952])
    expect weeks.trend("cheese")
      == "gap 2.200, periods 8, dishes [(pizza, true, 1.000, 0.020), (lemonade, false, 0.976, 0.040)]"
  })
}

const plain_sales: List<Int> = [60, 30, 40, 70, 50, 20, 70, 60]

fn sell_burgers(plain: [Int]) {
  weeks.open("cheese")
  created(api.add_dish("burger", [("flour", 0.1), ("cheese", 0.02)]))
  weeks.sell_weekly("burger", usual_sales)
  weeks.sell_weekly("burger", plain, without: ["cheese"])
}

test "a dish that's often ordered without an ingredient is named for the servings that have it" {
  (plain, named) = each(
    (plain_sales, "(burger, true, 1.000, 0.010)"),
    (usual_sales, "(burger, true, 1.000, 0.010), (burger, false, 1.000, 0.010)"),
  )
  with_server(() => {
    sell_burgers(plain)
    weeks.count_weekly("cheese", [1_000, 997.6, 994, 991.3, 988, 985.6, 982, 979.3, 976])
    expect weeks.trend("cheese") == "gap 1.100, periods 8, dishes [{named}]"
  })
}

test "servings that get what was to be left out are named, as not meant to have it" {
  with_server(() => {
    sell_burgers(plain_sales)
    weeks.count_weekly("cheese", [1_000, 997.2, 994.2, 991.6, 988, 985.4, 982.6, 979.4, 976])
    expect weeks.trend("cheese") == "gap 1.200, periods 8, dishes [(burger, false, 1.000, 0.020)]"
  })
}

test "a serving without an ingredient is still meant to have some, if its sauce does" {
  with_server(() => {
    sell_burgers(plain_sales)
    created(api.add_item("mornay", "kg", Prep { makes: 1, lines: [("cheese", 0.2)] }))
    stored(api.change_recipe("burger", weeks.time_of_count(0), [
      ("flour", 0.1),
      ("cheese", 0.02),
      ("mornay", 0.05),
    ]))
    weeks.count_weekly(
      "cheese",
      [1_000, 995.6, 990.2, 985.8, 980, 975.8, 970.6, 965.6, 960],
      empty: ["mornay"],
    )
    expect weeks.trend("cheese") == "gap 1.700, periods 8, dishes [(burger, true, 1.000, 0.010)]"
  })
}

// Burrata is first delivered, counted and put on pizzas at the time of this count.
fn bring_in_burrata(first: Int, counted: [Quantity]) {
  weeks.open("burrata")
  created(api.deliver(weeks.time_of_count(first), [("burrata", 100, 1_000)]))
  stored(api.change_recipe("pizza", weeks.time_of_count(first), [
    ("flour", 0.25),
    ("burrata", 0.1),
  ]))
  weeks.sell_weekly("pizza", usual_sales)
  weeks.sell_weekly("lemonade", late_lemonade)
  weeks.count_weekly("burrata", counted, first)
}

test "a new ingredient's stocked span doesn't change its trend" {
  days_early = each(0, 3)
  with_server(() => {
    bring_in_burrata(4, [100, 90.4, 76, 65.2, 52])
    named = "gap 2.200, periods 4, dishes [(pizza, true, 1.000, 0.020)]"
    expect weeks.trend("burrata") == named
    stored(api.set_stocked("burrata", from: weeks.time_of_count(4) - 24h * days_early))
    expect weeks.trend("burrata") == named
  })
}

test "a stocked span of one week is too short for a trend" {
  with_server(() => {
    bring_in_burrata(7, [100, 86.8])
    stored(api.set_stocked("burrata", from: weeks.time_of_count(7)))
    expect weeks.trend("burrata") == "gap 2.200, periods 1, dishes null"
  })
}

test "a trend ends where its ingredient's stocked span does" {
  with_server(() => {
    weeks.open("burrata")
    stored(api.change_recipe("pizza", weeks.time_of_count(0), [("flour", 0.25), ("burrata", 0.1)]))
    stored(api.change_recipe("pizza", weeks.time_of_count(4), [("flour", 0.25)]))
    weeks.sell_weekly("pizza", usual_sales)
    weeks.sell_weekly("lemonade", [50, 50, 50, 50])
    weeks.count_weekly("burrata", [48, 38.4, 24, 13.2, 0])
    stored(api.set_stocked("burrata", until: weeks.time_of_count(4)))
    expect weeks.trend("burrata") == "gap 0.000, periods 4, dishes [(pizza, true, 1.000, 0.020)]"
  })
}

// ## Missing sales

// Four weeks from June 2, of which the third isn't uploaded. Each pizza gets 0.1 kg too much.
fn trade_for_four_weeks() {
  pizzeria.add_till()
  for (day, cheese) in [(2, 50), (9, 47), (23, 29), (30, 20)] {
    created(api.count(june(day), [("cheese", Quantity(cheese))]))
  }

  for (day, sold) in [(2, 10), (9, 20), (23, 30)] {
    stored(
      api.upload(
        "june-{day}",
        [pizzas(june(day + 1), sold)],
        Covering("till", june(day), june(day + 7)),
      )
    )
  }
}

test "a trend leaves out a week whose sales are missing, until they're uploaded" {
  with_server(() => {
    trade_for_four_weeks()
    created(api.count(june(16), [("cheese", 41)]))
    expect missing_sales() == []
    expect first_gap() == "expected 6.000, gap 3.000, cost 30.00"

    dishes =
      `"dishes":[{"dish":"pizza","in_recipe":true,"correlation":1.000,"gap_per_serving":0.100}]}`
    expect owner().get("/report").json_at("gaps.0.trend") == `{"periods":3,` + dishes
    stored(api.upload("june-16", [pizzas(june(17), 40)], Covering("till", june(16), june(23))))
    expect owner().get("/report").json_at("gaps.0.trend") == `{"periods":4,` + dishes
  })
}

test "a trend leaves out the week that a partial count joins to one whose sales are missing" {
  with_server(() => {
    trade_for_four_weeks()
    created(api.add_item("basil"))
    created(api.count(june(16), [("basil", 1)]))
    found = owner().get("/report")
    expect found.text_at("gaps.0.ingredient") == "cheese"
    expect found.json_at("gaps.0.trend") == `{"periods":2,"dishes":null}`
  })
}

// ## What the period's food cost

test "each ingredient's use is priced, and the report adds up the costs" {
  with_server(() => {
    books.open_for_a_week()
    expect books.costs("cheese") == "used 200.00, waste 5.00, gap 15.00"
    expect books.costs("flour") == "used 30.00, waste 0.00, gap -3.75"
    expect owner().get("/report").json_at("totals")
      == `{"used_cost":230.00,"waste_cost":5.00,"gap_cost":11.25,"loss_cost":15.00,"unpriced":[]}`
  })
}

test "an ingredient that was never paid for has no cost" {
  with_server(() => {
    books.open()
    for name in ["basil", "Salt"] { created(api.add_item(name)) }
    created(api.deliver(june(1), [("Salt", 2, 0)]))
    created(api.count(june(2), [("cheese", 50), ("flour", 40), ("basil", 3), ("Salt", 5)]))
    created(api.count(june(9), [("cheese", 30), ("flour", 20), ("basil", 1), ("Salt", 5)]))
    for name in ["basil", "Salt"] {
      expect books.costs(name) == "used null, waste null, gap null"
    }

    expect books.totals()
      == "used 230.00, waste 5.00, gap 11.25, loss 15.00, without Salt, without basil"
  })
}

test "what went into a sauce is paid for once" {
  with_server(() => {
    books.open()
    created(api.add_item("tomato"))
    created(api.deliver(june(1), [("tomato", 30, 60)]))
    created(api.add_item("sauce", "l", Prep { makes: 3, lines: [("tomato", 6)] }))
    created(api.add_dish("pasta", [("sauce", 0.2)]))
    books.sell_in_first_week([("pizza", 90), ("pasta", 20)])
    created(api.count(june(2), [("cheese", 50), ("flour", 40), ("tomato", 10), ("sauce", 3)]))
    created(api.count(june(9), [("cheese", 30), ("flour", 20), ("tomato", 4), ("sauce", 1.5)]))
    expect books.costs("tomato") == "used 18.00, waste 0.00, gap 2.00"
    expect books.totals() == "used 248.00, waste 5.00, gap 13.25, loss 17.00"
  })
}

test "each cost is rounded to the cent by itself" {
  with_server(() => {
    names: List<Str> = ["oats", "rice", "rye"]
    for name in names {
      created(api.add_item(name))
      created(api.deliver(june(1), [(name, 3, 1)]))
    }

    created(api.count(june(2), [("oats", 3), ("rice", 3), ("rye", 3)]))
    created(api.count(june(9), [("oats", 2), ("rice", 2), ("rye", 2)]))
    for name in names {
      expect books.costs(name) == "used 0.33, waste 0.00, gap 0.33"
    }

    expect books.totals() == "used 0.99, waste 0.00, gap 0.99, loss 0.99"
  })
}

test "half a cent of use goes to the even cent, as a gap's does" {
  with_server(() => {
    for name in ["oats", "rice"] {
      created(api.add_item(name))
      created(api.deliver(june(1), [(name, 2, 0.01)]))
    }

    created(api.count(june(2), [("oats", 5), ("rice", 7)]))
    created(api.count(june(9), [("oats", 0), ("rice", 0)]))
    expect books.costs("oats") == "used 0.02, waste 0.00, gap 0.02"
    expect books.costs("rice") == "used 0.04, waste 0.00, gap 0.04"
  })
}

test "stock that grew with no delivery has a negative cost" {
  with_server(() => {
    books.open_for_a_week(cheese_left: 32, flour_left: 44)
    expect books.costs("flour") == "used -6.00, waste 0.00, gap -39.75"
    expect books.totals() == "used 174.00, waste 5.00, gap -44.75, loss 0.00"
  })
}

test "each report prices its own period, so two weeks needn't add up to the fortnight" {
  with_server(() => {
    books.open()
    first = id_of(api.count(june(2), [("cheese", 50), ("flour", 40)]))
    second = id_of(api.count(june(9), [("cheese", 30), ("flour", 20)]))
    created(api.deliver(june(10), [("cheese", 10, 140)]))
    stored(api.upload("second-week", [pizzas(june(12), 40)], Covering("till", june(9), june(16))))
    created(api.count(june(16), [("cheese", 30), ("flour", 10)]))

    expect books.totals() == "used 155.00, waste 0.00, gap 28.00, loss 28.00"
    expect books.totals("opening={first}") == "used 465.00, waste 7.00, gap 45.25, loss 49.00"
    expect books.totals("closing={second}") == "used 230.00, waste 5.00, gap 11.25, loss 15.00"
  })
}

test "use that a count leaves unknown has no cost, and no total until it's counted" {
  with_server(() => {
    books.open()
    created(api.count(june(2), [("cheese", 50), ("flour", 40)]))
    id = id_of(api.count(june(9), [("flour", 20)]))
    expect books.costs("cheese") == "used null, waste 5.00, gap null"
    expect books.totals() == "used null, waste 5.00, gap null, loss null"

    expect api.extend_count(id, [("cheese", 30)]).status() == 200
    expect books.totals() == "used 230.00, waste 5.00, gap 11.25, loss 15.00"
  })
}

test "while sales are missing, what the food cost is known, and what was lost isn't" {
  with_server(() => {
    books.open_for_a_week()
    expect owner().delete("/sales/first-week").status() == 204
    expect books.totals() == "used 230.00, waste 5.00, gap null, loss null"
  })
}

test "an ingredient with no price adds nothing, even if nobody counted it" {
  with_server(() => {
    books.open_for_a_week()
    created(api.add_item("basil"))
    expect books.totals() == "used 230.00, waste 5.00, gap 11.25, loss 15.00, without basil"
  })
}

test "a cost or a sum that's too large to show is refused" {
  with_server(() => {
    for name in ["saffron", "truffle"] {
      created(api.add_item(name))
      created(api.deliver(june(1), [(name, 0.001, 1_000_000_000)]))
    }

    first = id_of(api.count(june(2), [("saffron", 100_000), ("truffle", 50_000)]))
    second = id_of(api.count(june(9), [("saffron", 50_000), ("truffle", 50_000)]))
    third = id_of(api.count(june(16), [("saffron", 0), ("truffle", 0)]))
    half = "50000000000000000.00"
    expect books.totals("closing={second}") == "used {half}, waste 0.00, gap {half}, loss {half}"

    // In the second week each cost fits, and over the fortnight the saffron's doesn't.
    for opening in [second, first] {
      reply = owner().get("/report?opening={opening}&closing={third}")
      expect reply.status() == 422 and reply.text_at("code") == "too_large"
    }
  })
}

// ## The SQL against a plain model

test "the report on any two counts takes just the records and sales between them" (
  actions: [Action; 30],
) {
  set_time_limit(5m)
  with_server(() => {
    var model = Model()
    for day in [1, 3, 5] {
      model.act(:count(When { day, nudge: :exactly }, [9, 8, 7, 6], none))
    }

    for action in actions { model.act(action) }
    model.check_every_report()
  })
}

test "a change is refused just if it would contradict a stocked span" (
  steps: [(Action, Food, When, Bool); 12],
) {
  set_time_limit(5m)
  with_server(() => {
    var model = Model()
    for (action, food, when, is_start) in steps {
      model.act(action)
      model.act(if is_start { :stock(food, when, none) } else { :stock(food, none, when) })
    }

    model.check_every_report()
  })
}

test "an upgrade drops just the ends of saved spans that are contradicted" (
  actions: [Action; 6],
  spans: [(When, When); 4],
) {
  set_time_limit(5m)
  with_server(() => {
    var model = Model()
    for action in actions { model.act(action) }
    model.upgrade_with(spans)
  })
}

type Weeks = Int where 1 <= it <= 30

test "a trend goes back 26 weeks, to the microsecond, or to the opening count" (
  nudges: [Nudge; 33],
  span: Weeks,
) {
  set_time_limit(5m)
  with_server(() => {
    var model = Model()
    model.trade(
      List.filled_by(
        33,
        week => When { day: 1, nudge: nudges[week] }.time() - 24h * 7 * (32 - week),
      )
    )
    for last in 30..33 {
      for weeks in [1, 26, 27, span] { model.check_report(last - weeks, last) }
    }
  })
}

test "a trend is split at the latest 200 counts, and a longer report still takes everything" {
  set_time_limit(5m)
  with_server(() => {
    var model = Model()
    model.trade(List.filled_by(204, at => evening(1) - 12h * (203 - at)))
    for last in [198, 199, 200, 203] {
      for first in [0, 1, 3, 4, 5, last - 1] { model.check_report(first, last) }
    }

    expect owner().get("/report").int_at("gaps.0.trend.periods") == 199
  })
}
