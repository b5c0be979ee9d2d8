import keys
import server/scenarios { kill, start }
import ./amounts { Amount, Quantity }
import ./scenes/support/api { Covering, Prep, Sale }
import ./scenes/support/harness { owner, with_server }
import ./scenes/support/model { Action, Model, Nudge, When }
import ./scenes/support/pizzeria { pizzas }
import ./scenes/support/replies { created, first_gap, id_of, missing_sales, stored }
import ./scenes/support/times { evening, june }
import ./scenes/support/trattoria { add_items, add_menu }
import ./scenes/support/weeks { usual_sales }

with scenarios
with Keys, keys.KeyChecks = harness.test_keys()

// ## The report

test "a week's records become a ranked report, which outlasts a restart" {
  with_server(() => {
    add_menu()
    created(api.deliver(june(20), [("cheese", 5, 40)]))
    created(api.deliver(june(10), [("cheese", 5, 10)]))
    created(api.count(evening(1), [("tomato", 10), ("sauce", 1), ("cheese", 20)]))
    created(api.deliver(evening(2) - 14h, [("tomato", 20, 50)]))
    created(api.make_batch(evening(2) - 13h, "sauce", 6, used: [("tomato", 13)]))
    created(api.waste(evening(4) - 13h, [("sauce", 0.5)], "burnt"))
    stored(api.upload("week-5", [
      pizzas(evening(3), 30),
      Sale { ..pizzas(evening(3), 10), extras: ["extra cheese", "extra cheese"] },
      Sale { ..pizzas(evening(4), 5), without: ["cheese"] },
      Sale { at: evening(5), dish: "salad", servings: 10 },
    ]))
    created(api.count(evening(8), [("tomato", 12), ("sauce", 2), ("cheese", 9.5)]))
    kill()
    start([])

    found = owner().get("/report")
    expect found.text_at("gaps.0.ingredient") == "cheese"
      and found.json_at("gaps.0.gap_cost") == "12.00"
    expect found.json_at("gaps.0.amounts.expected") == "9.000"
    expect found.json_at("gaps.1.gap_cost") == "7.50"
      and found.json_at("gaps.1.waste_cost") == "2.50"
    expect found.json_at("gaps.1.amounts")
      == `{"opening":12.000,"delivered":20.000,"closing":16.000,"used":16.000,`
        + `"expected":12.000,"wasted":1.000,"gap":3.000,"rounding":0.000,"batch_excess":1.000}`
    expect found.int_at("unknown.size") == 0
  })
}

test "a tub that nobody counted makes its ingredients unknown, until someone does" {
  with_server(() => {
    add_items()
    created(api.count(evening(1), [("tomato", 10), ("sauce", 0), ("cheese", 2)]))
    id = id_of(api.count(evening(8), [("tomato", 4), ("cheese", 0)]))

    before = owner().get("/report")
    expect before.text_at("unknown.0.ingredient") == "tomato"
    expect before.json_at("unknown.0.missing") == `{"opening":[],"closing":["sauce"]}`
    expect before.json_at("unknown.0.amounts.closing") == "null"
    expect before.json_at("gaps.0.amounts.gap") == "2.000"
      and before.json_at("gaps.0.gap_cost") == "null"

    expect api.extend_count(id, [("sauce", 3)]).status() == 200
    after = owner().get("/report")
    expect after.int_at("unknown.size") == 0 and after.json_at("gaps.1.amounts.used") == "0.000"
  })
}

test "each sale is in one period, under the recipe of its time" {
  with_server(() => {
    add_menu()
    expect owner().get("/report").status() == 409
    ids = [1, 8, 15].map(day => id_of(api.count(evening(day), [("tomato", 0), ("sauce", 0)])))
    stored(api.upload("all", [
      Sale { at: evening(1), dish: "salad", servings: 5_000 },
      Sale { at: evening(8), dish: "salad", servings: 1 },
      Sale { at: evening(9) - 10h, dish: "salad", servings: 10 },
      Sale { at: evening(10) - 10h, dish: "salad", servings: 100 },
    ]))
    stored(api.change_recipe("salad", evening(10) - 10h, [("tomato", 1)]))

    expected = "gaps.0.amounts.expected"
    expect owner().get("/report?closing={ids[1]}").json_at(expected) == "0.300"
    expect owner().get("/report").json_at(expected) == "103.000"
    expect owner().get("/report?opening={ids[0]}").json_at(expected) == "103.300"
    expect owner().get("/report?opening={ids[2]}").status() == 400
    expect owner().get("/report?opening=99").status() == 404
  })
}

test "the report points to the extra that's overfilled, and to the dish behind a sauce" {
  with_server(() => {
    add_menu()
    var cheese: Amount = 100, sauce: Amount = 100, tomato: Amount = 100
    created(api.count(evening(1), [("tomato", tomato), ("sauce", sauce), ("cheese", cheese)]))
    for (day, pizza, extra, salad) in [
      (2, 40, 5, 30),
      (3, 80, 5, 10),
      (4, 40, 25, 10),
      (5, 80, 25, 30),
    ] {
      // They're sold at the very time of the count.
      stored(api.upload("feb-{day}", [
        pizzas(evening(day), pizza),
        Sale { at: evening(day), dish: "extra cheese", servings: extra },
        Sale { at: evening(day), dish: "salad", servings: salad },
      ]))

      // An extra gets 80 g of cheese and not 50, and a pizza 120 ml of sauce and not 100.
      cheese -= Amount.units(200 * pizza + 80 * extra)
      sauce -= Amount.units(120 * pizza)
      tomato -= Amount.units(300 * salad)
      created(api.count(evening(day), [("tomato", tomato), ("sauce", sauce), ("cheese", cheese)]))
      if day == 3 {
        expect owner().get("/report").json_at("gaps.0.trend") == `{"periods":2,"dishes":null}`
      }
    }

    found = owner().get("/report")
    expect found.json_at("gaps.0.trend.dishes")
      == `[{"dish":"extra cheese","in_recipe":true,"correlation":1.000,"gap_per_serving":0.030}]`
    expect found.json_at("gaps.1.trend.dishes")
      == `[{"dish":"pizza","in_recipe":true,"correlation":1.000,"gap_per_serving":0.040}]`
  })
}

// ## The dish behind a gap

const late_lemonade: List<Int> = [0, 0, 0, 0, 50, 50, 50, 50]

test "a dish that gains an ingredient is named for its gap" {
  with_server(() => {
    weeks.open("cheese")
    stored(api.change_recipe("pizza", weeks.time_of_count(4), [("flour", 0.25), ("cheese", 0.1)]))
    weeks.sell_weekly("pizza", usual_sales)
    weeks.sell_weekly("lemonade", late_lemonade)
    weeks.count_weekly("cheese", [1_000, 1_000, 1_000, 1_000, 1_000, 990.4, 976, 965.2, 952])
    expect weeks.trend("cheese")
      == "gap 2.200, periods 8, dishes [(pizza, true, 1.000, 0.020), (lemonade, false, 0.976, 0.040)]"
  })
}

const plain_sales: List<Int> = [60, 30, 40, 70, 50, 20, 70, 60]

fn sell_burgers(plain: [Int]) {
  weeks.open("cheese")
  created(api.add_dish("burger", [("flour", 0.1), ("cheese", 0.02)]))
  weeks.sell_weekly("burger", usual_sales)
  weeks.sell_weekly("burger", plain, without: ["cheese"])
}

test "a dish that's often ordered without an ingredient is named for the servings that have it" {
  (plain, named) = each(
    (plain_sales, "(burger, true, 1.000, 0.010)"),
    (usual_sales, "(burger, true, 1.000, 0.010), (burger, false, 1.000, 0.010)"),
  )
  with_server(() => {
    sell_burgers(plain)
    weeks.count_weekly("cheese", [1_000, 997.6, 994, 991.3, 988, 985.6, 982, 979.3, 976])
    expect weeks.trend("cheese") == "gap 1.100, periods 8, dishes [{named}]"
  })
}

test "servings that get what was to be left out are named, as not meant to have it" {
  with_server(() => {
    sell_burgers(plain_sales)
    weeks.count_weekly("cheese", [1_000, 997.2, 994.2, 991.6, 988, 985.4, 982.6, 979.4, 976])
    expect weeks.trend("cheese") == "gap 1.200, periods 8, dishes [(burger, false, 1.000, 0.020)]"
  })
}

test "a serving without an ingredient is still meant to have some, if its sauce does" {
  with_server(() => {
    sell_burgers(plain_sales)
    created(api.add_item("mornay", "kg", Prep { makes: 1, lines: [("cheese", 0.2)] }))
    stored(api.change_recipe("burger", weeks.time_of_count(0), [
      ("flour", 0.1),
      ("cheese", 0.02),
      ("mornay", 0.05),
    ]))
    weeks.count_weekly(
      "cheese",
      [1_000, 995.6, 990.2, 985.8, 980, 975.8, 970.6, 965.6, 960],
      empty: ["mornay"],
    )
    expect weeks.trend("cheese") == "gap 1.700, periods 8, dishes [(burger, true, 1.000, 0.010)]"
  })
}

// Burrata is first delivered, counted and put on pizzas at the time of this count.
fn bring_in_burrata(first: Int, counted: [Quantity]) {
  weeks.open("burrata")
  created(api.deliver(weeks.time_of_count(first), [("burrata", 100, 1_000)]))
  stored(api.change_recipe("pizza", weeks.time_of_count(first), [
    ("flour", 0.25),
    ("burrata", 0.1),
  ]))
  weeks.sell_weekly("pizza", usual_sales)
  weeks.sell_weekly("lemonade", late_lemonade)
  weeks.count_weekly("burrata", counted, first)
}

test "a new ingredient's stocked span doesn't change its trend" {
  days_early = each(0, 3)
  with_server(() => {
    bring_in_burrata(4, [100, 90.4, 76, 65.2, 52])
    named = "gap 2.200, periods 4, dishes [(pizza, true, 1.000, 0.020)]"
    expect weeks.trend("burrata") == named
    stored(api.set_stocked("burrata", from: weeks.time_of_count(4) - 24h * days_early))
    expect weeks.trend("burrata") == named
  })
}

test "a stocked span of one week is too short for a trend" {
  with_server(() => {
    bring_in_burrata(7, [100, 86.8])
    stored(api.set_stocked("burrata", from: weeks.time_of_count(7)))
    expect weeks.trend("burrata") == "gap 2.200, periods 1, dishes null"
  })
}

test "a trend ends where its ingredient's stocked span does" {
  with_server(() => {
    weeks.open("burrata")
    stored(api.change_recipe("pizza", weeks.time_of_count(0), [("flour", 0.25), ("burrata", 0.1)]))
    stored(api.change_recipe("pizza", weeks.time_of_count(4), [("flour", 0.25)]))
    weeks.sell_weekly("pizza", usual_sales)
    weeks.sell_weekly("lemonade", [50, 50, 50, 50])
    weeks.count_weekly("burrata", [48, 38.4, 24, 13.2, 0])
    stored(api.set_stocked("burrata", until: weeks.time_of_count(4)))
    expect weeks.trend("burrata") == "gap 0.000, periods 4, dishes [(pizza, true, 1.000, 0.020)]"
  })
}

// ## Missing sales

// Four weeks from June 2, of which the third isn't uploaded. Each pizza gets 0.1 kg too much.
fn trade_for_four_weeks() {
  pizzeria.add_till()
  for (day, cheese) in [(2, 50), (9, 47), (23, 29), (30, 20)] {
    created(api.count(june(day), [("cheese", Quantity(cheese))]))
  }

  for (day, sold) in [(2, 10), (9, 20), (23, 30)] {
    stored(
      api.upload(
        "june-{day}",
        [pizzas(june(day + 1), sold)],
        Covering("till", june(day), june(day + 7)),
      )
    )
  }
}

test "a trend leaves out a week whose sales are missing, until they're uploaded" {
  with_server(() => {
    trade_for_four_weeks()
    created(api.count(june(16), [("cheese", 41)]))
    expect missing_sales() == []
    expect first_gap() == "expected 6.000, gap 3.000, cost 30.00"

    dishes =
      `"dishes":[{"dish":"pizza","in_recipe":true,"correlation":1.000,"gap_per_serving":0.100}]}`
    expect owner().get("/report").json_at("gaps.0.trend") == `{"periods":3,` + dishes
    stored(api.upload("june-16", [pizzas(june(17), 40)], Covering("till", june(16), june(23))))
    expect owner().get("/report").json_at("gaps.0.trend") == `{"periods":4,` + dishes
  })
}

test "a trend leaves out the week that a partial count joins to one whose sales are missing" {
  with_server(() => {
    trade_for_four_weeks()
    created(api.add_item("basil"))
    created(api.count(june(16), [("basil", 1)]))
    found = owner().get("/report")
    expect found.text_at("gaps.0.ingredient") == "cheese"
    expect found.json_at("gaps.0.trend") == `{"periods":2,"dishes":null}`
  })
}

// ## The SQL against a plain model

test "the report on any two counts takes just the records and sales between them" (
  actions: [Action; 30],
) {
  set_time_limit(5m)
  with_server(() => {
    var model = Model()
    for day in [1, 3, 5] {
      model.act(:count(When { day, nudge: :exactly }, [9, 8, 7, 6], none))
    }

    for action in actions { model.act(action) }
    model.check_every_report()
  })
}

type Weeks = Int where 1 <= it <= 30

test "a trend goes back 26 weeks, to the microsecond, or to the opening count" (
  nudges: [Nudge; 33],
  span: Weeks,
) {
  set_time_limit(5m)
  with_server(() => {
    var model = Model()
    model.trade(
      List.filled_by(
        33,
        week => When { day: 1, nudge: nudges[week] }.time() - 24h * 7 * (32 - week),
      )
    )
    for last in 30..33 {
      for weeks in [1, 26, 27, span] { model.check_report(last - weeks, last) }
    }
  })
}

test "a trend is split at the latest 200 counts, and a longer report still takes everything" {
  set_time_limit(5m)
  with_server(() => {
    var model = Model()
    model.trade(List.filled_by(204, at => evening(1) - 12h * (203 - at)))
    for last in [198, 199, 200, 203] {
      for first in [0, 1, 3, 4, 5, last - 1] { model.check_report(first, last) }
    }

    expect owner().get("/report").int_at("gaps.0.trend.periods") == 199
  })
}
