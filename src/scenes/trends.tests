// The dishes that a report names for an ingredient's gap.
import keys
import server/scenarios
import /src/amounts { Amount, Quantity }
import ./support/api { Covering, Lines, Prep, Sale }
import ./support/harness { owner, with_server }
import ./support/model { Model, Nudge, When }
import ./support/pizzeria { pizzas }
import ./support/replies { created, entry_of, first_gap, missing_sales, stored }
import ./support/times { evening, june }
import ./support/trattoria { add_menu }

with scenarios
with Keys, keys.KeyChecks = harness.test_keys()

// Most of these scenes have nine weekly counts, 0 to 8, and no source.
const usual_sales: List<Int> = [80, 120, 90, 110, 80, 120, 90, 110]

fn time_of_count(number: Int) -> Moment { june(1 + 7 * number) }

// A pizza has only flour, and lemonade only lemon. Nothing has the ingredient yet.
fn open_kitchen(ingredient: Str) {
  for name in [ingredient, "flour", "lemon"] { created(api.add_item(name)) }
  created(api.add_dish("pizza", [("flour", 0.25)]))
  created(api.add_dish("lemonade", [("lemon", 0.1)]))
}

// Sells the dish in the middle of each week.
fn sell_weekly(dish: Str, weekly: [Int], without: List<Text> = []) {
  var sales = List<Sale>()
  for week, servings in weekly {
    if servings > 0 {
      sales.push(Sale { at: time_of_count(week) + 84h, dish, servings, without })
    }
  }

  stored(api.upload("{dish}-{without.size}", sales))
}

// The item is on the counts from `first` on, for as long as its quantities last. Every count finds
// none of the `empty` items.
fn count_weekly(item: Str, quantities: [Quantity], first: Int = 0, empty: [Str] = ["lemon"]) {
  for number in 0..9 {
    var found: Lines = empty.map(name => (Text(name), Quantity(0)))
    if quantities.get(number - first) is some(quantity) { found.push((item, quantity)) }
    created(api.count(time_of_count(number), found))
  }
}

// The ingredient's gap in the last week, and its trend.
fn trend(ingredient: Str) -> Text {
  found = owner().get("/report")
  entry = entry_of(found, ingredient)
  var named = found.json_at("{entry}.trend.dishes")
  for label in ["dish", "in_recipe", "correlation", "gap_per_serving"] {
    named = named.replace("\"{label}\":", "")
  }

  named = named.replace("\"", "").replace(",", ", ").replace("\{", "(").replace("}", ")")
  gap = found.json_at("{entry}.amounts.gap")
  "gap {gap}, periods {found.int_at("{entry}.trend.periods")}, dishes {named}"
}

// ## The dish behind a gap

test "the report points to the extra that's overfilled, and to the dish behind a sauce" {
  with_server(() => {
    add_menu()
    var cheese: Amount = 100, sauce: Amount = 100, tomato: Amount = 100
    created(api.count(evening(1), [("tomato", tomato), ("sauce", sauce), ("cheese", cheese)]))
    for (day, pizza, extra, salad) in [
      (2, 40, 5, 30),
      (3, 80, 5, 10),
      (4, 40, 25, 10),
      (5, 80, 25, 30),
    ] {
      // They're sold at the very time of the count.
      stored(api.upload("feb-{day}", [
        pizzas(evening(day), pizza),
        Sale { at: evening(day), dish: "extra cheese", servings: extra },
        Sale { at: evening(day), dish: "salad", servings: salad },
      ]))

      // An extra gets 80 g of cheese and not 50, and a pizza 120 ml of sauce and not 100.
      cheese -= Amount.units(200 * pizza + 80 * extra)
      sauce -= Amount.units(120 * pizza)
      tomato -= Amount.units(300 * salad)
      created(api.count(evening(day), [("tomato", tomato), ("sauce", sauce), ("cheese", cheese)]))
      if day == 3 {
        expect owner().get("/report").json_at("gaps.0.trend") == `{"periods":2,"dishes":null}`
      }
    }

    found = owner().get("/report")
    expect found.json_at("gaps.0.trend.dishes")
      == `[{"dish":"extra cheese","in_recipe":true,"correlation":1.000,"gap_per_serving":0.030}]`
    expect found.json_at("gaps.1.trend.dishes")
      == `[{"dish":"pizza","in_recipe":true,"correlation":1.000,"gap_per_serving":0.040}]`
  })
}

const late_lemonade: List<Int> = [0, 0, 0, 0, 50, 50, 50, 50]

test "a dish that gains an ingredient is named for its gap" {
  with_server(() => {
    open_kitchen("cheese")
    stored(api.change_recipe("pizza", time_of_count(4), [("flour", 0.25), ("cheese", 0.1)]))
    sell_weekly("pizza", usual_sales)
    sell_weekly("lemonade", late_lemonade)
    count_weekly("cheese", [1_000, 1_000, 1_000, 1_000, 1_000, 990.4, 976, 965.2, 952])
    expect trend("cheese")
      == "gap 2.200, periods 8, dishes [(pizza, true, 1.000, 0.020), (lemonade, false, 0.976, 0.040)]"
  })
}

const plain_sales: List<Int> = [60, 30, 40, 70, 50, 20, 70, 60]

fn sell_burgers(plain: [Int]) {
  open_kitchen("cheese")
  created(api.add_dish("burger", [("flour", 0.1), ("cheese", 0.02)]))
  sell_weekly("burger", usual_sales)
  sell_weekly("burger", plain, without: ["cheese"])
}

test "a dish that's often ordered without an ingredient is named for the servings that have it" {
  (plain, named) = each(
    (plain_sales, "(burger, true, 1.000, 0.010)"),
    (usual_sales, "(burger, true, 1.000, 0.010), (burger, false, 1.000, 0.010)"),
  )
  with_server(() => {
    sell_burgers(plain)
    count_weekly("cheese", [1_000, 997.6, 994, 991.3, 988, 985.6, 982, 979.3, 976])
    expect trend("cheese") == "gap 1.100, periods 8, dishes [{named}]"
  })
}

test "servings that get what was to be left out are named, as not meant to have it" {
  with_server(() => {
    sell_burgers(plain_sales)
    count_weekly("cheese", [1_000, 997.2, 994.2, 991.6, 988, 985.4, 982.6, 979.4, 976])
    expect trend("cheese") == "gap 1.200, periods 8, dishes [(burger, false, 1.000, 0.020)]"
  })
}

test "a serving without an ingredient is still meant to have some, if its sauce does" {
  with_server(() => {
    sell_burgers(plain_sales)
    created(api.add_item("mornay", "kg", Prep { makes: 1, lines: [("cheese", 0.2)] }))
    stored(api.change_recipe("burger", time_of_count(0), [
      ("flour", 0.1),
      ("cheese", 0.02),
      ("mornay", 0.05),
    ]))
    count_weekly("cheese", [1_000, 995.6, 990.2, 985.8, 980, 975.8, 970.6, 965.6, 960], empty: [
      "mornay",
    ])
    expect trend("cheese") == "gap 1.700, periods 8, dishes [(burger, true, 1.000, 0.010)]"
  })
}

// The dishes a to f each take 0.1 kg of cheese, and g to l only flour. They all sell alike.
fn sell_twelve_dishes(cheese: [Quantity]) {
  for name in ["cheese", "flour"] { created(api.add_item(name)) }
  for letter in reverse 0..12 {
    dish = "{Char(u8('a' + letter))}"
    created(api.add_dish(dish, [(if letter < 6 { "cheese" } else { "flour" }, 0.1)]))
    sell_weekly(dish, [10, 30, 20])
  }

  for number, left in cheese {
    created(api.count(time_of_count(number), [("cheese", left)]))
  }
}

test "a trend names five dishes of each sort, and ties go by name" {
  with_server(() => {
    sell_twelve_dishes([100, 93.5, 74, 61])
    named = ["a", "b", "c", "d", "e"].map(dish => "({dish}, true, 1.000, 0.050)")
      + ["g", "h", "i", "j", "k"].map(dish => "({dish}, false, 1.000, 0.050)")
    expect trend("cheese") == "gap 1.000, periods 3, dishes [{named.join(", ")}]"
  })
}

test "a trend names no dish for a surplus" {
  with_server(() => {
    sell_twelve_dishes([100, 94.5, 78, 67])
    expect trend("cheese") == "gap -1.000, periods 3, dishes []"
  })
}

// ## Periods outside a stocked span

// Burrata is first delivered, counted and put on pizzas at the time of this count.
fn bring_in_burrata(first: Int, counted: [Quantity]) {
  open_kitchen("burrata")
  created(api.deliver(time_of_count(first), [("burrata", 100, 1_000)]))
  stored(api.change_recipe("pizza", time_of_count(first), [("flour", 0.25), ("burrata", 0.1)]))
  sell_weekly("pizza", usual_sales)
  sell_weekly("lemonade", late_lemonade)
  count_weekly("burrata", counted, first)
}

test "a new ingredient's stocked span doesn't change its trend" {
  days_early = each(0, 3)
  with_server(() => {
    bring_in_burrata(4, [100, 90.4, 76, 65.2, 52])
    named = "gap 2.200, periods 4, dishes [(pizza, true, 1.000, 0.020)]"
    expect trend("burrata") == named
    stored(api.set_stocked("burrata", from: time_of_count(4) - 24h * days_early))
    expect trend("burrata") == named
  })
}

test "a stocked span of one week is too short for a trend" {
  with_server(() => {
    bring_in_burrata(7, [100, 86.8])
    stored(api.set_stocked("burrata", from: time_of_count(7)))
    expect trend("burrata") == "gap 2.200, periods 1, dishes null"
  })
}

test "a trend ends where its ingredient's stocked span does" {
  with_server(() => {
    open_kitchen("burrata")
    stored(api.change_recipe("pizza", time_of_count(0), [("flour", 0.25), ("burrata", 0.1)]))
    stored(api.change_recipe("pizza", time_of_count(4), [("flour", 0.25)]))
    sell_weekly("pizza", usual_sales)
    sell_weekly("lemonade", [50, 50, 50, 50])
    count_weekly("burrata", [48, 38.4, 24, 13.2, 0])
    stored(api.set_stocked("burrata", until: time_of_count(4)))
    expect trend("burrata") == "gap 0.000, periods 4, dishes [(pizza, true, 1.000, 0.020)]"
  })
}

// ## Periods that lack sales

// Four weeks from June 2, of which the third isn't uploaded. Each pizza gets 0.1 kg too much.
fn trade_for_four_weeks() {
  pizzeria.add_till()
  for (day, cheese) in [(2, 50), (9, 47), (23, 29), (30, 20)] {
    created(api.count(june(day), [("cheese", Quantity(cheese))]))
  }

  for (day, sold) in [(2, 10), (9, 20), (23, 30)] {
    stored(
      api.upload(
        "june-{day}",
        [pizzas(june(day + 1), sold)],
        Covering("till", june(day), june(day + 7)),
      )
    )
  }
}

test "a trend leaves out a week whose sales are missing, until they're uploaded" {
  with_server(() => {
    trade_for_four_weeks()
    created(api.count(june(16), [("cheese", 41)]))
    expect missing_sales() == []
    expect first_gap() == "expected 6.000, gap 3.000, cost 30.00"

    dishes =
      `"dishes":[{"dish":"pizza","in_recipe":true,"correlation":1.000,"gap_per_serving":0.100}]}`
    expect owner().get("/report").json_at("gaps.0.trend") == `{"periods":3,` + dishes
    stored(api.upload("june-16", [pizzas(june(17), 40)], Covering("till", june(16), june(23))))
    expect owner().get("/report").json_at("gaps.0.trend") == `{"periods":4,` + dishes
  })
}

test "a trend leaves out the week that a partial count joins to one whose sales are missing" {
  with_server(() => {
    trade_for_four_weeks()
    created(api.add_item("basil"))
    created(api.count(june(16), [("basil", 1)]))
    found = owner().get("/report")
    expect found.text_at("gaps.0.ingredient") == "cheese"
    expect found.json_at("gaps.0.trend") == `{"periods":2,"dishes":null}`
  })
}

// ## How far back it goes

type Weeks = Int where 1 <= it <= 30

test "a trend goes back 26 weeks, to the microsecond, or to the opening count" (
  nudges: [Nudge; 33],
  span: Weeks,
) {
  set_time_limit(5m)
  with_server(() => {
    var model = Model()
    model.trade(
      List.filled_by(
        33,
        week => When { day: 1, nudge: nudges[week] }.time() - 24h * 7 * (32 - week),
      )
    )
    for last in 30..33 {
      for weeks in [1, 26, 27, span] { model.check_report(last - weeks, last) }
    }
  })
}

test "a trend is split at the latest 200 counts, and a longer report still takes everything" {
  set_time_limit(5m)
  with_server(() => {
    var model = Model()
    model.trade(List.filled_by(204, at => evening(1) - 12h * (203 - at)))
    for last in [198, 199, 200, 203] {
      for first in [0, 1, 3, 4, 5, last - 1] { model.check_report(first, last) }
    }

    expect owner().get("/report").int_at("gaps.0.trend.periods") == 199
  })
}
