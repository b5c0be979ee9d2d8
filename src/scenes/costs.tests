// What a period's food cost, and the report's totals.
import keys
import server/scenarios
import /src/amounts { Quantity }
import ./support/api { Covering, Prep, Sale }
import ./support/harness { owner, with_server }
import ./support/pizzeria { pizzas }
import ./support/replies { created, entry_of, figure, id_of, paths_in, stored }
import ./support/times { june }

with scenarios
with Keys, keys.KeyChecks = harness.test_keys()

// It replaces the till's sales from June 2 to June 9.
fn sell_in_first_week(sold: [(Str, Size)]) {
  sales = sold.map(((dish, servings)) => Sale { at: june(4), dish, servings })
  stored(api.upload("first-week", sales, Covering("till", june(2), june(9))))
}

// Cheese costs 10.00 and flour 1.50. The first week's pizzas take 18 kg and 22.5 kg of them, and
// 0.5 kg of cheese is wasted. Nothing is counted yet.
fn open_kitchen() {
  for name in ["cheese", "flour"] { created(api.add_item(name)) }
  created(api.deliver(june(1), [("cheese", 10, 100)]))
  created(api.deliver(june(1), [("flour", 20, 30)]))
  created(api.add_dish("pizza", [("cheese", 0.2), ("flour", 0.25)]))
  created(api.waste(june(5), [("cheese", 0.5)]))
  stored(api.set_source("till", june(2)))
  sell_in_first_week([("pizza", 90)])
}

fn open_for_a_week(cheese_left: Quantity = 30, flour_left: Quantity = 20) {
  open_kitchen()
  created(api.count(june(2), [("cheese", 50), ("flour", 40)]))
  created(api.count(june(9), [("cheese", cheese_left), ("flour", flour_left)]))
}

// An ingredient's costs in the latest report.
fn costs(ingredient: Str) -> Text {
  found = owner().get("/report")
  entry = entry_of(found, ingredient)
  ["used", "waste", "gap"].map(cost => "{cost} {found.json_at("{entry}.{cost}_cost")}").join(", ")
}

// A report's four sums, and the ingredients that have no price.
fn totals(query: Str = "") -> Text {
  found = owner().get("/report?{query}")
  sums = ["used", "waste", "gap", "loss"].map(sum => "{sum} {found.json_at("totals.{sum}_cost")}")
  unpriced = paths_in(found, "totals.unpriced").map(path => found.text_at(path))
  (sums + unpriced.map(name => "without {name}")).join(", ")
}

test "each ingredient's use is priced, and the report adds up the costs" {
  with_server(() => {
    open_for_a_week()
    expect costs("cheese") == "used 200.00, waste 5.00, gap 15.00"
    expect costs("flour") == "used 30.00, waste 0.00, gap -3.75"
    expect owner().get("/report").json_at("totals")
      == `{"used_cost":230.00,"waste_cost":5.00,"gap_cost":11.25,"loss_cost":15.00,"unpriced":[]}`
  })
}

test "an ingredient that was never paid for has no cost" {
  with_server(() => {
    open_kitchen()
    for name in ["basil", "Salt"] { created(api.add_item(name)) }
    created(api.deliver(june(1), [("Salt", 2, 0)]))
    created(api.count(june(2), [("cheese", 50), ("flour", 40), ("basil", 3), ("Salt", 5)]))
    created(api.count(june(9), [("cheese", 30), ("flour", 20), ("basil", 1), ("Salt", 5)]))
    for name in ["basil", "Salt"] { expect costs(name) == "used null, waste null, gap null" }

    expect totals() == "used 230.00, waste 5.00, gap 11.25, loss 15.00, without Salt, without basil"
  })
}

test "what went into a sauce is paid for once" {
  with_server(() => {
    open_kitchen()
    created(api.add_item("tomato"))
    created(api.deliver(june(1), [("tomato", 30, 60)]))
    created(api.add_item("sauce", "l", Prep { makes: 3, lines: [("tomato", 6)] }))
    created(api.add_dish("pasta", [("sauce", 0.2)]))
    sell_in_first_week([("pizza", 90), ("pasta", 20)])
    created(api.count(june(2), [("cheese", 50), ("flour", 40), ("tomato", 10), ("sauce", 3)]))
    created(api.count(june(9), [("cheese", 30), ("flour", 20), ("tomato", 4), ("sauce", 1.5)]))
    expect costs("tomato") == "used 18.00, waste 0.00, gap 2.00"
    expect totals() == "used 248.00, waste 5.00, gap 13.25, loss 17.00"
  })
}

test "each cost is rounded to the cent by itself" {
  with_server(() => {
    names: List<Str> = ["oats", "rice", "rye"]
    for name in names {
      created(api.add_item(name))
      created(api.deliver(june(1), [(name, 3, 1)]))
    }

    created(api.count(june(2), [("oats", 3), ("rice", 3), ("rye", 3)]))
    created(api.count(june(9), [("oats", 2), ("rice", 2), ("rye", 2)]))
    for name in names { expect costs(name) == "used 0.33, waste 0.00, gap 0.33" }

    expect totals() == "used 0.99, waste 0.00, gap 0.99, loss 0.99"
  })
}

test "half a cent of use goes to the even cent, as a gap's does" {
  with_server(() => {
    for name in ["oats", "rice"] {
      created(api.add_item(name))
      created(api.deliver(june(1), [(name, 2, 0.01)]))
    }

    created(api.count(june(2), [("oats", 5), ("rice", 7)]))
    created(api.count(june(9), [("oats", 0), ("rice", 0)]))
    expect costs("oats") == "used 0.02, waste 0.00, gap 0.02"
    expect costs("rice") == "used 0.04, waste 0.00, gap 0.04"
  })
}

test "stock that grew with no delivery has a negative cost" {
  with_server(() => {
    open_for_a_week(cheese_left: 32, flour_left: 44)
    expect costs("flour") == "used -6.00, waste 0.00, gap -39.75"
    expect totals() == "used 174.00, waste 5.00, gap -44.75, loss 0.00"
  })
}

test "each report prices its own period, so two weeks needn't add up to the fortnight" {
  with_server(() => {
    open_kitchen()
    first = id_of(api.count(june(2), [("cheese", 50), ("flour", 40)]))
    second = id_of(api.count(june(9), [("cheese", 30), ("flour", 20)]))
    created(api.deliver(june(10), [("cheese", 10, 140)]))
    stored(api.upload("second-week", [pizzas(june(12), 40)], Covering("till", june(9), june(16))))
    created(api.count(june(16), [("cheese", 30), ("flour", 10)]))

    expect totals() == "used 155.00, waste 0.00, gap 28.00, loss 28.00"
    expect totals("opening={first}") == "used 465.00, waste 7.00, gap 45.25, loss 49.00"
    expect totals("closing={second}") == "used 230.00, waste 5.00, gap 11.25, loss 15.00"
  })
}

test "one small purchase prices the whole period" {
  with_server(() => {
    pizzeria.open_with_flour()
    created(api.deliver(june(3), [("cheese", 0.1, 5)]))
    expect figure("cheese", "unit_cost") == "50.000000"
    expect costs("cheese") == "used 1005.00, waste 0.00, gap 105.00"
  })
}

test "use that a count leaves unknown has no cost, and no total until it's counted" {
  with_server(() => {
    open_kitchen()
    created(api.count(june(2), [("cheese", 50), ("flour", 40)]))
    id = id_of(api.count(june(9), [("flour", 20)]))
    expect costs("cheese") == "used null, waste 5.00, gap null"
    expect totals() == "used null, waste 5.00, gap null, loss null"

    expect api.extend_count(id, [("cheese", 30)]).status() == 200
    expect totals() == "used 230.00, waste 5.00, gap 11.25, loss 15.00"
  })
}

test "while sales are missing, what the food cost is known, and what was lost isn't" {
  with_server(() => {
    open_for_a_week()
    expect owner().delete("/sales/first-week").status() == 204
    expect totals() == "used 230.00, waste 5.00, gap null, loss null"
  })
}

test "an ingredient with no price adds nothing, even if nobody counted it" {
  with_server(() => {
    open_for_a_week()
    created(api.add_item("basil"))
    expect totals() == "used 230.00, waste 5.00, gap 11.25, loss 15.00, without basil"
  })
}

test "a cost or a sum that's too large to show is refused" {
  with_server(() => {
    for name in ["saffron", "truffle"] {
      created(api.add_item(name))
      created(api.deliver(june(1), [(name, 0.001, 1_000_000_000)]))
    }

    first = id_of(api.count(june(2), [("saffron", 100_000), ("truffle", 50_000)]))
    second = id_of(api.count(june(9), [("saffron", 50_000), ("truffle", 50_000)]))
    third = id_of(api.count(june(16), [("saffron", 0), ("truffle", 0)]))
    half = "50000000000000000.00"
    expect totals("closing={second}") == "used {half}, waste 0.00, gap {half}, loss {half}"

    // In the second week each cost fits, and over the fortnight the saffron's doesn't.
    for opening in [second, first] {
      reply = owner().get("/report?opening={opening}&closing={third}")
      expect reply.status() == 422 and reply.text_at("code") == "too_large"
    }
  })
}
