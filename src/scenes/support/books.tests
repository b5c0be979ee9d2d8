// A kitchen for scenes about what its food cost, in June 2026.
import json
import /src/amounts { Line, Price, Quantity, Yield }
import /src/journal { Count, Delivery, Purchase }
import ./pizzeria
import ./harness { add, owner }
import ./times { june }

pub fn add_ingredient(name: Str) {
  _ = add("/items", json.object().put("name", name).put("unit", "kg").finish())
}

pub fn deliver(at: Moment, item: Str, quantity: Yield, cost: Price) {
  _ = add("/deliveries", json.encode(Delivery { at, lines: [Purchase { item, quantity, cost }] }))
}

// Returns the count's id.
pub fn count(day: Int, shelves: [(Str, Quantity)]) -> Int {
  lines = shelves.map(((item, quantity)) => Line { item, quantity })
  add("/counts", json.encode(Count { at: june(day), lines })).int_at("id")
}

data Sale is json.Json { at: Moment, dish: Text, servings: Int }

// It replaces the till's sales from June 2 to June 9.
pub fn sell_in_first_week(sold: [(Str, Int)]) {
  sales = sold.map(((dish, servings)) => Sale { at: june(4), dish, servings })
  body = json.object().put("source", "till").put("from", june(2)).put("to", june(9))
  expect owner().put("/sales/first-week", body.put("sales", sales).finish()).status() == 204
}

// Cheese costs 10.00 and flour 1.50. The first week's pizzas take 18 kg and 22.5 kg of them, and
// 0.5 kg of cheese is wasted. Nothing is counted yet.
pub fn open() {
  for name in ["cheese", "flour"] { add_ingredient(name) }
  deliver(june(1), "cheese", 10, 100)
  deliver(june(1), "flour", 20, 30)
  _ = add(
    "/dishes",
    `{"name":"pizza","lines":[{"item":"cheese","quantity":0.2},{"item":"flour","quantity":0.25}]}`,
  )
  _ = add("/waste", `{"at":"2026-06-05T00:00:00Z","lines":[{"item":"cheese","quantity":0.5}]}`)
  expect pizzeria.set_source("till", june(2)).status() == 204
  sell_in_first_week([("pizza", 90)])
}

pub fn open_for_a_week(cheese_left: Quantity = 30, flour_left: Quantity = 20) {
  open()
  _ = count(2, [("cheese", 50), ("flour", 40)])
  _ = count(9, [("cheese", cheese_left), ("flour", flour_left)])
}

// An ingredient's costs in the latest report, from whichever list has it.
pub fn costs(ingredient: Str) -> Text {
  found = owner().get("/report")
  entries = ["gaps", "unknown"].flat_map(
    list => List.filled_by(found.int_at("{list}.size"), at => "{list}.{at}")
  )
  entry = entries.first_where(path => found.text_at("{path}.ingredient") == ingredient)
    else panic("every ingredient is listed")
  ["used", "waste", "gap"].map(cost => "{cost} {found.json_at("{entry}.{cost}_cost")}").join(", ")
}

// A report's four sums, and the ingredients that have no price.
pub fn totals(query: Str = "") -> Text {
  found = owner().get("/report?{query}")
  sums = ["used", "waste", "gap", "loss"].map(sum => "{sum} {found.json_at("totals.{sum}_cost")}")
  unpriced = List.filled_by(
    found.int_at("totals.unpriced.size"),
    at => found.text_at("totals.unpriced.{at}"),
  )
  (sums + unpriced.map(name => "without {name}")).join(", ")
}
