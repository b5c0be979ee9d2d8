// A kitchen for scenes, with one dish and one ingredient, in June 2026.
import json
import server/scenarios { Reply }
import ./amounts { Line, Quantity }
import ./scenes { add, owner }

pub fn june(day: Int) -> Moment { Moment.from_seconds(1_780_272_000) + 24h * (day - 1) }

expect "{june(1)}".starts_with("2026-06-01T00:00:00")

fn cheese(quantity: Quantity) -> List<Line> { [Line { item: "cheese", quantity }] }

// Returns the count's id.
pub fn count(at: Moment, quantity: Quantity) -> Int {
  add("/counts", json.object().put("at", at).put("lines", cheese(quantity)).finish()).int_at("id")
}

pub fn change_recipe(from: Moment, quantity: Quantity) {
  body = json.object().put("from", from).put("lines", cheese(quantity))
  expect owner().put("/dishes/pizza/recipe", body.finish()).status() == 204
}

pub fn sell(upload: Str, times: [Moment], servings: Int) -> Reply {
  sales = times.map(at => {
    json.object().put("at", at).put("dish", "pizza").put("servings", servings).finish()
  })

  owner().put("/sales/{upload.percent_encode()}", `{"sales":[` + sales.join(",") + "]}")
}

pub fn set_source(name: Str, from: Moment, until: Moment? = none) -> Reply {
  var body = json.object().put("from", from)
  if until is some(last) { body = body.put("until", last) }
  owner().put("/sources/{name.percent_encode()}", body.finish())
}

// A pizza takes 0.1 kg of cheese.
pub fn add_pizza() {
  _ = add("/items", `{"name":"cheese","unit":"kg"}`)
  _ = add("/dishes", `{"name":"pizza","lines":[{"item":"cheese","quantity":0.1}]}`)
}

// Its last week expects 20 kg of cheese, at 10.00 each, and has no gap.
pub fn open() {
  add_pizza()
  _ = add(
    "/deliveries",
    `{"at":"2026-06-01T00:00:00Z","lines":[{"item":"cheese","quantity":10,"cost":100}]}`,
  )
  change_recipe(june(15), 0.2)
  _ = count(june(16), 50)
  _ = count(june(23), 30)
  expect sell("june-20", [june(20)], 100).status() == 204
}

// The cheese in each of the pizza's recipes, as they're listed.
pub fn recipes() -> List<Text> {
  listed = owner().get("/dishes")
  List.filled_by(
    listed.int_at("dishes.0.recipes.size"),
    at => listed.json_at("dishes.0.recipes.{at}.lines.0.quantity"),
  )
}

pub fn report(query: Str = "") -> Text {
  found = owner().get("/report?{query}")
  expected = found.json_at("gaps.0.amounts.expected")
  gap = found.json_at("gaps.0.amounts.gap")
  "expected {expected}, gap {gap}, cost {found.json_at("gaps.0.gap_cost")}"
}
