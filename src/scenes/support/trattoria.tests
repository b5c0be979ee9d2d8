// A kitchen for scenes that need a sauce or an extra, in February 2027.
import json
import /src/amounts { Line, Quantity }
import ./harness { add }
import ./times { evening }

// A liter of sauce holds 2 kg of tomato.
pub fn add_items() {
  _ = add("/items", `{"name":"tomato","unit":"kg"}`)
  _ = add("/items", `{"name":"cheese","unit":"kg"}`)
  _ = add(
    "/items",
    `{"name":"sauce","unit":"l","recipe":{"makes":3,"lines":[{"item":"tomato","quantity":6}]}}`,
  )
}

pub fn add_menu() {
  add_items()
  _ = add(
    "/dishes",
    `{"name":"pizza","lines":[{"item":"sauce","quantity":0.1},{"item":"cheese","quantity":0.2}]}`,
  )
  _ = add("/dishes", `{"name":"salad","lines":[{"item":"tomato","quantity":0.3}]}`)
  _ = add("/dishes", `{"name":"extra cheese","lines":[{"item":"cheese","quantity":0.05}]}`)
}

// Counts the shelves that evening, and returns the count's id.
pub fn count(day: Int, shelves: [(Str, Quantity)]) -> Int {
  lines = shelves.map(((item, quantity)) => Line { item, quantity })
  body = json.object().put("at", evening(day)).put("lines", lines)
  add("/counts", body.finish()).int_at("id")
}
