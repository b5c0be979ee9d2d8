// A kitchen for scenes, with one dish and one ingredient, in June 2026.
import ./api { Covering, Sale }
import ./harness { owner }
import ./replies { created, stored }
import ./times { june }

pub fn pizzas(at: Moment, servings: Size) -> Sale { Sale { at, dish: "pizza", servings } }

// The uploads' names, as they're listed.
pub fn uploads() -> List<Text> {
  listed = owner().get("/sales")
  List.filled_by(listed.int_at("items.size"), at => listed.text_at("items.{at}.name"))
}

// A pizza takes 0.1 kg of cheese.
pub fn add_pizza() {
  created(api.add_item("cheese"))
  created(api.add_dish("pizza", [("cheese", 0.1)]))
}

fn buy_cheese() { created(api.deliver(june(1), [("cheese", 10, 100)])) }

// A pizza takes 0.2 kg of cheese, at 10.00 each, and the till's sales are due from June 2.
pub fn add_till() {
  add_pizza()
  buy_cheese()
  stored(api.change_recipe("pizza", Moment.epoch(), [("cheese", 0.2)]))
  stored(api.set_source("till", june(2)))
}

// It used 20 kg from June 2 to June 9. The till's uploads explain 18, and leave out June 5 to 6.
pub fn open_with_a_day_missing() {
  add_till()
  created(api.count(june(2), [("cheese", 50)]))
  created(api.count(june(9), [("cheese", 30)]))
  stored(api.upload("a", [pizzas(june(4), 40)], Covering("till", june(2), june(5))))
  stored(api.upload("b", [pizzas(june(8), 50)], Covering("till", june(6), june(9))))
}

// Its last week expects 20 kg of cheese, at 10.00 each, and has no gap.
pub fn open() {
  add_pizza()
  buy_cheese()
  stored(api.change_recipe("pizza", june(15), [("cheese", 0.2)]))
  created(api.count(june(16), [("cheese", 50)]))
  created(api.count(june(23), [("cheese", 30)]))
  stored(api.upload("june-20", [pizzas(june(20), 100)]))
}

// The cheese in each of the pizza's recipes, as they're listed.
pub fn recipes() -> List<Text> {
  listed = owner().get("/dishes")
  List.filled_by(
    listed.int_at("dishes.0.recipes.size"),
    at => listed.json_at("dishes.0.recipes.{at}.lines.0.quantity"),
  )
}

pub fn report(query: Str = "") -> Text {
  found = owner().get("/report?{query}")
  expected = found.json_at("gaps.0.amounts.expected")
  gap = found.json_at("gaps.0.amounts.gap")
  "expected {expected}, gap {gap}, cost {found.json_at("gaps.0.gap_cost")}"
}

// Each as its source and two days of June, such as "till 05-06".
pub fn missing_sales() -> List<Text> {
  found = owner().get("/report")
  List.filled_by(found.int_at("missing_sales.size"), at => {
    entry = "missing_sales.{at}"
    days = ["from", "to"].map(end => Text(found.text_at("{entry}.{end}")[8..10]))
    "{found.text_at("{entry}.source")} {days.join("-")}"
  })
}
