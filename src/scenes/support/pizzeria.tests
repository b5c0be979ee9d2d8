// A kitchen for scenes that need only one dish.
import ./api { Covering, Sale }
import ./harness { owner }
import ./replies { created, first_gap, paths_in, stored }
import ./times { june }

pub fn pizzas(at: Moment, servings: Size) -> Sale { Sale { at, dish: "pizza", servings } }

// A pizza takes 0.1 kg of cheese.
pub fn add_pizza() {
  created(api.add_item("cheese"))
  created(api.add_dish("pizza", [("cheese", 0.1)]))
}

fn buy_cheese() { created(api.deliver(june(1), [("cheese", 10, 100)])) }

// A pizza takes 0.2 kg of cheese, at 10.00 each, and the till's sales are due from June 2.
pub fn add_till() {
  add_pizza()
  buy_cheese()
  stored(api.change_recipe("pizza", Moment.epoch(), [("cheese", 0.2)]))
  stored(api.set_source("till", june(2)))
}

// It used 20 kg from June 2 to June 9. The till's uploads explain 18, and leave out June 5 to 6.
pub fn open_with_a_day_missing() {
  add_till()
  created(api.count(june(2), [("cheese", 50)]))
  created(api.count(june(9), [("cheese", 30)]))
  stored(api.upload("a", [pizzas(june(4), 40)], Covering("till", june(2), june(5))))
  stored(api.upload("b", [pizzas(june(8), 50)], Covering("till", june(6), june(9))))
}

// Its last week expects 20 kg of cheese, at 10.00 each, and has no gap.
pub fn open() {
  add_pizza()
  buy_cheese()
  stored(api.change_recipe("pizza", june(15), [("cheese", 0.2)]))
  created(api.count(june(16), [("cheese", 50)]))
  created(api.count(june(23), [("cheese", 30)]))
  stored(api.upload("june-20", [pizzas(june(20), 100)]))
}

// A pizza takes 0.2 kg of cheese, at 10.00 each, and 0.1 kg of flour. From June 2 to June 9 it used
// 20 kg of cheese, and the upload `june` explains 18. It has no source.
pub fn open_with_flour() {
  for name in ["cheese", "flour"] { created(api.add_item(name)) }
  created(api.add_dish("pizza", [("cheese", 0.2), ("flour", 0.1)]))
  buy_cheese()
  created(api.count(june(2), [("cheese", 50), ("flour", 20)]))
  created(api.count(june(9), [("cheese", 30), ("flour", 11)]))
  stored(api.upload("june", [pizzas(june(4), 90)]))
  expect first_gap() == "expected 18.000, gap 2.000, cost 20.00"
}

// The cheese in each of the pizza's recipes, as they're listed.
pub fn recipes() -> List<Text> {
  listed = owner().get("/dishes")
  paths_in(listed, "dishes.0.recipes").map(recipe => listed.json_at("{recipe}.lines.0.quantity"))
}
