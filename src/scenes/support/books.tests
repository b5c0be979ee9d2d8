// A kitchen for scenes about what its food cost, in June 2026.
import /src/amounts { Quantity }
import ./api { Covering, Sale }
import ./harness { owner }
import ./replies { created, entry_of, paths_in, stored }
import ./times { june }

// It replaces the till's sales from June 2 to June 9.
pub fn sell_in_first_week(sold: [(Str, Size)]) {
  sales = sold.map(((dish, servings)) => Sale { at: june(4), dish, servings })
  stored(api.upload("first-week", sales, Covering("till", june(2), june(9))))
}

// Cheese costs 10.00 and flour 1.50. The first week's pizzas take 18 kg and 22.5 kg of them, and
// 0.5 kg of cheese is wasted. Nothing is counted yet.
pub fn open() {
  for name in ["cheese", "flour"] { created(api.add_item(name)) }
  created(api.deliver(june(1), [("cheese", 10, 100)]))
  created(api.deliver(june(1), [("flour", 20, 30)]))
  created(api.add_dish("pizza", [("cheese", 0.2), ("flour", 0.25)]))
  created(api.waste(june(5), [("cheese", 0.5)]))
  stored(api.set_source("till", june(2)))
  sell_in_first_week([("pizza", 90)])
}

pub fn open_for_a_week(cheese_left: Quantity = 30, flour_left: Quantity = 20) {
  open()
  created(api.count(june(2), [("cheese", 50), ("flour", 40)]))
  created(api.count(june(9), [("cheese", cheese_left), ("flour", flour_left)]))
}

// An ingredient's costs in the latest report.
pub fn costs(ingredient: Str) -> Text {
  found = owner().get("/report")
  entry = entry_of(found, ingredient)
  ["used", "waste", "gap"].map(cost => "{cost} {found.json_at("{entry}.{cost}_cost")}").join(", ")
}

// A report's four sums, and the ingredients that have no price.
pub fn totals(query: Str = "") -> Text {
  found = owner().get("/report?{query}")
  sums = ["used", "waste", "gap", "loss"].map(sum => "{sum} {found.json_at("totals.{sum}_cost")}")
  unpriced = paths_in(found, "totals.unpriced").map(path => found.text_at(path))
  (sums + unpriced.map(name => "without {name}")).join(", ")
}
