// A kitchen for scenes about trends. It has nine weekly counts, 0 to 8, and no source.
import /src/amounts { Quantity }
import ./api { Lines, Sale }
import ./harness { owner }
import ./replies { created, entry_of, stored }
import ./times { june }

pub const usual_sales: List<Int> = [80, 120, 90, 110, 80, 120, 90, 110]

pub fn time_of_count(number: Int) -> Moment { june(1 + 7 * number) }

// A pizza has only flour, and lemonade only lemon. Nothing has the ingredient yet.
pub fn open(ingredient: Str) {
  for name in [ingredient, "flour", "lemon"] { created(api.add_item(name)) }
  created(api.add_dish("pizza", [("flour", 0.25)]))
  created(api.add_dish("lemonade", [("lemon", 0.1)]))
}

// Sells the dish in the middle of each week.
pub fn sell_weekly(dish: Str, weekly: [Int], without: List<Text> = []) {
  var sales = List<Sale>()
  for week, servings in weekly {
    if servings > 0 {
      sales.push(Sale { at: time_of_count(week) + 84h, dish, servings, without })
    }
  }

  stored(api.upload("{dish}-{without.size}", sales))
}

// The item is on the counts from `first` on, for as long as its quantities last. Every count finds
// none of the `empty` items.
pub fn count_weekly(item: Str, quantities: [Quantity], first: Int = 0, empty: [Str] = ["lemon"]) {
  for number in 0..9 {
    var found: Lines = empty.map(name => (Text(name), Quantity(0)))
    if quantities.get(number - first) is some(quantity) { found.push((item, quantity)) }
    created(api.count(time_of_count(number), found))
  }
}

// The ingredient's gap in the last week, and its trend.
pub fn trend(ingredient: Str) -> Text {
  found = owner().get("/report")
  entry = entry_of(found, ingredient)
  var named = found.json_at("{entry}.trend.dishes")
  for label in ["dish", "in_recipe", "correlation", "gap_per_serving"] {
    named = named.replace("\"{label}\":", "")
  }

  named = named.replace("\"", "").replace(",", ", ").replace("\{", "(").replace("}", ")")
  gap = found.json_at("{entry}.amounts.gap")
  "gap {gap}, periods {found.int_at("{entry}.trend.periods")}, dishes {named}"
}
