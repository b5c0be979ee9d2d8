import ./amounts { Quantity }

fn recipe(makes: Yield, lines: [(Str, Quantity)]) -> Recipe {
  Recipe { makes, lines: lines.map(((item, quantity)) => Line { item, quantity }) }
}

fn tomato_shares(prepared: [(Text, Recipe)]) -> Map<Text, Int> {
  found = holders(["tomato", "beef"], Map.of_pairs(prepared))
  Map.of(found.get("tomato") else panic("it's raw"), holder => (holder.item, Int(holder.share)))
}

test "an ingredient is traced through each sauce that leads to it, and no other" {
  shares = tomato_shares([
    ("ragu", recipe(10, [("passata", 4), ("tomato", 1), ("beef", 3)])),
    ("passata", recipe(2, [("tomato", 5)])),
    ("patty", recipe(10, [("beef", 2)])),
  ])
  expect shares
    == Map.of_pairs([("tomato", whole), ("passata", whole * 5 / 2), ("ragu", whole * 11 / 10)])
}

test "a trace too small to measure still makes a holder" {
  shares = tomato_shares([
    ("weak", recipe(1_000_000, [("tomato", 0.001)])),
    ("weaker", recipe(1_000_000, [("weak", 0.001)])),
  ])
  expect shares.get("weaker") == 0
}

test "a sauce can't be made from itself" {
  expect tomato_shares([("a", recipe(1, [("a", 1)]))]) fails :made_from_itself
  expect tomato_shares([
    ("a", recipe(1, [("b", 1)])),
    ("b", recipe(1, [("a", 1)])),
  ]) fails :made_from_itself
}

test "a unit can hold a million units, and no more" {
  expect tomato_shares([("a", recipe(1, [("tomato", 1_000_000)]))]).get("a") == 1_000_000 * whole
  expect tomato_shares([("a", recipe(0.999, [("tomato", 1_000_000)]))]) fails :too_concentrated
}

test "a sauce can't have over 200 raw ingredients" {
  raw = List.filled_by(201, at => "spice {at}")
  blend = Recipe { makes: 1, lines: raw.map(item => Line { item, quantity: 1 }) }
  expect holders(raw, Map.of_pairs([("blend", blend)])) fails :too_many_ingredients
}

// ## Recipes of any shape

// Tomato and beef are 0 and 1, and the sauces come after them.
type Sauce = Int where 2 <= it <= 6
type AnyItem = Int where 0 <= it <= 6
type Portions = Int where 1 <= it <= 2

// Five of these in a row still divide a Share exactly.
table BatchSize | makes: Int {
  one           | 1
  two           | 2
  four          | 4
  five          | 5
}

type Cookbook { sizes: [BatchSize; 7], lines: Map<(Int, Int), Portions> }

// The names aren't in the order of the recipes.
const names: List<Text> = ["tomato", "beef", "c", "e", "a", "d", "b"]

fn Cookbook.lines_of(self, sauce: Int) -> List<(Int, Int)> {
  @lines.filter_map((key, portions) => if key.0 == sauce { (key.1, Int(portions)) } else { none })
}

fn Cookbook.has_loop(self, path: [Int]) -> Bool {
  @lines_of(path[path.size - 1]).any(((item, _)) => path.has(item) or @has_loop(path + [item]))
}

// Follows every path down to the ingredient.
fn Cookbook.share(self, item: Int, ingredient: Int) -> Int {
  if item == ingredient { return whole }
  put_in = @lines_of(item).sum(((inner, portions)) => portions * @share(inner, ingredient))
  put_in / @sizes[item].makes
}

test "recipes of any shape give the shares that each path adds up to, unless they loop" (
  sizes: [BatchSize; 7],
  lines: List<(Sauce, AnyItem, Portions)>,
  may_loop: Bool,
) {
  var book = Cookbook { sizes, lines: Map() }
  for (sauce, item, portions) in lines {
    book.lines[(sauce, if may_loop { item } else { item % sauce })] = portions
  }

  var prepared = Map<Text, Recipe>()
  for sauce in reverse 2..7 {
    used = book.lines_of(sauce)
      .map(((item, portions)) => Line { item: names[item], quantity: Quantity(portions) })
    prepared[names[sauce]] = Recipe { makes: Yield(sizes[sauce].makes), lines: used }
  }

  if [2, 3, 4, 5, 6].any(sauce => book.has_loop([sauce])) {
    expect holders(names[..2], prepared) fails :made_from_itself
    return
  }

  found = holders(names[..2], prepared)
  for ingredient in 0..2 {
    expected = List.filled_by(7, item => (names[item], book.share(item, ingredient)))
    expect found[names[ingredient]].map(holder => (holder.item, Int(holder.share))).sorted()
      == expected.filter(((_, share)) => share > 0).sorted()
  }
}
