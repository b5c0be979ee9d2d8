import ./amounts { Quantity }

fn recipe(makes: Yield, lines: [(Str, Quantity)]) -> Recipe {
  Recipe { makes, lines: lines.map(((item, quantity)) => Line { item, quantity }) }
}

fn tomato_shares(prepared: [(Text, Recipe)]) -> Map<Text, Int> {
  found = holders(["tomato", "beef"], Map.of_pairs(prepared))
  Map.of(found.get("tomato") else panic("it's raw"), holder => (holder.item, Int(holder.share)))
}

test "an ingredient is traced through each sauce that leads to it, and no other" {
  shares = tomato_shares([
    ("ragu", recipe(10, [("passata", 4), ("tomato", 1), ("beef", 3)])),
    ("passata", recipe(2, [("tomato", 5)])),
    ("patty", recipe(10, [("beef", 2)])),
  ])
  expect shares
    == Map.of_pairs([("tomato", whole), ("passata", whole * 5 / 2), ("ragu", whole * 11 / 10)])
}

test "a trace too small to measure still makes a holder" {
  shares = tomato_shares([
    ("weak", recipe(1_000_000, [("tomato", 0.001)])),
    ("weaker", recipe(1_000_000, [("weak", 0.001)])),
  ])
  expect shares.get("weaker") == 0
}

test "a sauce can't be made from itself" {
  expect tomato_shares([("a", recipe(1, [("a", 1)]))]) fails :made_from_itself
  expect tomato_shares([
    ("a", recipe(1, [("b", 1)])),
    ("b", recipe(1, [("a", 1)])),
  ]) fails :made_from_itself
}

test "a unit can hold a million units, and no more" {
  expect tomato_shares([("a", recipe(1, [("tomato", 1_000_000)]))]).get("a") == 1_000_000 * whole
  expect tomato_shares([("a", recipe(0.999, [("tomato", 1_000_000)]))]) fails :too_concentrated
}

test "a sauce can't have over 200 raw ingredients" {
  raw = List.filled_by(201, at => "spice {at}")
  blend = Recipe { makes: 1, lines: raw.map(item => Line { item, quantity: 1 }) }
  expect holders(raw, Map.of_pairs([("blend", blend)])) fails :too_many_ingredients
}
