// Turns prepared items, such as a sauce that's made from a stock, back into raw ingredients.
import graph
import json { Json }
import ./amounts { Line, Yield }

// The lines make this much of a prepared item.
pub data Recipe { makes: Yield, lines: List<Line> }
pub Recipe is Json

// How much of an ingredient is in one unit of an item, where `whole` is one unit of the ingredient.
// It's nine places finer than an Amount, so that a third of a batch adds up to no visible error.
pub type Share = Int where 0 <= it <= 1_000_000 * whole
pub const whole = 1_000_000_000_000

// An item that has some of an ingredient in it. A raw ingredient is one of its own holders.
pub data Holder { item: Text, share: Share }

pub const max_ingredients = 200  // in one prepared item

pub type Flaw = made_from_itself | too_concentrated | too_many_ingredients

// The raw ingredients of one item.
type Contents = Map<Text, Share>

// Spreads what goes into a batch over what comes out.
fn share_of_yield(put_in: i128, makes: Yield) -> Share? {
  require put_in >= 0

  // The batch holds what went into it, to within half of a Share's last place for each unit made.
  claim if result is some(share) {
    -makes.units <= 2 * (share * makes.units - put_in) <= makes.units
  }

  claim if put_in <= 1_000_000 * whole * makes.units { result is not none }

  nearest = (2 * put_in + makes.units) / (2 * makes.units)
  Share.of(try Int.of(nearest))
}

fn contents_of(recipe: Recipe, known: Map<Text, Contents>) -> Contents {
  var put_in = Map<Text, i128>()
  for line in recipe.lines {
    inner = known.get(line.item) else panic("an item is broken down before what's made from it")
    for ingredient, share in inner {
      put_in.get_or_insert(ingredient, 0) += i128(line.quantity.units) * share
    }
  }

  if put_in.size > max_ingredients { fail Flaw.too_many_ingredients }

  var contents = Contents()
  for ingredient, total in put_in {
    contents[ingredient] = share_of_yield(total, recipe.makes) else fail Flaw.too_concentrated
  }

  contents
}

// Returns the holders of each raw ingredient. Every line has to name one of these items.
pub fn holders(raw: [Text], prepared: Map<Text, Recipe>) -> Map<Text, List<Holder>> {
  var edges = List<(Text, Text)>()
  for name, recipe in prepared {
    for line in recipe.lines { edges.push((name, line.item)) }
  }

  :sorted(order) =
    graph.dependency_order(raw + prepared.keys(), edges) else fail Flaw.made_from_itself

  var known = Map<Text, Contents>(), found = Map<Text, List<Holder>>()
  for item in order {
    var contents = Contents()
    if prepared.get(item) is some(recipe) {
      contents = contents_of(recipe, known)
    } else {
      contents[item] = whole
    }

    for ingredient, share in contents {
      found.get_or_insert(ingredient, []).push(Holder { item, share })
    }

    known[item] = contents
  }

  found
}
