// What the kitchen keeps on its shelves: raw ingredients, and items that it prepares from them.
import json { Json }
import ./journal { Count }
import ./recipes { Holder, Recipe }
import ./usage { Tally }

// It's raw if it has no recipe.
pub data Item { name: Text, unit: Text, recipe: Recipe? = none }
pub Item is Json

pub data Catalog { items: Map<Text, Item> }

pub fn Catalog.holders(self) -> Map<Text, List<Holder>> {
  var raw = List<Text>(), prepared = Map<Text, Recipe>()
  for name, item in @items {
    if item.recipe is some(recipe) { prepared[name] = recipe } else { raw.push(name) }
  }

  recipes.holders(raw, prepared)
}

// What's known to be on the shelves at a count.
pub fn Catalog.on_shelves(self, count: Count) -> Tally {
  var found = Tally()
  for line in count.lines { found[line.item] = line.quantity }
  found
}
