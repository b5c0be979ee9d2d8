// What the kitchen keeps on its shelves: raw ingredients, and items that it prepares from them.
import json { Json }
import ./recipes { Holder, Recipe }

// It's raw if it has no recipe.
pub data Item { name: Text, unit: Text, recipe: Recipe? = none }
pub Item is Json

pub data Catalog { items: Map<Text, Item> }

pub fn Catalog.holders(self) -> Map<Text, List<Holder>> {
  var raw = List<Text>(), prepared = Map<Text, Recipe>()
  for name, item in @items {
    if item.recipe is some(recipe) { prepared[name] = recipe } else { raw.push(name) }
  }

  recipes.holders(raw, prepared)
}
