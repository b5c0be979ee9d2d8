// What the kitchen keeps on its shelves: raw ingredients, and items that it prepares from them.
import json { Json }
import sql { Row }
import ./journal { Count }
import ./recipes { Holder, Recipe }
import ./usage { Tally }

// A manager's word that the kitchen had none of an item before one time, or after another.
pub data Stocked { from: Moment? = none, until: Moment? = none }
pub Stocked is Json

pub fn Stocked.covers(self, at: Moment) -> Bool {
  claim result
    == not ((@from is some(first) and at < first) or (@until is some(last) and at > last))

  (@from else at) <= at <= (@until else at)
}

pub fn Stocked.is_limited(self) -> Bool { @from is not none or @until is not none }

// It's raw if it has no recipe.
pub data Item { name: Text, unit: Text, recipe: Recipe? = none, stocked: Stocked = Stocked {} }
pub Item is Json

pub data Catalog { items: Map<Text, Item> }

pub fn Catalog.holders(self) -> Map<Text, List<Holder>> {
  var raw = List<Text>(), prepared = Map<Text, Recipe>()
  for name, item in @items {
    if item.recipe is some(recipe) { prepared[name] = recipe } else { raw.push(name) }
  }

  recipes.holders(raw, prepared)
}

// What's known to be on the shelves at a count.
pub fn Catalog.on_shelves(self, count: Count) -> Tally {
  // Nothing is known that wasn't counted, unless a manager has said that it wasn't stocked.
  claim every name, total in result {
    count.lines.any(line => line.item == name and line.quantity == total)
      or (total == 0 and @items.get(name) is some(item) and not item.stocked.covers(count.at))
  }

  claim every line in count.lines { result.has(line.item) }

  var found = Tally()
  for name, item in @items {
    if not item.stocked.covers(count.at) { found[name] = 0 }
  }

  for line in count.lines { found[line.item] = line.quantity }

  found
}

// The first and last times that some records or sales had any of an item.
pub data Sighting { item: Text, first: Moment, last: Moment }
pub Sighting is Row

// The items that were there at a time when their spans say that there was none. A sauce can outlast
// what it's made from, but it can't come before that.
pub fn Catalog.contradicted(self, seen: [Sighting]) -> List<Text> {
  var found = List<Text>(), visited = Set<Text>()

  // The earliest go first, so that no item has to be visited twice.
  for sighting in seen.sorted_by(sighting => sighting.first) {
    if not @items[sighting.item].stocked.covers(sighting.last) { found.push(sighting.item) }

    var waiting: List<Text> = [sighting.item]
    while waiting.pop() is some(name) {
      if visited.has(name) { continue }
      visited.add(name)
      if @items[name].stocked.from is some(from) and sighting.first < from { found.push(name) }
      if @items[name].recipe is some(recipe) {
        for line in recipe.lines { waiting.push(line.item) }
      }
    }
  }

  found
}
