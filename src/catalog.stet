// What the kitchen keeps on its shelves: raw ingredients, and items that it prepares from them.
import json { Json }
import sql { Row }
import ./journal { Count }
import ./recipes { Holder, Recipe }
import ./usage { Tally }

// A manager's word that the kitchen had none of an item before one time, or after another.
pub data Stocked { from: Moment? = none, until: Moment? = none }
pub Stocked is Json

pub fn Stocked.covers(self, at: Moment) -> Bool {
  claim result
    == not ((@from is some(first) and at < first) or (@until is some(last) and at > last))

  (@from else at) <= at <= (@until else at)
}

pub fn Stocked.covers_all(self, first: Moment, last: Moment) -> Bool {
  (@from else first) <= first and last <= (@until else last)
}

pub fn Stocked.is_limited(self) -> Bool { @from is not none or @until is not none }

// It's raw if it has no recipe.
pub data Item { name: Text, unit: Text, recipe: Recipe? = none, stocked: Stocked = Stocked {} }
pub Item is Json

pub data Catalog { items: Map<Text, Item> }

pub spec fn Catalog.is_raw(self, name: Text) -> Bool {
  @items.get(name) is some(item) and item.recipe is none
}

// These are all of an ingredient's holders and no others, each once and with its recipe's share.
pub spec fn Catalog.traces(self, ingredient: Text, holders: [Holder]) -> Bool {
  recipes.starts_from(holders, ingredient)
    and (every name, item in @items {
      if item.recipe is some(recipe) { recipes.follows(holders, name, recipe) }
    })
    and every name: Text {
      if recipes.holds(holders, name) {
        name == ingredient or (@items.get(name) is some(item) and item.recipe is not none)
      }
    }
}

pub fn Catalog.holders(self) -> Map<Text, List<Holder>> {
  claim if succeeds {
    every name, item in @items {
      if item.recipe is none { @traces(name, recipes.listed(result, name)) }
    }
  }

  var raw = List<Text>(), prepared = Map<Text, Recipe>()
  for name, item in @items {
    invariant every other, found in @items {
      _rest.has(other) or found.recipe is not none or raw.has(other)
    }

    invariant every other: Text {
      prepared.get(other) == if _rest.has(other) { none } else { @items.get(other)?.recipe }
    }

    if item.recipe is some(recipe) { prepared[name] = recipe } else { raw.push(name) }
  }

  recipes.holders(raw, prepared)
}

// Each item is a line in the recipe of the next, as with tomato, passata and ragu.
pub spec fn Catalog.is_chain(self, chain: [Text]) -> Bool {
  every at in 1..chain.size {
    @items.get(chain[at]) is some(item)
      and item.recipe is some(recipe)
      and any line in recipe.lines { line.item == chain[at - 1] }
  }
}

// However deep in a sauce an ingredient is, and however little there is of it, the sauce holds it.
pub proof fn is_held_at_any_depth(known: Catalog, chain: [Text], holders: [Holder]) {
  require not chain.is_empty() and known.is_chain(chain) and known.traces(chain[0], holders)

  claim recipes.holds(holders, chain[chain.size - 1])

  if chain.size > 1 {
    is_held_at_any_depth(known, chain[..chain.size - 1], holders)
  }
}

// The count has no line for it, and nobody has said that it wasn't stocked then.
pub spec fn Catalog.is_missing(self, name: Text, count: Count) -> Bool {
  @items.get(name) is some(item)
    and item.stocked.covers(count.at)
    and every line in count.lines { line.item != name }
}

// What's known to be on the shelves at a count.
pub fn Catalog.on_shelves(self, count: Count) -> Tally {
  // Nothing is known that wasn't counted, unless a manager has said that it wasn't stocked.
  claim every name, total in result {
    count.lines.any(line => line.item == name and line.quantity == total)
      or (total == 0 and @items.get(name) is some(item) and not item.stocked.covers(count.at))
  }

  claim every line in count.lines { result.has(line.item) }

  // What was counted stands, and an item that wasn't stocked needs no count.
  claim every line in count.lines {
    count.lines.any(same => same.item == line.item and result.get(line.item) == same.quantity)
  }

  claim every name, _ in @items { result.has(name) != @is_missing(name, count) }

  var found = Tally()
  for name, item in @items {
    if not item.stocked.covers(count.at) { found[name] = 0 }
  }

  prove every name, item in @items { found.has(name) != item.stocked.covers(count.at) }
  spec unstocked = found
  for at, line in count.lines {
    invariant every name: Text {
      found.has(name)
        == (unstocked.has(name) or any done in count.lines[..at] { done.item == name })
    }

    found[line.item] = line.quantity
  }

  found
}

// The first and last times that some records or sales had any of an item.
pub data Sighting { item: Text, first: Moment, last: Moment }
pub Sighting is Row

// The items that were there at a time when their spans say that there was none. A sauce can outlast
// what it's made from, but it can't come before that.
pub fn Catalog.contradicted(self, seen: [Sighting]) -> List<Text> {
  var found = List<Text>(), visited = Set<Text>()

  // The earliest go first, so that no item has to be visited twice.
  for sighting in seen.sorted_by(sighting => sighting.first) {
    if not @items[sighting.item].stocked.covers(sighting.last) { found.push(sighting.item) }

    var waiting: List<Text> = [sighting.item]
    while waiting.pop() is some(name) {
      if visited.has(name) { continue }
      visited.add(name)
      if @items[name].stocked.from is some(from) and sighting.first < from { found.push(name) }
      if @items[name].recipe is some(recipe) {
        for line in recipe.lines { waiting.push(line.item) }
      }
    }
  }

  found
}
