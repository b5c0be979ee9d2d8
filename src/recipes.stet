// Turns prepared items, such as a sauce that's made from a stock, back into raw ingredients.
import graph
import json { Json }
import ./amounts { Line, Quantity, Yield }

part proofs/recipes

// The lines make this much of a prepared item.
pub data Recipe { makes: Yield, lines: List<Line> }
pub Recipe is Json

// How much of an ingredient is in one unit of an item, where `whole` is one unit of the ingredient.
// It's nine places finer than an Amount, so that a third of a batch adds up to no visible error.
pub type Share = Int where 0 <= it <= 1_000_000 * whole
pub const whole = 1_000_000_000_000

// An item that has some of an ingredient in it. A raw ingredient is one of its own holders.
pub data Holder { item: Text, share: Share }

pub const max_ingredients = 200  // in one prepared item

pub type Flaw = made_from_itself | too_concentrated | too_many_ingredients

pub spec fn holds(holders: [Holder], item: Text) -> Bool {
  any holder in holders { holder.item == item }
}

pub spec fn share_of(holders: [Holder], item: Text) -> Int {
  holders.sum(holder => if holder.item == item { holder.share } else { 0 })
}

// A batch holds what went into it, to within half of a Share's last place for each unit made.
pub spec fn is_spread(share: Int, makes: Yield, put_in: Int) -> Bool {
  -makes.units <= 2 * (share * makes.units - put_in) <= makes.units
}

// A prepared item holds an ingredient just if one of its lines does, and making it neither adds any
// nor loses any.
pub spec fn follows(holders: [Holder], item: Text, recipe: Recipe) -> Bool {
  put_in = recipe.lines.sum(line => line.quantity.units * share_of(holders, line.item))
  holds(holders, item) == (any line in recipe.lines { holds(holders, line.item) })
    and is_spread(share_of(holders, item), recipe.makes, put_in)
}

// The raw ingredient holds one unit of itself, and no holder is listed twice.
pub spec fn starts_from(holders: [Holder], ingredient: Text) -> Bool {
  holds(holders, ingredient)
    and share_of(holders, ingredient) == whole
    and holders.all_distinct(holder => holder.item)
}

pub spec fn listed(found: Map<Text, List<Holder>>, ingredient: Text) -> [Holder] {
  if found.get(ingredient) is some(holders) { holders } else { [] }
}

// The raw ingredients of one item.
type Contents = Map<Text, Share>

// Spreads what goes into a batch over what comes out.
fn share_of_yield(put_in: i128, makes: Yield) -> Share? {
  require put_in >= 0

  claim if result is some(share) { is_spread(share, makes, put_in) }
  claim if put_in <= 1_000_000 * whole * makes.units { result is not none }

  nearest = (2 * put_in + makes.units) / (2 * makes.units)
  Share.of(try Int.of(nearest))
}

fn add_line(edit put_in: Map<Text, i128>, quantity: Quantity, inner: Contents) {
  claim every ingredient: Text {
    put_in.has(ingredient) == ((old put_in).has(ingredient) or inner.has(ingredient))
      and total_in(put_in, ingredient)
        == total_in(old put_in, ingredient) + quantity.units * share_in(inner, ingredient)
  }

  for ingredient, share in inner {
    put_in.get_or_insert(ingredient, 0) += i128(quantity.units) * share
  }
}

fn contents_of(recipe: Recipe, known: Map<Text, Contents>) -> Contents {
  claim if succeeds { is_made_by(result, recipe, known) }

  var put_in = Map<Text, i128>()
  for at, line in recipe.lines {
    invariant every done in recipe.lines[..at] { known.has(done.item) }
    invariant every ingredient: Text {
      total_in(put_in, ingredient) == in_lines(known, recipe.lines[..at], ingredient)
    }

    invariant every ingredient: Text {
      put_in.has(ingredient)
        == any done in recipe.lines[..at] { has_some(known, done.item, ingredient) }
    }

    inner = known.get(line.item) else panic("an item is broken down before what's made from it")
    add_line(edit put_in, line.quantity, inner)
  }

  if put_in.size > max_ingredients { fail Flaw.too_many_ingredients }

  var contents = Contents()
  for ingredient, total in put_in {
    invariant every other: Text {
      contents.has(other) == (put_in.has(other) and not _rest.has(other))
    }

    invariant every other, share in contents {
      is_spread(share, recipe.makes, total_in(put_in, other))
    }

    contents[ingredient] = share_of_yield(total, recipe.makes) else fail Flaw.too_concentrated
  }

  contents
}

// The order comes from a library that claims nothing, so the proof rests on the panics here.
fn break_down(order: [Text], prepared: Map<Text, Recipe>) -> Map<Text, Contents> {
  claim if succeeds {
    every item, _ in result { is_broken_down(result, prepared, item) }
  }

  var known = Map<Text, Contents>()
  for item in order {
    invariant every done, _ in known { is_broken_down(known, prepared, done) }

    if known.has(item) { panic("an item comes once in the order") }

    var contents = Contents()
    if prepared.get(item) is some(recipe) {
      contents = contents_of(recipe, known)
    } else {
      contents[item] = whole
    }

    spec before = known
    known[item] = contents
    prove every done, _ in known { is_broken_down(known, prepared, done) } by {
      if prepared.get(done) is some(recipe) { still_made_by(known[done], recipe, before, known) }
    }
  }

  known
}

fn add_holder(edit found: Map<Text, List<Holder>>, item: Text, contents: Contents) {
  claim every ingredient: Text {
    listed(found, ingredient)
      == if contents.get(ingredient) is some(share) {
        listed(old found, ingredient) + [Holder { item, share }]
      } else {
        listed(old found, ingredient)
      }
  }

  for ingredient, share in contents {
    found.get_or_insert(ingredient, []).push(Holder { item, share })
  }
}

fn by_ingredient(known: Map<Text, Contents>) -> Map<Text, List<Holder>> {
  claim every ingredient: Text { agrees(listed(result, ingredient), known, ingredient) }

  var found = Map<Text, List<Holder>>()
  for item, contents in known {
    invariant every ingredient: Text {
      every other: Text {
        holds(listed(found, ingredient), other)
          == (not _rest.has(other) and has_some(known, other, ingredient))
      }
    }

    invariant every ingredient: Text {
      every other: Text {
        share_of(listed(found, ingredient), other)
          == if _rest.has(other) { 0 } else { known_share(known, other, ingredient) }
      }
    }

    invariant every ingredient: Text {
      listed(found, ingredient).all_distinct(holder => holder.item)
    }

    add_holder(edit found, item, contents)
  }

  found
}

// Returns the holders of each raw ingredient. Every line has to name one of these items.
pub fn holders(raw: [Text], prepared: Map<Text, Recipe>) -> Map<Text, List<Holder>> {
  claim if succeeds {
    every ingredient in raw {
      prepared.has(ingredient) or starts_from(listed(result, ingredient), ingredient)
    }
  }

  claim if succeeds {
    every ingredient: Text {
      every item, recipe in prepared { follows(listed(result, ingredient), item, recipe) }
    }
  }

  // No raw ingredient holds another.
  claim if succeeds {
    every ingredient: Text {
      every item: Text {
        if holds(listed(result, ingredient), item) { item == ingredient or prepared.has(item) }
      }
    }
  }

  var edges = List<(Text, Text)>()
  for name, recipe in prepared {
    for line in recipe.lines { edges.push((name, line.item)) }
  }

  :sorted(order) =
    graph.dependency_order(raw + prepared.keys(), edges) else fail Flaw.made_from_itself

  known = break_down(order, prepared)
  if not (raw.all(item => known.has(item)) and prepared.all((item, _) => known.has(item))) {
    panic("the order has every item")
  }

  found = by_ingredient(known)
  prove every ingredient: Text {
    every item, recipe in prepared { follows(listed(found, ingredient), item, recipe) }
  } by {
    follows_if_made_by(listed(found, ingredient), known, ingredient, item, recipe)
  }

  found
}
