// Terms and lemmas for the steps between the recipes and the holders.
part of recipes

spec fn share_in(contents: Contents, ingredient: Text) -> Int {
  if contents.get(ingredient) is some(share) { share } else { 0 }
}

spec fn total_in(totals: Map<Text, i128>, ingredient: Text) -> Int {
  if totals.get(ingredient) is some(total) { total } else { 0 }
}

spec fn has_some(known: Map<Text, Contents>, item: Text, ingredient: Text) -> Bool {
  known.get(item) is some(contents) and contents.has(ingredient)
}

spec fn known_share(known: Map<Text, Contents>, item: Text, ingredient: Text) -> Int {
  if known.get(item) is some(contents) { share_in(contents, ingredient) } else { 0 }
}

spec fn in_lines(known: Map<Text, Contents>, lines: [Line], ingredient: Text) -> Int {
  lines.sum(line => line.quantity.units * known_share(known, line.item, ingredient))
}

spec fn is_made_by(contents: Contents, recipe: Recipe, known: Map<Text, Contents>) -> Bool {
  (every line in recipe.lines { known.has(line.item) }) and every ingredient: Text {
    contents.has(ingredient)
        == (any line in recipe.lines { has_some(known, line.item, ingredient) })
      and is_spread(
        share_in(contents, ingredient),
        recipe.makes,
        in_lines(known, recipe.lines, ingredient),
      )
  }
}

spec fn is_broken_down(
  known: Map<Text, Contents>,
  prepared: Map<Text, Recipe>,
  item: Text,
) -> Bool {
  contents = known.get(item) else return false
  if prepared.get(item) is some(recipe) { return is_made_by(contents, recipe, known) }
  contents.get(item) == whole and every ingredient, _ in contents { ingredient == item }
}

proof fn still_made_by(
  contents: Contents,
  recipe: Recipe,
  before: Map<Text, Contents>,
  after: Map<Text, Contents>,
) {
  require is_made_by(contents, recipe, before)
  require every item, inner in before { after.get(item) is some(same) and identical(same, inner) }

  claim is_made_by(contents, recipe, after)

  prove every ingredient: Text {
    in_lines(before, recipe.lines, ingredient) == in_lines(after, recipe.lines, ingredient)
  } by {
    sum_same(
      recipe.lines,
      line => line.quantity.units * known_share(before, line.item, ingredient),
      line => line.quantity.units * known_share(after, line.item, ingredient),
    )
  }
}

spec fn agrees(holders: [Holder], known: Map<Text, Contents>, ingredient: Text) -> Bool {
  holders.all_distinct(holder => holder.item) and every item: Text {
    holds(holders, item) == has_some(known, item, ingredient)
      and share_of(holders, item) == known_share(known, item, ingredient)
  }
}

proof fn follows_if_made_by(
  holders: [Holder],
  known: Map<Text, Contents>,
  ingredient: Text,
  item: Text,
  recipe: Recipe,
) {
  require agrees(holders, known, ingredient)
  require known.get(item) is some(contents) and is_made_by(contents, recipe, known)

  claim follows(holders, item, recipe)

  sum_same(
    recipe.lines,
    line => line.quantity.units * share_of(holders, line.item),
    line => line.quantity.units * known_share(known, line.item, ingredient),
  )
}
