// Lemmas for the claims about a whole report.
part of report

proof fn counted_just_if_nothing_is_missing(
  known: Catalog,
  ingredient: Text,
  holders: [Holder],
  count: Count,
  shelves: Tally,
) {
  require known.is_raw(ingredient) and known.traces(ingredient, holders)
  require every name, _ in known.items { shelves.has(name) != known.is_missing(name, count) }

  claim if usage.is_counted(holders, shelves) { is_all_counted(known, ingredient, count) }
  claim if is_complete(known, count) { usage.is_counted(holders, shelves) }

  prove every chain: List<Text> {
    if not chain.is_empty() and chain[0] == ingredient and known.is_chain(chain) {
      recipes.holds(holders, chain[chain.size - 1])
    }
  } by {
    catalog.is_held_at_any_depth(known, chain, holders)
  }
}

// The prover can find this by itself inside `build`, but only by a long search.
proof fn empty_just_if_nothing_is_lacking(covered: Coverage, from: Moment, to: Moment) {
  claim covered.missing(from, to).is_empty() != covered.lacks_any(from, to)
}

spec fn moved_by(holders: [Holder], batch: Batch) -> Int {
  holders.sum(holder => holder.share * taken_by(batch, holder.item))
}

spec fn moved_by_all(holders: [Holder], batches: [Batch]) -> Int {
  holders.sum(holder => holder.share * batches.sum(batch => taken_by(batch, holder.item)))
}

spec fn in_shares(holders: [Holder], lines: [Line]) -> Int {
  lines.sum(line => line.quantity.units * recipes.share_of(holders, line.item))
}

proof fn weigh_one(holders: [Holder], item: Text, units: Int) {
  claim holders.sum(holder => holder.share * if item == holder.item { units } else { 0 })
    == units * recipes.share_of(holders, item)
}

proof fn weigh_lines(holders: [Holder], lines: [Line]) {
  claim holders.sum(holder => holder.share * periods.in_lines(lines, holder.item))
    == in_shares(holders, lines)

  if lines.last() is some(last) {
    weigh_lines(holders, lines[..lines.size - 1])
    weigh_one(holders, last.item, last.quantity.units)
  }
}

proof fn in_proportion(holders: [Holder], used: [Line], lines: [Line], made: Int, makes: Int) {
  require used.size == lines.size and every at, line in lines {
    used[at].item == line.item and used[at].quantity.units * makes == line.quantity.units * made
  }

  claim in_shares(holders, used) * makes == in_shares(holders, lines) * made

  if not lines.is_empty() {
    in_proportion(holders, used[..used.size - 1], lines[..lines.size - 1], made, makes)
  }
}

proof fn batch_only_rounds(holders: [Holder], batch: Batch, recipe: Recipe) {
  require recipes.follows(holders, batch.item, recipe) and is_by_recipe(batch, recipe)

  claim -batch.made.units <= 2 * moved_by(holders, batch) <= batch.made.units

  weigh_lines(holders, batch.used)
  weigh_one(holders, batch.item, batch.made.units)
  in_proportion(holders, batch.used, recipe.lines, batch.made.units, recipe.makes.units)
  prove moved_by(holders, batch)
    == in_shares(holders, batch.used) - batch.made.units * recipes.share_of(holders, batch.item)
  prove moved_by(holders, batch) * recipe.makes.units
    == batch.made.units * (
      in_shares(holders, recipe.lines) - recipes.share_of(holders, batch.item) * recipe.makes.units
    )
}

proof fn batches_only_round(known: Catalog, ingredient: Text, holders: [Holder], batches: [Batch]) {
  require known.traces(ingredient, holders)
  require every batch in batches {
    known.items.get(batch.item) is some(item)
      and item.recipe is some(recipe)
      and is_by_recipe(batch, recipe)
  }

  claim -batches.sum(batch => batch.made.units)
    <= 2 * moved_by_all(holders, batches)
    <= batches.sum(batch => batch.made.units)

  if batches.last() is some(last) and known.items[last.item].recipe is some(recipe) {
    batches_only_round(known, ingredient, holders, batches[..batches.size - 1])
    batch_only_rounds(holders, last, recipe)
    prove moved_by_all(holders, batches)
      == moved_by_all(holders, batches[..batches.size - 1]) + moved_by(holders, last)
  }
}
