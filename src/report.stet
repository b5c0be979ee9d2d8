// Puts together the report on two counts.
import json { Json }
import ./amounts { Amount, Line, Money }
import ./catalog { Catalog, Stocked }
import ./coverage { Coverage, Stretch }
import ./journal { Batch, Count }
import ./periods { History }
import ./prices { Paid, UnitCost }
import ./recipes { Holder, Recipe }
import ./totals { Totals }
import ./trends { Timeline, Trend }
import ./usage { Balance, Flows, Tally }

part proofs/report

// The items that each count would need, for an ingredient to be known.
pub data Missing { opening: List<Text>, closing: List<Text> }

pub data Entry {
  ingredient: Text,
  unit: Text,
  gap_cost: Money?,
  waste_cost: Money?,
  used_cost: Money?,
  unit_cost: UnitCost?,
  amounts: Balance,
  missing: Missing,
  trend: Trend,
}

pub Entry is Json { writes_null = true }

// Each raw ingredient is in one of the two lists.
pub data Report {
  from: Moment,
  to: Moment,
  gaps: List<Entry>,
  unknown: List<Entry>,
  missing_sales: List<Stretch>,
  totals: Totals,
}

pub Report is Json

// Losses come before surpluses, and gaps that have no price come last.
spec fn is_ranked(entries: [Entry]) -> Bool {
  every i in 0..entries.size {
    every j in i + 1..entries.size {
      if entries[j].gap_cost is some(later) {
        entries[i].gap_cost is some(earlier) and earlier >= later
      }
    }
  }
}

fn rank(take entries: List<Entry>) -> List<Entry> {
  claim is_permutation(result, old entries)
  claim is_ranked(result)

  entries.sort_by(entry => match entry.gap_cost {
    some(cost) => (0, -i128(cost.units))
    none => (1, i128(0))
  })

  entries
}

fn not_counted(holders: [Holder], count: Tally) -> List<Text> {
  claim every item: Text {
    result.has(item) == (recipes.holds(holders, item) and not count.has(item))
  }

  holders.map(holder => holder.item).filter(item => not count.has(item)).sorted()
}

fn cost_of(paid: Paid?, amount: Amount?) -> Money? {
  claim if succeeds {
    if paid is some(price) and amount is some(known) {
      result is some(cost) and price.is_nearest_cent(cost, known)
    } else {
      result is none
    }
  }

  (try paid).cost_of(try amount)
}

// What every ingredient's figures are worked out from.
data Basis {
  holders: Map<Text, List<Holder>>,
  first: Tally,
  flows: Flows,
  last: Tally,
  paid: Map<Text, Paid>,
}

fn Basis.new(known: Catalog, history: History, opening: Count, closing: Count) -> Basis {
  require opening.at < closing.at

  claim if succeeds {
    every name, item in known.items {
      if item.recipe is none { known.traces(name, recipes.listed(result.holders, name)) }
    }
  }

  claim if succeeds {
    result.first == known.on_shelves(opening) and result.last == known.on_shelves(closing)
  }

  claim if succeeds { history.flows_are(result.flows, opening.at, closing.at) }

  claim if succeeds {
    result.paid == prices.between(history.deliveries, opening.at, closing.at)
  }

  claim if succeeds {
    every name, _ in known.items {
      result.first.has(name) != known.is_missing(name, opening)
        and result.last.has(name) != known.is_missing(name, closing)
    }
  }

  Basis {
    holders: known.holders() catch _ { panic("a recipe with a flaw is never saved") },
    first: known.on_shelves(opening),
    flows: history.split([opening.at, closing.at])[0],
    last: known.on_shelves(closing),
    paid: prices.between(history.deliveries, opening.at, closing.at),
  }
}

// The entry has its own ingredient's balance, costs and missing items.
spec fn Basis.backs(self, entry: Entry) -> Bool {
  opaque
  holders = recipes.listed(@holders, entry.ingredient)
  paid: Paid? = @paid.get(entry.ingredient)
  usage.balance(holders, @first, @flows, @last) returns balance
    and entry.amounts == balance
    and cost_of(paid, balance.gap) returns gap_cost
    and entry.gap_cost == gap_cost
    and cost_of(paid, balance.wasted) returns waste_cost
    and entry.waste_cost == waste_cost
    and cost_of(paid, balance.used) returns used_cost
    and entry.used_cost == used_cost
    and (entry.unit_cost is none) == (paid is none)
    and every item: Text {
      entry.missing.opening.has(item) == (recipes.holds(holders, item) and not @first.has(item))
        and entry.missing.closing.has(item)
          == (recipes.holds(holders, item) and not @last.has(item))
    }
}

fn Basis.entry(self, name: Text, unit: Text, stocked: Stocked, timeline: Timeline) -> Entry {
  claim if succeeds { result.ingredient == name and @backs(result) }
  claim if succeeds { adds_up(result.amounts) and is_costed(result) }
  claim if succeeds and @flows.lacks_sales { has_no_gap(result) }
  claim if succeeds {
    (result.amounts.gap is not none)
      == (not @flows.lacks_sales
        and usage.is_counted(recipes.listed(@holders, name), @first)
        and usage.is_counted(recipes.listed(@holders, name), @last))
  }

  holders = @holders.get(name) else panic("a raw ingredient holds itself")
  balance = usage.balance(holders, @first, @flows, @last)
  paid: Paid? = @paid.get(name)
  Entry {
    ingredient: name,
    unit,
    gap_cost: cost_of(paid, balance.gap),
    waste_cost: cost_of(paid, balance.wasted),
    used_cost: cost_of(paid, balance.used),
    unit_cost: paid.map(total => total.unit_cost()),
    amounts: balance,
    missing: Missing {
      opening: not_counted(holders, @first),
      closing: not_counted(holders, @last),
    },
    trend: timeline.trend(holders, stocked),
  }
}

spec fn times_listed(entries: [Entry], name: Text) -> Int {
  entries.count(entry => entry.ingredient == name)
}

// Whoever adds up the figures gets the use that's shown, and there's no gap without one.
spec fn adds_up(amounts: Balance) -> Bool {
  used = amounts.used else return amounts.gap is none
  amounts.opening is some(opening)
    and amounts.closing is some(closing)
    and opening + amounts.delivered - closing == used
}

spec fn has_no_gap(entry: Entry) -> Bool {
  entry.amounts.expected is none
    and entry.amounts.gap is none
    and entry.amounts.rounding is none
    and entry.gap_cost is none
}

// It has a cost for just the amounts that are known, and for none without a price.
spec fn is_costed(entry: Entry) -> Bool {
  has_price = entry.unit_cost is not none
  (entry.used_cost is not none) == (has_price and entry.amounts.used is not none)
    and (entry.waste_cost is not none) == has_price
    and (entry.gap_cost is not none) == (has_price and entry.amounts.gap is not none)
}

spec fn is_all_counted(known: Catalog, ingredient: Text, count: Count) -> Bool {
  opaque
  every chain: List<Text> {
    if not chain.is_empty() and chain[0] == ingredient and known.is_chain(chain) {
      not known.is_missing(chain[chain.size - 1], count)
    }
  }
}

spec fn is_complete(known: Catalog, count: Count) -> Bool {
  every name, _ in known.items { not known.is_missing(name, count) }
}

// `history` has to cover the time between the counts, and each ingredient's last price before it.
// The trends are over all of its counts.
pub fn build(known: Catalog, history: History, opening: Count, closing: Count) -> Report {
  require opening.at < closing.at

  claim if succeeds { result.from == opening.at and result.to == closing.at }

  // Each raw ingredient is listed once, with its own figures, and nothing else is.
  claim if succeeds {
    every name: Text {
      times_listed(result.gaps, name) + times_listed(result.unknown, name)
        == if known.is_raw(name) { 1 } else { 0 }
    }
  }

  claim if succeeds {
    Basis(known, history, opening, closing) returns basis
      and (every entry in result.gaps { basis.backs(entry) and entry.amounts.gap is not none })
      and (every entry in result.unknown { basis.backs(entry) and entry.amounts.gap is none })
  }

  // The gap that cost the most comes first.
  claim if succeeds { is_ranked(result.gaps) }

  // The stock equation holds, whatever sales are missing.
  claim if succeeds {
    every entry in result.gaps + result.unknown { adds_up(entry.amounts) }
  }

  // No gap is shown for an ingredient if a count missed it, or a sauce that has it at any depth.
  // And counts that miss nothing leave nothing unknown, unless sales are missing.
  claim if succeeds {
    every entry in result.gaps {
      is_all_counted(known, entry.ingredient, opening)
        and is_all_counted(known, entry.ingredient, closing)
    }
  }

  claim if succeeds and is_complete(known, opening) and is_complete(known, closing) {
    result.unknown.is_empty() or history.coverage.lacks_any(opening.at, closing.at)
  }

  // Sales that are due and not uploaded are listed, and never taken as none.
  claim if succeeds {
    result.missing_sales == history.coverage.missing(opening.at, closing.at)
      and result.missing_sales.is_empty() != history.coverage.lacks_any(opening.at, closing.at)
  }

  claim if succeeds and not result.missing_sales.is_empty() {
    result.gaps.is_empty() and every entry in result.unknown { has_no_gap(entry) }
  }

  // The totals agree with the entries, and no surplus hides a loss.
  claim if succeeds {
    result.totals.agrees_with(result.gaps + result.unknown) and result.totals.shows_every_loss()
  }

  // No sum takes an unknown use or gap as zero, unless that ingredient has no price.
  claim if succeeds {
    every entry in result.unknown {
      if entry.unit_cost is not none {
        result.totals.gap_cost is none
          and result.totals.loss_cost is none
          and (entry.amounts.used is not none or result.totals.used_cost is none)
      }
    }
  }

  // No sum is held back for any other reason.
  claim if succeeds {
    result.totals.waste_cost is not none
      and every entry in result.gaps + result.unknown { is_costed(entry) }
  }

  basis = Basis(known, history, opening, closing)
  timeline = Timeline(history, history.counts.map(count => known.on_shelves(count)))

  var gaps = List<Entry>(), unknown = List<Entry>()
  for name, item in known.items {
    invariant every other: Text {
      times_listed(gaps, other) + times_listed(unknown, other)
        == if known.is_raw(other) and not _rest.has(other) { 1 } else { 0 }
    }

    invariant every entry in gaps { basis.backs(entry) and entry.amounts.gap is not none }
    invariant every entry in unknown { basis.backs(entry) and entry.amounts.gap is none }
    invariant every entry in gaps { adds_up(entry.amounts) and is_costed(entry) }
    invariant every entry in unknown { adds_up(entry.amounts) and is_costed(entry) }
    invariant every entry in gaps {
      is_all_counted(known, entry.ingredient, opening)
        and is_all_counted(known, entry.ingredient, closing)
    }

    invariant if basis.flows.lacks_sales {
      gaps.is_empty() and every entry in unknown { has_no_gap(entry) }
    }

    if item.recipe is not none { continue }

    spec holders = recipes.listed(basis.holders, name)
    proof counted_just_if_nothing_is_missing(known, name, holders, opening, basis.first)
    proof counted_just_if_nothing_is_missing(known, name, holders, closing, basis.last)

    entry = basis.entry(name, item.unit, item.stocked, timeline)
    if entry.amounts.gap is none { unknown.push(entry) } else { gaps.push(entry) }
  }

  missing_sales = history.coverage.missing(opening.at, closing.at)
  proof empty_just_if_nothing_is_lacking(history.coverage, opening.at, closing.at)

  ranked = rank(gaps)
  Report {
    from: opening.at,
    to: closing.at,
    gaps: ranked,
    unknown,
    missing_sales,
    totals: Totals(ranked + unknown),
  }
}

// ## A kitchen that follows its recipes

// The batch took each line of its recipe, in proportion to how much it made.
spec fn is_by_recipe(batch: Batch, recipe: Recipe) -> Bool {
  batch.used.size == recipe.lines.size and every at, line in recipe.lines {
    batch.used[at].item == line.item
      and batch.used[at].quantity.units * recipe.makes.units
        == line.quantity.units * batch.made.units
  }
}

spec fn taken_by(batch: Batch, item: Text) -> Int {
  periods.in_lines(batch.used, item) - if batch.item == item { batch.made.units } else { 0 }
}

// If batches that were made by their recipes explain all that sales and waste don't, there's no
// gap, however the sauces are nested. `batches` is what really happened, recorded or not.
pub proof fn no_gap_if_recipes_are_followed(
  known: Catalog,
  ingredient: Text,
  holders: [Holder],
  batches: [Batch],
  first: Tally,
  flows: Flows,
  last: Tally,
) {
  require known.traces(ingredient, holders)
  require every batch in batches {
    known.items.get(batch.item) is some(item)
      and item.recipe is some(recipe)
      and is_by_recipe(batch, recipe)
  }

  require every holder in holders {
    usage.lost(holder.item, first, flows, last)
      == batches.sum(batch => taken_by(batch, holder.item))
  }

  // Past a billion units, the rounding of the shares could add up to a thousandth.
  require batches.sum(batch => batch.made.units) < 1_000_000_000 * 1_000

  claim if usage.balance(holders, first, flows, last) returns shown {
    shown.gap is none or shown.gap == 0
  }

  usage.gap_by_item(holders, first, flows, last)
  sum_same(
    holders,
    holder => holder.share * usage.lost(holder.item, first, flows, last),
    holder => holder.share * batches.sum(batch => taken_by(batch, holder.item)),
  )
  batches_only_round(known, ingredient, holders, batches)
}
