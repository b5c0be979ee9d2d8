// Sorts what was recorded and sold into the periods between counts.
import ./amounts { Amount, Line }
import ./coverage { Coverage }
import ./journal { Batch, Count, Delivery, Purchase, Waste }
import ./menu { Served, UsedRecipes }
import ./usage { Flows, Tally, TooLarge, Total, units_of }

// The counts and the deliveries are in order of time.
pub data History {
  counts: List<Count> = [],
  deliveries: List<Delivery> = [],
  batches: List<Batch> = [],
  waste: List<Waste> = [],
  sales: List<Served> = [],
  recipes: UsedRecipes = UsedRecipes {},  // has the one that each of those sales used
  coverage: Coverage = Coverage {},
}

// The times of some counts, which have a period between each two in a row.
pub type CountTimes = List<Moment> where not it.is_empty() and it.is_sorted()

// ## What a period's totals mean

pub spec fn in_lines(lines: [Line], item: Text) -> Int {
  lines.sum(line => if line.item == item { line.quantity.units } else { 0 })
}

spec fn in_purchases(lines: [Purchase], item: Text) -> Int {
  lines.sum(line => if line.item == item { line.quantity.units } else { 0 })
}

spec fn in_servings(served: Served, recipes: UsedRecipes, item: Text) -> Int {
  if served.without.has(item) {
    0
  } else {
    served.servings * in_lines(recipes.recipe_at(served.dish, served.at), item)
  }
}

pub spec fn delivered(deliveries: [Delivery], item: Text, from: Moment, to: Moment) -> Int {
  deliveries.sum(one => if from < one.at <= to { in_purchases(one.lines, item) } else { 0 })
}

pub spec fn wasted(waste: [Waste], item: Text, from: Moment, to: Moment) -> Int {
  waste.sum(one => if from < one.at <= to { in_lines(one.lines, item) } else { 0 })
}

pub spec fn used_by_sales(
  sales: [Served],
  recipes: UsedRecipes,
  item: Text,
  from: Moment,
  to: Moment,
) -> Int {
  sales.sum(one => if from < one.at <= to { in_servings(one, recipes, item) } else { 0 })
}

spec fn put_in(batches: [Batch], item: Text, from: Moment, to: Moment) -> Int {
  batches.sum(one => if from < one.at <= to { in_lines(one.used, item) } else { 0 })
}

spec fn yielded(batches: [Batch], item: Text, from: Moment, to: Moment) -> Int {
  batches.sum(one => {
    if from < one.at <= to and one.item == item and not one.used.is_empty() {
      one.made.units
    } else {
      0
    }
  })
}

// The period takes each record and sale after `from`, up to and including `to`, exactly once.
pub spec fn History.flows_are(self, flows: Flows, from: Moment, to: Moment) -> Bool {
  flows.lacks_sales == @coverage.lacks_any(from, to) and every item: Text {
    units_of(flows.delivered, item) == delivered(@deliveries, item, from, to)
      and units_of(flows.batch_inputs, item) == put_in(@batches, item, from, to)
      and units_of(flows.batch_yields, item) == yielded(@batches, item, from, to)
      and units_of(flows.wasted, item) == wasted(@waste, item, from, to)
      and units_of(flows.sold, item) == used_by_sales(@sales, @recipes, item, from, to)
  }
}

// Counting the shelves once more, at any time, neither loses anything nor takes it twice.
pub proof fn periods_meet(history: History, item: Text, from: Moment, between: Moment, to: Moment) {
  require from <= between <= to

  claim delivered(history.deliveries, item, from, to)
    == delivered(history.deliveries, item, from, between)
      + delivered(history.deliveries, item, between, to)
  claim wasted(history.waste, item, from, to)
    == wasted(history.waste, item, from, between) + wasted(history.waste, item, between, to)
  claim used_by_sales(history.sales, history.recipes, item, from, to)
    == used_by_sales(history.sales, history.recipes, item, from, between)
      + used_by_sales(history.sales, history.recipes, item, between, to)
}

// ## Adding them up

// What happens at the very time of a count is already on the shelves, or off them.
pub fn period_of(count_times: [Moment], at: Moment) -> Size? {
  claim if result is some(period) {
    period + 1 < count_times.size and count_times[period] < at <= count_times[period + 1]
  }

  // Nothing falls between two periods.
  claim if not count_times.is_empty() and count_times[0] < at <= count_times[count_times.size - 1] {
    result is not none
  }

  // Nor is anything in two.
  claim if count_times.is_sorted() {
    every period in 0..count_times.size - 1 {
      (count_times[period] < at <= count_times[period + 1]) == (result == period)
    }
  }

  next_count = try count_times.find_where(time => at <= time)
  Size.of(next_count - 1)
}

fn add(edit tally: Tally, item: Str, amount: Amount) {
  claim if succeeds {
    every name: Text {
      units_of(tally, name)
        == units_of(old tally, name) + if name == item { amount.units } else { 0 }
    }
  }

  edit total = tally.get_or_insert(item, 0)
  total = Total.of(total + amount) else fail TooLarge {}
}

fn add_lines(edit tally: Tally, lines: [Line]) {
  claim if succeeds {
    every name: Text {
      units_of(tally, name) == units_of(old tally, name) + in_lines(lines, name)
    }
  }

  for line in lines { add(edit tally, line.item, line.quantity) }
}

fn add_purchases(edit tally: Tally, lines: [Purchase]) {
  claim if succeeds {
    every name: Text {
      units_of(tally, name) == units_of(old tally, name) + in_purchases(lines, name)
    }
  }

  for line in lines { add(edit tally, line.item, line.quantity) }
}

fn add_served(edit tally: Tally, recipes: UsedRecipes, served: Served) {
  claim if succeeds {
    every name: Text {
      units_of(tally, name) == units_of(old tally, name) + in_servings(served, recipes, name)
    }
  }

  lines = recipes.version_at(served.dish, served.at).lines
  for at, line in lines {
    invariant every name: Text {
      units_of(tally, name)
        == units_of(old tally, name)
          + if served.without.has(name) { 0 } else { served.servings * in_lines(lines[..at], name) }
    }

    if served.without.has(line.item) { continue }
    units = line.quantity.units.checked_mul(served.servings) else fail TooLarge {}
    add(edit tally, line.item, Total.of(Amount.units(units)) else fail TooLarge {})
  }
}

// ## Each kind of record, period by period

// There's a tally for each two times in a row, with each item's total between them.
spec fn are_totals(
  tallies: [Tally],
  times: [Moment],
  total: fn(Text, Moment, Moment) -> Int,
) -> Bool {
  tallies.size == times.size - 1 and every i, tally in tallies {
    every item: Text { units_of(tally, item) == total(item, times[i], times[i + 1]) }
  }
}

fn split_deliveries(deliveries: [Delivery], times: CountTimes) -> List<Tally> {
  claim if succeeds {
    are_totals(result, times, (item, from, to) => delivered(deliveries, item, from, to))
  }

  var found = List.filled(times.size - 1, Tally())
  for delivery in deliveries {
    add_purchases(edit found[period_of(times, delivery.at) else continue], delivery.lines)
  }

  found
}

// Returns what they used, and what they made.
fn split_batches(batches: [Batch], times: CountTimes) -> (List<Tally>, List<Tally>) {
  claim if succeeds {
    are_totals(result.0, times, (item, from, to) => put_in(batches, item, from, to))
      and are_totals(result.1, times, (item, from, to) => yielded(batches, item, from, to))
  }

  var inputs = List.filled(times.size - 1, Tally()), yields = List.filled(times.size - 1, Tally())
  for at, batch in batches {
    invariant are_totals(inputs, times, (item, from, to) => put_in(batches[..at], item, from, to))
    invariant are_totals(yields, times, (item, from, to) => yielded(batches[..at], item, from, to))

    // One that followed its recipe holds just what went into it.
    if batch.used.is_empty() { continue }
    period = period_of(times, batch.at) else continue
    add_lines(edit inputs[period], batch.used)
    add(edit yields[period], batch.item, batch.made)
  }

  (inputs, yields)
}

fn split_waste(waste: [Waste], times: CountTimes) -> List<Tally> {
  claim if succeeds {
    are_totals(result, times, (item, from, to) => wasted(waste, item, from, to))
  }

  var found = List.filled(times.size - 1, Tally())
  for record in waste {
    add_lines(edit found[period_of(times, record.at) else continue], record.lines)
  }

  found
}

fn split_sales(sales: [Served], recipes: UsedRecipes, times: CountTimes) -> List<Tally> {
  claim if succeeds {
    are_totals(result, times, (item, from, to) => used_by_sales(sales, recipes, item, from, to))
  }

  var found = List.filled(times.size - 1, Tally())
  for at, served in sales {
    invariant are_totals(
      found,
      times,
      (item, from, to) => used_by_sales(sales[..at], recipes, item, from, to),
    )

    add_served(edit found[period_of(times, served.at) else continue], recipes, served)
  }

  found
}

// Whether each period lacks any sales.
fn split_coverage(covered: Coverage, times: CountTimes) -> List<Bool> {
  claim result.size == times.size - 1
    and every i, lacks in result { lacks == covered.lacks_any(times[i], times[i + 1]) }

  (first, last) = (times[0], times[times.size - 1])
  missing = covered.missing(first, last)
  var found = List<Bool>()
  for at in 0..times.size - 1 {
    invariant found.size == at
      and every i, lacks in found { lacks == covered.lacks_any(times[i], times[i + 1]) }

    proof coverage.lacks_what_overlaps(covered, first, last, missing, times[at], times[at + 1])
    found.push(missing.any(stretch => stretch.overlaps(times[at], times[at + 1])))
  }

  found
}

// There's a period for each two times in a row. What's outside all of them is left out.
pub fn History.split(self, times: CountTimes) -> List<Flows> {
  claim if succeeds { result.size == times.size - 1 }
  claim if succeeds {
    every i, flows in result { @flows_are(flows, times[i], times[i + 1]) }
  }

  var bought = split_deliveries(@deliveries, times), binned = split_waste(@waste, times)
  var sold = split_sales(@sales, @recipes, times)
  var (inputs, yields) = split_batches(@batches, times)
  lacking = split_coverage(@coverage, times)

  // The tallies are moved, since they may be too large to hold twice.
  List.filled_by(lacking.size, at => Flows {
    delivered: replace(edit bought[at], Tally()),
    sold: replace(edit sold[at], Tally()),
    wasted: replace(edit binned[at], Tally()),
    lacks_sales: lacking[at],
    batch_inputs: replace(edit inputs[at], Tally()),
    batch_yields: replace(edit yields[at], Tally()),
  })
}
