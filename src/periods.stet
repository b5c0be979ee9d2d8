// Sorts what was recorded and sold into the periods between counts.
import ./amounts { Amount, Line }
import ./coverage { Coverage }
import ./journal { Batch, Count, Delivery, Purchase, Waste }
import ./menu { Served, UsedRecipes }
import ./usage { Flows, Tally, TooLarge, Total, units_of }

// The counts and the deliveries are in order of time.
pub data History {
  counts: List<Count> = [],
  deliveries: List<Delivery> = [],
  batches: List<Batch> = [],
  waste: List<Waste> = [],
  sales: List<Served> = [],
  recipes: UsedRecipes = UsedRecipes {},  // has the one that each of those sales used
  coverage: Coverage = Coverage {},
}

// ## What a period's totals mean

pub spec fn in_lines(lines: [Line], item: Text) -> Int {
  lines.sum(line => if line.item == item { line.quantity.units } else { 0 })
}

spec fn in_purchases(lines: [Purchase], item: Text) -> Int {
  lines.sum(line => if line.item == item { line.quantity.units } else { 0 })
}

spec fn in_servings(served: Served, recipes: UsedRecipes, item: Text) -> Int {
  if served.without.has(item) {
    0
  } else {
    served.servings * in_lines(recipes.recipe_at(served.dish, served.at), item)
  }
}

pub spec fn delivered(deliveries: [Delivery], item: Text, from: Moment, to: Moment) -> Int {
  deliveries.sum(one => if from < one.at <= to { in_purchases(one.lines, item) } else { 0 })
}

pub spec fn wasted(waste: [Waste], item: Text, from: Moment, to: Moment) -> Int {
  waste.sum(one => if from < one.at <= to { in_lines(one.lines, item) } else { 0 })
}

pub spec fn used_by_sales(
  sales: [Served],
  recipes: UsedRecipes,
  item: Text,
  from: Moment,
  to: Moment,
) -> Int {
  sales.sum(one => if from < one.at <= to { in_servings(one, recipes, item) } else { 0 })
}

spec fn put_in(batches: [Batch], item: Text, from: Moment, to: Moment) -> Int {
  batches.sum(one => if from < one.at <= to { in_lines(one.used, item) } else { 0 })
}

spec fn yielded(batches: [Batch], item: Text, from: Moment, to: Moment) -> Int {
  batches.sum(one => {
    if from < one.at <= to and one.item == item and not one.used.is_empty() {
      one.made.units
    } else {
      0
    }
  })
}

spec fn has_totals_of(
  flows: Flows,
  deliveries: [Delivery],
  batches: [Batch],
  waste: [Waste],
  sales: [Served],
  recipes: UsedRecipes,
  from: Moment,
  to: Moment,
) -> Bool {
  every name: Text {
    units_of(flows.delivered, name) == delivered(deliveries, name, from, to)
      and units_of(flows.batch_inputs, name) == put_in(batches, name, from, to)
      and units_of(flows.batch_yields, name) == yielded(batches, name, from, to)
      and units_of(flows.wasted, name) == wasted(waste, name, from, to)
      and units_of(flows.sold, name) == used_by_sales(sales, recipes, name, from, to)
  }
}

// The period takes each record and sale after `from`, up to and including `to`, exactly once.
pub spec fn History.flows_are(self, flows: Flows, from: Moment, to: Moment) -> Bool {
  flows.lacks_sales == @coverage.lacks_any(from, to) and every item: Text {
    units_of(flows.delivered, item) == delivered(@deliveries, item, from, to)
      and units_of(flows.batch_inputs, item) == put_in(@batches, item, from, to)
      and units_of(flows.batch_yields, item) == yielded(@batches, item, from, to)
      and units_of(flows.wasted, item) == wasted(@waste, item, from, to)
      and units_of(flows.sold, item) == used_by_sales(@sales, @recipes, item, from, to)
  }
}

// Counting the shelves once more, at any time, neither loses anything nor takes it twice.
pub proof fn periods_meet(history: History, item: Text, from: Moment, between: Moment, to: Moment) {
  require from <= between <= to

  claim delivered(history.deliveries, item, from, to)
    == delivered(history.deliveries, item, from, between)
      + delivered(history.deliveries, item, between, to)
  claim wasted(history.waste, item, from, to)
    == wasted(history.waste, item, from, between) + wasted(history.waste, item, between, to)
  claim used_by_sales(history.sales, history.recipes, item, from, to)
    == used_by_sales(history.sales, history.recipes, item, from, between)
      + used_by_sales(history.sales, history.recipes, item, between, to)
}

// ## Adding them up

// What happens at the very time of a count is already on the shelves, or off them.
pub fn period_of(count_times: [Moment], at: Moment) -> Size? {
  claim if result is some(period) {
    period + 1 < count_times.size and count_times[period] < at <= count_times[period + 1]
  }

  // Nothing falls between two periods.
  claim if not count_times.is_empty() and count_times[0] < at <= count_times[count_times.size - 1] {
    result is not none
  }

  // Nor is anything in two.
  claim if count_times.is_sorted() {
    every period in 0..count_times.size - 1 {
      (count_times[period] < at <= count_times[period + 1]) == (result == period)
    }
  }

  next_count = try count_times.find_where(time => at <= time)
  Size.of(next_count - 1)
}

fn add(edit tally: Tally, item: Str, amount: Amount) {
  claim if succeeds {
    every name: Text {
      units_of(tally, name)
        == units_of(old tally, name) + if name == item { amount.units } else { 0 }
    }
  }

  edit total = tally.get_or_insert(item, 0)
  total = Total.of(total + amount) else fail TooLarge {}
}

fn add_lines(edit tally: Tally, lines: [Line]) {
  claim if succeeds {
    every name: Text {
      units_of(tally, name) == units_of(old tally, name) + in_lines(lines, name)
    }
  }

  for line in lines { add(edit tally, line.item, line.quantity) }
}

fn add_purchases(edit tally: Tally, lines: [Purchase]) {
  claim if succeeds {
    every name: Text {
      units_of(tally, name) == units_of(old tally, name) + in_purchases(lines, name)
    }
  }

  for line in lines { add(edit tally, line.item, line.quantity) }
}

fn add_served(edit tally: Tally, recipes: UsedRecipes, served: Served) {
  claim if succeeds {
    every name: Text {
      units_of(tally, name) == units_of(old tally, name) + in_servings(served, recipes, name)
    }
  }

  lines = recipes.version_at(served.dish, served.at).lines
  for at, line in lines {
    invariant every name: Text {
      units_of(tally, name)
        == units_of(old tally, name)
          + if served.without.has(name) { 0 } else { served.servings * in_lines(lines[..at], name) }
    }

    if served.without.has(line.item) { continue }
    units = line.quantity.units.checked_mul(served.servings) else fail TooLarge {}
    add(edit tally, line.item, Total.of(Amount.units(units)) else fail TooLarge {})
  }
}

// Returns the flows of a period for each two times in a row. What's outside all of them is left
// out.
pub fn History.split(self, count_times: [Moment]) -> List<Flows> {
  require not count_times.is_empty() and count_times.is_sorted()

  claim if succeeds { result.size == count_times.size - 1 }
  claim if succeeds {
    every i, flows in result { @flows_are(flows, count_times[i], count_times[i + 1]) }
  }

  var found = List.filled(count_times.size - 1, Flows {})
  for at, delivery in @deliveries {
    invariant found.size == count_times.size - 1
    invariant every i, flows in found {
      has_totals_of(
        flows,
        @deliveries[..at],
        [],
        [],
        [],
        @recipes,
        count_times[i],
        count_times[i + 1],
      )
    }

    edit flows = found[period_of(count_times, delivery.at) else continue]
    add_purchases(edit flows.delivered, delivery.lines)
  }

  for at, batch in @batches {
    invariant found.size == count_times.size - 1
    invariant every i, flows in found {
      has_totals_of(
        flows,
        @deliveries,
        @batches[..at],
        [],
        [],
        @recipes,
        count_times[i],
        count_times[i + 1],
      )
    }

    // One that followed its recipe holds just what went into it.
    if batch.used.is_empty() { continue }
    edit flows = found[period_of(count_times, batch.at) else continue]
    add_lines(edit flows.batch_inputs, batch.used)
    add(edit flows.batch_yields, batch.item, batch.made)
  }

  for at, waste in @waste {
    invariant found.size == count_times.size - 1
    invariant every i, flows in found {
      has_totals_of(
        flows,
        @deliveries,
        @batches,
        @waste[..at],
        [],
        @recipes,
        count_times[i],
        count_times[i + 1],
      )
    }

    edit flows = found[period_of(count_times, waste.at) else continue]
    add_lines(edit flows.wasted, waste.lines)
  }

  for at, served in @sales {
    invariant found.size == count_times.size - 1
    invariant every i, flows in found {
      has_totals_of(
        flows,
        @deliveries,
        @batches,
        @waste,
        @sales[..at],
        @recipes,
        count_times[i],
        count_times[i + 1],
      )
    }

    edit flows = found[period_of(count_times, served.at) else continue]
    add_served(edit flows.sold, @recipes, served)
  }

  missing = @coverage.missing(count_times[0], count_times[count_times.size - 1])
  for at in 0..found.size {
    invariant found.size == count_times.size - 1
    invariant every i, flows in found {
      has_totals_of(
        flows,
        @deliveries,
        @batches,
        @waste,
        @sales,
        @recipes,
        count_times[i],
        count_times[i + 1],
      )
    }

    invariant every i in 0..at {
      found[i].lacks_sales == @coverage.lacks_any(count_times[i], count_times[i + 1])
    }

    (from, to) = (count_times[at], count_times[at + 1])
    proof coverage.lacks_what_overlaps(
      @coverage,
      count_times[0],
      count_times[count_times.size - 1],
      missing,
      from,
      to,
    )
    found[at].lacks_sales = missing.any(stretch => stretch.overlaps(from, to))
  }

  found
}
