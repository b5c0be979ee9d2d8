// Sorts what was recorded and sold into the periods between counts.
import ./amounts { Amount, Line }
import ./journal { Batch, Count, Delivery, Waste }
import ./menu { Menu, Served }
import ./usage { Flows, Tally, TooLarge, Total }

// The counts and the deliveries are in order of time.
pub data History {
  counts: List<Count> = [],
  deliveries: List<Delivery> = [],
  batches: List<Batch> = [],
  waste: List<Waste> = [],
  sales: List<Served> = [],
}

pub data Period { flows: Flows = Flows {}, servings: Map<Text, Int> = Map() }

// What happens at the very time of a count is already on the shelves, or off them.
pub fn period_of(count_times: [Moment], at: Moment) -> Size? {
  claim if result is some(period) {
    period + 1 < count_times.size and count_times[period] < at <= count_times[period + 1]
  }

  // Nothing falls between two periods.
  claim if not count_times.is_empty() and count_times[0] < at <= count_times[count_times.size - 1] {
    result is not none
  }

  next_count = try count_times.find_where(time => at <= time)
  Size.of(next_count - 1)
}

fn add(edit tally: Tally, item: Str, amount: Amount) {
  edit total = tally.get_or_insert(item, 0)
  total = Total.of(total + amount) else fail TooLarge {}
}

fn add_lines(edit tally: Tally, lines: [Line]) {
  for line in lines { add(edit tally, line.item, line.quantity) }
}

fn Period.add_served(edit self, dishes: Menu, served: Served) {
  @servings.get_or_insert(served.dish, 0) += served.servings

  dish = dishes.get(served.dish) else panic("a dish that has been sold can't be removed")
  for line in dish.lines_at(served.at) {
    if served.without.has(line.item) { continue }
    units = line.quantity.units.checked_mul(served.servings) else fail TooLarge {}
    add(edit @flows.sold, line.item, Total.of(Amount.units(units)) else fail TooLarge {})
  }
}

// Returns a period for each two times in a row. What's outside all of them is left out.
pub fn History.split(self, dishes: Menu, count_times: [Moment]) -> List<Period> {
  require not count_times.is_empty()

  var found = List.filled(count_times.size - 1, Period {})
  for delivery in @deliveries {
    edit flows = found[period_of(count_times, delivery.at) else continue].flows
    for line in delivery.lines { add(edit flows.delivered, line.item, line.quantity) }
  }

  for batch in @batches {
    // One that followed its recipe holds just what went into it.
    if batch.used.is_empty() { continue }
    edit flows = found[period_of(count_times, batch.at) else continue].flows
    add_lines(edit flows.batch_inputs, batch.used)
    add(edit flows.batch_yields, batch.item, batch.made)
  }

  for waste in @waste {
    edit flows = found[period_of(count_times, waste.at) else continue].flows
    add_lines(edit flows.wasted, waste.lines)
  }

  for served in @sales {
    found[period_of(count_times, served.at) else continue].add_served(dishes, served)
  }

  found
}
