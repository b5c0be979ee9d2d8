// Finds the dishes whose sales rise and fall with an ingredient's gap, over several periods.
import json { Json }
import ./amounts { Amount }
import ./catalog { Stocked }
import ./periods { History }
import ./recipes { Holder }
import ./servings { DishSales, Sort }
import ./usage { Flows, Tally, TooLarge, held, is_counted }

pub type Ratio = Decimal(3)

pub data Suspect {
  dish: Text,
  in_recipe: Bool,  // whether these servings were meant to take some, even by way of a sauce
  correlation: Ratio,
  gap_per_serving: Ratio,  // how much the gap grows with each serving, in the ingredient's unit
}

// `dishes` is none if there are too few periods to tell.
pub data Trend { periods: Int, dishes: List<Suspect>? }
pub Trend is Json { writes_null = true }

const min_periods = 3   // Any two points are on a line.
const max_suspects = 5  // of each sort

// Most of a menu doesn't have a given ingredient, so some of it will match by chance.
fn min_correlation(in_recipe: Bool) -> F64 {
  if in_recipe { 0.5 } else { 0.8 }
}

// ## Finding an ingredient's periods

// A run of counts, with the flows and the sales from each to the next.
pub type Timeline {
  times: List<Moment>,
  shelves: List<Tally>,
  flows: List<Flows>,
  sales: DishSales,
}

pub fn Timeline.new(history: History, take shelves: List<Tally>) -> Timeline {
  require shelves.size == history.counts.size and not shelves.is_empty()

  claim if succeeds {
    result.shelves == old shelves and result.flows.size == history.counts.size - 1
  }

  claim if succeeds { result.times == history.counts.map(count => count.at) }

  claim if succeeds {
    every i, moved in result.flows {
      history.flows_are(moved, history.counts[i].at, history.counts[i + 1].at)
    }
  }

  times = history.counts.map(count => count.at)
  flows = history.split(times)
  sales = DishSales(history.sales, history.recipes, times)
  Timeline { times, shelves, flows, sales }
}

// A trend's period runs from one count that knows the ingredient's stock to the next that does.
// `first` and `last` are their positions in the timeline.
data Period { first: Int, last: Int, gap: Amount }

// How much the stock should have grown from the first count to this one.
spec fn Timeline.growth(self, holders: [Holder], count: Int) -> Int {
  @flows[..count.clamp(0, @flows.size)].sum(flows => {
    held(holders, flows.delivered) - held(holders, flows.sold) - held(holders, flows.wasted)
  })
}

// These counts know the ingredient and none between them does, it was stocked from the one to the
// other, and no sales are missing.
spec fn Timeline.is_period(
  self,
  holders: [Holder],
  stocked: Stocked,
  first: Int,
  last: Int,
) -> Bool {
  0 <= first < last < @shelves.size
    and last <= @flows.size
    and last < @times.size
    and (if stocked.from is some(from) { from <= @times[first] })
    and (if stocked.until is some(until) { @times[last] <= until })
    and is_counted(holders, @shelves[first])
    and is_counted(holders, @shelves[last])
    and (every i in first + 1..last { not is_counted(holders, @shelves[i]) })
    and every i in first..last { not @flows[i].lacks_sales }
}

// It's such a period, and has the gap between its counts.
spec fn Timeline.has_its_gap(self, holders: [Holder], stocked: Stocked, period: Period) -> Bool {
  @is_period(holders, stocked, period.first, period.last)
    and usage.is_nearest(
      period.gap,
      held(holders, @shelves[period.first])
        - held(holders, @shelves[period.last])
        + @growth(holders, period.last)
        - @growth(holders, period.first),
    )
}

// A count that leaves the ingredient unknown is passed over, so its two periods become one. A
// period is left out if it lacks any sales, or goes outside the times that it was stocked.
fn Timeline.periods(self, holders: [Holder], stocked: Stocked) -> List<Period> {
  claim if succeeds {
    every period in result { @has_its_gap(holders, stocked, period) }
  }

  claim if succeeds {
    every i in 1..result.size { result[i].first >= result[i - 1].last }
  }

  claim if succeeds {
    every first: Int, last: Int {
      if @is_period(holders, stocked, first, last) {
        any period in result { period.first == first and period.last == last }
      }
    }
  }

  var found = List<Period>(), last_known: Int? = none, expected: i128 = 0
  for at, shelves in @shelves {
    invariant every period in found { @has_its_gap(holders, stocked, period) }
    invariant every i in 1..found.size { found[i].first >= found[i - 1].last }
    invariant if found.last() is some(period) { last_known is some(known) and known >= period.last }
    invariant every i in (last_known else -1) + 1..at { not is_counted(holders, @shelves[i]) }
    invariant every first: Int, last: Int {
      if last < at and @is_period(holders, stocked, first, last) {
        any period in found { period.first == first and period.last == last }
      }
    }

    invariant if last_known is some(first) {
      0 <= first < at
        and is_counted(holders, @shelves[first])
        and expected
          == held(holders, @shelves[first]) + @growth(holders, at - 1) - @growth(holders, first)
    }

    if at > 0 { expected += usage.expected_change(holders, @flows[at - 1]) }
    counted = usage.stock(holders, shelves) else continue
    if last_known is some(first)
        and stocked.covers_all(@times[first], @times[at])
        and not @flows[first..at].any(flows => flows.lacks_sales) {
      found.push(Period { first, last: at, gap: usage.rounded(expected - counted) })
    }

    last_known = at
    expected = counted
  }

  found
}

// ## Fitting sales to gaps

// How far each period's figure is from what a steady rate would give. Without this, everything
// would rise and fall together, since a longer period has more of both sales and gaps.
// Returns none if no figure is a thousandth off, as rounding alone could explain that.
fn swings(figures: [Amount], lengths: [F64]) -> List<F64>? {
  rate = F64(figures.sum(figure => figure.units)) / lengths.sum()
  found = List.filled_by(figures.size, at => F64(figures[at].units) - rate * lengths[at])
  if found.any(swing => swing.abs() >= 1.0) { found } else { none }
}

data Fit { correlation: F64, slope: F64 }

fn fit(sales: [F64], gaps: [F64]) -> Fit {
  var together = 0.0, of_sales = 0.0, of_gaps = 0.0
  for at, sold in sales {
    together += sold * gaps[at]
    of_sales += sold * sold
    of_gaps += gaps[at] * gaps[at]
  }

  Fit { correlation: together / (of_sales * of_gaps).sqrt(), slope: together / of_sales }
}

// The correlation of the figures as they stand, whatever the periods' lengths.
fn plain_correlation(servings: [Amount], gaps: [Amount]) -> F64? {
  alike = List.filled(gaps.size, 1.0)
  fit(try swings(servings, alike), try swings(gaps, alike)).correlation
}

fn ratio(value: F64) -> Ratio { Ratio.from_float(value, :half_even) else fail TooLarge {} }

// An ingredient's gap in each period, which every dish is compared with.
type Gaps { amounts: List<Amount>, lengths: List<F64>, swings: List<F64> }

// Returns none if the gap grows at a steady rate, which no dish can explain.
fn Timeline.gaps(self, periods: [Period]) -> Gaps? {
  amounts = periods.map(period => period.gap)
  lengths = periods.map(period => (@times[period.last] - @times[period.first]).float_seconds())
  found = try swings(amounts, lengths)
  Gaps { amounts, lengths, swings: found }
}

// Returns none unless these servings rise and fall with the gaps closely enough to be named.
fn Gaps.suspect(self, sort: Sort, periods: [Period]) -> Suspect? {
  servings = periods.map(period => Amount(sort.sold[period.first..period.last].sum()))
  Fit { correlation, slope } = fit(try swings(servings, @lengths), @swings)
  if correlation < min_correlation(sort.in_recipe) { return none }

  // A period that's long only because the restaurant was shut makes both look low for its length.
  if (try plain_correlation(servings, @amounts)) < min_correlation(sort.in_recipe) { return none }

  Suspect {
    dish: sort.dish,
    in_recipe: sort.in_recipe,
    correlation: ratio(correlation),
    gap_per_serving: ratio(slope),
  }
}

// ## The trend

// The closest matches of each sort, with those that were meant to have the ingredient first.
fn rank(take suspects: List<Suspect>) -> List<Suspect> {
  suspects.sort_by(suspect => -suspect.correlation)
  meant = suspects.filter(suspect => suspect.in_recipe)
  others = suspects.filter(suspect => not suspect.in_recipe)
  meant.first_items(max_suspects) + others.first_items(max_suspects)
}

// `stocked` is the raw ingredient's own span, whatever its sauces' are.
pub fn Timeline.trend(self, holders: [Holder], stocked: Stocked) -> Trend {
  periods = @periods(holders, stocked)
  if periods.size < min_periods { return Trend { periods: periods.size, dishes: none } }

  gaps = @gaps(periods) else return Trend { periods: periods.size, dishes: List<Suspect>() }
  suspects = @sales.sorts(holders).filter_map(sort => gaps.suspect(sort, periods))
  Trend { periods: periods.size, dishes: rank(suspects) }
}
