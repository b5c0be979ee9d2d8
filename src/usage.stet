// How much of one raw ingredient went between two counts, and how much should have.
//
// Everything is weighed in the raw ingredient, whatever item it's in. So making a sauce uses
// nothing up: it only moves the ingredient from one of its holders to another.
import json { Json }
import ./amounts { Amount }
import ./recipes { Holder, whole }

// A total is past a trillion units, which only a mistyped record or recipe can bring about.
pub data TooLarge {}

pub type Total = Amount where 0 <= it <= 1_000_000_000_000

// An amount of each of some items.
pub type Tally = Map<Text, Total>

// What came and went between two counts. Unlike in a count, an item that's absent here is a zero.
pub data Flows {
  delivered: Tally = Map(),
  sold: Tally = Map(),
  wasted: Tally = Map(),

  // Some sales were due and not uploaded, so `sold` may be only a part of what was.
  lacks_sales: Bool = false,

  // These two cover only the batches that say what they used.
  batch_inputs: Tally = Map(),
  batch_yields: Tally = Map(),
}

// None is unknown, and is sent as null.
pub data Balance {
  opening: Amount?,
  delivered: Amount,
  closing: Amount?,
  used: Amount?,
  expected: Amount?,  // what the sales should have used
  wasted: Amount,
  gap: Amount?,          // what was used beyond those two
  rounding: Amount?,     // what's left over because each figure is rounded by itself
  batch_excess: Amount,  // the part of the gap that batches took beyond their recipes
}

pub Balance is Json { writes_null = true }

pub spec fn units_of(tally: Tally, item: Text) -> Int {
  if tally.get(item) is some(total) { total.units } else { 0 }
}

pub spec fn held(holders: [Holder], tally: Tally) -> Int {
  holders.sum(holder => holder.share * units_of(tally, holder.item))
}

pub spec fn is_counted(holders: [Holder], count: Tally) -> Bool {
  every holder in holders { count.has(holder.item) }
}

pub spec fn exact_gap(holders: [Holder], first: Tally, flows: Flows, last: Tally) -> Int {
  used = held(holders, first) + held(holders, flows.delivered) - held(holders, last)
  used - held(holders, flows.sold) - held(holders, flows.wasted)
}

// At most a hundred billion units.
spec fn is_modest(holders: [Holder], tally: Tally) -> Bool {
  0 <= held(holders, tally) <= 100_000_000_000_000 * whole
}

pub spec fn is_nearest(amount: Amount, exact: Int) -> Bool {
  -whole < 2 * (amount.units * whole - exact) <= whole
}

// The ingredient in all of a tally's items. Like each i128 here, it's unrounded, and has `whole`
// parts to an Amount's last place.
fn weigh(holders: [Holder], tally: Tally) -> i128 {
  claim result == held(holders, tally)

  var sum: i128 = 0
  for holder in holders {
    if tally.get(holder.item) is some(total) { sum += i128(holder.share) * total.units }
  }

  sum
}

pub fn stock(holders: [Holder], count: Tally) -> i128? {
  claim (result is not none) == is_counted(holders, count)
  claim if result is some(found) { found == held(holders, count) }

  if holders.all(holder => count.has(holder.item)) { weigh(holders, count) } else { none }
}

// How much the stock should have grown.
pub fn expected_change(holders: [Holder], flows: Flows) -> i128 {
  weigh(holders, flows.delivered) - weigh(holders, flows.sold) - weigh(holders, flows.wasted)
}

pub fn rounded(exact: i128) -> Amount {
  claim if succeeds { is_nearest(result, exact) }
  claim if -1_000_000_000_000_000 * whole <= exact <= 1_000_000_000_000_000 * whole { succeeds }

  units = (exact + whole / 2).floor_div(whole)
  if units.abs() > 1_000_000_000_000_000 { fail TooLarge {} }
  Amount.units(Int(units))
}

pub fn balance(holders: [Holder], first: Tally, flows: Flows, last: Tally) -> Balance {
  // A count that lacks the ingredient, or anything made from it, leaves all that follows unknown.
  claim if succeeds {
    (result.opening is not none) == is_counted(holders, first)
      and (result.closing is not none) == is_counted(holders, last)
      and (result.used is not none) == (is_counted(holders, first) and is_counted(holders, last))
  }

  // So do sales that are missing, but they have no part in what was used.
  claim if succeeds {
    (result.expected is none) == flows.lacks_sales
      and (result.gap is none) == (result.used is none or flows.lacks_sales)
      and (result.rounding is none) == (result.gap is none)
  }

  // The figures add up as they're shown.
  claim if succeeds and result.used is some(used) {
    result.opening is some(opening)
      and result.closing is some(closing)
      and opening + result.delivered - closing == used
  }

  claim if succeeds and result.gap is some(gap) {
    result.used is some(used)
      and result.expected is some(expected)
      and result.rounding is some(rounding)
      and used == expected + result.wasted + gap + rounding
      and -0.003 <= rounding <= 0.003
  }

  // Each figure takes the ingredient once from every item that holds it.
  claim if succeeds and result.opening is some(opening) {
    is_nearest(opening, held(holders, first))
  }

  claim if succeeds and result.closing is some(closing) { is_nearest(closing, held(holders, last)) }
  claim if succeeds {
    is_nearest(result.delivered, held(holders, flows.delivered))
      and is_nearest(result.wasted, held(holders, flows.wasted))
  }

  claim if succeeds and result.expected is some(expected) {
    is_nearest(expected, held(holders, flows.sold))
  }

  claim if succeeds and result.gap is some(gap) {
    is_nearest(gap, exact_gap(holders, first, flows, last))
  }

  // It's only refused for totals that no kitchen has.
  claim if is_modest(holders, first)
      and is_modest(holders, last)
      and is_modest(holders, flows.delivered)
      and is_modest(holders, flows.sold)
      and is_modest(holders, flows.wasted)
      and is_modest(holders, flows.batch_inputs)
      and is_modest(holders, flows.batch_yields) {
    succeeds
  }

  var shown = Balance {
    opening: none,
    delivered: rounded(weigh(holders, flows.delivered)),
    closing: none,
    used: none,
    expected: if flows.lacks_sales { none } else { rounded(weigh(holders, flows.sold)) },
    wasted: rounded(weigh(holders, flows.wasted)),
    gap: none,
    rounding: none,
    batch_excess: rounded(weigh(holders, flows.batch_inputs) - weigh(holders, flows.batch_yields)),
  }

  (at_first, at_last) = (stock(holders, first), stock(holders, last))
  if at_first is some(exact) { shown.opening = rounded(exact) }
  if at_last is some(exact) { shown.closing = rounded(exact) }

  if at_first is some(before) and at_last is some(after) {
    used = rounded(before) + shown.delivered - rounded(after)
    shown.used = used

    if shown.expected is some(expected) {
      // The gap comes from unrounded figures, so that rounding can't accuse anyone.
      gap = rounded(before + expected_change(holders, flows) - after)
      shown.gap = gap
      shown.rounding = used - expected - shown.wasted - gap
    }
  }

  shown
}

// ## What must never happen to an honest kitchen

// Whether a sauce is still in the tub, or was served or thrown out on the record, its ingredients
// have the same gap.
pub proof fn tub_or_plate(
  holders: [Holder],
  first: Tally,
  a: Flows,
  last_a: Tally,
  b: Flows,
  last_b: Tally,
) {
  require every holder in holders {
    lost(holder.item, first, a, last_a) == lost(holder.item, first, b, last_b)
  }

  claim exact_gap(holders, first, a, last_a) == exact_gap(holders, first, b, last_b)

  gap_by_item(holders, first, a, last_a)
  gap_by_item(holders, first, b, last_b)
}

// How much of one item is gone, beyond what was sold or wasted.
pub spec fn lost(item: Text, first: Tally, flows: Flows, last: Tally) -> Int {
  units_of(first, item)
    + units_of(flows.delivered, item)
    - units_of(last, item)
    - units_of(flows.sold, item)
    - units_of(flows.wasted, item)
}

pub proof fn gap_by_item(holders: [Holder], first: Tally, flows: Flows, last: Tally) {
  claim exact_gap(holders, first, flows, last)
    == holders.sum(holder => holder.share * lost(holder.item, first, flows, last))

  if not holders.is_empty() { gap_by_item(holders[..holders.size - 1], first, flows, last) }
}
