// The report's bottom line. It adds the cents that the entries show, so that a calculator agrees.
import json { Json }
import ./amounts { Money }
import ./report { Entry }
import ./usage { TooLarge }

// None is unknown, and is sent as null.
pub data Totals {
  used_cost: Money?,
  waste_cost: Money?,
  gap_cost: Money?,
  loss_cost: Money?,     // the gaps' costs, without the surpluses
  unpriced: List<Text>,  // the ingredients that add nothing to the sums
}

pub Totals is Json { writes_null = true }

spec fn cents_in(cost: Money?) -> Int {
  if cost is some(known) { known.units } else { 0 }
}

// A cost that's unknown could be anything, and so could its sum.
fn add_up(costs: [Money?]) -> Money? {
  claim if succeeds { (result is none) == costs.any(cost => cost is none) }
  claim if succeeds and result is some(sum) { sum.units == costs.sum(cost => cents_in(cost)) }
  claim fails
    == (costs.all(cost => cost is not none)
      and not (Int.min_value() <= costs.sum(cost => cents_in(cost)) <= Int.max_value()))

  // It's wide, so that only the final sum can be too large.
  var cents: i128 = 0
  for cost in costs { cents += (try cost).units }

  Money.units(Int.of(cents) else fail TooLarge {})
}

// The sum has every entry's cents, and is unknown just if the cost of one that has a price is.
spec fn is_sum(total: Money?, entries: [Entry], cost: fn(Entry) -> Money?) -> Bool {
  (total is none) == entries.any(entry => entry.unit_cost is not none and cost(entry) is none)
    and if total is some(sum) { sum.units == entries.sum(entry => cents_in(cost(entry))) }
}

pub spec fn Totals.agrees_with(self, entries: [Entry]) -> Bool {
  is_sum(@used_cost, entries, entry => entry.used_cost)
    and is_sum(@waste_cost, entries, entry => entry.waste_cost)
    and is_sum(@gap_cost, entries, entry => entry.gap_cost)
    and (@loss_cost is none) == (@gap_cost is none)
    and (if @loss_cost is some(loss) {
      loss.units == entries.sum(entry => max(cents_in(entry.gap_cost), 0))
    })
    and @unpriced.is_sorted()
    and is_permutation(
      @unpriced,
      entries.filter(entry => entry.unit_cost is none).map(entry => entry.ingredient),
    )
}

// No surplus can hide a loss.
pub spec fn Totals.shows_every_loss(self) -> Bool {
  if @loss_cost is some(loss) { loss >= 0 and @gap_cost is some(gap) and loss >= gap }
}

pub fn Totals.new(entries: [Entry]) -> Totals {
  proved require every entry in entries {
    if entry.unit_cost is none {
      entry.used_cost is none and entry.waste_cost is none and entry.gap_cost is none
    }
  }

  claim if succeeds { result.agrees_with(entries) }
  claim if succeeds { result.shows_every_loss() }

  priced = entries.filter(entry => entry.unit_cost is not none)
  unpriced = entries.filter(entry => entry.unit_cost is none)
  Totals {
    used_cost: add_up(priced.map(entry => entry.used_cost)),
    waste_cost: add_up(priced.map(entry => entry.waste_cost)),
    gap_cost: add_up(priced.map(entry => entry.gap_cost)),
    loss_cost: add_up(priced.map(entry => entry.gap_cost.map(cost => max(cost, 0)))),
    unpriced: unpriced.map(entry => entry.ingredient).sorted(),
  }
}
