// The report's bottom line. It adds the cents that the entries show, so that a calculator agrees.
import json { Json }
import ./amounts { Money }
import ./report { Entry }
import ./usage { TooLarge }

// None is unknown, and is sent as null.
pub data Totals {
  used_cost: Money?,
  waste_cost: Money?,
  gap_cost: Money?,
  loss_cost: Money?,     // the gaps' costs, without the surpluses
  unpriced: List<Text>,  // the ingredients that add nothing to the sums
}

pub Totals is Json { writes_null = true }

// A cost that's unknown could be anything, and so could its sum.
fn add_up(costs: [Money?]) -> Money? {
  // It's wide, so that only the final sum can be too large.
  var cents: i128 = 0
  for cost in costs { cents += (try cost).units }

  Money.units(Int.of(cents) else fail TooLarge {})
}

pub fn Totals.new(entries: [Entry]) -> Totals {
  priced = entries.filter(entry => entry.unit_cost is not none)
  unpriced = entries.filter(entry => entry.unit_cost is none)
  Totals {
    used_cost: add_up(priced.map(entry => entry.used_cost)),
    waste_cost: add_up(priced.map(entry => entry.waste_cost)),
    gap_cost: add_up(priced.map(entry => entry.gap_cost)),
    loss_cost: add_up(priced.map(entry => entry.gap_cost.map(cost => max(cost, 0)))),
    unpriced: unpriced.map(entry => entry.ingredient).sorted(),
  }
}
