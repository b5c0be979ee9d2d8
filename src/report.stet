// Puts together the report on two counts.
import json { Json }
import ./amounts { Amount, Money }
import ./catalog { Catalog }
import ./journal { Count }
import ./menu { Menu }
import ./periods { History }
import ./prices { Paid, UnitCost }
import ./recipes { Holder }
import ./trends { Timeline, Trend }
import ./usage { Balance, Tally }

// The items that each count would need, for an ingredient to be known.
pub data Missing { opening: List<Text>, closing: List<Text> }

pub data Entry {
  ingredient: Text,
  unit: Text,
  gap_cost: Money?,
  waste_cost: Money?,
  unit_cost: UnitCost?,
  amounts: Balance,
  missing: Missing,
  trend: Trend,
}

pub Entry is Json { writes_null = true }

// Each raw ingredient is in one of the two lists.
pub data Report { from: Moment, to: Moment, gaps: List<Entry>, unknown: List<Entry> }
pub Report is Json

// Losses come before surpluses, and gaps that have no price come last.
fn rank(take entries: List<Entry>) -> List<Entry> {
  claim is_permutation(result, old entries)
  claim every i in 0..result.size {
    every j in i + 1..result.size {
      if result[j].gap_cost is some(later) {
        result[i].gap_cost is some(earlier) and earlier >= later
      }
    }
  }

  entries.sort_by(entry => match entry.gap_cost {
    some(cost) => (0, -i128(cost.units))
    none => (1, i128(0))
  })

  entries
}

fn not_counted(holders: [Holder], count: Tally) -> List<Text> {
  holders.map(holder => holder.item).filter(item => not count.has(item)).sorted()
}

fn cost_of(paid: Paid?, amount: Amount?) -> Money? { (try paid).cost_of(try amount) }

// `history` has to cover the time between the counts, and each ingredient's last price before it.
// The trends are over all of its counts.
pub fn build(
  known: Catalog,
  dishes: Menu,
  history: History,
  opening: Count,
  closing: Count,
) -> Report {
  require opening.at < closing.at

  all_holders = known.holders() catch _ { panic("a recipe with a flaw is never saved") }
  (first, last) = (known.on_shelves(opening), known.on_shelves(closing))
  flows = history.split(dishes, [opening.at, closing.at])[0].flows
  all_paid = prices.between(history.deliveries, opening.at, closing.at)
  timeline = Timeline(history, dishes, history.counts.map(count => known.on_shelves(count)))

  var gaps = List<Entry>(), unknown = List<Entry>()
  for name, item in known.items {
    if item.recipe is not none { continue }

    holders = all_holders.get(name) else panic("a raw ingredient holds itself")
    balance = usage.balance(holders, first, flows, last)
    paid: Paid? = all_paid.get(name)
    entry = Entry {
      ingredient: name,
      unit: item.unit,
      gap_cost: cost_of(paid, balance.gap),
      waste_cost: cost_of(paid, balance.wasted),
      unit_cost: paid.map(total => total.unit_cost()),
      amounts: balance,
      missing: Missing {
        opening: not_counted(holders, first),
        closing: not_counted(holders, last),
      },
      trend: timeline.trend(holders),
    }

    if balance.gap is none { unknown.push(entry) } else { gaps.push(entry) }
  }

  Report { from: opening.at, to: closing.at, gaps: rank(gaps), unknown }
}
