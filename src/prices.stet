// What an ingredient cost, going by its deliveries.
import ./amounts { Amount, Money }
import ./journal { Delivery, Purchase }
import ./usage { TooLarge }

// It's kept as two totals, so that a cost is rounded only once.
pub data Paid { cost: Money, quantity: Amount } where quantity > 0

pub type UnitCost = Decimal(6)

pub fn Paid.unit_cost(self) -> UnitCost {
  // Money has one place fewer than an Amount.
  UnitCost.from_ratio(@cost.units * 10, @quantity.units, :half_even) else fail TooLarge {}
}

pub spec fn Paid.is_nearest_cent(self, cost: Money, amount: Amount) -> Bool {
  -@quantity.units
    <= 2 * (cost.units * @quantity.units - @cost.units * amount.units)
    <= @quantity.units
}

pub fn Paid.cost_of(self, amount: Amount) -> Money {
  claim if succeeds { @is_nearest_cent(result, amount) }

  @cost.mul_div(amount.units, @quantity.units, :half_even) else fail TooLarge {}
}

spec fn is_paid_for(line: Purchase, item: Text) -> Bool { line.item == item and line.cost > 0 }

spec fn cost_in(lines: [Purchase], item: Text) -> Int {
  lines.sum(line => if is_paid_for(line, item) { line.cost.units } else { 0 })
}

spec fn quantity_in(lines: [Purchase], item: Text) -> Int {
  lines.sum(line => if is_paid_for(line, item) { line.quantity.units } else { 0 })
}

spec fn spent(deliveries: [Delivery], item: Text, from: Moment, to: Moment) -> Int {
  deliveries.sum(one => if from < one.at <= to { cost_in(one.lines, item) } else { 0 })
}

spec fn bought(deliveries: [Delivery], item: Text, from: Moment, to: Moment) -> Int {
  deliveries.sum(one => if from < one.at <= to { quantity_in(one.lines, item) } else { 0 })
}

spec fn is_in_order(deliveries: [Delivery]) -> Bool {
  every i in 0..deliveries.size {
    every j in i..deliveries.size { deliveries[i].at <= deliveries[j].at }
  }
}

spec fn last_line(lines: [Purchase], item: Text, otherwise: Purchase?) -> Purchase? {
  last = lines.last() else return otherwise
  if is_paid_for(last, item) { last } else { last_line(lines[..lines.size - 1], item, otherwise) }
}

spec fn last_paid(deliveries: [Delivery], item: Text, to: Moment) -> Purchase? {
  last = deliveries.last() else return none
  earlier = last_paid(deliveries[..deliveries.size - 1], item, to)
  if last.at <= to { last_line(last.lines, item, earlier) } else { earlier }
}

// The price is from the period's totals if anything was spent, and otherwise from the last line.
spec fn is_priced(price: Paid?, cost: Int, quantity: Int, last: Purchase?) -> Bool {
  if cost > 0 {
    return price is some(paid) and paid.cost.units == cost and paid.quantity.units == quantity
  }

  line = last else return price is none
  price is some(paid) and paid.cost == line.cost and paid.quantity == line.quantity
}

// What was paid for each ingredient in the period, or else at its last delivery before that. The
// deliveries are in order of time.
pub fn between(deliveries: [Delivery], from: Moment, to: Moment) -> Map<Text, Paid> {
  claim if is_in_order(deliveries) {
    every item: Text {
      is_priced(
        result.get(item),
        spent(deliveries, item, from, to),
        bought(deliveries, item, from, to),
        last_paid(deliveries, item, to),
      )
    }
  }

  var found = Map<Text, Paid>(), bought_in_period = Set<Text>()
  for done, delivery in deliveries {
    invariant if is_in_order(deliveries) {
      every item: Text {
        is_kept(
          found,
          bought_in_period,
          item,
          spent(deliveries[..done], item, from, to),
          bought(deliveries[..done], item, from, to),
          last_paid(deliveries[..done], item, to),
        )
      }
    }

    invariant if is_in_order(deliveries) and not bought_in_period.is_empty() {
      done > 0 and deliveries[done - 1].at > from
    }

    if delivery.at > to { continue }

    spec is_inside = delivery.at > from
    for at, line in delivery.lines {
      invariant if is_in_order(deliveries) { bought_in_period.is_empty() or is_inside }
      invariant if is_in_order(deliveries) {
        every item: Text {
          is_kept(
            found,
            bought_in_period,
            item,
            spent(deliveries[..done], item, from, to)
              + if is_inside { cost_in(delivery.lines[..at], item) } else { 0 },
            bought(deliveries[..done], item, from, to)
              + if is_inside { quantity_in(delivery.lines[..at], item) } else { 0 },
            last_line(delivery.lines[..at], item, last_paid(deliveries[..done], item, to)),
          )
        }
      }

      // A free replacement doesn't make what went missing worthless.
      if line.cost == 0 { continue }

      var paid = Paid { cost: line.cost, quantity: line.quantity }
      if bought_in_period.has(line.item) and found.get(line.item) is some(earlier) {
        paid = Paid { cost: earlier.cost + paid.cost, quantity: earlier.quantity + paid.quantity }
      }

      found[line.item] = paid
      if delivery.at > from { bought_in_period.add(line.item) }
    }
  }

  found
}

// What the loops keep true of one item.
spec fn is_kept(
  found: Map<Text, Paid>,
  bought_in_period: Set<Text>,
  item: Text,
  cost: Int,
  quantity: Int,
  last: Purchase?,
) -> Bool {
  is_priced(found.get(item), cost, quantity, last)
    and if bought_in_period.has(item) { cost > 0 } else { cost == 0 and quantity == 0 }
}
