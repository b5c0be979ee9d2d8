// What an ingredient cost, going by its deliveries.
import ./amounts { Amount, Money }
import ./journal { Delivery }
import ./usage { TooLarge }

// It's kept as two totals, so that a cost is rounded only once.
pub data Paid { cost: Money, quantity: Amount } where quantity > 0

pub type UnitCost = Decimal(6)

pub fn Paid.unit_cost(self) -> UnitCost {
  // Money has one place fewer than an Amount.
  UnitCost.from_ratio(@cost.units * 10, @quantity.units, :half_even) else fail TooLarge {}
}

pub fn Paid.cost_of(self, amount: Amount) -> Money {
  @cost.mul_div(amount.units, @quantity.units, :half_even) else fail TooLarge {}
}

// What was paid for each ingredient in the period, or else at its last delivery before that. The
// deliveries are in order of time.
pub fn between(deliveries: [Delivery], from: Moment, to: Moment) -> Map<Text, Paid> {
  var found = Map<Text, Paid>(), bought_in_period = Set<Text>()
  for delivery in deliveries {
    if delivery.at > to { break }

    for line in delivery.lines {
      // A free replacement doesn't make what went missing worthless.
      if line.cost == 0 { continue }

      var paid = Paid { cost: line.cost, quantity: line.quantity }
      if bought_in_period.has(line.item) and found.get(line.item) is some(earlier) {
        paid = Paid { cost: earlier.cost + paid.cost, quantity: earlier.quantity + paid.quantity }
      }

      found[line.item] = paid
      if delivery.at > from { bought_in_period.add(line.item) }
    }
  }

  found
}
