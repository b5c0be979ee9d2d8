import ./amounts { Price, Yield }
import ./journal { Purchase }

fn day(n: Int) -> Moment { Moment.epoch() + 24h * n }

// Prices the period from day 10 to day 20.
fn paid(bought: [(Int, Yield, Price)]) -> Paid? {
  deliveries = bought.map(((on, quantity, cost)) => {
    Delivery { at: day(on), lines: [Purchase { item: "rice", quantity, cost }] }
  })

  between(deliveries, day(10), day(20)).get("rice")
}

test "a price is the period's average, by quantity" {
  found = paid([(10, 1, 99), (11, 30, 60), (20, 10, 40), (21, 1, 99)]) else panic("it was bought")
  expect found.unit_cost() == 2.5 and found.cost_of(3) == 7.5 and found.cost_of(-0.1) == -0.25
}

test "if nothing was paid for in the period, the last price before it stands" {
  expect paid([(1, 1, 5), (2, 1, 6), (15, 1, 0), (21, 1, 7)]) == Paid { cost: 6, quantity: 1 }
  expect paid([(21, 1, 7)]) is none
}
