import ./amounts { Quantity }
import ./menu { Version }

fn hour(n: Int) -> Moment { Moment.epoch() + 1h * n }

fn pizza(from: Int, cheese: Quantity) -> Version {
  Version {
    from: hour(from),
    lines: [Line { item: "cheese", quantity: cheese }, Line { item: "sauce", quantity: 1 }],
  }
}

fn sold(versions: List<Version>, sales: List<Served>) -> Tally {
  recipes = UsedRecipes { by_dish: Map.of_pairs([("pizza", versions)]) }
  History { sales, recipes }.split([hour(0), hour(9)])[0].sold
}

test "what happens at the time of a count belongs to the period that it ends" {
  times = [hour(1), hour(2), hour(3)]
  expect period_of(times, hour(1)) is none
  expect period_of(times, hour(2)) == 0
  expect period_of(times, hour(2) + 1us) == 1
  expect period_of(times, hour(3)) == 1
  expect period_of(times, hour(3) + 1us) is none
}

test "a sale takes the recipe of its time, less what was left out" {
  found = sold(
    [pizza(0, 10), pizza(5, 100)],
    [
      Served { at: hour(5), dish: "pizza", servings: 3 },
      Served { at: hour(4), dish: "pizza", servings: 2 },
      Served { at: hour(4), dish: "pizza", servings: 1, without: ["cheese"] },
    ],
  )
  expect found.get("cheese") == 320 and found.get("sauce") == 6
}

test "sales that are too large to add up are refused" {
  served = Served { at: hour(1), dish: "pizza", servings: each(600_000, 2_000_000, 1 << 50) }
  expect sold([pizza(0, 1_000_000)], [served, served]) fails TooLarge {}
}
