import ./amounts { Line }
import ./coverage { Source, Stretch }
import ./journal { Count }
import ./menu { Served, Version }
import ./recipes { whole }

// From one count to the next. Pizza and toast take a unit of cheese each, and soup takes none.
data Interval {
  days: Int = 7,
  pizza: Size,
  toast: Size = 0,
  soup: Size = 0,
  lost: Int,
  is_counted: Bool = true,
  is_uploaded: Bool = true,
}

fn add_dish(edit history: History, name: Str, item: Str) {
  lines: List<Line> = [Line { item, quantity: 1 }]
  history.recipes.by_dish[name] = [Version { from: Moment.epoch(), lines }]
}

fn cheese_trend(intervals: [Interval]) -> Trend {
  var at = Moment.epoch()
  var cheese = intervals.sum(interval => interval.pizza + interval.toast + interval.lost)
  var history = History { counts: [Count { at, lines: [] }] }
  var shelves: List<Tally> = [Map.of_pairs([("cheese", Amount(cheese))])]
  history.coverage.sources.push(Source { name: "till", from: at })
  for interval in intervals {
    from = at
    at += 24h * interval.days
    if interval.is_uploaded {
      history.coverage.uploaded.push(Stretch { source: "till", from, to: at })
    }

    for (name, servings) in [
      ("pizza", interval.pizza),
      ("toast", interval.toast),
      ("soup", interval.soup),
    ] {
      if interval.is_uploaded { history.sales.push(Served { at, dish: name, servings }) }
    }

    cheese -= interval.pizza + interval.toast + interval.lost
    var counted = Tally()
    if interval.is_counted { counted["cheese"] = Amount(cheese) }
    shelves.push(counted)
    history.counts.push(Count { at, lines: [] })
  }

  for (name, item) in [("soup", "leek"), ("toast", "cheese"), ("pizza", "cheese")] {
    add_dish(edit history, name, item)
  }

  Timeline(history, shelves).trend([Holder { item: "cheese", share: whole }], Stocked {})
}

fn names(trend: Trend) -> Text? {
  trend.dishes.map(found => found.map(suspect => suspect.dish).join(" "))
}

test "the dish that's overfilled is named, with how much extra it gets" {
  trend = cheese_trend([
    Interval { pizza: 10, toast: 50, lost: 25 },
    Interval { pizza: 30, toast: 40, lost: 65 },
    Interval { pizza: 20, toast: 90, lost: 45 },
  ])
  expect trend == Trend {
    periods: 3,
    dishes: [Suspect { dish: "pizza", in_recipe: true, correlation: 1, gap_per_serving: 2 }],
  }
}

test "with periods of one length, it's the textbook's correlation and slope" {
  trend = cheese_trend([(1, 2), (2, 4), (3, 5), (4, 4), (5, 5)].map(((pizza, lost)) => Interval {
    pizza,
    lost,
  }))

  expect trend.dishes is some([only]) and only.correlation == 0.775 and only.gap_per_serving == 0.6
}

test "a steady daily loss blames no dish, though long periods have more of both" (
  weeks: [(u8, u8)],
) {
  trend = cheese_trend(weeks.map(((extra_days, busy)) => {
    days = Int(extra_days) + 1
    Interval { days, pizza: days * 20 + busy, lost: days * 3 }
  }))

  expect names(trend) == if weeks.size < 3 { none } else { "" }
}

test "a dish whose recipe lacks the ingredient is named after those that have it" {
  trend = cheese_trend([
    Interval { pizza: 10, soup: 10, lost: 10 },
    Interval { pizza: 30, soup: 20, lost: 20 },
    Interval { pizza: 30, soup: 30, lost: 30 },
  ])
  expect names(trend) == "pizza soup"
  expect trend.dishes is some([_, soup]) and not soup.in_recipe and soup.correlation == 1
}

test "a count that skips the ingredient joins two periods, and isn't an empty shelf" {
  trend = cheese_trend([
    Interval { pizza: 10, lost: 20 },
    Interval { pizza: 30, lost: 60, is_counted: false },
    Interval { pizza: 20, lost: 40 },
    Interval { pizza: 50, lost: 100 },
  ])
  expect trend.periods == 3
  expect trend.dishes is some([only]) and only.correlation == 1 and only.gap_per_serving == 2
}

test "a day when the restaurant is shut doesn't pin a steady loss on its dishes" {
  trend = cheese_trend([
    Interval { days: 1, pizza: 42, soup: 30, lost: 2 },
    Interval { days: 1, pizza: 37, soup: 33, lost: 2 },
    Interval { days: 2, pizza: 40, soup: 31, lost: 2 },
    Interval { days: 1, pizza: 44, soup: 28, lost: 2 },
  ])
  expect names(trend) == ""
}

type Days = Int where 1 <= it <= 3

// The textbook's covariance, times the square of the number of periods.
fn together(a: [Int], b: [Int]) -> i128 {
  a.size * List.filled_by(a.size, at => a[at] * b[at]).sum() - a.sum() * b.sum()
}

test "a dish that's named did sell more when the gap was larger, however long the periods" (
  drawn: [(Days, u8, u8); 6],
) {
  intervals = drawn.map(((days, busy, careless)) => {
    Interval { days, pizza: 200 + Int(busy), lost: 200 + Int(careless) }
  })

  (sold, lost) = (intervals.map(one => Int(one.pizza)), intervals.map(one => one.lost))
  if names(cheese_trend(intervals)) == "pizza" {
    // That's a correlation of 0.5 or more, in whole numbers.
    both = together(sold, lost)
    expect both > 0 and 4 * both * both >= together(sold, sold) * together(lost, lost)
  }
}

test "a dish that's sold only now and then is named, if the gap comes just when it is" {
  trend = cheese_trend([0, 1, 0, 0, 1, 1].map(pizza => Interval { pizza, lost: 4 * pizza }))
  expect names(trend) == "pizza"
}

type Few = Int where 0 <= it <= 3

test "a dish that makes all of a gap is named with its excess, however few or many are sold" (
  drawn: [(Days, Few); 4],
  excess: u8,
) {
  (usual, each_serving) = (each(0, 1_000), 1 + Int(excess))
  intervals = drawn.map(((days, more)) => {
    Interval { days, pizza: usual + more, lost: (usual + more) * each_serving }
  })

  // Sales that are the same in each period, or on each day, can't be told from a steady loss.
  first = intervals[0]
  is_steady = intervals.all(one => one.pizza == first.pizza)
    or intervals.all(one => one.pizza * first.days == first.pizza * one.days)

  found = cheese_trend(intervals).dishes
  if is_steady {
    expect found is some([])
  } else {
    expect found is some([only])
      and only.dish == "pizza"
      and only.correlation == 1
      and only.gap_per_serving == Ratio(each_serving)
  }
}

test "a period whose sales are missing changes nothing in a trend, however long it is" (
  drawn: [(Days, u8, u8, u8, Bool); 7],
) {
  intervals = drawn.map(((days, pizza, toast, careless, is_uploaded)) => {
    Interval { days, pizza, toast, lost: Int(pizza) + careless, is_uploaded }
  })

  expect cheese_trend(intervals) == cheese_trend(intervals.filter(one => one.is_uploaded))
}

test "periods that a count has joined are left out together, if either lacks sales" {
  is_first_uploaded = each(false, true)
  trend = cheese_trend([
    Interval { pizza: 10, lost: 20 },
    Interval { pizza: 30, lost: 5, is_counted: false, is_uploaded: is_first_uploaded },
    Interval { pizza: 20, lost: 900, is_uploaded: not is_first_uploaded },
    Interval { pizza: 50, lost: 100 },
    Interval { pizza: 40, lost: 80 },
  ])
  expect trend.periods == 3
  expect trend.dishes is some([only]) and only.correlation == 1 and only.gap_per_serving == 2
}

// ## A dish's two sorts of servings

// Which of a recipe's lines have cheese, or which of them a customer left out.
data Cheesy { cheese: Bool, mornay: Bool }

fn Cheesy.items(self) -> List<Text> {
  ["cheese", "mornay"]
    .filter(item => if item == "cheese" { @cheese } else { @mornay })
    .map(item => Text(item))
}

// A dish's day. It may start with a new recipe, and its orders are sold at that very time.
data Day { new_recipe: Cheesy?, orders: [(u8, Cheesy); 2] }

// The days are pizza's and toast's, and what's lost is for each of pizza's servings, by its sort.
data Week { days: [[Day; 2]; 2], careless: u8, is_counted: Bool }

// Sells the same food either as two dishes, or as four whose servings are all alike: "pizza true"
// has those that were meant to have cheese, and "pizza false" the rest.
fn trend_of_orders(weeks: [Week], lost_with: u8, lost_without: u8, is_apart: Bool) -> Trend {
  var at = Moment.epoch(), cheese = 10_000_000
  var history = History { counts: [Count { at, lines: [] }] }
  for name in ["pizza", "toast"] {
    add_dish(edit history, name, "flour")
    add_dish(edit history, "{name} true", "cheese")
    add_dish(edit history, "{name} false", "flour")
  }

  var recipes = [Cheesy { cheese: false, mornay: false }; 2]
  var shelves: List<Tally> = [Map.of_pairs([("cheese", Amount(cheese)), ("mornay", Amount(0))])]
  for week in weeks {
    for days in week.days {
      at += 24h
      for which, name in ["pizza", "toast"] {
        if days[which].new_recipe is some(recipe) {
          recipes[which] = recipe
          lines = (recipe.items() + ["flour"]).map(item => Line { item, quantity: 1 })
          history.recipes.by_dish[name].push(Version { from: at, lines })
        }

        for (servings, left_out) in days[which].orders {
          taken = recipes[which].items().count(item => not left_out.items().has(item))
          if is_apart {
            history.sales.push(Served { at, dish: "{name} {taken > 0}", servings })
            if taken > 0 { cheese -= servings }
          } else {
            history.sales.push(Served { at, dish: name, servings, without: left_out.items() })
            cheese -= taken * servings
          }

          if name == "pizza" {
            cheese -= Int(servings) * if taken > 0 { lost_with } else { lost_without }
          }
        }
      }
    }

    cheese -= week.careless
    var counted: Tally = Map.of_pairs([("cheese", Amount(cheese))])
    if week.is_counted { counted["mornay"] = 0 }
    shelves.push(counted)
    history.counts.push(Count { at, lines: [] })
  }

  holders = ["cheese", "mornay"].map(item => Holder { item, share: whole })
  Timeline(history, shelves).trend(holders, Stocked {})
}

test "a dish is judged as two would be: its servings that were meant to have some, and the rest" (
  weeks: [Week; 10],
  lost_with: u8,
  lost_without: u8,
) {
  var expected = trend_of_orders(weeks, lost_with, lost_without, true)
  if edit expected.dishes is some(found) {
    for edit suspect in found {
      suspect.dish =
        suspect.dish.strip_suffix(" {suspect.in_recipe}") else panic("it's of the wrong sort")
    }
  }

  expect trend_of_orders(weeks, lost_with, lost_without, false) == expected
}
