// A model kitchen really moves food from shelf to tub to plate, and writes down what a cook would.
// It knows what it let go missing, so it knows what the report has to find.
import ./amounts { Line, Yield }
import ./catalog { Item, Stocked }
import ./coverage { Source }
import ./journal { Batch, Delivery, Purchase, Waste }
import ./menu { Served, Version }
import ./recipes { Recipe }

type Food = tomato | beef | passata | ragu
type Grams = Int where 1 <= it <= 5_000

// Passata is made from tomato, and ragu from passata, tomato and beef.
data Recipes { passata: (Grams, Grams), ragu: (Grams, Grams, Grams, Grams), plate: (Grams, Grams) }

type Step =
  | make_passata(spilled: u8)
  | make_ragu
  | sell(servings: u8, has_tomato: Bool)
  | bin(Food, Grams)
  | steal_tomato(Grams)

type Kitchen {
  recipes: Recipes,
  shelves: [Int; 4] = [0; 4],
  history: History = History {},
  now: Moment = Moment.epoch(),
  stolen: Int = 0,
  spilled: Int = 0,
}

fn line(food: Food, grams: Int) -> Line { Line { item: food.name, quantity: Amount.units(grams) } }

// Buys or makes more if there isn't enough.
fn Kitchen.fetch(edit self, food: Food, grams: Int) {
  while @shelves[Int(food)] < grams {
    match food {
      :passata => @make_passata(0)
      :ragu => @make_ragu()
      :tomato | :beef => {
        @shelves[Int(food)] += 1_000_000
        @history.deliveries.push(Delivery {
          at: @now,
          lines: [Purchase { item: food.name, quantity: 1_000, cost: 10_000 }],
        })
      }
    }
  }

  @shelves[Int(food)] -= grams
}

// A batch makes over a kilogram, so that a step needs few of them.
fn yield_of(grams: Grams) -> Yield { Amount.units(1_000 + grams) }

fn Kitchen.make_passata(edit self, spilled: Int) {
  (makes, tomato) = @recipes.passata
  @fetch(:tomato, tomato + spilled)
  @spilled += spilled
  @shelves[Int(Food.passata)] += yield_of(makes).units
  @history.batches.push(Batch {
    at: @now,
    item: "passata",
    made: yield_of(makes),
    used: [line(:tomato, tomato + spilled)],
  })
}

fn Kitchen.make_ragu(edit self) {
  (makes, passata, tomato, beef) = @recipes.ragu
  @fetch(:passata, passata)
  @fetch(:tomato, tomato)
  @fetch(:beef, beef)
  @shelves[Int(Food.ragu)] += yield_of(makes).units
  @history.batches.push(Batch { at: @now, item: "ragu", made: yield_of(makes) })
}

fn Kitchen.work(edit self, step: Step) {
  match step {
    :make_passata(spilled) => @make_passata(spilled)
    :make_ragu => @make_ragu()
    :sell(servings, has_tomato) => {
      @fetch(:ragu, Int(servings) * @recipes.plate.0)
      if has_tomato { @fetch(:tomato, Int(servings) * @recipes.plate.1) }
      without: List<Text> = if has_tomato { [] } else { ["tomato"] }
      @history.sales.push(Served { at: @now, dish: "plate", servings, without })
    }
    :bin(food, grams) => {
      @fetch(food, grams)
      @history.waste.push(Waste { at: @now, lines: [line(food, grams)] })
    }
    :steal_tomato(grams) => {
      @fetch(:tomato, grams)
      @stolen += grams
    }
  }
}

// The count is at the very time of the day's work.
fn Kitchen.work_and_count(edit self, steps: [Step]) -> Count {
  @now += 24h
  @stolen = 0
  @spilled = 0
  for step in steps { @work(step) }
  count = Count { at: @now, lines: Food.all.map(food => line(food, @shelves[Int(food)])) }
  @history.counts.push(count)
  count
}

fn Kitchen.report(self, opening: Count, closing: Count) -> Report {
  Recipes { passata, ragu, plate } = @recipes
  items: List<Item> = [
    Item { name: "beef", unit: "kg" },
    Item {
      name: "passata",
      unit: "kg",
      recipe: Recipe { makes: yield_of(passata.0), lines: [line(:tomato, passata.1)] },
    },
    Item {
      name: "ragu",
      unit: "kg",
      recipe: Recipe {
        makes: yield_of(ragu.0),
        lines: [line(:passata, ragu.1), line(:tomato, ragu.2), line(:beef, ragu.3)],
      },
    },
    Item { name: "tomato", unit: "kg" },
  ]
  version = Version { from: Moment.epoch(), lines: [line(:ragu, plate.0), line(:tomato, plate.1)] }
  var history = copy @history
  history.recipes.by_dish["plate"] = [version]
  build(Catalog { items: Map.of(items, item => (item.name, item)) }, history, opening, closing)
}

test "the report finds exactly what went missing, and nothing else" (
  recipes: Recipes,
  monday: List<Step>,
  tuesday: List<Step>,
) {
  var kitchen = Kitchen { recipes }
  opening = kitchen.work_and_count(monday)
  closing = kitchen.work_and_count(tuesday)
  found = kitchen.report(opening, closing)

  lost = kitchen.stolen + kitchen.spilled

  // Ties go by name, but what was never bought has no price, and so comes last.
  bought = Set.of(kitchen.history.deliveries.map(delivery => Text(delivery.lines[0].item)))
  (tomato, beef) = if lost > 0 or (bought.has("tomato") and not bought.has("beef")) {
    (found.gaps[0], found.gaps[1])
  } else {
    (found.gaps[1], found.gaps[0])
  }

  expect found.gaps.size == 2 and found.unknown.is_empty()
  expect beef.ingredient == "beef" and beef.amounts.gap == 0
  expect tomato.amounts.gap == Amount.units(lost)
  expect tomato.amounts.batch_excess == Amount.units(kitchen.spilled)
  if lost > 0 { expect tomato.gap_cost == Money.units(lost) }  // A gram costs a cent.
  expect found.totals.gap_cost == Money.units(lost) and found.totals.loss_cost == Money.units(lost)
}

table ingredients_of(food: Food) -> Str {
  :tomato or :passata => "tomato"
  :beef               => "beef"
  :ragu               => "beef tomato"
}

test "an item that a count leaves out makes just its own ingredients unknown" (
  recipes: Recipes,
  steps: List<Step>,
  skipped: Food,
  in_opening: Bool,
) {
  var kitchen = Kitchen { recipes }
  var opening = kitchen.work_and_count([]), closing = kitchen.work_and_count(steps)
  edit partial = if in_opening { opening } else { closing }
  partial.lines.retain(counted => counted.item != skipped.name)

  found = kitchen.report(opening, closing)
  expect found.unknown.map(entry => entry.ingredient).join(" ") == ingredients_of(skipped)
  expect found.gaps.size + found.unknown.size == 2
  for entry in found.unknown {
    expect entry.amounts.used is none and entry.amounts.gap is none and entry.gap_cost is none
    expect (entry.missing.opening + entry.missing.closing).join(" ") == skipped.name
    expect entry.missing.closing.is_empty() == in_opening
  }
}

test "a count or an upload that's forgotten can hide a sum, but never change it" (
  recipes: Recipes,
  steps: List<Step>,
  skipped: Food?,
  lacks_sales: Bool,
) {
  var kitchen = Kitchen { recipes }
  var opening = kitchen.work_and_count([]), closing = kitchen.work_and_count(steps)
  truth = kitchen.report(opening, closing).totals

  if skipped is some(food) { closing.lines.retain(counted => counted.item != food.name) }
  if lacks_sales {
    kitchen.history.sales.clear()
    kitchen.history.coverage.sources.push(Source { name: "till", from: opening.at, until: none })
  }

  shown = kitchen.report(opening, closing).totals
  expect shown.waste_cost == truth.waste_cost and shown.unpriced == truth.unpriced
  expect shown.used_cost == truth.used_cost or (shown.used_cost is none and skipped is not none)
  if shown.gap_cost is none {
    expect shown.loss_cost is none and (skipped is not none or lacks_sales)
  } else {
    expect shown == truth
  }
}

// ## Trends and stocked spans

// The time of one of eleven daily counts, or a microsecond to either side.
type CountNumber = Int where 0 <= it <= 10
type Nudge = Int where -1 <= it <= 1
data End { count: CountNumber, nudge: Nudge }

fn time_of_count(number: Int) -> Moment { Moment.epoch() + 24h * (1 + number) }
fn End.time(self) -> Moment { time_of_count(@count) + 1us * @nudge }

data Span { from: End?, until: End? }

fn Span.stocked(self) -> Stocked {
  Stocked { from: @from.map(end => end.time()), until: @until.map(end => end.time()) }
}

// The sales and the loss before a count, which may skip the tomatoes.
data Day { plates: u8, drinks: u8, lost: u8, is_skipped: Bool }

// Goes by just the counts of these numbers. Passata is made from tomato, and none is ever left.
fn tomato_trend(days: [Day], numbers: [Int], tomato: Stocked, passata: Stocked) -> Trend {
  var history = History {}, left = 1_000_000
  for number, day in days {
    at = time_of_count(number)
    history.sales.push(Served { at, dish: "plate", servings: day.plates })
    history.sales.push(Served { at, dish: "drink", servings: day.drinks })
    left -= 2 * Int(day.plates) + day.lost
    var lines: List<Line> = [line(:passata, 0)]
    if not day.is_skipped { lines.push(line(:tomato, left)) }
    if numbers.has(number) { history.counts.push(Count { at, lines }) }
  }

  recipe = Recipe { makes: 1, lines: [line(:tomato, 1)] }
  items: List<Item> = [
    Item { name: "tomato", unit: "kg", stocked: tomato },
    Item { name: "passata", unit: "kg", recipe, stocked: passata },
  ]
  for (name, food) in [("plate", Food.tomato), ("drink", Food.beef)] {
    history.recipes.by_dish[name] = [Version { from: Moment.epoch(), lines: [line(food, 1)] }]
  }

  known = Catalog { items: Map.of(items, item => (item.name, item)) }
  found = build(known, history, history.counts[0], history.counts[1])
  (found.gaps + found.unknown)[0].trend
}

test "a trend is just what the counts inside its own ingredient's stocked span would give" (
  days: [Day; 11],
  span: Span,
  of_passata: Span,
) {
  Stocked { from, until } = span.stocked()
  all = List.filled_by(days.size, number => number)
  inside = all.filter(number => {
    at = time_of_count(number)
    at >= (from else at) and at <= (until else at)
  })

  found = tomato_trend(days, all, span.stocked(), of_passata.stocked())
  if inside.size < 2 {
    expect found == Trend { periods: 0, dishes: none }
  } else {
    expect found == tomato_trend(days, inside, Stocked {}, Stocked {})
  }
}
