// Sorts each dish's servings by whether they were meant to take some of an ingredient.
import ./menu { Served, UsedRecipes }
import ./periods { CountTimes }
import ./recipes { Holder }

type Sold { period: Size, servings: Size, without: [Text] }

// What was sold by one of a dish's recipes.
type RecipeSales { dish: Str, sales: List<Sold> }

// What was sold from each count to the next. An ingredient needs a look at just the recipes that
// have it, since `having` has their positions for each item, and `totals` has each dish's servings.
pub type DishSales {
  by_recipe: List<RecipeSales>,
  having: Map<Text, List<Int>>,
  totals: Map<Text, List<Int>>,
}

spec fn servings_of(sales: [Served], dish: Text, from: Moment, to: Moment) -> Int {
  sales.sum(one => if from < one.at <= to and one.dish == dish { one.servings } else { 0 })
}

// Each serving is in its own period, once.
spec fn are_totals(totals: Map<Text, List<Int>>, sales: [Served], times: [Moment]) -> Bool {
  every dish, sold in totals {
    sold.size == times.size - 1
      and every i, servings in sold { servings == servings_of(sales, dish, times[i], times[i + 1]) }
  }
}

// What's outside all of the periods is left out.
pub fn DishSales.new(sales: [Served], used: UsedRecipes, times: CountTimes) -> DishSales {
  from sales

  claim are_totals(result.totals, sales, times)
  claim every served in sales {
    if times[0] < served.at <= times[times.size - 1] { result.totals.has(served.dish) }
  }

  var totals = Map<Text, List<Int>>()
  for dish, _ in used.by_dish { totals[dish] = List.filled(times.size - 1, 0) }

  var by_recipe = List<RecipeSales>(), having = Map<Text, List<Int>>()
  var positions = Map<(Text, Moment), Int>()
  for at, served in sales {
    invariant are_totals(totals, sales[..at], times)

    period = periods.period_of(times, served.at) else continue
    totals[served.dish][period] += served.servings

    version = used.version_at(served.dish, served.at)
    position: Int = positions.get_or_insert((served.dish, version.from), by_recipe.size)
    if position == by_recipe.size {
      by_recipe.push(RecipeSales { dish: served.dish, sales: [] })
      for line in version.lines { having.get_or_insert(line.item, []).push(position) }
    }

    by_recipe[position].sales.push(Sold {
      period,
      servings: served.servings,
      without: served.without,
    })
  }

  DishSales { by_recipe, having, totals }
}

// Each dish's servings that kept a line for any of these holders. A dish is left out if it was
// never sold by a recipe that has one.
fn DishSales.taking(self, holders: [Holder]) -> Map<Text, List<Int>> {
  var holding = Map<Int, List<Str>>()
  for holder in holders {
    for position in @having.get(holder.item) else continue {
      holding.get_or_insert(position, []).push(holder.item)
    }
  }

  var found = Map<Text, List<Int>>()
  for position, items in holding {
    recipe = @by_recipe[position]
    edit meant =
      found.get_or_insert_by(recipe.dish, () => List.filled(@totals[recipe.dish].size, 0))
    for sold in recipe.sales {
      // Most sales leave out too little to need their names compared.
      if sold.without.size < items.size or items.any(item => not sold.without.has(item)) {
        meant[sold.period] += sold.servings
      }
    }
  }

  found
}

// Those of a dish's servings that were meant to take an ingredient, or those that weren't.
pub data Sort {
  dish: Str,
  in_recipe: Bool,
  sold: List<Int>,  // from each count to the next
}

// The dishes are in order of name.
pub fn DishSales.sorts(self, holders: [Holder]) -> List<Sort> {
  var taking = @taking(holders), found = List<Sort>()
  for dish, total in @totals {
    var rest = copy total
    if taking.swap_remove(dish) is some(meant) {
      for at, servings in meant { rest[at] -= servings }
      found.push(Sort { dish, in_recipe: true, sold: meant })
    }

    found.push(Sort { dish, in_recipe: false, sold: rest })
  }

  found
}
