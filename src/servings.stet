// Finds the servings of each dish that were meant to take some of an ingredient.
import ./menu { Menu, Served }
import ./periods
import ./recipes { Holder }

type Sold { period: Size, servings: Size, without: [Text] }

// What was sold by one of a dish's recipes.
type RecipeSales { dish: Str, sales: List<Sold> }

// `having` has the positions of the recipes that have a line for each item, so that an ingredient
// needs no look at the others.
pub type Servings { periods: Int, by_recipe: List<RecipeSales>, having: Map<Text, List<Int>> }

// There's a period for each two times in a row. What's outside all of them is left out.
pub fn Servings.new(sales: [Served], on_menu: Menu, count_times: [Moment]) -> Servings {
  from sales

  var by_recipe = List<RecipeSales>(), having = Map<Text, List<Int>>()
  var positions = Map<(Text, Moment), Int>()
  for served in sales {
    period = periods.period_of(count_times, served.at) else continue
    version = on_menu[served.dish].version_at(served.at)
    position: Int = positions.get_or_insert((served.dish, version.from), by_recipe.size)
    if position == by_recipe.size {
      by_recipe.push(RecipeSales { dish: served.dish, sales: [] })
      for line in version.lines { having.get_or_insert(line.item, []).push(position) }
    }

    by_recipe[position].sales.push(Sold {
      period,
      servings: served.servings,
      without: served.without,
    })
  }

  Servings { periods: count_times.size - 1, by_recipe, having }
}

// Each dish's servings in each period that kept a line for any of these holders. A dish is left out
// if it was never sold by a recipe that has one.
pub fn Servings.taking(self, holders: [Holder]) -> Map<Text, List<Int>> {
  var holding = Map<Int, List<Str>>()
  for holder in holders {
    for position in @having.get(holder.item) else continue {
      holding.get_or_insert(position, []).push(holder.item)
    }
  }

  var found = Map<Text, List<Int>>()
  for position, items in holding {
    recipe = @by_recipe[position]
    edit meant = found.get_or_insert_by(recipe.dish, () => List.filled(@periods, 0))
    for sold in recipe.sales {
      // Most sales leave out too little to need their names compared.
      if sold.without.size < items.size or items.any(item => not sold.without.has(item)) {
        meant[sold.period] += sold.servings
      }
    }
  }

  found
}
