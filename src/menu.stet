// What's sold. An extra, such as "extra cheese", is a dish too.
import json { Json }
import ./amounts { Line }

// What one serving takes, from this time until the next version's.
pub data Version { from: Moment, lines: List<Line> }
pub Version is Json

// Servings of one dish, all with the same lines of its recipe left out.
pub data Served { at: Moment, dish: Text, servings: Size, without: List<Text> = [] }

// The recipes that some sales use, since the whole menu's may be far too many to hold. Ask only
// about those sales: for another dish or time, the right recipe may not be here. The dishes are in
// order of name, and each one's recipes in order of time.
pub data UsedRecipes { by_dish: Map<Text, List<Version>> = Map() }

pub spec fn UsedRecipes.recipe_at(self, dish: Text, at: Moment) -> [Line] {
  versions = @by_dish.get(dish) else return []
  current = versions.find_last_where(version => version.from <= at) else return []
  versions[current].lines
}

pub fn UsedRecipes.version_at(self, dish: Text, at: Moment) -> read Version {
  claim result.lines == @recipe_at(dish, at)

  // A recipe applies from its very start, and a later one never reaches back.
  claim @by_dish.get(dish) is some(all) and every i, version in all {
    if version.from <= at and (every j in i + 1..all.size { at < all[j].from }) {
      result.lines == version.lines
    }
  }

  versions = @by_dish.get(dish) else panic("a sale comes with its dish")
  versions.last_where(version => version.from <= at) else panic("a sale comes with its recipe")
}
