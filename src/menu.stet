// What's sold. An extra, such as "extra cheese", is a dish too.
import json { Json }
import ./amounts { Line }

// What one serving takes, from this time until the next version's.
pub data Version { from: Moment, lines: List<Line> }
pub Version is Json

// The recipes are in order of time. The first that's saved dates from before any time that's
// accepted, but a request loads only those that it needs.
pub data Dish { name: Text, recipes: List<Version> }
pub Dish is Json

pub type Menu = Map<Text, Dish>

pub spec fn Dish.recipe_at(self, at: Moment) -> [Line] {
  current = @recipes.find_last_where(version => version.from <= at) else return []
  @recipes[current].lines
}

pub fn Dish.lines_at(self, at: Moment) -> [Line] {
  claim result == @recipe_at(at)

  // A recipe applies from its very start, and a later one never reaches back.
  claim every i, version in @recipes {
    if version.from <= at and (every j in i + 1..@recipes.size { at < @recipes[j].from }) {
      result == version.lines
    }
  }

  @version_at(at).lines
}

pub fn Dish.version_at(self, at: Moment) -> read Version {
  current =
    @recipes.find_last_where(version => version.from <= at) else panic("a sale's recipe was loaded")
  @recipes[current]
}

// Servings of one dish, all with the same lines of its recipe left out.
pub data Served { at: Moment, dish: Text, servings: Size, without: List<Text> = [] }
