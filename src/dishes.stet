// The routes for the menu.
import error
import json { Json }
import sql { Row }
import server/db { PageRequest, Tx }
import server/http { WithSlashes }
import server/row
import server/verbs { Verbs }
import ./access { Cook, Manager }
import ./amounts { Line, NewName }
import ./items
import ./menu { UsedRecipes, Version }
import ./names
import ./refusals
import ./stocking

pub fn add_routes(edit router: http.Router<Text>) {
  // A page has at least one whole dish, however long an earlier build let it grow.
  router.with(http.Options { memory: 1 << 30 }, group => group.query("GET /dishes", list_dishes))
  router.change("POST /dishes", add_dish)
  router.change("PUT /dishes/:name*/recipe", change_recipe)
  router.change("DELETE /dishes/:name*", remove_dish)
}

const max_dishes = 1_000
const max_dish_lines = 100_000  // in all of its recipes
const max_page_lines = 100_000

data DishLine is Row { dish: Text, starts_at: Moment, line: Line }

// The lines are in order of dish and then of time.
fn by_dish(lines: [DishLine]) -> Map<Text, List<Version>> {
  var found = Map<Text, List<Version>>()
  for saved in lines {
    edit versions = found.get_or_insert(saved.dish, [])
    if versions.last()?.from != saved.starts_at {
      versions.push(Version { from: saved.starts_at, lines: [] })
    }

    versions[versions.size - 1].lines.push(saved.line)
  }

  found
}

pub fn load_names(edit tx: Tx) -> List<Text> {
  tx.all<Text>("select name from {access.dishes()} order by name")
}

// ## The recipes that sales use

// This is the one statement that finds a dish's recipe at a time. It takes rows that have a `dish`
// and an `at`, and adds that recipe's start to their columns, as `recipe_from`.
fn with_recipes<T: sql.Named, R: Row + record of Row>(sold: sql.Rows<T>) -> sql.Rows<R> {
  """
    select sold.*,
      (select max(version.starts_at) from {access.dish_lines()} version
        where version.dish = sold.dish and version.starts_at <= sold.at) as recipe_from
    from {sold} sold
    """
}

pub data SaleWithRecipe is Row {
  at: Moment,
  dish: Text,
  servings: Size,
  omitted: json.AsText<List<Text>>,
  recipe_from: Moment?,
}

pub fn sales_with_recipes(sales: sql.Rows<access.Sales>) -> sql.Rows<SaleWithRecipe> {
  with_recipes(sales)
}

data DishAt is Row { dish: Text, at: Moment }
data RecipeStart is Row { dish: Text, recipe_from: Moment? }

fn load_used(edit tx: Tx, starts: sql.Rows<RecipeStart>) -> UsedRecipes {
  lines = tx.all<DishLine>("""
    select line.*
    from (select distinct dish, recipe_from from {starts} start) used
    join {access.dish_lines()} line on line.dish = used.dish and line.starts_at = used.recipe_from
    order by line.dish, line.starts_at, line.item
    """)
  UsedRecipes { by_dish: by_dish(lines) }
}

// The recipes of these dishes that start at these very times.
pub fn load_starting(edit tx: Tx, starts: Set<(Text, Moment)>) -> UsedRecipes {
  (dishes, times) = (starts.map(one => one.0), starts.map(one => one.1))
  load_used(
    edit tx,
    "select * from unnest({dishes}::text[], {times}::timestamptz[]) given (dish, recipe_from)",
  )
}

// The recipes that these dishes had at these times.
pub fn load_in_force(edit tx: Tx, sold: Set<(Text, Moment)>) -> UsedRecipes {
  (dishes, times) = (sold.map(one => one.0), sold.map(one => one.1))
  rows: sql.Rows<DishAt> =
    "select * from unnest({dishes}::text[], {times}::timestamptz[]) given (dish, at)"
  load_used(edit tx, with_recipes(rows))
}

// ## Listing the menu

// It has all of its recipes, in order of time. The first dates from 1970, so every sale has one.
pub data Dish { name: Text, recipes: List<Version> }
pub Dish is Json

pub data DishPage is Json { dishes: List<Dish>, next: Text? }

data DishName is Row { name: Text }

// How many of the dishes that come after this cursor fit whole in this many lines.
fn count_fitting(edit tx: Tx, after: Text?, max_lines: Int) -> Int {
  rest = tx.page<DishName>(access.dishes(), "name", PageRequest { after, limit: max_dishes }).items
  first = rest.first() else return 0
  cut_short = tx.one<Text>("""
    select dish from {access.dish_lines()} where dish >= {first.name}
    order by dish offset {max_lines} limit 1
    """)
  rest.find_where(dish => dish.name == cut_short) else rest.size
}

// Has as many whole dishes as fit in this many lines, or else one that doesn't fit by itself.
pub fn load_page(edit tx: Tx, after: Text?, max_lines: Int) -> DishPage {
  // Only `tx.page` can read a cursor or make one, and it goes by a number of rows. So the names are
  // paged once to find that number, and again to get the cursor that follows them.
  limit = max(count_fitting(edit tx, after, max_lines), 1)
  page = tx.page<DishName>(access.dishes(), "name", PageRequest { after, limit })
  wanted = page.items.map(dish => dish.name)
  found = tx.all<DishLine>(
    "select * from {access.dish_lines()} where dish = any({wanted}) order by dish, starts_at, item"
  )

  var dishes = List<Dish>()
  for name, recipes in take by_dish(found) { dishes.push(Dish { name, recipes }) }
  DishPage { dishes, next: page.next }
}

data Paging is http.Query { after: Text? = none }

fn list_dishes(_: Cook, edit tx: Tx, paging: Paging) -> DishPage {
  load_page(edit tx, paging.after, max_page_lines)
}

// ## Changing it

fn insert_version(manager: Manager, edit tx: Tx, dish: Str, from: Moment, lines: [Line]) {
  saved = lines.map(line => DishLine { dish, starts_at: from, line })
  _ = tx.insert_all(access.editable_dish_lines(manager), saved)
}

data NewDish is Json { name: NewName, lines: List<Line> }

fn add_dish(manager: Manager, edit tx: Tx, new: NewDish) -> http.Response {
  known = load_names(edit tx)
  if names.find_saved(edit tx, access.dishes(), new.name, known) is not none {
    fail error.conflict("a dish already has that name", code: "name_taken")
  }

  if known.size >= max_dishes {
    fail error.conflict("there are 1,000 dishes already", code: "full")
  }

  items.check_recipe_lines(items.load(edit tx), new.lines)
  tx.execute("insert into {access.editable_dishes(manager)} (name) values ({new.name})")
  insert_version(manager, edit tx, new.name, Moment.epoch(), new.lines)
  http.empty(201)
}

// `replace_later` removes the recipes that start after this one, as to undo a mistyped date.
data RecipeChange is Json { from: Moment, lines: List<Line>, replace_later: Bool = false }

fn count_lines(edit tx: Tx, lines: sql.Rows<access.DishLines>) -> Int {
  row.required(tx.one<Int>("select count(*) from {lines}"))
}

// Only growth is refused, so a dish that an earlier build let past the limit can still be
// corrected.
fn check_room(edit tx: Tx, dish: Str, added: Int, replaced: sql.Rows<access.DishLines>) {
  growth = added - count_lines(edit tx, replaced)
  if growth <= 0 { return }
  if count_lines(edit tx, access.dish_lines().where("dish = {dish}")) + growth > max_dish_lines {
    fail error.conflict("a dish's recipes can have 100,000 lines in all", code: "full")
  }
}

// Sales from before the change, or from the next recipe's start on, keep their recipes.
fn change_recipe(manager: Manager, edit tx: Tx, name: WithSlashes, change: RecipeChange) {
  dish = error.found(
    tx.one<Text>("select name from {access.editable_dishes(manager)} where name = {name.text}")
  )
  refusals.check_since_1970(change.from)
  items.check_recipe_lines(items.load(edit tx), change.lines)

  var replaced =
    access.editable_dish_lines(manager).where("dish = {dish} and starts_at >= {change.from}")
  if not change.replace_later { replaced = replaced.where("starts_at = {change.from}") }
  check_room(edit tx, dish, change.lines.size, replaced.read_only())

  tx.execute("delete from {replaced}")
  insert_version(manager, edit tx, dish, change.from, change.lines)

  sales = access.sales(manager).read_only()
  stocking.check_sales(edit tx, sales.where("dish = {dish} and at >= {change.from}"))
}

// A foreign key refuses this once the dish has been sold.
fn remove_dish(manager: Manager, edit tx: Tx, name: WithSlashes) {
  tx.must_change("delete from {access.editable_dishes(manager)} where name = {name.text}")
}
