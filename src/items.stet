// The routes for the catalog of items.
import error
import json { Json }
import sql { Row }
import server/db { Tx }
import server/http { WithSlashes }
import server/verbs { Verbs }
import ./access { Cook, Manager }
import ./amounts { Line, NewName, Yield }
import ./catalog { Catalog, Item, Stocked }
import ./names
import ./recipes { Flaw, Recipe }
import ./refusals
import ./stocking

pub fn add_routes(edit router: http.Router<Text>) {
  router.query("GET /items", list_items)
  router.change("POST /items", add_item)
  router.change("PUT /items/:name*/recipe", correct_recipe)
  router.change("PUT /items/:name*/stocked", set_stocked)
  router.change("DELETE /items/:name*", remove_item)
}

const max_items = 2_000
const max_recipe_lines = 50

data ItemRow is Row {
  name: Text,
  unit: Text,
  makes: Yield?,
  stocked_from: Moment?,
  stocked_until: Moment?,
}

data PrepLine is Row { prep: Text, line: Line }

pub fn load(edit tx: Tx) -> Catalog {
  var items = Map<Text, Item>()
  for row in tx.all<ItemRow>("select * from {access.items()} order by name") {
    recipe = row.makes.map(makes => Recipe { makes, lines: [] })
    stocked = Stocked { from: row.stocked_from, until: row.stocked_until }
    items[row.name] = Item { name: row.name, unit: row.unit, recipe, stocked }
  }

  for row in tx.all<PrepLine>("select * from {access.prep_lines()} order by prep, item") {
    edit item = items.get(row.prep) else panic("a foreign key keeps a line's item")
    edit recipe = item.recipe else panic("only a prepared item is given lines")
    recipe.lines.push(row.line)
  }

  Catalog { items }
}

// Finds an item that a request's body names.
pub fn named(known: Catalog, name: Str) -> read Item {
  known.items.get(name) else fail refusals.about(name, "there's no such item", "unknown_item")
}

pub fn check_lines(known: Catalog, lines: [Line]) {
  for line in lines { _ = named(known, line.item) }
  refusals.check_listed_once(lines.map(line => line.item))
}

// For a dish's recipe as well as a prepared item's.
pub fn check_recipe_lines(known: Catalog, lines: [Line]) {
  error.check(1 <= lines.size <= max_recipe_lines, "a recipe has 1 to 50 lines")
  error.check(lines.all(line => line.quantity > 0), "a recipe's quantities have to be above 0")
  check_lines(known, lines)
}

table explain(flaw: Flaw) -> Literal {
  :made_from_itself     => "it would be made from itself"
  :too_concentrated     => "one unit of an item would hold over a million of an ingredient's"
  :too_many_ingredients => "an item would have over 200 raw ingredients"
}

// Checks the whole catalog, since other recipes may be made from this one.
fn save_recipe(manager: Manager, edit tx: Tx, take known: Catalog, name: Str, recipe: Recipe) {
  check_recipe_lines(known, recipe.lines)
  edit item = known.items.get(name) else panic("the caller has found or added it")
  item.recipe = recipe
  _ = known.holders() catch Flaw(flaw) { fail refusals.about(name, explain(flaw), "bad_recipe") }

  lines = access.editable_prep_lines(manager)
  tx.execute(
    "update {access.editable_items(manager)} set makes = {recipe.makes} where name = {name}"
  )
  tx.execute("delete from {lines} where prep = {name}")
  _ = tx.insert_all(lines, recipe.lines.map(line => PrepLine { prep: name, line }))
}

data ItemList is Json { items: List<Item> }

fn list_items(_: Cook, edit tx: Tx) -> ItemList { ItemList { items: load(edit tx).items.values() } }

// Every quantity of an item is in its one unit, so this is only a label.
type Unit = Text where 1 <= it.char_count() <= 20

data NewItem is Json { name: NewName, unit: Unit, recipe: Recipe? }

fn add_item(manager: Manager, edit tx: Tx, new: NewItem) -> http.Response {
  // Postgres can't store a NUL. It would refuse one in these words, but only after the checks
  // below.
  error.check(not new.unit.has(0), "a value is invalid")

  var known = load(edit tx)
  if names.find_saved(edit tx, access.items(), new.name, known.items.keys()) is not none {
    fail error.conflict("an item already has that name", code: "name_taken")
  }

  if known.items.size >= max_items {
    fail error.conflict("there are 2,000 items already", code: "full")
  }

  tx.execute(
    "insert into {access.editable_items(manager)} (name, unit) values ({new.name}, {new.unit})"
  )
  known.items[new.name] = Item { name: new.name, unit: new.unit }
  if new.recipe is some(recipe) { save_recipe(manager, edit tx, known, new.name, recipe) }
  http.empty(201)
}

// This applies to the past too, since a count can't tell an old tub from a new one.
fn correct_recipe(manager: Manager, edit tx: Tx, name: WithSlashes, recipe: Recipe) {
  known = load(edit tx)
  item = known.items.get(name.text) else fail error.not_found()
  if item.recipe is none {
    fail refusals.about(name.text, "it's a raw ingredient", "not_prepared")
  }

  save_recipe(manager, edit tx, known, name.text, recipe)
  stocking.check_all(manager, edit tx)
}

// Without this, a new sauce would be missing from every old count, and an old one from every new.
fn set_stocked(manager: Manager, edit tx: Tx, name: WithSlashes, stocked: Stocked) {
  if stocked.from is some(from) {
    error.check(stocked.covers(from), "`from` can't be after `until`")
  }

  tx.must_change("""
    update {access.editable_items(manager)}
    set stocked_from = {stocked.from}, stocked_until = {stocked.until} where name = {name.text}
    """)
  stocking.check_span(manager, edit tx, name.text)
}

// A foreign key refuses this while any recipe or record names the item.
fn remove_item(manager: Manager, edit tx: Tx, name: WithSlashes) {
  tx.must_change("delete from {access.editable_items(manager)} where name = {name.text}")
}
