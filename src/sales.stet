// The routes for what was sold. Each upload has a name, such as its day, and replaces any earlier
// upload of that name, so sending a file again never sells its dishes twice.
import error
import json { Json }
import sql { Row }
import server/db { Page, Tx }
import server/http
import server/owned
import server/verbs { Verbs }
import ./access { Manager }
import ./amounts { Name }
import ./coverage { Stretch }
import ./dishes { SaleWithRecipe }
import ./menu { Served, UsedRecipes }
import ./names
import ./refusals
import ./sources
import ./stocking

pub fn add_routes(edit router: http.Router<Text>) {
  router.with(
    http.Options { max_body: 4 << 20 },
    group => group.change("PUT /sales/:upload", save_upload),
  )
  router.query("GET /sales", list_uploads)
  router.change("DELETE /sales/:upload", remove_upload)
}

type Servings = Int where 1 <= it <= 100_000

// Each of the servings had all of these extras and omissions. An extra that's listed twice is a
// double portion.
data Sale {
  at: Moment,
  dish: Name,
  servings: Servings,
  extras: List<Name> = [],
  without: List<Name> = [],
}

data Upload is Json {
  sales: List<Sale>,
  source: Name? = none,
  from: Moment? = none,
  to: Moment? = none,
}

// The stretch for which it has all of a source's sales.
fn Upload.covers(self, now: Moment) -> Stretch? {
  if @source is none and @from is none and @to is none { return none }
  (some(source), some(from), some(to)) = (@source, @from, @to)
    else fail error.bad_request("give all of `source`, `from` and `to`, or none")
  sources.check_times(from, to)
  refusals.check_has_happened(to, now)
  Stretch { source, from, to }
}

const max_extras = 20

fn check_dish(on_menu: Set<Text>, name: Str) {
  if not on_menu.has(name) {
    fail refusals.about(name, "there's no such dish", "unknown_dish")
  }
}

// Only an omission needs a recipe. An unknown dish's name may be one that the database can't take.
fn load_omitted_from(edit tx: Tx, sales: [Sale], on_menu: Set<Text>) -> UsedRecipes {
  var omitting = Set<(Text, Moment)>()
  for sale in sales {
    if not sale.without.is_empty() and on_menu.has(sale.dish) { omitting.add((sale.dish, sale.at)) }
  }

  dishes.load_in_force(edit tx, omitting)
}

// Returns the dish, and each of its extras as a dish of its own.
fn Sale.served(self, on_menu: Set<Text>, omitted_from: UsedRecipes, now: Moment) -> List<Served> {
  claim if succeeds {
    result.size == 1 + @extras.size
      and every served in result { served.at == @at and served.servings == @servings }
  }

  claim if succeeds {
    result[0].dish == @dish and every item: Text {
      result[0].without.has(item) == @without.any(name => name == item)
    }
  }

  claim if succeeds {
    every i, extra in @extras {
      result[i + 1].dish == extra and result[i + 1].without.is_empty()
    }
  }

  refusals.check_has_happened(@at, now)
  error.check(@extras.size <= max_extras, "a sale has at most 20 extras")

  without = @without.map(item => Text(item)).sorted()
  refusals.check_listed_once(without)
  check_dish(on_menu, @dish)
  for item in without {
    if not omitted_from.version_at(@dish, @at).lines.any(line => line.item == item) {
      fail refusals.about(
        item,
        "only a line of the dish's own recipe can be left out",
        "not_in_recipe",
      )
    }
  }

  var served: List<Served> = [Served { at: @at, dish: @dish, servings: @servings, without }]
  for extra in @extras {
    check_dish(on_menu, extra)
    served.push(Served { at: @at, dish: extra, servings: @servings })
  }

  served
}

data SaleRow is Row {
  upload: Text,
  at: Moment,
  dish: Text,
  servings: Int,
  omitted: json.AsText<List<Text>>,
}

// Earlier builds saved no keys.
fn fill_name_keys(manager: Manager, edit tx: Tx) {
  uploads = access.uploads(manager)
  loop {
    lacking = tx.all<Text>("select name from {uploads} where name_key is null limit 1000")
    if lacking.is_empty() { return }
    keys = json.AsText(Map.of(lacking, name => (name, names.key(name))))
    tx.execute("update {uploads} set name_key = {keys}::jsonb ->> name where name = any({lacking})")
  }
}

// There may be too many uploads to compare with each, so they're looked up by their keys.
fn check_name(manager: Manager, edit tx: Tx, upload: Text) {
  fill_name_keys(manager, edit tx)
  uploads = access.uploads(manager)
  close =
    tx.all<Text>("select name from {uploads} where name_key = {names.key(upload)} order by name")
  if names.find_saved(edit tx, uploads.read_only(), upload, close) is some(saved)
      and saved != upload {
    fail refusals.about(saved, "an upload has that name in another case", "name_taken", status: 409)
  }
}

fn save_upload(manager: Manager, edit tx: Tx, upload: Name, body: Upload) {
  now = Clock.now()
  covers = body.covers(now)
  if covers is none and body.sales.is_empty() {
    fail error.new(422, "an upload with no source needs at least one sale", code: "no_sales")
  }

  on_menu = Set.of(dishes.load_names(edit tx))
  omitted_from = load_omitted_from(edit tx, body.sales, on_menu)
  rows = body.sales.flat_map(sale => sale.served(on_menu, omitted_from, now)).map(served => {
    SaleRow {
      upload,
      at: served.at,
      dish: served.dish,
      servings: served.servings,
      omitted: json.AsText(served.without),
    }
  })

  check_name(manager, edit tx, upload)
  times = body.sales.map(sale => sale.at)
  match covers {
    some(stretch) => sources.check_covering(manager, edit tx, upload, stretch, times)
    none => sources.check_none_is_due(manager, edit tx, times)
  }

  tx.execute("""
    insert into {access.uploads(manager)}
      (name, name_key, sales, first_at, last_at, source, covers_from, covers_to)
    values ({upload}, {names.key(upload)}, {times.size}, {times.min()}, {times.max()},
      {covers?.source}, {covers?.from}, {covers?.to})
    on conflict (name) do update
    set sales = excluded.sales, first_at = excluded.first_at, last_at = excluded.last_at,
      source = excluded.source, covers_from = excluded.covers_from, covers_to = excluded.covers_to
    """)
  tx.execute("delete from {access.sales(manager)} where upload = {upload}")
  _ = tx.insert_all(access.sales(manager), rows)
  stocking.check_sales(edit tx, access.sales(manager).read_only().where("upload = {upload}"))
}

data Uploaded {
  name: Text,
  sales: Int,
  first_at: Moment?,
  last_at: Moment?,
  source: Text?,
  from: Moment?,
  to: Moment?,
  listed_at: Moment?,  // its last sale, or if it has none, the end of its stretch
}

Uploaded is Json { skip listed_at }

Uploaded is Row {
  from as "covers_from"
  to as "covers_to"
}

fn list_uploads(manager: Manager, edit tx: Tx, paging: owned.Wanted<100>) -> Page<Uploaded> {
  rows: sql.Rows<Uploaded> =
    "select *, coalesce(last_at, covers_to) as listed_at from {access.uploads(manager)}"
  tx.page<Uploaded>(rows, "listed_at desc, name desc", paging.page())
}

fn remove_upload(manager: Manager, edit tx: Tx, upload: Name) {
  tx.must_change("delete from {access.uploads(manager)} where name = {upload}")
}

// Loads the sales between the counts at these times, which are in order, and the recipes that they
// use. Like sales are added up if no count or change of recipe comes between them, and take the
// time of the first.
pub fn load(manager: Manager, edit tx: Tx, count_times: [Moment]) -> (List<Served>, UsedRecipes) {
  (from, to) = (count_times[0], count_times[count_times.size - 1])

  // A bucket includes its start, and a period its end, hence the microsecond.
  totals = tx.all<SaleWithRecipe>("""
    select min(at) as at, dish, sum(servings) as servings, omitted, recipe_from
    from {dishes.sales_with_recipes(access.sales(manager).read_only())} sale
    where at > {from} and at <= {to}
    group by dish, omitted,
      width_bucket(at - interval '1 microsecond', {count_times}::timestamptz[]), recipe_from
    order by dish, 1
    """)

  var used = Set<(Text, Moment)>()
  for total in totals {
    start = total.recipe_from else panic("a dish's first recipe is older than any sale")
    used.add((total.dish, start))
  }

  sales = totals.map(total => Served {
    at: total.at,
    dish: total.dish,
    servings: total.servings,
    without: total.omitted.value,
  })

  (sales, dishes.load_starting(edit tx, used))
}
