// Keeps each item's stocked span true to what's recorded and sold. A span is the one way that an
// uncounted item becomes a zero, so a change that would set the two at odds is refused.
import sql
import server/db { Tx }
import ./access { Manager }
import ./catalog { Catalog, Sighting }
import ./dishes
import ./items
import ./refusals

// A batch that doesn't say what it used has the lines of its recipe.
fn in_records(edit tx: Tx) -> List<Sighting> {
  tx.all<Sighting>("""
    select item, min(at) as first, max(at) as last
    from (
      select line.item, record.at
      from {access.records()} join {access.record_lines()} line on line.record_id = record.id
      where line.quantity > 0
      union all
      select item, at from {access.records()} where made > 0
      union all
      select line.item, record.at
      from {access.records()} join {access.prep_lines()} line on line.prep = record.item
      where record.made > 0
        and not exists (select 1 from {access.record_lines()} used where used.record_id = record.id)
      ) seen
    where item is not null
    group by item order by item
    """)
}

// A sale has the lines of its dish's recipe at the time, less those that were left out.
fn in_sales(edit tx: Tx, sales: sql.Rows<access.Sales>) -> List<Sighting> {
  tx.all<Sighting>("""
    select line.item, min(sold.first) as first, max(sold.last) as last
    from (
      select dish, omitted, recipe_from, min(at) as first, max(at) as last
      from {dishes.sales_with_recipes(sales)} sale
      group by dish, omitted, recipe_from) sold
    join {access.dish_lines()} line on line.dish = sold.dish and line.starts_at = sold.recipe_from
    where not sold.omitted @> to_jsonb(line.item)
    group by line.item order by line.item
    """)
}

fn everywhere(manager: Manager, edit tx: Tx) -> List<Sighting> {
  in_records(edit tx) + in_sales(edit tx, access.sales(manager).read_only())
}

fn has_spans(known: Catalog) -> Bool { known.items.any((_, item) => item.stocked.is_limited()) }

pub fn check(known: Catalog, seen: [Sighting]) {
  if known.contradicted(seen).first() is some(name) {
    fail refusals.about(name, "a manager has said that it wasn't stocked then", "not_stocked")
  }
}

// Call this after saving these sales, or a recipe for their dish.
pub fn check_sales(edit tx: Tx, sales: sql.Rows<access.Sales>) {
  known = items.load(edit tx)
  if has_spans(known) { check(known, in_sales(edit tx, sales)) }
}

// Call this after correcting a prepared item's recipe.
pub fn check_all(manager: Manager, edit tx: Tx) {
  known = items.load(edit tx)
  if has_spans(known) { check(known, everywhere(manager, edit tx)) }
}

// Call this after saving the item's span.
pub fn check_span(manager: Manager, edit tx: Tx, name: Str) {
  seen = everywhere(manager, edit tx)
  if items.load(edit tx).contradicted(seen).has(name) {
    fail refusals.about(
      name,
      "a record or a sale has some of it outside those times",
      "was_stocked",
    )
  }
}
