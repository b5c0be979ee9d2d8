// The routes for deliveries, batches, waste and counts, which share one pair of tables.
import error
import json { Json }
import sql { Row }
import server/db { Page, Tx }
import server/http { Created }
import server/owned
import server/row
import server/row_ids
import server/verbs { Verbs }
import ./access { Cook, Manager }
import ./amounts { Line, Name, Price, Quantity }
import ./catalog { Catalog, Sighting }
import ./items
import ./journal { Batch, Count, Delivery, Purchase, Waste }
import ./periods { History }
import ./refusals
import ./stocking

pub fn add_routes(edit router: http.Router<Text>) {
  router.change("POST /deliveries", add_delivery)
  router.change("POST /batches", add_batch)
  router.change("POST /waste", add_waste)
  router.change("POST /counts", add_count)
  router.change("POST /counts/:id/lines", extend_count)
  router.query("GET /records", list_records)
  router.query("GET /records/:id", show_record)
  router.change("DELETE /records/:id", remove_record)
}

type Kind = delivery | batch | waste | count
Kind is Json
Kind is Row

// Only a batch has `item` and `made`, and only waste has a `reason`.
data Heading {
  kind: Kind,
  at: Moment,
  item: Text? = none,
  made: Quantity? = none,
  reason: Text? = none,
}

// Only a delivery's lines have a cost.
data RecordLine is Json, Row { item: Name, quantity: Quantity, cost: Price? = none }
data SavedLine is Row { record_id: Int, line: RecordLine }

fn RecordLine.line(self) -> Line { Line { item: @item, quantity: @quantity } }

fn RecordLine.purchase(self) -> Purchase {
  Purchase {
    item: @item,
    quantity: @quantity,
    cost: @cost else panic("a delivery's line has a cost"),
  }
}

fn without_costs(lines: [Line]) -> List<RecordLine> {
  lines.map(line => RecordLine { item: line.item, quantity: line.quantity })
}

fn with_costs(lines: [Purchase]) -> List<RecordLine> {
  lines.map(line => RecordLine { item: line.item, quantity: line.quantity, cost: line.cost })
}

data Added is Json { id: Int }

fn save_heading(cook: Cook, edit tx: Tx, heading: Heading) -> Int {
  refusals.check_has_happened(heading.at, Clock.now())
  row.required(tx.execute_one<Int>("""
    insert into {access.new_records(cook)} (kind, at, item, made, reason, recorded_by)
    values ({heading.kind}, {heading.at}, {heading.item}, {heading.made}, {heading.reason},
      {access.account_id(cook)})
    returning id
    """))
}

fn save_lines(cook: Cook, edit tx: Tx, record_id: Int, lines: [RecordLine]) {
  saved = lines.map(line => SavedLine { record_id, line })
  _ = tx.insert_all(access.new_record_lines(cook), saved)
}

fn check_lines(known: Catalog, at: Moment, lines: [Line]) {
  error.check(not lines.is_empty(), "there has to be at least one line")
  items.check_lines(known, lines)
  present = lines.filter(line => line.quantity > 0)
  stocking.check(known, present.map(line => Sighting { item: line.item, first: at, last: at }))
}

fn add_delivery(cook: Cook, edit tx: Tx, delivery: Delivery) -> Created<Added> {
  known = items.load(edit tx)
  check_lines(known, delivery.at, delivery.lines.map(purchase => purchase.line()))
  for line in delivery.lines {
    if items.named(known, line.item).recipe is not none {
      fail refusals.about(line.item, "only raw ingredients are delivered", "not_raw")
    }
  }

  id = save_heading(cook, edit tx, Heading { kind: :delivery, at: delivery.at })
  save_lines(cook, edit tx, id, with_costs(delivery.lines))
  Created(Added { id })
}

fn add_batch(cook: Cook, edit tx: Tx, batch: Batch) -> Created<Added> {
  known = items.load(edit tx)
  recipe = items.named(known, batch.item).recipe
    else fail refusals.about(batch.item, "it's a raw ingredient", "not_prepared")
  check_lines(known, batch.at, [Line { item: batch.item, quantity: batch.made }])

  if not batch.used.is_empty() {
    check_lines(known, batch.at, batch.used)

    // A line that was only forgotten would look like a saving.
    for needed in recipe.lines {
      if not batch.used.any(line => line.item == needed.item) {
        fail refusals.about(needed.item, "say how much was used, even if it's 0", "not_listed")
      }
    }
  } else if batch.made > 0 {
    check_lines(known, batch.at, recipe.lines)
  }

  heading = Heading { kind: :batch, at: batch.at, item: batch.item, made: batch.made }
  id = save_heading(cook, edit tx, heading)
  save_lines(cook, edit tx, id, without_costs(batch.used))
  Created(Added { id })
}

fn add_waste(cook: Cook, edit tx: Tx, waste: Waste) -> Created<Added> {
  check_lines(items.load(edit tx), waste.at, waste.lines)
  id = save_heading(cook, edit tx, Heading { kind: :waste, at: waste.at, reason: waste.reason })
  save_lines(cook, edit tx, id, without_costs(waste.lines))
  Created(Added { id })
}

// `missing` tells the cook what's left to count, while they're still at the shelves.
data Counted is Json { id: Int, missing: List<Text> }
Counted is row_ids.Searchable { skip missing }

fn save_counted(cook: Cook, edit tx: Tx, id: Int, count: Count) -> Counted {
  known = items.load(edit tx)
  check_lines(known, count.at, count.lines)
  earlier = lines_of(edit tx, id).map(saved => saved.line())
  lines = earlier + count.lines
  refusals.check_listed_once(lines.map(line => line.item))
  save_lines(cook, edit tx, id, without_costs(count.lines))

  shelves = known.on_shelves(Count { at: count.at, lines })
  Counted { id, missing: known.items.keys().filter(name => not shelves.has(name)) }
}

fn add_count(cook: Cook, edit tx: Tx, count: Count) -> Created<Counted> {
  id = save_heading(cook, edit tx, Heading { kind: :count, at: count.at })
  Created(save_counted(cook, edit tx, id, count))
}

// Fails with 404 unless the record is a count.
pub fn time_of_count(edit tx: Tx, id: Int) -> Moment {
  error.found(
    tx.one<Moment>("select at from {access.records()} where id = {id} and kind = 'count'")
  )
}

data MoreLines is Json { lines: List<Line> }

// For cooks who share a count, or find a shelf that they missed. It can't change a line.
fn extend_count(cook: Cook, edit tx: Tx, id: Int, more: MoreLines) -> Counted {
  at = time_of_count(edit tx, id)
  save_counted(cook, edit tx, id, Count { at, lines: more.lines })
}

// ## Looking back

data Listed is Json, Row {
  id: Int,
  kind: Kind,
  at: Moment,
  recorded_by: Int,
  item: Name?,
  made: Quantity?,
  reason: Text?,
}

data Filter is http.Query { kind: Kind? = none }

fn list_records(_: Cook, edit tx: Tx, filter: Filter, paging: owned.Wanted<100>) -> Page<Listed> {
  var rows = access.records()
  if filter.kind is some(kind) { rows = rows.where("kind = {kind}") }
  tx.page<Listed>(rows, "at desc, id desc", paging.page())
}

data InFull is Json { record: Listed, lines: List<RecordLine> }

fn lines_of(edit tx: Tx, id: Int) -> List<RecordLine> {
  tx.all<RecordLine>("select * from {access.record_lines()} where record_id = {id} order by item")
}

fn show_record(_: Cook, edit tx: Tx, id: Int) -> InFull {
  record = error.found(tx.find<Listed>(access.records(), id))
  InFull { record, lines: lines_of(edit tx, id) }
}

fn remove_record(manager: Manager, edit tx: Tx, id: Int) {
  tx.must_change("delete from {access.editable_records(manager)} where id = {id}")
}

// ## Loading them for a report

pub fn last_count_before(edit tx: Tx, before: Moment?) -> Moment? {
  var counts = access.records().where("kind = 'count'")
  if before is some(time) { counts = counts.where("at < {time}") }
  tx.one<Moment>("select at from {counts} order by at desc limit 1")
}

pub fn latest_counts(edit tx: Tx, from: Moment, to: Moment, most: Int) -> List<Moment> {
  tx.all<Moment>("""
    select at from {access.records()} where kind = 'count' and at between {from} and {to}
    order by at desc limit {most}
    """)
}

fn add_to(edit history: History, record: Listed, saved: [RecordLine]) {
  (at, lines) = (record.at, saved.map(one => one.line()))
  match record.kind {
    :delivery => history.deliveries.push(Delivery { at, lines: saved.map(one => one.purchase()) })
    :waste => history.waste.push(Waste { at, lines })
    :count => history.counts.push(Count { at, lines })
    :batch => {
      (some(item), some(made)) = (record.item, record.made) else panic("a constraint requires both")
      history.batches.push(Batch { at, item, made, used: lines })
    }
  }
}

// Loads the counts at these times, which are in order, and the other records between them. For
// prices, it adds each ingredient's last paid delivery before those.
pub fn load(edit tx: Tx, count_times: [Moment]) -> History {
  (from, to) = (count_times[0], count_times[count_times.size - 1])
  found = tx.all<Listed>("""
    select * from {access.records()}
    where (kind = 'count' and at = any({count_times}))
      or (kind <> 'count' and at > {from} and at <= {to})
      or id in (
        select distinct on (line.item) earlier.id
        from {access.records()} earlier
        join {access.record_lines()} line on line.record_id = earlier.id
        where earlier.kind = 'delivery' and earlier.at <= {from} and line.cost > 0
        order by line.item, earlier.at desc, earlier.id desc)
    order by at, id
    """)

  // A few at a time, since each count may have thousands of lines.
  var history = History {}
  for chunk in found.chunks(50) {
    ids = chunk.map(record => record.id)
    lines = tx.all<SavedLine>("select * from {access.record_lines()} where record_id = any({ids})")
    for record in chunk {
      own = lines.filter_map(saved => if saved.record_id == record.id { saved.line } else { none })
      add_to(edit history, record, own)
    }
  }

  history
}
