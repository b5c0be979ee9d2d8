// The routes for deliveries, batches, waste and counts, which share one pair of tables.
import error
import json { Json }
import sql { Row }
import server/db { Tx }
import server/http { Created }
import server/row
import server/verbs { Verbs }
import ./access { Cook }
import ./amounts { Line, Price, Quantity }
import ./catalog { Catalog }
import ./items
import ./journal { Batch, Count, Delivery, Waste }
import ./refusals

pub fn add_routes(edit router: http.Router<Text>) {
  router.change("POST /deliveries", add_delivery)
  router.change("POST /batches", add_batch)
  router.change("POST /waste", add_waste)
  router.change("POST /counts", add_count)
}

type Kind = delivery | batch | waste | count
Kind is Json
Kind is Row

// Only a batch has `item` and `made`, and only waste has a `reason`.
data Heading is Json, Row {
  kind: Kind,
  at: Moment,
  item: Text? = none,
  made: Quantity? = none,
  reason: Text? = none,
}

// Only a delivery's lines have a cost.
data SavedLine is Row { record_id: Int, item: Text, quantity: Quantity, cost: Price? = none }

data Added is Json { id: Int }

fn save_heading(cook: Cook, edit tx: Tx, heading: Heading) -> Int {
  refusals.check_has_happened(heading.at, Clock.now())
  row.required(tx.execute_one<Int>("""
    insert into {access.new_records(cook)} (kind, at, item, made, reason, recorded_by)
    values ({heading.kind}, {heading.at}, {heading.item}, {heading.made}, {heading.reason},
      {access.account_id(cook)})
    returning id
    """))
}

fn save_lines(cook: Cook, edit tx: Tx, record_id: Int, lines: [Line]) {
  saved = lines.map(line => SavedLine { record_id, item: line.item, quantity: line.quantity })
  _ = tx.insert_all(access.new_record_lines(cook), saved)
}

fn check_lines(known: Catalog, lines: [Line]) {
  error.check(not lines.is_empty(), "there has to be at least one line")
  items.check_lines(known, lines)
}

fn add_delivery(cook: Cook, edit tx: Tx, delivery: Delivery) -> Created<Added> {
  known = items.load(edit tx)
  check_lines(known, delivery.lines.map(line => Line { item: line.item, quantity: line.quantity }))
  for line in delivery.lines {
    if items.named(known, line.item).recipe is not none {
      fail refusals.about(line.item, "only raw ingredients are delivered", "not_raw")
    }
  }

  id = save_heading(cook, edit tx, Heading { kind: :delivery, at: delivery.at })
  saved = delivery.lines.map(line => {
    SavedLine { record_id: id, item: line.item, quantity: line.quantity, cost: line.cost }
  })

  _ = tx.insert_all(access.new_record_lines(cook), saved)
  Created(Added { id })
}

fn add_batch(cook: Cook, edit tx: Tx, batch: Batch) -> Created<Added> {
  known = items.load(edit tx)
  recipe = items.named(known, batch.item).recipe
    else fail refusals.about(batch.item, "it's a raw ingredient", "not_prepared")

  if not batch.used.is_empty() {
    check_lines(known, batch.used)

    // A line that was only forgotten would look like a saving.
    for needed in recipe.lines {
      if not batch.used.any(line => line.item == needed.item) {
        fail refusals.about(needed.item, "say how much was used, even if it's 0", "not_listed")
      }
    }
  }

  heading = Heading { kind: :batch, at: batch.at, item: batch.item, made: batch.made }
  id = save_heading(cook, edit tx, heading)
  save_lines(cook, edit tx, id, batch.used)
  Created(Added { id })
}

fn add_waste(cook: Cook, edit tx: Tx, waste: Waste) -> Created<Added> {
  check_lines(items.load(edit tx), waste.lines)
  id = save_heading(cook, edit tx, Heading { kind: :waste, at: waste.at, reason: waste.reason })
  save_lines(cook, edit tx, id, waste.lines)
  Created(Added { id })
}

fn add_count(cook: Cook, edit tx: Tx, count: Count) -> Created<Added> {
  check_lines(items.load(edit tx), count.lines)
  id = save_heading(cook, edit tx, Heading { kind: :count, at: count.at })
  save_lines(cook, edit tx, id, count.lines)
  Created(Added { id })
}
