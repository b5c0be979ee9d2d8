// The routes for where sales come from, and the checks that keep sources and uploads in agreement.
// Those hold for requests that arrive at once because transactions are serializable.
import error
import json { Json }
import server/db { Tx }
import server/http { WithSlashes }
import server/verbs { Verbs }
import ./access { Manager }
import ./amounts { NewName }
import ./coverage { Coverage, Source, Stretch }
import ./names
import ./refusals

pub fn add_routes(edit router: http.Router<Text>) {
  router.query("GET /sources", list_sources)
  router.change("PUT /sources/:name*", save_source)
  router.change("DELETE /sources/:name*", remove_source)
}

const max_sources = 20

fn load(manager: Manager, edit tx: Tx) -> List<Source> {
  tx.all<Source>("select * from {access.sources(manager)}").sorted_by(source => source.name)
}

data SourceList is Json { sources: List<Source> }

fn list_sources(manager: Manager, edit tx: Tx) -> SourceList {
  SourceList { sources: load(manager, edit tx) }
}

pub fn check_times(from: Moment, end: Moment?) {
  refusals.check_since_1970(from)
  if end is some(last) { error.check(from < last, "it has to start before it ends") }
}

fn check_spelling(name: Text) {
  error.check(
    NewName.of(name) is not none,
    "a name has 1 to 100 characters, with no space at either end, and no part that's just . or ..",
  )
}

fn check_name(manager: Manager, edit tx: Tx, name: Text) {
  known = load(manager, edit tx).map(source => Text(source.name))
  if names.find_saved(edit tx, access.sources(manager).read_only(), name, known) is some(saved)
      and saved != name {
    fail refusals.about(saved, "a source has that name in another case", "name_taken", status: 409)
  }
}

data Span is Json { from: Moment, until: Moment? = none }

fn check_saved_uploads(manager: Manager, edit tx: Tx, source: Text, span: Span) {
  outside = tx.one<Text>("""
    select name from {access.uploads(manager)}
    where source = {source} and (covers_from < {span.from} or covers_to > {span.until})
    order by covers_to limit 1
    """)
  if outside is some(upload) {
    fail refusals.about(upload, "this upload goes outside that span", "outside_source")
  }

  // An upload may have sales on both sides of the span, and none in it.
  unsourced = tx.one<Text>("""
    select name from {access.uploads(manager)}
    where source is null and last_at > {span.from}
      and exists (
        select 1 from {access.sales(manager)}
        where sale.upload = upload.name
          and sale.at > {span.from} and sale.at <= coalesce({span.until}, sale.at))
    order by first_at, name limit 1
    """)
  if unsourced is some(upload) {
    fail refusals.about(
      upload,
      "this upload has no source, and a sale in that span",
      "source_needed",
    )
  }
}

fn save_source(manager: Manager, edit tx: Tx, name: WithSlashes, span: Span) {
  check_times(span.from, span.until)
  check_spelling(name.text)
  check_name(manager, edit tx, name.text)
  tx.execute("""
    insert into {access.sources(manager)} (name, due_from, due_until)
    values ({name.text}, {span.from}, {span.until})
    on conflict (name) do update set due_from = excluded.due_from, due_until = excluded.due_until
    """)
  if load(manager, edit tx).size > max_sources {
    fail error.conflict("there are 20 sources already", code: "full")
  }

  check_saved_uploads(manager, edit tx, name.text, span)
}

// A foreign key refuses this while an upload names the source.
fn remove_source(manager: Manager, edit tx: Tx, name: WithSlashes) {
  tx.must_change("delete from {access.sources(manager)} where name = {name.text}")
}

// ## Uploads

// Call this before saving an upload that covers a stretch, and has sales at these times.
pub fn check_covering(
  manager: Manager,
  edit tx: Tx,
  upload: Text,
  stretch: Stretch,
  times: [Moment],
) {
  known = load(manager, edit tx)
  source = known.first_where(one => one.name == stretch.source)
    else fail refusals.about(stretch.source, "there's no such source", "unknown_source")
  if not times.all(at => stretch.has(at)) {
    fail refusals.about(upload, "a sale is outside the times that it covers", "outside_upload")
  }

  if not stretch.is_inside(source) {
    fail refusals.about(source.name, "the upload goes outside this source's span", "outside_source")
  }

  earliest = tx.one<Text>("""
    select name from {access.uploads(manager)}
    where source = {source.name} and name <> {upload}
      and covers_to > {stretch.from} and covers_from < {stretch.to}
    order by covers_to limit 1
    """)
  if earliest is some(other) {
    fail refusals.about(
      other,
      "this upload covers some of that time already",
      "overlap",
      status: 409,
    )
  }
}

// Call this before saving an upload that has no source, and has sales at these times.
pub fn check_none_is_due(manager: Manager, edit tx: Tx, times: [Moment]) {
  for source in load(manager, edit tx) {
    if times.any(at => source.is_due(at)) {
      fail refusals.about(
        source.name,
        "a sale in this source's span needs a source",
        "source_needed",
      )
    }
  }
}

// ## Loading them for a report

// Has each upload that covers any of the time between these two.
pub fn load_coverage(manager: Manager, edit tx: Tx, from: Moment, to: Moment) -> Coverage {
  uploaded = tx.all<Stretch>("""
    select source, covers_from, covers_to from {access.uploads(manager)}
    where source is not null and covers_from < {to} and covers_to > {from}
    """)
  Coverage { sources: load(manager, edit tx), uploaded }
}
