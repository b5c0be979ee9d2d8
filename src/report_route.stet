// The route for the report.
import error
import server/db { Tx }
import server/http
import server/verbs { Verbs }
import ./access { Manager }
import ./catalog { Catalog }
import ./items
import ./periods { History }
import ./records
import ./report { Report }
import ./sales
import ./sources
import ./usage { TooLarge }

pub fn add_routes(edit router: http.Router<Text>) {
  // However short its period is, a report holds all of the history that its trends cover.
  router.with(http.Options { memory: 1 << 30 }, group => group.read("GET /report", show_report))
}

// Trends go back this far from the closing count, or to the opening one if that's earlier.
const trend_length = 24h * 7 * 26
const max_trend_counts = 200

// The ids of two counts. The closing one is the latest unless it's given, and the opening one is
// the count before it.
data Wanted is http.Query { opening: Int? = none, closing: Int? = none }

// The history's last count is the closing one.
data Facts { known: Catalog, history: History, from: Moment }

fn choose_count(edit tx: Tx, id: Int?, before: Moment?) -> Moment {
  if id is some(given) { return records.time_of_count(edit tx, given) }
  records.last_count_before(edit tx, before)
    else fail error.conflict("a report needs two counts", code: "too_few_counts")
}

fn gather(manager: Manager, edit tx: Tx, wanted: Wanted) -> Facts {
  to = choose_count(edit tx, wanted.closing, none)
  from = choose_count(edit tx, wanted.opening, to)
  error.check(from < to, "the opening count has to be before the closing one")

  var times = records.latest_counts(edit tx, min(from, to - trend_length), to, max_trend_counts)
  times.push_unique(from)
  times.sort()

  var history = records.load(edit tx, times)
  (sold, recipes) = sales.load(manager, edit tx, times)
  history.sales = sold
  history.recipes = recipes
  history.coverage = sources.load_coverage(manager, edit tx, times[0], to)
  Facts { known: items.load(edit tx), history, from }
}

fn Facts.report(self) -> Report {
  claim if succeeds {
    any first in @history.counts {
      first.at == @from
        and @history.counts.last() is some(last)
        and report.build(@known, @history, first, last) returns built
        and identical(result, built)
    }
  }

  counts = @history.counts
  opening = counts.first_where(count => count.at == @from) else panic("both counts were loaded")
  report.build(@known, @history, opening, counts[counts.size - 1]) catch TooLarge(_) {
    fail error.new(
      422,
      "a total is too large to show, so look for a mistyped record or recipe",
      code: "too_large",
    )
  }
}

// The database's connection is given back before the arithmetic starts.
fn show_report(manager: Manager, request: http.Request, wanted: Wanted) -> Report {
  facts = db.snapshot(tx => gather(manager, edit tx, wanted))
  request.compute(() => facts.report())
}
