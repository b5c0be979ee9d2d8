# Where the Ingredients Went

An HTTP service that compares what a restaurant's counts say it used with what its sales should have used. It turns dishes and tubs of sauce back into raw ingredients, ranks the gaps by cost, and names the dishes whose sales rise and fall with each gap. Its data is in Postgres 14 or later.

## Running it

    stet build
    export ADMIN_TOKEN=$(openssl rand -hex 16)
    DATABASE_URL=postgres://USER:PASSWORD@HOST/DATABASE tmp/main

To try it on a development database, run `kit/bin/with-database tmp/main` in place of the last line. It creates its own tables, and listens on HOST and PORT, or else 127.0.0.1:8080. ADMIN_TOKEN signs in as account 1, an owner, and is that account's only token. If it leaks, change it and restart the server.

## A first week

```sh
api() { curl -s -X "$1" "127.0.0.1:8080$2" -H "Authorization: Bearer $ADMIN_TOKEN" ${3:+--json "$3"}; }

api POST /items '{"name":"tomato","unit":"kg"}'
api POST /items '{"name":"sauce","unit":"l","recipe":{"makes":3,"lines":[{"item":"tomato","quantity":6}]}}'
api POST /dishes '{"name":"pasta","lines":[{"item":"sauce","quantity":0.2}]}'
api PUT /sources/till '{"from":"2026-06-01T22:00:00Z"}'
api POST /counts '{"at":"2026-06-01T22:00:00Z","lines":[{"item":"tomato","quantity":10},{"item":"sauce","quantity":1}]}'
api POST /deliveries '{"at":"2026-06-02T08:00:00Z","lines":[{"item":"tomato","quantity":20,"cost":50}]}'
api POST /batches '{"at":"2026-06-02T10:00:00Z","item":"sauce","made":9}'
api PUT /sales/week-23 '{"source":"till","from":"2026-06-01T22:00:00Z","to":"2026-06-08T22:00:00Z",
  "sales":[{"at":"2026-06-03T19:00:00Z","dish":"pasta","servings":35}]}'
api POST /counts '{"at":"2026-06-08T22:00:00Z","lines":[{"item":"tomato","quantity":12},{"item":"sauce","quantity":2}]}'
api GET /report
```

```json
{"from": "2026-06-01T22:00:00.000Z", "to": "2026-06-08T22:00:00.000Z",
 "gaps": [{"ingredient": "tomato", "unit": "kg", "gap_cost": 5.00, "waste_cost": 0.00, "used_cost": 40.00, "unit_cost": 2.500000,
   "amounts": {"opening": 12.000, "delivered": 20.000, "closing": 16.000, "used": 16.000,
     "expected": 14.000, "wasted": 0.000, "gap": 2.000, "rounding": 0.000, "batch_excess": 0.000},
   "missing": {"opening": [], "closing": []},
   "trend": {"periods": 1, "dishes": null}}],
 "unknown": [], "missing_sales": [],
 "totals": {"used_cost": 40.00, "waste_cost": 0.00, "gap_cost": 5.00, "loss_cost": 5.00, "unpriced": []}}
```

## Sources of sales

A source is where sales come from, such as the till or a delivery app. Its sales are due for all of its span. An upload that gives `source`, `from` and `to` says that it has all of that source's sales in that stretch, and different sources add up. For a day when you were closed, send one with `"sales": []`. Like a period, each span and stretch runs from just after its start, up to and including its end.

Outside every source's span, uploads need no source, and a time with no upload had no sales. So a restaurant with no sources gets the figures that it did before there were any: a forgotten day looks like lost food, and a file that's sent under two names counts twice.

| An upload is refused with | If |
|-|-|
| 422 `unknown_source` | There's no such source |
| 422 `outside_upload` | A sale is outside its stretch |
| 422 `outside_source` | Its stretch isn't wholly inside its source's span |
| 422 `source_needed` | It has no source, and has a sale inside any source's span |
| 409 `overlap` | Another upload of that source covers some of its stretch. `name` is the earliest. Stretches may meet |

A span that would put a saved upload at fault is refused with the same code, and that upload's `name`. So start a new source no earlier than the last sale that was uploaded without one.

## Reading the report

- **Stock** includes what's in the tubs. `used` is `opening + delivered - closing`.
- **`gap`** is what was used beyond the sales (`expected`) and the recorded waste. `batch_excess` is the part of it that batches took beyond their recipes. Figures are rounded to thousandths, and `rounding` is what that leaves over.
- **Costs** go by the average price paid in the period, or else the last price before it. `used_cost`, `waste_cost` and `gap_cost` are `used`, `wasted` and `gap` at that price, each rounded to the cent. `gaps` has the dearest loss first, and surpluses after losses. An ingredient with no paid delivery has null costs, and comes last.
- **`totals`** adds up the cents that the entries show, in both `gaps` and `unknown`. In its `gap_cost` surpluses offset losses, and `loss_cost` has just the losses. `unpriced` names the ingredients that have no price, which add nothing. Each report prices its own period, so two weeks' totals needn't add up to the fortnight's.
- **A total is null** if it needs the unknown cost of an ingredient that has a price. So a count that misses one leaves only `waste_cost`, and missing sales leave `used_cost` and `waste_cost`. The entries in `unknown` and `missing_sales` say what to count or upload.
- **`unknown`** has each ingredient that either count left out, or whose sauce it left out. The figures that depend on that count are null, and `missing` names what to count. An empty shelf has to be counted as 0.
- **`missing_sales`** has a `{source, from, to}` for each longest stretch of the period for which a source's sales are due and not uploaded, in order of `from` and then of source. If there's any, every ingredient is in `unknown`, with null for `expected`, `gap`, `rounding` and `gap_cost`. Its other figures stand, and `missing` still names only what the counts lack.
- **`trend.dishes`** is null until there are three periods, leaving out those that lack any sales, start before the raw ingredient's stocked `from` or end after its `until`. Then it has entries such as `{"dish": "pasta", "in_recipe": true, "correlation": 0.97, "gap_per_serving": 0.05}`. A dish is judged as two, and so may be named twice. `in_recipe` is true for its servings that were meant to take some of the ingredient, directly or through a sauce, by the recipe of their time less their omissions. It's false for the rest, and those entries come last. An extra is a dish of its own. The trend says where to look: with few periods, some dishes will match by chance, and a holiday can make them all match.

## Take care

- **A sale stamped at a count's time takes a recipe that starts then,** though it's in the earlier period. So to leave a closed week as it is, start the new recipe just after the count.
- **With years of sales, a stocked span may get 503 while others are saving,** so set it at a quiet time.
- **One small purchase can price a whole period.** If it's the period's only paid delivery of an ingredient, all of that ingredient's use is costed at its price.
- **Names that look alike but are encoded differently are different names,** such as `märz` with its `ä` as one character and as two. Sales that are uploaded under both, with no source, count twice.

## Routes

Each role may also do what those above it in this table may. Bodies are JSON, and times are RFC 3339. `lines` and `used` are lists of `{item, quantity}`, in each item's own unit. A `?` marks an optional field.

| Role | Route | Body or query |
|-|-|-|
| cook | `POST /deliveries` | `at`, `lines`, each with its total `cost` |
| | `POST /batches` | `at`, `item`, `made`, `used?` if it strayed from the recipe |
| | `POST /waste` | `at`, `lines`, `reason?` |
| | `POST /counts` | `at`, `lines`. The reply lists the items still `missing` |
| | `POST /counts/:id/lines` | `lines` that the count doesn't have yet |
| | `GET /records`, `GET /records/:id` | `kind?`: delivery, batch, waste or count |
| | `GET /items` | |
| | `GET /dishes` | `after?`. Once all recipes together have over 100,000 lines, it comes in pages of whole dishes |
| manager | `GET /report` | `opening?`, `closing?`: ids of counts, by default the last two |
| | `PUT /sales/:upload` | `sales`: a list of `{at, dish, servings, extras?, without?}`, and all or none of `source`, `from` and `to`. It replaces the upload of that exact name. A new name that differs from a saved one only in case gets 409 `name_taken`, with the saved `name` |
| | `GET /sales`, `DELETE /sales/:upload` | Uploads are listed by their last sale, latest first. An empty one has no `first_at` or `last_at`, and goes by its `to` |
| | `PUT /sources/:name` | `from`, `until?`. It adds a source, or replaces its span |
| | `GET /sources`, `DELETE /sources/:name` | Removal gets 409 while an upload names it |
| | `POST /items` | `name`, `unit`, and for a prepared item `recipe`: `{makes, lines}` |
| | `PUT /items/:name/recipe` | `makes`, `lines`. It corrects past reports too |
| | `PUT /items/:name/stocked` | `from?`, `until?`: there was none outside these times, so it needs no count then. Records and sales have to agree. It reads all of them, so it slows as history grows |
| | `POST /dishes` | `name`, `lines` for one serving. An extra is a dish too |
| | `PUT /dishes/:name/recipe` | `from`, `lines`, `replace_later?`: the recipe from that time until the dish's next one starts. It replaces one with the very same `from`. To undo a mistyped date, `"replace_later": true` removes the later ones too. A change that would grow the dish's recipes past 100,000 lines in all gets 409 `full` |
| | `DELETE /items/:name`, `DELETE /dishes/:name` | Only while nothing names it |
| | `DELETE /records/:id` | To mend a record, remove it and enter it again |
| owner | `POST /accounts`, `GET /accounts` | `name`, `role` |
| | `POST /accounts/:id/token`, `DELETE /accounts/:id/token` | Issues or revokes its bearer token. For account 1, both get 409 `admin_token` |

No two uploads, items, dishes or sources may have names that differ only in case, such as `straße` and `STRASSE`, whatever the database's locale. The second gets 409 `name_taken`. Accents count, so `pâte` and `pâté` are two names.

`extras` names dishes, and `without` names lines of the dish's recipe. Send an `idempotency-key` header with a record, and a retry within a day won't save it twice. The lists of records, sales and accounts come in pages, as a large menu does: pass a reply's `next` as `after`. The last page has no `next`. `GET /healthz` needs no token.

## What's proved and what's tested

The proofs cover the arithmetic, from the data as it's been loaded to the report before it's written as JSON. Saving and loading are only tested, and so is that a valid request gets a report at all.

**Proved**
- **Sauces, at any depth.** A sauce has an ingredient just if a line of its recipe does. A batch that follows the recipe has as much as went into it, to half a trillionth for each unit made.
- **Periods.** A period runs from just after one count, up to and including the next. It takes exactly once each of its deliveries, waste records and sales, and each batch that lists what it used. Before rounding, the quantities delivered, wasted and sold in two periods that meet add up to those of the whole. Their costs needn't.
- **Sales.** A sale takes its dish's recipe of that time, less its omissions. Each extra is one more dish, with the same time and servings.
- **The stock equation.** Opening stock plus deliveries minus closing stock equals use, exactly as they're shown, whatever sales are missing. Where the gap is known, use equals expected use plus waste, gap and a rounding of at most 0.003.
- **Counted once.** Stock, expected use and waste count an ingredient once from each item that has it. Its gap is the same whether a sauce is in the tub, served or recorded as waste.
- **No false gap.** A known gap is zero if every change between the two counts comes from recorded deliveries, sales and waste, or from batches made exactly by their recipes. That holds while the batches make under a billion units in all.
- **Unknown, never zero.** Use is unknown just when a count lacks the ingredient or something that holds it, and `missing` names just those items. The gap is unknown just when use is, or sales are missing. No quantity is filled in for a count, apart from a zero outside the times that a manager said the item was stocked. Counts that miss nothing leave nothing unknown, unless sales are missing.
- **Missing sales.** `missing_sales` takes in each moment of the period at which a source's sales are due and not uploaded, and no other. Each stretch is as long as it can be, and they're in order. If there's any, no ingredient has an expected use, a gap, a rounding or a gap's cost.
- **The report.** Each raw ingredient is listed once, with its own figures: in `gaps` if its gap is known, and otherwise in `unknown`. `gaps` is in order of cost, dearest first, with those that have no price last.
- **Costs.** A price is the average paid in the period, or else the last paid before it, if the deliveries are loaded in order of time. The costs of use, of a gap and of waste are at that price, to the nearest cent.
- **Totals.** A sum that's shown agrees, to the cent, with the report's own entries. It's null just if an ingredient that has a price has an unknown cost of that kind, so `waste_cost` never is. `loss_cost` is never below zero, or below the total `gap_cost`. `unpriced` names just the ingredients with no price, once each and in order.
- **A trend's periods, in part.** One step of a trend is proved: it finds an ingredient's gap from each count that knows its stock to the next, and leaves out just the periods that lack sales or go outside a stocked span. That this step is given the right counts and the ingredient's own span, and that the report's `trend` comes from its answer, are only tested.

**Checked at run time**
- The order that recipes are broken down in comes from a library, and is checked on every call.
- A report with a quantity of over a trillion units gets 422 `too_large`. So does a cost, or a sum of costs, beyond about 92 quadrillion.
- Each record, upload, change of recipe and stocked span is checked against the others, so that no span denies an item that was recorded or sold. That check is only tested. So is the migration that drops a contradicted `from` or `until` that an earlier build saved.
- Each upload and source's span is checked against the others, so that no moment of a source is covered twice, and no sale that's due lacks a source. That check is only tested, against the model below and with requests at the same time.

**Only tested**
- All of the SQL, including which counts and uploads a report and its trends are on, and the order of deliveries and of a dish's recipes. A model takes drawn records, sales, sources and changes of recipe at the very time of a count and a microsecond either side. The server has to give its report on every pair of counts, and refuse just what contradicts a stocked span or puts an upload at fault. Longer runs try the 26 weeks and the 200 counts.
- That valid recipes and requests are accepted, and that recipes which loop and names which no path can hold are refused.
- All that `trend` shows: its number of periods, which dishes it names, and their figures. On drawn recipes and omissions, a dish has to get the entries that its two sorts of servings would get as separate dishes.
- The values of `unit_cost` and `batch_excess`, that half a cent goes to the even one, and the JSON.
- That no stretch is in `missing_sales` twice, and that a period which is left out of a trend adds neither its servings nor its length.
- That saving a dish's recipe changes just the sales from its start until the next one's, that an upload's name is taken just if an item's would be, and that a revoked token never signs in. Each is tried on drawn steps.
- That a name is taken in another case. That's tried for every letter that has one, and with requests at the same time.
- That an upload or a report reads no recipe that its sales don't use, that the pages of `GET /dishes` have each dish once and whole, and the limit on a dish's lines.
- Roles, that a cook can't tell what was sold, retries, and requests at the same time.

The tests also include a model kitchen with drawn recipes and losses, half a year with planted faults through the built program, 20 sources that each send it their days twice at once, a menu with a million lines of recipes, a search for requests that get a 500, slow/largest.py and slow/longest_dish.py at the limits, and slow/busy.py at 4,000 sales a day.
