# Where the Ingredients Went

This is an HTTP service for a restaurant whose food costs are climbing, and whose owner can't tell why. Cooks record deliveries, batches of sauce, waste and counts of the shelves, and a manager uploads what was sold. The service turns dishes and tubs of sauce back into raw ingredients, and compares what the counts say was used with what the sales should have used. Its report ranks those gaps by cost, and names the dishes whose sales rise and fall with each one.

## Trying it

You need Stet, curl, and Postgres 14 or later. From the project's top, these commands build the service, start it on a new development database, and wait until it answers.

```sh
stet build
export ADMIN_TOKEN=$(openssl rand -hex 16)
DATA=$(mktemp -d) kit/bin/with-database tmp/main > tmp/server.log 2>&1 &
curl -s --retry 30 --retry-delay 1 --retry-connrefused 127.0.0.1:8080/healthz
```

In the same shell, enter three weeks of a small kitchen. Its cooks put 0.25 l of sauce on each plate of pasta, though the recipe says 0.2.

```sh
api() {
  curl -s -X "$1" "127.0.0.1:8080$2" -H "Authorization: Bearer $ADMIN_TOKEN" \
    -H "Content-Type: application/json" ${3:+-d} ${3:+"$3"} -w '\n'
}

# A manager describes the kitchen, and says that the till's sales are due from June 1.
api POST /items '{"name":"tomato","unit":"kg"}'
api POST /items '{"name":"sauce","unit":"l","recipe":{"makes":3,"lines":[{"item":"tomato","quantity":6}]}}'
api POST /dishes '{"name":"pasta","lines":[{"item":"sauce","quantity":0.2}]}'
api POST /dishes '{"name":"salad","lines":[{"item":"tomato","quantity":0.3}]}'
api PUT /sources/till '{"from":"2026-06-01T22:00:00Z"}'

# Cooks count the shelves, and take a delivery.
api POST /counts '{"at":"2026-06-01T22:00:00Z","lines":[{"item":"tomato","quantity":10},{"item":"sauce","quantity":1}]}'
api POST /deliveries '{"at":"2026-06-02T08:00:00Z","lines":[{"item":"tomato","quantity":80,"cost":200}]}'

# Each week has a batch of sauce, an upload of the till's sales, and a count.
api POST /batches '{"at":"2026-06-02T10:00:00Z","item":"sauce","made":8}'
api PUT /sales/week-1 '{"source":"till","from":"2026-06-01T22:00:00Z","to":"2026-06-08T22:00:00Z","sales":[
  {"at":"2026-06-05T19:00:00Z","dish":"pasta","servings":20},{"at":"2026-06-05T19:00:00Z","dish":"salad","servings":30}]}'
api POST /counts '{"at":"2026-06-08T22:00:00Z","lines":[{"item":"tomato","quantity":65},{"item":"sauce","quantity":4}]}'

api POST /batches '{"at":"2026-06-09T10:00:00Z","item":"sauce","made":11.5}'
api PUT /sales/week-2 '{"source":"till","from":"2026-06-08T22:00:00Z","to":"2026-06-15T22:00:00Z","sales":[
  {"at":"2026-06-12T19:00:00Z","dish":"pasta","servings":50},{"at":"2026-06-12T19:00:00Z","dish":"salad","servings":20}]}'
api POST /counts '{"at":"2026-06-15T22:00:00Z","lines":[{"item":"tomato","quantity":36},{"item":"sauce","quantity":3}]}'

api POST /batches '{"at":"2026-06-16T10:00:00Z","item":"sauce","made":7.75}'
api PUT /sales/week-3 '{"source":"till","from":"2026-06-15T22:00:00Z","to":"2026-06-22T22:00:00Z","sales":[
  {"at":"2026-06-19T19:00:00Z","dish":"pasta","servings":35},{"at":"2026-06-19T19:00:00Z","dish":"salad","servings":10}]}'
api POST /counts '{"at":"2026-06-22T22:00:00Z","lines":[{"item":"tomato","quantity":17.5},{"item":"sauce","quantity":2}]}'

api GET /report
```

The last command prints this report, on one line.

```json
{"from": "2026-06-15T22:00:00.000Z", "to": "2026-06-22T22:00:00.000Z",
 "gaps": [{"ingredient": "tomato", "unit": "kg", "gap_cost": 8.75, "waste_cost": 0.00, "used_cost": 51.25, "unit_cost": 2.500000,
   "amounts": {"opening": 42.000, "delivered": 0.000, "closing": 21.500, "used": 20.500,
     "expected": 17.000, "wasted": 0.000, "gap": 3.500, "rounding": 0.000, "batch_excess": 0.000},
   "missing": {"opening": [], "closing": []},
   "trend": {"periods": 3, "dishes": [{"dish": "pasta", "in_recipe": true, "correlation": 1.000, "gap_per_serving": 0.100}]}}],
 "unknown": [], "missing_sales": [],
 "totals": {"used_cost": 51.25, "waste_cost": 0.00, "gap_cost": 8.75, "loss_cost": 8.75, "unpriced": []}}
```

In the last week the kitchen used 20.5 kg of tomato, counting what was in the sauce, and its sales explain 17 kg. The other 3.5 kg cost 8.75. Over the three weeks, that gap grew by 0.1 kg with each plate of pasta, so the trend names pasta and not salad.

When you've finished, stop the service with `kill $!`.

## Reading the report

A report is on the period between two counts, which runs from just after the first, up to and including the second. Those are the last two counts, unless you give their ids as `opening` and `closing`.

- **Stock** includes what's in the tubs. `used` is `opening + delivered - closing`.
- **`gap`** is what was used beyond the sales (`expected`) and the recorded waste. `batch_excess` is the part of it that batches took beyond their recipes. Figures are rounded to thousandths, and `rounding` is what that leaves over.
- **Costs** go by the average price paid in the period, or else the last price before it. `used_cost`, `waste_cost` and `gap_cost` are `used`, `wasted` and `gap` at that price, each rounded to the cent. `gaps` has the dearest loss first, and surpluses after losses. An ingredient with no paid delivery has null costs, and comes last.
- **`trend`** says which dishes to look at. Its `dishes` is null until there are three periods, leaving out those that lack any sales or go outside the raw ingredient's stocked span. With few periods, some dishes will match by chance, and a holiday can make them all match.
- **`in_recipe`** is true for a dish's servings that were meant to take some of the ingredient, directly or through a sauce, by the recipe of their time less their omissions. The rest of its servings are judged as a second dish, with `in_recipe` false, and those entries come last. So a dish may be named twice. An extra is a dish of its own.
- **`unknown`** has each ingredient that either count left out, or whose sauce it left out. The figures that depend on that count are null, and `missing` names what to count. An empty shelf has to be counted as 0.
- **`missing_sales`** has a `{source, from, to}` for each longest stretch of the period for which a source's sales are due and not uploaded, in order of `from` and then of source. If there's any, every ingredient is in `unknown`, with null for `expected`, `gap`, `rounding` and `gap_cost`. Its other figures stand, and `missing` still names only what the counts lack.
- **`totals`** adds up the cents that the entries show, in both `gaps` and `unknown`. In its `gap_cost` surpluses offset losses, and `loss_cost` has just the losses. `unpriced` names the ingredients that have no price, which add nothing. Each report prices its own period, so two weeks' totals needn't add up to the fortnight's.
- **A total is null** if it needs the unknown cost of an ingredient that has a price. So a count that misses one leaves only `waste_cost`, and missing sales leave `used_cost` and `waste_cost`. The entries in `unknown` and `missing_sales` say what to count or upload.

## Take care

- **A sale stamped at a count's time takes a recipe that starts then,** though it's in the earlier period. So to leave a closed week as it is, start the new recipe just after the count.
- **With years of sales, a stocked span may get 503 while others are saving,** so set it at a quiet time.
- **One small purchase can price a whole period.** If it's the period's only paid delivery of an ingredient, all of that ingredient's use is costed at its price.
- **Names that look alike but are encoded differently are different names,** such as `märz` with its `ä` as one character and as two. Sales that are uploaded under both, with no source, count twice.

## Running it for a restaurant

Give the service a Postgres database of its own, and a secret of at least 16 bytes in ADMIN_TOKEN.

    DATABASE_URL=postgres://USER:PASSWORD@HOST/DATABASE tmp/main

It creates its own tables, and listens on HOST and PORT, or else 127.0.0.1:8080. ADMIN_TOKEN signs in as account 1, an owner, and is that account's only token. If it leaks, change it and restart the server.

## Routes

Each role may also do what those above it in this table may. Every route needs a bearer token, apart from `GET /healthz`. Bodies are JSON, and times are RFC 3339. `lines` and `used` are lists of `{item, quantity}`, in each item's own unit. A `?` marks an optional field.

| Role | Route | Body or query |
|-|-|-|
| cook | `POST /deliveries` | `at`, `lines` |
| | `POST /batches` | `at`, `item`, `made`, `used?` |
| | `POST /waste` | `at`, `lines`, `reason?` |
| | `POST /counts` | `at`, `lines` |
| | `POST /counts/:id/lines` | `lines` |
| | `GET /records` | `kind?`, `after?` |
| | `GET /records/:id`, `GET /items` | |
| | `GET /dishes` | `after?` |
| manager | `GET /report` | `opening?`, `closing?` |
| | `PUT /sales/:upload` | `sales`, `source?`, `from?`, `to?` |
| | `GET /sales` | `after?` |
| | `PUT /sources/:name` | `from`, `until?` |
| | `GET /sources` | |
| | `POST /items` | `name`, `unit`, `recipe?` |
| | `PUT /items/:name/recipe` | `makes`, `lines` |
| | `PUT /items/:name/stocked` | `from?`, `until?` |
| | `POST /dishes` | `name`, `lines` |
| | `PUT /dishes/:name/recipe` | `from`, `lines`, `replace_later?` |
| | `DELETE /records/:id`, `/sales/:upload`, `/sources/:name`, `/items/:name`, `/dishes/:name` | |
| owner | `POST /accounts` | `name`, `role` |
| | `GET /accounts` | `after?` |
| | `POST /accounts/:id/token`, `DELETE /accounts/:id/token` | |

The lists of records, sales and accounts come in pages. To get the following page, pass a reply's `next` as `after`. The last page has no `next`.

No two uploads, items, dishes or sources may have names that differ only in case, such as `straße` and `STRASSE`, whatever the database's locale. The second gets 409 `name_taken`, and for an upload or a source the reply has the saved `name`. Accents count, so `pâte` and `pâté` are two names. An item, a dish or a source can be removed only while nothing names it, and until then the request gets 409.

### Records

A record's `kind` is delivery, batch, waste or count. Each line of a delivery also has its total `cost`. A batch needs `used` only if it strayed from the recipe. The reply to a count lists the items that are still `missing`, and any cook can then add the lines that it doesn't have yet.

Send an `idempotency-key` header with a record, and a retry within a day won't save it twice. To mend a record, a manager removes it and enters it again.

### Items

An item is a raw ingredient, unless it has a `recipe` of the form `{makes, lines}`, as a sauce does. Correcting that recipe changes past reports too.

An item's stocked span says that there was none of it before `from` or after `until`, so it needs no count then. Give a new sauce one, or it will be missing from every old count. Records and sales have to agree with the span. Saving one reads all of them, so it slows as history grows.

### Dishes

A dish's `lines` are for one serving, and an extra is a dish too. A new recipe applies from its `from` until the dish's next one starts, and replaces one that has the very same `from`. To undo a mistyped date, send `"replace_later": true`, which removes the later ones too.

A change that would grow one dish's recipes past 100,000 lines in all gets 409 `full`. Once the recipes of all dishes together have over 100,000 lines, `GET /dishes` comes in pages of whole dishes.

### Sales and their sources

An upload's `sales` are a list of `{at, dish, servings, extras?, without?}`. `extras` names dishes, and `without` names lines of the dish's recipe. An upload replaces the one that has its exact name. Uploads are listed by their last sale, latest first. An empty one has no `first_at` or `last_at`, and goes by its `to`.

A source is where sales come from, such as the till or a delivery app. `PUT /sources/:name` adds one, or replaces its span, and its sales are due for all of that span. An upload gives all of `source`, `from` and `to`, or none. By giving them, it says that it has all of that source's sales in that stretch, and different sources add up. For a day when you were closed, send one with `"sales": []`. Like a period, each span and stretch runs from just after its start, up to and including its end.

Outside every source's span, uploads need no source. They add up even if their times overlap, and a time with no upload had no sales. So without a source, a forgotten day looks like lost food, and a file that's sent under two names counts twice.

| An upload is refused with | If |
|-|-|
| 422 `unknown_source` | There's no such source. |
| 422 `outside_upload` | A sale is outside its stretch. |
| 422 `outside_source` | Its stretch isn't wholly inside its source's span. |
| 422 `source_needed` | It has no source, and has a sale inside any source's span. |
| 409 `overlap` | Another upload of that source covers some of its stretch. |

Stretches may meet, and an `overlap` gives the `name` of the earliest upload that's in the way. A span that would put a saved upload at fault is refused with the same code, and that upload's `name`. So start a new source no earlier than the last sale that was uploaded without one.

### Accounts

An owner adds an account for each person, and then issues its token with `POST /accounts/:id/token`, or revokes it with `DELETE`. For account 1, both get 409 `admin_token`.

NOTES.md has the finer rules, and the other limits.

## What's proved and what's tested

The proofs cover the arithmetic, from the data as it's been loaded to the report before it's written as JSON. Saving and loading are only tested, and so is that a valid request gets a report at all.

**Proved**
- **Sauces.** At any depth, a sauce has an ingredient just if a line of its recipe does. A batch that follows the recipe has as much as went into it, to half a trillionth for each unit made.
- **Periods.** A period runs from just after one count, up to and including the next. It takes exactly once each of its deliveries, waste records and sales, and each batch that lists what it used. Before rounding, the quantities delivered, wasted and sold in two periods that meet add up to those of the whole. Their costs needn't.
- **Sales.** A sale takes its dish's recipe of that time, less its omissions. Each extra is one more dish, with the same time and servings.
- **The stock equation.** Opening stock plus deliveries minus closing stock equals use, exactly as they're shown, whatever sales are missing. Where the gap is known, use equals expected use plus waste, gap and a rounding of at most 0.003.
- **Counted once.** Stock, expected use and waste count an ingredient once from each item that has it. Its gap is the same whether a sauce is in the tub, served or recorded as waste.
- **No false gap.** A known gap is zero if every change between the two counts comes from recorded deliveries, sales and waste, or from batches made exactly by their recipes. That holds while the batches make under a billion units in all.
- **Unknown, never zero.** Use is unknown just when a count lacks the ingredient or something that holds it, and `missing` names just those items. The gap is unknown just when use is, or sales are missing. No quantity is filled in for a count, apart from a zero outside the times that a manager said the item was stocked. Counts that miss nothing leave nothing unknown, unless sales are missing.
- **Missing sales.** `missing_sales` takes in each moment of the period at which a source's sales are due and not uploaded, and no other. Each stretch is as long as it can be, and they're in order. If there's any, no ingredient has an expected use, a gap, a rounding or a gap's cost.
- **The report.** Each raw ingredient is listed once, with its own figures: in `gaps` if its gap is known, and otherwise in `unknown`. `gaps` is in order of cost, dearest first, with those that have no price last.
- **Costs.** A price is the average paid in the period, or else the last paid before it, if the deliveries are loaded in order of time. The costs of use, of a gap and of waste are at that price, to the nearest cent.
- **Totals.** A sum that's shown agrees, to the cent, with the report's own entries. It's null just if an ingredient that has a price has an unknown cost of that kind, so `waste_cost` never is. `loss_cost` is never below zero, or below the total `gap_cost`. `unpriced` names just the ingredients with no price, once each and in order.
- **A trend's periods, in part.** One step of a trend is proved: it finds an ingredient's gap from each count that knows its stock to the next, and leaves out just the periods that lack sales or go outside a stocked span. Tests alone check that this step is given the right counts and the ingredient's own span, and that the report's `trend` comes from its answer.

**Checked at run time**
- The order that recipes are broken down in comes from a library, and is checked on every call.
- A report with a quantity of over a trillion units gets 422 `too_large`. So does a cost, or a sum of costs, beyond about 92 quadrillion.
- Each record, upload, change of recipe and stocked span is checked against the others, so that no span denies an item that was recorded or sold. That check is only tested. So is the migration that drops a contradicted `from` or `until` that an earlier build saved.
- Each upload and source's span is checked against the others, so that no moment of a source is covered twice, and no sale that's due lacks a source. That check is only tested, against the model below and with requests at the same time.

**Only tested**
- All of the SQL is only tested, including which counts and uploads a report and its trends are on, and the order of deliveries and of a dish's recipes. A model takes drawn records, sales, sources and changes of recipe at the very time of a count and a microsecond either side. The server has to give its report on every pair of counts, and refuse just what contradicts a stocked span or puts an upload at fault. Longer runs try the 26 weeks and the 200 counts.
- Tests show that valid recipes and requests are accepted, and that recipes which loop and names which no path can hold are refused.
- All that `trend` shows is only tested: its number of periods, which dishes it names, and their figures. On drawn recipes and omissions, a dish has to get the entries that its two sorts of servings would get as separate dishes. A period that's left out has to add neither its servings nor its length.
- Tests check the values of `unit_cost` and `batch_excess`, that half a cent goes to the even one, that no stretch is in `missing_sales` twice, and the JSON.
- Drawn steps check that saving a dish's recipe changes just the sales from its start until the next one's, that an upload's name is taken just if an item's would be, and that a revoked token never signs in.
- A name that's taken in another case is tried for every letter that has one, and with requests at the same time.
- Tests check that an upload or a report reads no recipe that its sales don't use, that the pages of `GET /dishes` have each dish once and whole, and the limit on a dish's lines.
- Roles, retries and requests at the same time are only tested, and so is that a cook can't tell what was sold.

The tests also include a model kitchen with drawn recipes and losses, and a search for requests that get a 500. Scripts in test/ give the built program this page's example, half a year with planted faults, 20 sources that each send their days twice at once, and a menu with a million lines of recipes. To run the proofs and all of those, run `stet prove --thorough` and then `stet test --thorough --scripts`. The scripts in slow/ try the limits and 4,000 sales a day, and each says how to run it.
