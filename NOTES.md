# Notes

## Rules that must always hold

**Stock and gaps**

1. An ingredient made into a sauce counts once, whether it's still in the tub or already served.
2. Opening stock plus deliveries minus closing stock equals use, exactly, whatever sales are missing.
3. An item missing from a count is reported as unknown, and never treated as zero. So is every
   ingredient of a missing sauce.
4. An item's stocked span covers every time that a record or a sale has some of it.
5. A kitchen that follows its recipes and records everything is shown no gap.

**Deliveries, sales and recipes**

6. No delivery or sale is counted twice: not by a retry under the same key, an upload sent again
   under the same name, or two periods that meet. No moment of a source is ever covered by two uploads.
7. Sales that are due and not uploaded are unknown, never zero: no gap or trend rests on a period
   that lacks any.
8. Unless `replace_later` is true, saving a dish's recipe never changes what a sale takes before that
   recipe starts, or once the next has started.
9. A long history of recipes never stops an upload of today's sales. No upload or report fails for
   recipes that its sales don't use.

**The report**

10. The gap that cost the most comes first.
11. A sum agrees, to the cent, with the report's own entries. If it needs the unknown cost of an
    ingredient that has a price, it's null, with no subtotal. `loss_cost` is never below zero, or
    below the total `gap_cost`.
12. An ingredient's trend rests only on periods inside its stocked span, and an `in_recipe` entry only
    on servings that were meant to take some.

**Names**

13. No new upload, item, dish or source is accepted under a name that differs from a saved one's only
    in case. That means the same in capitals, by Unicode's general rules or its Turkish ones, or the
    same in small letters, by Unicode's rules or the database's. So `nisan-mayıs` clashes with
    `NİSAN-MAYIS`, but `kır` doesn't with `KİR`. If an earlier build saved such a pair, both count and
    each works under its exact name, and a further spelling is refused.

**Access**

14. Cooks can't change recipes or sales, erase a record, or read the report.
15. Once a revocation has succeeded, no token signs in as that account until a new one is issued.

## Other rules

**Requests**
- A database holds one restaurant.
- A query's unknown fields are ignored, so `GET /report?from=1` gives the latest period.
- A revocation ignores its `idempotency-key`, so a repeat also ends a token that was issued in between.
- Names have to be spelled exactly, and names and units can't be changed. A new name has to work in a
  URL's path. So it has no control character, and no part that's just `.` or `..`, where `/`, `\` and
  `;` separate the parts.
- A record, a sale, a dish's recipe, a source's span or an upload's stretch gets 400 if it's dated
  before 1970. So does a record, a sale or a stretch that's over a day ahead, and a source's span or a
  stretch that doesn't start before it ends.

**Records and sauces**
- A record may be backdated, and shows only its own time and the account that started it. Two counts
  can't have the same time.
- An item is listed once in a record or a recipe.
- Only raw ingredients are delivered, so a sauce that's bought in is a raw ingredient.
- A batch moves no stock by itself, since only counts say what's on the shelves. One that lists what
  it used has to list every line of its recipe, and may have made 0.
- A sauce has one recipe, since a count can't tell an old tub from a new one. One that's really made
  differently is a new item. An ingredient that a correction adds to an old sauce is unknown in old
  reports, until it's added to their counts.

**Stocked spans**
- An item has one stocked span. Of a span and a record, an upload or a change of recipe that
  contradicts it, whichever comes second is refused, and changes nothing. A dish's recipes are judged
  as they'd stand after the change, with or without `replace_later`.
- For that purpose, a batch that doesn't say what it used has the lines of its recipe. A sauce may
  outlast what it's made from, but can't be recorded or sold before all of that was first stocked.

**Sales and sources**
- A day's sales that are sent as one line all count at that line's time.
- A sale can leave out a whole sauce, but not an ingredient inside it. Omissions don't apply to its
  extras. If the recipe is later changed to lack that line, the omission takes nothing off.
- An upload with one bad sale is refused whole. An empty one with no source gets 422 `no_sales`.
- An upload with several faults is refused for the first of these: a bad sale, `name_taken`,
  `unknown_source`, `outside_upload`, `outside_source`, `source_needed`, `overlap` and `not_stocked`.
  `name` is the source for `unknown_source`, `outside_source` and `source_needed`, and the upload
  itself for `outside_upload`.
- An upload that's replaced may change its source or its stretch, or have none. What it no longer
  covers is missing again.
- A source's span that would put several uploads at fault names the earliest, and the source's own
  come first.
- A source with no end is listed without `until`. Sources' names sort by their bytes, so Z is before a.

**Costs**
- A delivery that cost nothing adds stock, but doesn't affect the price.
- An ingredient with no price adds nothing to the totals, even if its use or its gap is unknown. So
  if none has a price, every sum is 0.00, whatever counts or sales are missing.
- A sum is too large to show only if its final value is, whatever the order of its costs. One that's
  unknown is just null.

**Trends**
- A trend covers the 26 weeks up to the closing count, or the report's whole period if that's longer,
  split at its latest 200 counts. It passes over counts that leave the ingredient unknown.
- A period that's left out of a trend, for its sales or for the stocked span, isn't joined to its
  neighbors. If a count that's passed over made two periods one, the whole goes. A sauce's span leaves
  no period out, and a sauce that outlasts its ingredient's span adds none.
- A trend has up to 5 entries whose `in_recipe` is true, at a correlation of 0.5 or more, and up to 5
  others, at 0.8 or more. An entry has to reach that both with an allowance for periods of unequal
  length and without it. The figures that are shown are with it, to 3 places, so a tiny
  `gap_per_serving` shows as 0.000.
- A trend names no dish for a surplus, and still counts a gap that a new recipe has since mended. One
  bad week can outweigh the rest, and of several dishes that share a fault it may name only some.

**Limits**
- The limits are 2,000 items, 1,000 dishes, 20 sources, 50 lines in a recipe, 200 raw ingredients in a
  prepared item, 1,000,000 units in a line (to 3 places), a cost of 1,000,000,000 (to 2 places), 100,000
  servings and 20 extras in a sale, and 1 MiB in a request, or 4 MiB in an upload.
- A request may take 3 minutes, and a report or a page of dishes may use 1 GiB of memory.
- An upload may get 500 for its own size, and then has to be sent in parts. That takes hundreds of
  thousands of extras, or omissions from many thousands of different recipes.
- There's no quota on records or sales. Many millions of lines in a trend's 26 weeks would make its
  report fail, until a manager removed some.
- A dish that an earlier build let past 100,000 lines has a page of `GET /dishes` to itself, and takes
  any change that doesn't add to their number.
