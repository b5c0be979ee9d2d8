# Notes

## Open questions
None. The owner has settled those in REVIEWS.md, up to its second review, as the program has them.

## Rules that must always hold
1. An ingredient made into a sauce counts once, whether it's still in the tub or already served.
2. Opening stock plus deliveries minus closing stock equals use, exactly, whatever sales are missing.
3. An item missing from a count is reported as unknown, and never treated as zero. So is every
   ingredient of a missing sauce.
4. A kitchen that follows its recipes and records everything is shown no gap.
5. The gap that cost the most comes first.
6. No delivery or sale is counted twice: not by a retry under the same key, an upload sent again
   under the same name, or two periods that meet.
7. Cooks can't change recipes or sales, erase a record, or read the report.
8. An item's stocked span covers every time that a record or a sale has some of it.
9. Unless `replace_later` is true, saving a dish's recipe never changes what a sale takes before that
   recipe starts, or once the next has started.
10. No new upload, item, dish or source is accepted under a name that differs from a saved one's only
    in case.
11. Once a revocation has succeeded, no token signs in as that account until a new one is issued.
12. Sales that are due and not uploaded are unknown, never zero: no gap or trend rests on a period
    that lacks any.
13. No moment of a source is ever covered by two uploads.
14. A sum that's shown agrees, to the cent, with the report's own entries.
15. `loss_cost` is never below zero, or below the total `gap_cost`.
16. An ingredient's trend rests only on periods inside its stocked span, and an `in_recipe` entry only
    on servings that were meant to take some.
17. A long history of recipes never stops an upload of today's sales. No upload or report fails for
    recipes that its sales don't use.
18. A sum that needs the unknown cost of an ingredient that has a price is null, with no subtotal.

## Other rules
- A database holds one restaurant.
- What happens at the very time of a count belongs to the period that the count ends. Two counts
  can't have the same time.
- A record or a sale can't be dated before 1970, or over a day ahead.
- A record may be backdated, and doesn't show when it was entered. A count names only the account that
  started it, whoever added lines.
- A query's unknown fields are ignored, so `GET /report?from=1` gives the latest period.
- A day's sales that are sent as one line all count at that line's time. Uploads that have no source
  add up, even if their times overlap.
- A source's span and an upload's stretch have to start before they end, and not before 1970. A span
  may be in the future, but a stretch can't end over a day ahead. Each of those gets 400.
- An upload with several faults gets the first of `unknown_source`, `outside_upload`,
  `outside_source`, `source_needed` and `overlap`. A bad sale or a taken name comes before those, and
  `not_stocked` after. `name` is the source for `unknown_source`, `outside_source` and `source_needed`,
  and the upload itself for `outside_upload`.
- A span that would put several uploads at fault names the earliest, and the source's own come first.
- An upload that's replaced may change its source or its stretch, or have none. What it no longer
  covers is missing again.
- A source with no end is listed without `until`. Sources' names sort by their bytes, so Z is before a.
- Saved uploads, items, dishes or sources whose names differ only in case all count, and each works
  under its exact name. A further spelling is refused, for an upload or a source with the name of one
  of them.
- An upload with one bad sale is refused whole. An empty one with no source gets 422 `no_sales`.
- A sale can leave out a whole sauce, but not an ingredient inside it. Omissions don't apply to its
  extras. If the recipe is later changed to lack that line, the omission takes nothing off.
- Spans are checked against a dish's recipes as they'd stand after a change, with or without
  `replace_later`. A refusal changes nothing.
- A sauce has one recipe, since a count can't tell an old tub from a new one. Correcting it changes
  past reports too. A sauce that's really made differently is a new item.
- Recorded waste is shown beside the gap, with its own cost. What a batch took beyond its recipe is
  part of the gap.
- A batch moves no stock by itself, since only counts say what's on the shelves. One that lists what
  it used has to list every line of its recipe, and may have made 0.
- Only raw ingredients are delivered, so a sauce that's bought in is a raw ingredient.
- A delivery that cost nothing adds stock, but doesn't affect the price.
- An ingredient with no price adds nothing to the totals, even if its use or its gap is unknown. So
  if none has a price, every sum is 0.00, whatever counts or sales are missing.
- A sum is too large to show only if its final value is, whatever the order of its costs. One that's
  unknown is just null.
- An item is listed once in a record or a recipe.
- A new sauce is missing from old counts until a manager gives its stocked span. Outside that span it
  counts as none.
- An item has one stocked span. A record or a sale that has some of it outside that span is refused.
  So is a span that one of them contradicts, and a change of recipe that would make one do so.
  Whichever comes second is refused, even a whole upload.
- For that purpose, a batch that doesn't say what it used has the lines of its recipe. A sauce may
  outlast what it's made from, but can't be recorded or sold before all of that was first stocked. So
  an ingredient that a correction adds to an old sauce is unknown in old reports, until it's added to
  their counts.
- Names have to be spelled exactly. Names and units can't be changed.
- Two names differ only in case if they're the same in capitals, by Unicode's general rules or its
  Turkish ones, or the same in small letters, by Unicode's rules or the database's. So `nisan-mayıs`
  clashes with `NİSAN-MAYIS`, but `kır` doesn't with `KİR`.
- A new name has to work in a URL's path. So it has no control character, and no part that's just `.`
  or `..`, where `/`, `\` and `;` separate the parts.
- A token that an earlier build issued for the admin account doesn't sign in.
- A revocation ignores its `idempotency-key`, so a repeat also ends a token that was issued in between.
- A trend covers the 26 weeks up to the closing count, or the report's whole span if that's longer,
  split at its latest 200 counts. It passes over counts that leave the ingredient unknown, and allows
  for periods of unequal length.
- A period that's left out of a trend, for its sales or for the stocked span, isn't joined to its
  neighbors. If a count that's passed over made two periods one, the whole goes. A sauce's span leaves
  no period out, and a sauce that outlasts its ingredient's span adds none.
- A trend has up to 5 entries whose `in_recipe` is true, at a correlation of 0.5 or more, and up to 5
  others, at 0.8 or more. An entry has to reach that both with the allowance for length and without
  it. The figures that are shown are with it.
- A trend doesn't allow for how busy the whole restaurant was. So after a week's holiday, it may name
  dishes that have no part in a steady loss.
- A trend names no dish for a surplus, and doesn't forget a gap that a new recipe has mended. One bad
  week can outweigh the rest, and of several dishes that share a fault it may name only some.
  `gap_per_serving` has 3 places, so a tiny one shows as 0.000.
- An upload may get 500 for its own size, and then has to be sent in parts. That takes hundreds of
  thousands of extras, or omissions from many thousands of different recipes.
- There's no quota on records or sales. Many millions of lines in a trend's 26 weeks would make its
  report fail, until a manager removed some.
- A dish that an earlier build let past 100,000 lines has a page of `GET /dishes` to itself, and takes
  any change that doesn't add to their number.
- The limits are 2,000 items, 1,000 dishes, 20 sources, 50 lines in a recipe, 200 raw ingredients in a
  prepared item, 1,000,000 units in a line (to 3 places), a cost of 1,000,000,000 (to 2 places), 100,000
  servings and 20 extras in a sale, and 1 MiB in a request, or 4 MiB in an upload.
- A request may take 3 minutes, and a report or a page of dishes may use 1 GiB of memory.
