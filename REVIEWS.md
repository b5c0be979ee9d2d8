# Reviews

## 2027-01-07, at 6b1b577

I ran the program on Postgres 15 and found three bugs. None is in the new totals.

**Tried, and found right**
- 360 reports on 60 drawn kitchens, against a model of my own in exact fractions: nested sauces, changed recipes, extras, omissions, free deliveries, partial counts, and ties with a count's time. Use, gaps, costs and `totals` all agreed.
- A stranger, each role, keys that are repeated or reused, odd names, numbers and times, and paging through ties.
- 16 to 30 callers at once on one key, one count and one source. Killing the server during uploads and deliveries left the upload whole, and retries saved each delivery once.
- Three years at 4,000 sales a day, put in by SQL. A week's report took 2 s, and one on all three years 10 s. With 12 million lines of waste in a trend's 26 weeks, a report still came, in 14 s.

### Bugs, worst first

**1. Giving a new ingredient its stocked span clears the guilty dish, and blames one that has none of it.**
- Input: nine weekly counts, 0 to 8. Pizza sells 80, 120, 90, 110, 80, 120, 90 and 110 in the weeks between them. At the time of count 4, 100 kg of burrata are delivered and counted, and pizza's recipe gains 0.1 kg of it. The earlier counts have no line for burrata. Each pizza really takes 0.12 kg, so counts 5 to 8 have 90.4, 76, 65.2 and 52. Lemonade has no burrata, and sells exactly 50 in each of those last four weeks, and none before. Then `PUT /items/burrata/stocked` with `from` at count 4, as README.md advises for a new item, and `GET /report`.
- Right answer: burrata's trend names pizza, at a correlation of 1.000 and 0.020 a serving, as it does before the span is saved. In every week that there was any burrata, its gap is exactly 0.02 kg for each pizza, while lemonade's sales never move. SPEC.md promises to point to the dishes behind each gap.
- It gave: `{"periods": 8, "dishes": [{"dish": "lemonade", "in_recipe": false, "correlation": 0.976, "gap_per_serving": 0.040}]}`. Pizza is gone. With 18 weeks before burrata and 8 with it, lemonade is still named alone, at 0.982. With 25 and just 1, lemonade has 1.000 over "26 periods", where there had been `null`. Any change of menu that brings a new ingredient and a new dish together could do this.

**2. Sales count twice under names that differ only in case, in Greek or Turkish.**
- Input: the kitchen of TICKET.md's cases, with no source. Upload its 90 pizzas as `Ιούνιος-1` (June), and again as `ΙΟΎΝΙΟΣ-1`, which is that name in capitals. Or use `mayıs-4` and `MAYIS-4`.
- Right answer: 409 `name_taken`, by rule 10 of NOTES.md, as `märz` and `MÄRZ` get.
- It gave: 204 for both. The total `gap_cost` went from 11.25 to -202.50, and `loss_cost` from 15.00 to 0.00. It also accepts the items `κιμάς` and `ΚΙΜΆΣ`, the dishes `γύρος` and `ΓΎΡΟΣ`, and the sources `κήπος` and `ΚΉΠΟΣ`.
- The database's `LC_CTYPE` was C.UTF-8. I couldn't try another, and README.md asks for none, so try `MÄRZ` on one that has plain C too.

**3. After about a million lines of dishes' recipes, past and present, no sales can be uploaded.**
- Input: 1,000 dishes of 50 lines, which the limits allow, with item names such as `ingredient number 7`. Give each dish 20 more recipes, a week apart, by `PUT /dishes/:name/recipe`. All are accepted. Then upload one sale of one dish. A script that saves 150 recipes of 10 lines each night would have as many lines in two years.
- Right answer: 204. NOTES.md sets no limit on a dish's recipes, and the upload has just one sale.
- It gave: 500, "this needs more than a request's memory limit", and 507 for `GET /dishes`. Both worked with 19 more recipes each. No route removes an old recipe, short of `replace_later`, which changes past reports.

### For the owner to decide
I saw each of these. They look deliberate, or could fairly be wanted, but could hurt a user.
- **Should one unknown blank the totals?** This is the open question in NOTES.md. Just adding a sauce that has flour turned case 1's `used_cost`, `gap_cost` and `loss_cost` to null. Old reports stay so until the sauce has a stocked span.
- **Should the totals be 0.00 when nothing has a price?** With no paid delivery and the whole week's sales missing, `loss_cost` is 0.00. Only `unpriced` and `missing_sales` say why.
- **Should one small purchase price the whole week?** In case 1, buying 0.1 kg of cheese for 5 on June 3 prices all 20.1 kg at 50. `used_cost` goes from 230.00 to 1,035.00, though only 5 more was spent.
- **Should a trend allow for a holiday?** Oil lost a steady 2 l a week, and the restaurant shut for one week of eight. All three dishes were named at over 0.98, and none has oil.
- **Should a trend name the dish behind a surplus?** A pizza that takes 0.02 kg less than its recipe, for 26 weeks, gets `"dishes": []`.
- **Should a mistyped query be refused?** `GET /report?from=1` gives the latest period with no warning, though a body's unknown field gets 400.
- **Should a stocked span be possible at a busy time?** With three years' sales it takes 6 s. While a cook saved waste, or a till uploaded, every 5 s, it got 503 after 45 s. With an upload every 20 s it took 18 s.
- **Should correcting a sauce change old batches?** A batch of 10 l listed what it used, and the recipe then gained 0.2 kg of cheese a litre. Cheese shows a `batch_excess` of -2, as if it had been saved.
- **Are names that look the same one name?** `märz` is accepted twice, with `ä` as one character and as two, so both uploads count.

## 2027-01-07, a second review, at 70b9c4b

I ran the program on Postgres 15, looked where the review above didn't, and found two more bugs. Both are in `trend`. The code hasn't changed since that review, so its three bugs are still open.

**Tried, and found right**
- 400 reports on 80 drawn kitchens, against a model of my own for `missing_sales`, `batch_excess`, `unit_cost` and trends: unequal periods, two sources, partial counts, changed recipes, extras and omissions. All agreed. Like the program, that model takes all of a dish's servings for a trend, so it couldn't show the bugs below.
- Two copies of the server on one database. A revoked token was refused at once by the other copy. With the database's connections cut again and again, 8 callers' 480 keyed deliveries were each saved once. An upload of 50,000 sales took under 2 s while another source sent five a second.
- A key sent again after a refusal, and after a new token. Years 0 and 9999, a leap second, repeated JSON fields, and items' names with `/`, `%`, `?` and `#`.
- 2,000 items and 1,000 dishes with 50 lines to a recipe and names of 100 characters, and counts that miss all but one item. Every list and report came within 2 s.

### Bugs, worst first

Both have nine weekly counts, 0 to 8, that miss nothing, and no stocked span. Cheese costs 10 a kg. The "usual sales" of the eight weeks are 80, 120, 90, 110, 80, 120, 90 and 110.

**4. A dish that gains an ingredient isn't named for its gap, and one that has none of it is.**
- Input: pizza has the usual sales. From the time of count 4, its recipe gains 0.1 kg of cheese, and each pizza really takes 0.12 kg. So the counts have 1,000 kg five times, and then 990.4, 976, 965.2 and 952. Lemonade has no cheese, and sells exactly 50 in each of the last four weeks, and none before. Then `GET /report`.
- Right answer: cheese's trend names pizza, at 0.020 a serving. In all eight weeks the gap is exactly 0.02 kg for each pizza that was made with cheese, and SPEC.md promises to point to the dishes behind each gap.
- It gave: a gap of 2.200, and `{"periods": 8, "dishes": [{"dish": "lemonade", "in_recipe": false, "correlation": 0.976, "gap_per_serving": 0.040}]}`. With no lemonade sold, it gave `"dishes": []`. This looks like bug 1, but it needs no stocked span and no new ingredient, so try both after any fix.

**5. A dish that's often ordered without an ingredient isn't named for its gap.**
- Input: a burger's recipe has 0.02 kg of cheese, and it really takes 0.03 kg. Burgers with cheese have the usual sales. Another 60, 30, 40, 70, 50, 20, 70 and 60 are sold with `"without": ["cheese"]`, and take none. Nothing else is sold.
- Right answer: cheese's trend names burger, at a correlation of 1.000 and 0.010 a serving. Each week's gap is exactly 0.01 kg for each burger that had cheese, and SPEC.md has the manager upload omissions. The program gives that answer if the plain burgers are uploaded as a dish of their own.
- It gave: a gap of 1.100, and `{"periods": 8, "dishes": []}`. If just half are plain each week, it names burger, but at 0.005 a serving. And when every burger was sold without cheese, in step with an overfilled pizza, burger was named first, with `"in_recipe": true`.

### For the owner to decide
I saw each of these. They look deliberate, or could fairly be wanted, but could hurt a user. Case 1 is TICKET.md's.
- **Should a record show when it was entered?** Months after case 1's week, a cook entered 1.5 kg of wasted cheese dated June 3. That week's `loss_cost` went from 15.00 to 0.00, and the record shows only June 3.
- **Should a line that's added to a count show who added it?** A cook can add lines to an owner's old count, and its `recorded_by` still names only the owner.
- **Should a new recipe reach the sales at its very start?** Stamp case 1's pizzas at the end of their stretch, June 9, since its start is refused. Then give pizza 0.25 kg of cheese from June 9, for the new week. The closed week's total `gap_cost` goes from 11.25 to -33.75.
- **Should a trend forget a gap that a new recipe has mended?** Pizza took 0.22 kg all along, and its recipe went from 0.2 to 0.22 at count 4. A soup with no cheese, sold only until then, is named at 0.976.
- **Should one bad week outweigh 25 others?** A pizza that's 0.02 kg over for 26 weeks is named at 1.000. Lose 5 kg more in the one week of a special that has no cheese, and just the special is named, at 0.942.
- **Should a trend name every dish that shares a fault?** With three dishes that all took too much of an ingredient, it named one. With eight, it named two.
- **Should `gap_per_serving` have more places?** A dish that takes 0.0014 kg of a spice in place of 0.001 is named at 1.000, with 0.000 a serving.
- **Should an upload have a limit on its extras in all?** 28,000 sales with 20 extras each, in under 4 MiB, got 500 for memory under a name of 100 Japanese characters. Under 100 Latin ones they were saved, in 9 s. No real till is likely to send that.
