# Reviews

## 2027-01-07, at 6b1b577

I ran the program on Postgres 15 and found three bugs. None is in the new totals.

**Tried, and found right**
- 360 reports on 60 drawn kitchens, against a model of my own in exact fractions: nested sauces, changed recipes, extras, omissions, free deliveries, partial counts, and ties with a count's time. Use, gaps, costs and `totals` all agreed.
- A stranger, each role, keys that are repeated or reused, odd names, numbers and times, and paging through ties.
- 16 to 30 callers at once on one key, one count and one source. Killing the server during uploads and deliveries left the upload whole, and retries saved each delivery once.
- Three years at 4,000 sales a day, put in by SQL. A week's report took 2 s, and one on all three years 10 s. With 12 million lines of waste in a trend's 26 weeks, a report still came, in 14 s.

### Bugs, worst first

**1. Giving a new ingredient its stocked span clears the guilty dish, and blames one that has none of it.**
- Input: nine weekly counts, 0 to 8. Pizza sells 80, 120, 90, 110, 80, 120, 90 and 110 in the weeks between them. At the time of count 4, 100 kg of burrata are delivered and counted, and pizza's recipe gains 0.1 kg of it. The earlier counts have no line for burrata. Each pizza really takes 0.12 kg, so counts 5 to 8 have 90.4, 76, 65.2 and 52. Lemonade has no burrata, and sells exactly 50 in each of those last four weeks, and none before. Then `PUT /items/burrata/stocked` with `from` at count 4, as README.md advises for a new item, and `GET /report`.
- Right answer: burrata's trend names pizza, at a correlation of 1.000 and 0.020 a serving, as it does before the span is saved. In every week that there was any burrata, its gap is exactly 0.02 kg for each pizza, while lemonade's sales never move. SPEC.md promises to point to the dishes behind each gap.
- It gave: `{"periods": 8, "dishes": [{"dish": "lemonade", "in_recipe": false, "correlation": 0.976, "gap_per_serving": 0.040}]}`. Pizza is gone. With 18 weeks before burrata and 8 with it, lemonade is still named alone, at 0.982. With 25 and just 1, lemonade has 1.000 over "26 periods", where there had been `null`. Any change of menu that brings a new ingredient and a new dish together could do this.

**2. Sales count twice under names that differ only in case, in Greek or Turkish.**
- Input: the kitchen of TICKET.md's cases, with no source. Upload its 90 pizzas as `Ιούνιος-1` (June), and again as `ΙΟΎΝΙΟΣ-1`, which is that name in capitals. Or use `mayıs-4` and `MAYIS-4`.
- Right answer: 409 `name_taken`, by rule 10 of NOTES.md, as `märz` and `MÄRZ` get.
- It gave: 204 for both. The total `gap_cost` went from 11.25 to -202.50, and `loss_cost` from 15.00 to 0.00. It also accepts the items `κιμάς` and `ΚΙΜΆΣ`, the dishes `γύρος` and `ΓΎΡΟΣ`, and the sources `κήπος` and `ΚΉΠΟΣ`.
- The database's `LC_CTYPE` was C.UTF-8. I couldn't try another, and README.md asks for none, so try `MÄRZ` on one that has plain C too.

**3. After about a million lines of dishes' recipes, past and present, no sales can be uploaded.**
- Input: 1,000 dishes of 50 lines, which the limits allow, with item names such as `ingredient number 7`. Give each dish 20 more recipes, a week apart, by `PUT /dishes/:name/recipe`. All are accepted. Then upload one sale of one dish. A script that saves 150 recipes of 10 lines each night would have as many lines in two years.
- Right answer: 204. NOTES.md sets no limit on a dish's recipes, and the upload has just one sale.
- It gave: 500, "this needs more than a request's memory limit", and 507 for `GET /dishes`. Both worked with 19 more recipes each. No route removes an old recipe, short of `replace_later`, which changes past reports.

### For the owner to decide
I saw each of these. They look deliberate, or could fairly be wanted, but could hurt a user.
- **Should one unknown blank the totals?** This is the open question in NOTES.md. Just adding a sauce that has flour turned case 1's `used_cost`, `gap_cost` and `loss_cost` to null. Old reports stay so until the sauce has a stocked span.
- **Should the totals be 0.00 when nothing has a price?** With no paid delivery and the whole week's sales missing, `loss_cost` is 0.00. Only `unpriced` and `missing_sales` say why.
- **Should one small purchase price the whole week?** In case 1, buying 0.1 kg of cheese for 5 on June 3 prices all 20.1 kg at 50. `used_cost` goes from 230.00 to 1,035.00, though only 5 more was spent.
- **Should a trend allow for a holiday?** Oil lost a steady 2 l a week, and the restaurant shut for one week of eight. All three dishes were named at over 0.98, and none has oil.
- **Should a trend name the dish behind a surplus?** A pizza that takes 0.02 kg less than its recipe, for 26 weeks, gets `"dishes": []`.
- **Should a mistyped query be refused?** `GET /report?from=1` gives the latest period with no warning, though a body's unknown field gets 400.
- **Should a stocked span be possible at a busy time?** With three years' sales it takes 6 s. While a cook saved waste, or a till uploaded, every 5 s, it got 503 after 45 s. With an upload every 20 s it took 18 s.
- **Should correcting a sauce change old batches?** A batch of 10 l listed what it used, and the recipe then gained 0.2 kg of cheese a litre. Cheese shows a `batch_excess` of -2, as if it had been saved.
- **Are names that look the same one name?** `märz` is accepted twice, with `ä` as one character and as two, so both uploads count.
