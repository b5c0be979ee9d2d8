# Notes

## Open questions
- **Is a sauce that wasn't on the menu yet "missing" from old counts?** Taken strictly, adding one
  would turn its ingredients unknown in every earlier report. It does, until a manager states when
  the kitchen stocked it. Outside those dates it counts as none. The service never guesses that.
- **Is recorded waste part of a gap?** Not here: it's shown beside the gap, with its own cost. What a
  batch took beyond its recipe is part of the gap, and is named as such.
- **Can a sauce's recipe change?** A count can't tell an old tub from a new one, so a sauce has one
  recipe. Correcting it changes past reports too. A sauce that's really made differently is a new item.
- **One restaurant or many?** One for each database.

## Rules that must always hold
1. An ingredient made into a sauce counts once, whether it's still in the tub or already served.
2. Opening stock plus deliveries minus closing stock equals use, exactly.
3. An item missing from a count is reported as unknown, and never treated as zero. So is every
   ingredient of a missing sauce.
4. A kitchen that follows its recipes and records everything is shown no gap.
5. The gap that cost the most comes first.
6. No delivery or sale is counted twice: not by a retry, a second upload, or two periods that meet.
7. Cooks can't change recipes or sales, erase a record, or read the report.
