# Notes

## Open questions
SPEC.md is silent on these. Each has the answer that the program gives today.

- **Which hours and pages are the free ones, when rates differ?** Those at the highest rate. A
  schedule can choose the lowest instead. If the agency doesn't say, try both before calling its
  quote wrong.
- **What is rounded?** The whole request's time for each kind of labor and each grade, after the free
  time is taken off. An agency that rounds each part by itself will get another figure.
- **Is a fee that equals the threshold waived?** No, since the spec says "below". For a schedule that
  waives "$25.00 or less", enter 25.01.
- **Do free hours cover review as well as searching?** They're one allowance for all the labor that
  the category pays for, unless the schedule names the labor that they cover.
- **Should free time go where it saves the most?** It goes by price and then by name, and rounding can
  make that dearer. With two grades at $40/h, 2h free and whole hours billed, 10m and 2h 30m cost $40
  or $80, by which grade's name sorts first. So the two `free_first` choices don't give the least
  and the most that an agency could charge.
- **Should work that's priced at $0 use up an allowance?** It does, which matters with `lowest_rate`:
  100 PDF pages at $0 take all of 100 free pages, and 100 paper pages are then billed in full.
- **Should a slip that still has a meaning be refused?** Two are accepted without a warning. A shared
  search may name one part twice, where another was meant, and then that part seems to save the whole
  search. And `free_time_covers` may name no labor that the category pays for, so no time is free.
- **Should the report say what a shared search costs?** It only names the search's parts, even if the
  search is exempt. In the example, dropping both email parts saves $407.50, but their rows show just
  $90 and $30. It takes `--without` to see that.
- **Should exempt work that's too large to total be ignored?** It's refused like any other, since the
  bill shows its total. That takes more than 2^63 - 1 minutes or pages.

## Rules that must always hold
1. Work that my category doesn't owe adds exactly nothing to my fee, and uses none of my allowances.
2. A shared search is charged once, and goes away only when none of its parts remains.
3. I get my free hours and pages once for the request, and I get all that I can use.
4. A fee below the threshold is waived, and any other is owed in full.
5. The price shown without a part is what the request would cost if I'd never asked for that part.
6. Dropping a part never raises my fee.
7. The gap that I'm shown is exactly the difference between the quote and the recomputed fee.

## Other rules
- Each line of the bill, which is one kind of work at one rate, is rounded to the nearest cent, and
  half a cent up. The threshold is tested on the sum of those lines.
- Rounding labor to the `nearest` step takes half a step up.
- Between equal rates, an allowance goes to search before review, and then by the rate's name.
- Parts that save the same are listed in the request's order.
- A narrowed request (`--without`) isn't compared with the quote, which was for the whole request.
- Names have to match exactly, in case and spacing.
- These are refused: an unknown field, category, rate or part; two parts, or two shared searches, of
  one name; a shared search with no parts; a negative number; a time that isn't whole minutes, such
  as `1.33h`; and totals that don't fit in 64 bits. Exempt work has to be valid too.
- A mistake is refused even if it's in a part that's withdrawn. But only the totals of the parts that
  remain have to fit in 64 bits.
- A part that's named twice, by a shared search or by `--without`, is counted and listed once.
- In a shared search's list of parts, a name that has a semicolon or opens with a quote is printed in
  quotes, with its own quotes doubled.
