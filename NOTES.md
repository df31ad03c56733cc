# Notes

## Open questions
**Does `$80.00 or more` count as a pair of fees?** The ticket doesn't say. It's taken as one, so the
report or plan that shows it ends with the `Two fees:` paragraph. Nothing else would explain it.

## Rules that must always hold
Where there are two fees, "fee" and "cost" mean the lower, which bills a short order in bulk.

1. Work that my category doesn't owe adds exactly nothing to my fee, and uses none of my allowances.
2. A shared search is charged once, and goes away only when none of its parts remains.
3. I get my free hours and pages once for the request, and all that my work with a price can use.
4. A fee below the threshold is waived, and any other is owed in full.
5. The price shown without a part is what the request would cost if I'd never asked for that part.
6. Dropping a part never raises my fee.
7. The gap that I'm shown is exactly the difference between the quote and the recomputed fee.
8. Adding or removing work that's priced at $0 never changes my fee.
9. A request is never priced if one of its shared searches names a part twice.
10. A plan never costs more than my budget, and never drops a part that I said to keep.
11. No other choice within those limits keeps more worth, and I'm told that there's no plan only if
    there's none.
12. Each fee shown for a plan or a shared search is just what withdrawing those parts would give.
13. A bulk price never makes my fee higher than it would be without one.
14. A schedule with no bulk prices gives every answer that it did before there were any, apart from
    the refusals of rule 15 and the `Check:` lines.
15. A request is never priced if two of its parts, or two of its shared searches, have names that are
    equal once white space is taken off the ends and each inner run of it counts as one space.
16. Whenever charging short orders at the ordinary price would change a fee that I'm shown, I'm shown
    that fee too.

## Other rules
- The highest rate is free first, unless the schedule says otherwise.
- An allowance goes by price, then to search before review, and then by the rate's name. It isn't
  moved to where it would save most.
- Work at exactly $0 takes no free time or pages, and any rate above that does. It keeps its line on
  the bill, where all of it is billed, rounded as any labor is, for $0.00. It reads `exempt` only if
  the category doesn't pay for that work.
- Free time is one allowance for all the labor that it covers. It may cover none that the category
  pays for, and then no time is free.
- Labor is rounded on the request's totals, for each kind of labor and each grade, after the free
  time. An agency that rounds each part by itself will get another figure.
- A fee that equals the threshold is owed. For a schedule that waives "$25.00 or less", enter 25.01.
- Each line of the bill, which is one kind of work at one rate, is rounded to the nearest cent, and
  half a cent up. The threshold is tested on the sum of those lines.
- A kind of copy is at its bulk price, for all of its billed pages, once the request has `from` of them
  after the free pages. Free pages go by the ordinary prices, and so does a line's place on the bill.
- A smaller order is billed as `from` pages at the bulk price only if that makes its line at least a
  cent cheaper, whether or not the fee is then waived. Its line reads `(bulk)`, with `from` as Billed.
- The higher fee has the same free pages and rounding as the lower. If both are waived, there's one fee.
- A wrong bulk price is refused whatever the request and its category, and also in a schedule that's
  built in code. A `from` of `1000.0` is wrong, as it is for pages.
- Rounding labor to the `nearest` step takes half a step up.
- Parts that save the same are listed in the request's order, and so are shared searches.
- A narrowed request (`--without`) isn't compared with the quote, which was for the whole request.
- A name that refers to a part, a rate or a category has to match exactly, in case and spacing.
- White space is Unicode's, so it includes line breaks, but not a zero-width space or U+FEFF. Of two
  names that differ only in that, the refusal gives the later one, as it was entered.
- These are refused: an unknown field, category, rate or part; two parts, or two shared searches, of
  one name; a shared search with no parts; a negative number; a time that isn't whole minutes, such
  as `1.33h`; and totals that don't fit in 64 bits. Exempt work has to be valid too.
- Exempt work that's too large to total is refused, since the bill shows its total. So is work at $0
  that's too large to total or to round.
- A mistake is refused even if it's in a part that's withdrawn. But only the totals of the parts that
  remain have to fit in 64 bits.
- A shared search that names a part more than once is refused for naming it "twice". Different
  searches may name the same part.
- A part that `--without` names twice is withdrawn and listed once.
- A request with several mistakes may be refused for any of them.
- A shared search is priced with all of its remaining parts withdrawn, so their own work goes too,
  and so does any other search that only they need.
- A shared search that has only one part left can be warned of as a double entry. So withdrawing the
  part that differed from the search can bring on its `Check:` line.
- In a shared search's list of parts, a name that has a semicolon or opens with a quote is printed in
  quotes, with its own quotes doubled.
- A part's `worth` is a whole number from 1 to 100, and never changes a fee. Any other value is a
  mistake, even without `--budget`. So is `2.0`, as it is for pages.
- Of the plans that keep the most worth, the one with the lowest fee is chosen. If two still tie, it's
  the one that keeps the first part, in the request's order, on which they differ.
- A plan neither counts nor lists the parts that `--without` withdrew.
- A budget is digits, with one or two more after any point. So `007` and `99.5` are budgets, and `.5`,
  `5.`, `1.500` and `1,000` aren't. The largest is 92233720368547758.07.
- `--keep` may name a part twice. It's refused for a part that's unknown or withdrawn, and is a wrong
  option without `--budget`.
- A plan is refused if more than 20 parts are neither withdrawn nor kept, whatever the budget. It's
  also refused if the request is too large to total, even if dropping a part would mend that.
