# Notes

## Rules that must always hold
Where there are two fees, "fee" and "cost" mean the lower, which bills a short order in bulk.

1. Work that my category doesn't owe, or that's priced at $0, never changes my fee, and uses none of
   my allowances.
2. A shared search is charged once, and goes away only when none of its parts remains.
3. I get my free hours and pages once for the request, and all that my work with a price can use.
4. A fee below the threshold is waived, and any other is owed in full.
5. Each fee that I'm shown without a part, without a shared search or for a plan is just what
   withdrawing those parts would give, as if I'd never asked for them.
6. Dropping a part never raises my fee.
7. The gap that I'm shown is exactly the difference between the quote and the recomputed fee.
8. A request is never priced if a shared search names a part twice, or if two parts, or two shared
   searches, have names that are equal once white space is taken off the ends and each inner run of
   it counts as one space.
9. A plan never costs more than my budget, and never drops a part that I said to keep. No other choice
   within those limits keeps more worth, and I'm told that there's no plan only if there's none.
10. A bulk price never makes my fee higher than it would be without one.
11. Whenever charging short orders at the ordinary price would change a fee that I'm shown, I'm shown
    that fee too.

## Other rules
- Free time is one allowance for all the labor that it covers. It may cover none that the category
  pays for, and then no time is free.
- Work at $0 keeps its line on the bill, and is rounded as any labor is. It reads `exempt` only if the
  category doesn't pay for it.
- Half a cent rounds up, and so does half a step when labor is rounded to the `nearest`.
- A short order is billed in bulk only if that makes its line at least a cent cheaper, whether or not
  the fee is then waived. A line's place on the bill goes by its ordinary price.
- Besides the mistakes that README.md lists, these are refused:
  - a whole number that's written with a point, such as `2.0`, for pages, `from` or `worth`;
  - exempt work or work at $0 that's too large to total, since the bill shows its total, and work at
    $0 that's too large to round. Only the totals of the parts that aren't withdrawn have to fit, but
    a plan is refused even if dropping a part would make them fit;
  - a budget that isn't digits, with one or two more after any point. So `007` and `99.5` are budgets,
    and `.5`, `5.`, `1.500` and `1,000` aren't. The largest is 92233720368547758.07.
- White space in a name is Unicode's, so it includes line breaks, but not a zero-width space or U+FEFF.
  Of two names that differ only in that, the refusal gives the later one, as it was entered.
- A request with several mistakes may be refused for any of them. A shared search that names a part
  more than once is refused for naming it "twice".
- Different searches may name the same part. `--without` and `--keep` may name a part twice, and it's
  counted and listed once.
- A shared search that has only one part left can be warned of as a double entry. So withdrawing the
  part that differed from the search can bring on its `Check:` line.
- In a shared search's list of parts, a name that has a semicolon or opens with a quote is printed in
  quotes, with its own quotes doubled.
