# Reviews

## 2027-01-07, after bulk prices (at 9134eab)

**No bug found.** One choice goes against the ticket's words, and needs the owner.

### For the owner to decide

**An order just short of `from` is billed in bulk, where the ticket says "A smaller order pays the
ordinary price".** It's deliberate, to keep "Dropping a part never raises my fee", and both can't hold.
NOTES.md gives the cost as a $90 quote that's shown as $10 too high. If the agency charges as the
ticket says, it can hurt more than that. Paper is $0.10 here, with
`"bulk_pages": {"paper": {"from": 1000, "price": 0.08}}`, and the category pays for copying:

| Input | By the ticket | The program |
|-|-|-|
| 900 pages, `"waive_below": 85`, `--budget 0` | $90.00 is owed, and the plan drops the part | `Fee: $0.00`, waived, and the plan keeps the part |
| Parts of 800 and 199 pages, `--budget 80` | $99.90, so a part has to go | `Plan: $80.00` keeps both, and says that dropping the 199 pages saves $0.00 |
| A bulk price of 0.02, 999 pages, quoted at $99.90 | The quote is right | `Fee: $20.00`, and the quote is `$79.90 more than the fee` |
| 1,000 pages, of which 100 are free | 900 are billed, for $90.00 | Estimated 1,000, Free 100, Billed 1,000, for $80.00, which reads as if none were free |

So a reporter could go over budget, or call an honest quote padded. The report has no warning. The
only sign is a Billed figure that's more than the pages that are left, and the fees without a part,
without a search and in a plan don't have even that. None of the ticket's 8 cases settles it, since
the program matches them all.

### What was tried

- The 16 examples and the ticket's 8 cases, on the built command. All match.
- 4,000 random runs against a separate model in exact fractions, which follows NOTES.md and tries
  every choice of parts. They mixed bulk prices, $0 rates, tied rates, allowances, rounding, the
  waiver, shared searches, `--without`, `--keep` and `--budget`. Every fee, gap, ranking and plan
  matched. 1,304 of them had a bulk line.
- Wrong bulk prices: missing, null, repeated and unknown fields, each end of each range, and odd or
  unknown kinds. Each was refused with exit 1 and the kind's name, though a name of 300 letters was
  cut short. A price in quotes or with an exponent is read as its number.
- Odd times, quotes and budgets; repeated keys; files that are empty, cut short, doubled, swapped or
  not UTF-8; a byte order mark; a pipe; names with control characters; and totals at the 64-bit limit.
  Nothing panicked or was misread.
- Another program that adds the library. It can tell a line's price, and a wrong bulk price that's
  set in code fails `check`, `narrow` and `plan`.
- The limits that the owner has settled: a fee that equals the threshold, and README.md's example of
  free time in another order. Both are as described.
- Time. 100,000 parts and as many searches took up to 1 s. A plan for 20 parts took 0.4 s with a dozen
  rates, 1.8 s with 1,000 searches, and 4.7 s with 450 rates. Withdrawing 20,000 of 100,000 parts took
  9 s, which is far beyond a real request.
