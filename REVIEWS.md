# Reviews

## 2027-01-07, after bulk prices (at 9134eab)

**No bug found.** One choice goes against the ticket's words, and needs the owner.

### For the owner to decide

**An order just short of `from` is billed in bulk, where the ticket says "A smaller order pays the
ordinary price".** It's deliberate, to keep "Dropping a part never raises my fee", and both can't hold.
NOTES.md gives the cost as a $90 quote that's shown as $10 too high. If the agency charges as the
ticket says, it can hurt more than that. Paper is $0.10 here, with
`"bulk_pages": {"paper": {"from": 1000, "price": 0.08}}`, and the category pays for copying:

| Input | By the ticket | The program |
|-|-|-|
| 900 pages, `"waive_below": 85`, `--budget 0` | $90.00 is owed, and the plan drops the part | `Fee: $0.00`, waived, and the plan keeps the part |
| Parts of 800 and 199 pages, `--budget 80` | $99.90, so a part has to go | `Plan: $80.00` keeps both, and says that dropping the 199 pages saves $0.00 |
| A bulk price of 0.02, 999 pages, quoted at $99.90 | The quote is right | `Fee: $20.00`, and the quote is `$79.90 more than the fee` |
| 1,000 pages, of which 100 are free | 900 are billed, for $90.00 | Estimated 1,000, Free 100, Billed 1,000, for $80.00, which reads as if none were free |

So a reporter could go over budget, or call an honest quote padded. The report has no warning. The
only sign is a Billed figure that's more than the pages that are left, and the fees without a part,
without a search and in a plan don't have even that. None of the ticket's 8 cases settles it, since
the program matches them all.

### What was tried

- The 16 examples and the ticket's 8 cases, on the built command. All match.
- 4,000 random runs against a separate model in exact fractions, which follows NOTES.md and tries
  every choice of parts. They mixed bulk prices, $0 rates, tied rates, allowances, rounding, the
  waiver, shared searches, `--without`, `--keep` and `--budget`. Every fee, gap, ranking and plan
  matched. 1,304 of them had a bulk line.
- Wrong bulk prices: missing, null, repeated and unknown fields, each end of each range, and odd or
  unknown kinds. Each was refused with exit 1 and the kind's name, though a name of 300 letters was
  cut short. A price in quotes or with an exponent is read as its number.
- Odd times, quotes and budgets; repeated keys; files that are empty, cut short, doubled, swapped or
  not UTF-8; a byte order mark; a pipe; names with control characters; and totals at the 64-bit limit.
  Nothing panicked or was misread.
- Another program that adds the library. It can tell a line's price, and a wrong bulk price that's
  set in code fails `check`, `narrow` and `plan`.
- The limits that the owner has settled: a fee that equals the threshold, and README.md's example of
  free time in another order. Both are as described.
- Time. 100,000 parts and as many searches took up to 1 s. A plan for 20 parts took 0.4 s with a dozen
  rates, 1.8 s with 1,000 searches, and 4.7 s with 450 rates. Withdrawing 20,000 of 100,000 parts took
  9 s, which is far beyond a real request.

## 2027-01-07, a second look (at 06b496d)

**No bug found.** This review looked where the one above didn't. Its question on short orders is still
open.

### For the owner to decide

**Work that's entered twice is charged twice, with no warning.** README.md and NOTES.md name both of
these gaps, and the program does as they say. But the fee comes out too high, so a padded quote looks
fairer than it is. Each row changes examples/request.json, whose fee is $441.50:

| Input | The program |
|-|-|
| Mail archive's 7.5h is also entered under both of its parts, which README.md says not to do | `Fee: $1,116.50`. It can't tell this from a part's own search |
| Contracts is entered again as `"Contracts "`, with a space at the end | `Fee: $525.50`, and two rows that both read `Contracts`. Without the space, it's refused |

### What was tried

- "A schedule with no bulk prices gives every answer that it does today." On 3,000 random runs with
  `--without`, `--keep` and `--budget`, the output was byte for byte that of a build of efbf307.
- The printed bill. With bulk prices added to those schedules, every cell, the order of the lines and
  the waiver's words matched a separate exact model that follows NOTES.md. 823 bills had a bulk line.
- On the same runs, shuffling the keys in both files changed nothing. `--without` gave the same report
  and plan as a file that never had those parts.
- Names that are empty, wide, right-to-left or like an option, or have quotes, semicolons or line
  breaks. Each could be withdrawn, and none forged a line of the report. A kind that's itself named
  `paper (bulk)` is priced apart from paper, though their Rate reads the same.
- About 80 odd JSON values: huge exponents, a float's noise, lists in place of objects, nulls, a key
  that's repeated through an escape, and a million open brackets. Each was refused or read as it
  should be. `"1.h"` is taken as an hour.
- Options that are misplaced, cut short or repeated (the last `--budget` wins), a folder, a link, a
  full disk, and the report piped back in.
- From another program: a schedule and a request come back the same from JSON, even at the largest
  price and quote, and narrowing twice is the same as narrowing once by both names. Only `from_json`
  refuses an unknown field. A caller's own `json.decode<Schedule>` skips a misspelled `free_page`.
- Time. Plans for 20 parts and 20 searches, with bulk prices on 12 kinds and equal or rising worth,
  took up to 0.6 s. One with 5,000 kept parts and as many searches took 2.4 s. A report on 1,000
  searches of 500 parts each on average, one inside the next, took 13 s, which is far beyond a real
  request. With 200 such searches it took 0.03 s.
