# Public Records Fee Check

A library that recomputes an agency's fee for a records request, compares it with the agency's
quote, and shows which parts of the request drive the cost. Given a budget, it finds the best
request that fits. A small command drives it.

It removes the work that the requester's category doesn't owe, takes off the free time and pages,
rounds the labor that's left, applies any bulk prices for copies, and waives a fee that's below the
threshold. It knows no law of its own: every rate and category comes from the schedule that you
enter.

## Running it

    stet build -o tmp/fee-check
    tmp/fee-check examples/schedule.json examples/request.json

```text
Category: other

Work     Rate               Price  Estimated  Free  Billed   Amount
search   professional    $45.00/h     7h 30m    2h  5h 30m  $247.50
search   clerical        $20.00/h     3h 10m     -  3h 15m   $65.00
review   attorney        $80.00/h        13h     -  exempt    $0.00
copying  color         $0.50/page         40    40       0    $0.00
copying  paper         $0.10/page      1,350    60   1,290  $129.00

Fee: $441.50
Quote: $1,850.00 ($1,408.50 more than the fee)

Without             Fee   Saves
Mayor's email   $351.50  $90.00
Contracts       $357.50  $84.00
Deputy's email  $411.50  $30.00

Shared search  Fee without    Saves  Goes only without all of
Mail archive        $34.00  $407.50  Mayor's email; Deputy's email
```

The savings needn't add up to the fee. Here neither email part saves the search of the mail archive,
since the other still needs it. So the last table gives the fee without all of a search's parts, which
is what withdrawing them leaves:

    tmp/fee-check examples/schedule.json examples/request.json \
      --without "Mayor's email" --without "Deputy's email"

It exits with 0 after a report, whatever the quote was and even if no plan fits. It exits with 1 for a
mistake in the schedule, the request or a part's name, or too many parts to plan for, with 2 for a
wrong option or a file that can't be read, and with 3 if the output was lost.

## Planning for a budget

    tmp/fee-check examples/schedule.json examples/request.json --budget 100

This prints the report, and then:

```text
Budget: $100.00
Plan: $34.00 (parts kept: 1 of 3; worth kept: 1 of 3)

Drop            Worth  Fee if put back
Mayor's email       1          $411.50
Deputy's email      1          $351.50
```

The plan drops parts until the fee is at most the budget, and keeps as much worth as it can. Give a
part a `worth` in the request to say how much you want it. Of the plans that keep the most, it's the
cheapest. The last column is the plan's fee with that one part restored.

`--keep PART` forbids dropping a part, and can be repeated. If those parts alone cost too much, you're
told so, as in `No plan: the parts to keep cost $267.50`. Parts that `--without` withdraws go first,
and the plan doesn't count them. At most 20 parts may be neither withdrawn nor kept.

## What to enter

Both files are JSON, and examples/ has one of each, with made-up rates. Money is a number of dollars,
and a rate may have four decimal places. A time is text, such as `"2h"`, `"1.5h"`, `"1h 20m"` or
`"45m"`. Fields in bold are required.

| The schedule | Meaning | If it's left out |
|-|-|-|
| `hourly_rates` | The price of an hour of search or review, by grade of staff | no rates |
| `page_rates` | The price of a page, by kind of copy | no rates |
| `bulk_pages` | A lower **`price`** for a page, **`from`** a number of pages, by kind of copy | no bulk prices |
| `round_labor` | **`to`** a time, in a **`direction`**: `up`, `nearest` or `down` | by the minute |
| `free_first` | Where allowances go first: `highest_rate` or `lowest_rate` | `highest_rate` |
| `waive_below` | A fee below this is waived | no waiver |
| **`categories`** | Each category, by name | |

| A category | Meaning | If it's left out |
|-|-|-|
| **`pays_for`** | Any of `search`, `review` and `copying`. The rest is exempt | |
| `free_time`, `free_pages` | What each request gets free | nothing |
| `free_time_covers` | Any of `search` and `review` | both |

| The request | Meaning |
|-|-|
| **`category`** | One of the schedule's categories |
| `quote` | The agency's figure for the whole request |
| **`parts`** | Each has a **`name`**, times for `search` and `review` by grade, `pages` by kind, and a `worth` from 1 to 100, which is 1 if it's left out |
| `shared_searches` | Each has a **`name`**, the **`parts`** that it serves, and times for its **`search`** |

Work at a rate of exactly $0 takes none of the free time or pages.

Two parts, or two shared searches, are refused if their names are equal once white space is taken off
the ends and each inner run of it counts as one space. That includes tabs and no-break spaces. Case
tells names apart, and anything that refers to a part has to match its name exactly.

Enter a shared search only under `shared_searches`, and not under its parts as well. Time in both
places could be separate work, so it's all charged, but you may be warned after the fee and any quote:

```text
Check: Mail archive may also be entered under each of its parts
```

That's printed if the shared search has some time above zero, and every remaining part of it has
exactly the same minutes of its own search at each grade where the shared search has time above zero.
Other grades and the category don't matter. **It misses other double entries,** such as a search that's
repeated under only some of its parts, split among them, or added to their own time at that grade, and
work that's entered again under another name.

NOTES.md has the choices that were made where agencies differ.

The two `free_first` choices aren't the least and the most that an agency could charge. An allowance
goes by price, then to search before review, and then by name, and isn't moved to where it would save
most. With rounding, an agency that spends the free time in another order may reach another fee. Say
that 2h are free, labor is rounded up to the hour, and a clerk searches for 2h 30m and a technician
for 10m, both at $40/h. Either choice gives $80, but freeing the technician's time first gives $40.

### Bulk prices

    "page_rates": {"paper": 0.10, "color": 0.50},
    "bulk_pages": {"paper": {"from": 1000, "price": 0.08}}

When a request is billed for `from` or more pages of a kind, all of those pages are at the bulk
price, and the line's Rate reads `paper (bulk)`. Each kind is counted by itself, over the whole
request, after the free pages, which still go by the ordinary prices. The threshold is tested on the
sum at the prices that are charged. Each fee without a part or a search, or in a plan, goes by the
pages that are left.

A smaller order pays the ordinary price, **unless that would cost more than `from` pages do in bulk.**
Then it's billed as `from` pages, so that dropping a part never raises your fee. Here 800 pages are $80
at the ordinary price, and 801 to 999 are billed as 1,000:

```text
Work     Rate               Price  Estimated  Free  Billed  Amount
copying  paper (bulk)  $0.08/page        900     -   1,000  $80.00

Fee: $80.00 or $90.00
Quote: $90.00 ($10.00 more than the lower fee; the same as the higher)
```

Your agency may not do the same, so you're also shown the **higher fee** wherever it differs. That has
every kind that's short of `from` at its ordinary price, and the threshold is tested on that sum. This
goes for every fee in the report and the plan, and each of those ends with a line that explains the
two fees if it shows any. A higher fee that's too large to total reads `$80.00 or more`, and the quote
isn't compared with it.

The bill, the waiver's words, the savings, the rankings and the choice of plan go by the lower fee. So
a plan's higher fee can be over your budget.

`from` is a whole number, 1 or more. `price` may have four decimal places, and must be above $0 and
below the kind's price in `page_rates`, where the kind has to be. Anything else is a mistake in the
schedule, even if the request has no such pages.

## Using the library

Add this folder to your program with `stet add DIR desk/records_fee`, where `desk` is any scope that
you choose. The library reads and prints nothing. A `Schedule` and a `Request` are plain records, so
you can also build them in code.

```stet
import desk/records_fee { Request, Schedule }

pub fn biggest_saving(schedule_json: Str, request_json: Str) -> Text? {
  findings = records_fee.check(Schedule.from_json(schedule_json), Request.from_json(request_json))
  top = try findings.omissions.first()
  "Dropping {top.part} saves ${top.saving} of ${findings.bill.fee}"
}
```

**Only the library's own readers, `Schedule.from_json` and `Request.from_json`, refuse an unknown
field.** A general reader such as `json.decode<Schedule>` skips it. If `free_pages` is misspelled
`free_page`, that loses the free pages, and the example's $441.50 becomes $467.50.

The findings' `search_omissions` price the shared searches, and `possible_double_entries` names those
that the report warns of. `records_fee.narrow` withdraws parts, and `records_fee.plan` returns a plan
for a budget, or else the fee for the parts to keep. `report_text` and `plan_text` write the text above.

Each fee has its higher fee beside it: `higher_fee` in a `Bill`, an `Omission`, a `SearchOmission` and
a `Plan`, `higher_fee_if_put_back` in a `DroppedPart`, and the second value of `:no_plan`. It's
`:exactly(amount)`, even if the two are the same, or else `:too_large`. The findings' `higher_verdict`
compares the quote with the bill's.

Each of the bill's lines has the `price` that it was charged at, and `is_bulk()` says whether that's
the bulk price. Its `charge.price` is always the ordinary one. `Schedule.from_json` refuses a wrong
bulk price. In a schedule that's built in code, one that isn't below a page rate for its kind makes
`check`, `narrow` and `plan` fail with `Mistake.wrong_bulk_price`.

## What's proved and what's tested

The proofs cover the library's work, from a `Schedule` and a `Request` to what `check`, `narrow` and
`plan` return. Reading the files and printing the answers are only tested. src/entered.stet says what
those records mean, src/rules.stet what a fee is, and src/wishes.stet what the best plan is.

**A fee below is the lower one, which bills an order just short of a bulk price's `from` as `from`
pages when that's cheaper,** unless it's called the higher. If your agency charges the higher fee, then
dropping a part can raise it, it can be owed where the lower is waived, and a plan can go over your
budget. See [Bulk prices](#bulk-prices).

For every schedule and request, it's proved that:

- A request is refused as a mistake just when it has an unknown category, rate or part, two parts or
  two shared searches whose names have the same words, or a shared search that names no parts or
  names one twice, or when the schedule has a bulk price that isn't below a page rate for its kind.
  Any other is priced, unless a total of minutes, pages or cents on its bill doesn't fit in 64 bits.
- The bill has one line for each kind of work at each of the schedule's rates, with all the work that
  was entered for it. Labor is rounded as the schedule says, after the free time. Each line is rounded
  to the nearest cent, and the fee is their sum unless it's waived.
- Work is exempt just when the category doesn't pay for it. Exempt work is never billed, uses no
  allowance and never changes a fee.
- A shared search is charged once, however many parts it serves, and until none of them remains.
- The free time and pages are given once: the category's allowance, or all that work with a price can
  use if that's less. They go to the work that they cover, in the order that the schedule chooses.
  Splitting the same work among more parts doesn't change the fee.
- Work that's priced at $0 takes no allowance, and is billed whole for $0.00 unless it's exempt. Two
  requests that differ only in such work have the same fee, if both are priced.
- If `from` or more pages of a kind are left to pay for, all of them are at its bulk price. Fewer are
  billed as `from` pages in bulk if that's cheaper. Every other line is at its ordinary price, for
  just the work that's owed.
- Adding a valid bulk price to a schedule never raises a fee, and never gets a request refused.
- A fee below the threshold is waived, and any other is owed in full.
- The higher fee has each kind that's short of `from` at its ordinary price, and the threshold tested
  on that sum. It's exact, unless it doesn't fit in 64 bits. It's never below the fee, and differs only
  if a line bills more pages than are left to pay for.
- Each fee without a part or a search, in a plan, or for the parts to keep, comes with the higher fee
  that withdrawing the same parts gives.
- Every part is listed once, with the fee that `check` gives when that part is withdrawn. The largest
  saving is first, and ties keep the request's order.
- So is every shared search, with the fee that `check` gives when all of its parts are withdrawn, and
  ranked in the same way.
- The possible double entries are just the shared searches that the rule for `Check:` gives, in the
  request's order.
- A part's worth never changes a fee.
- `narrow` takes out just the named parts, the searches that only they needed, and the quote. It
  refuses a name that isn't a part, and a mistake anywhere in the whole request.
- Dropping parts never raises a fee, and never gets a request refused.
- The gap from the quote is exact, and in the right direction, for the higher fee too.
- A plan never costs more than the budget, and never drops a part that was to be kept.
- No other choice within those limits keeps more worth. Ties go to the lowest fee, and then to the
  choice that keeps the first part on which they differ. There's no plan only if no choice fits.
- Each fee in a plan is what you'd get by withdrawing the parts that it leaves out. So is the fee for
  the parts to keep, when there's no plan. No dropped part would fit if it were put back.
- A plan's counts of parts and worth are right, and it lists each dropped part once, in the request's
  order.
- A plan is refused just when `check` refuses the request, a name to keep isn't a part, or more than
  20 parts could be dropped.

It's also proved that no input makes the command panic. The proofs assume that memory and time don't
run out and that `unicode.words` returns, and rely on the claims of Stet's own libraries.

These are only tested:

- Reading the JSON into those records: times, money, defaults, and refusing an unknown field or a
  number that's out of range. The records' types hold those ranges, which are checked at run time.
- That two names have the same words just when they differ at most in spacing. The code and the
  claims both split them by Stet's `unicode.words`.
- That a schedule with no bulk prices gives the fees and plans that it did before there were any. The
  tests from before then still expect the same fees and reports.
- Which mistake a refusal names, and its wording.
- The printed report and plan, the command's exit codes, reading `--budget`, and that the command
  passes its files and options to the library. That includes printing each higher fee and warning.
- That another program can add the library, and that records_fee.stet passes its calls on to
  `fee_check`, `planner` and the report.
- That the rules are the ones that were meant. Fees that were worked out by hand check them, and so
  does a slow model that counts every minute and page of generated requests. The report's amounts
  are compared with that model too, and plans with the best of all its selections of five parts.
- Size. Scripts run the built command on a request of 100,000 parts and as many searches, and on a
  plan for 20 parts, 20 searches and a dozen rates. They check the answers, and not the time.
  Timed by hand, the first took under a second, and the slowest such plan that was found took two.
