# Public Records Fee Check

An agency sometimes quotes a reporter a large sum for government records. This library is for the
reporter, or the newsroom's data desk, who wants to know whether that quote is right and how to bring
it down. A small command drives it.

You enter the agency's fee schedule, your category of requester, and the searching, review and copying
that the agency estimates for each part of your request. The library recomputes the fee, compares it
with the quote, and shows what dropping each part would save. Given a budget, it finds the best request
that fits. It knows no law of its own: every rate and category comes from the schedule that you enter.

## Checking a quote

Run these in this folder. The two files are an example, with made-up rates.

    stet build -o tmp/fee-check
    tmp/fee-check examples/schedule.json examples/request.json

```text
Category: other

Work     Rate               Price  Estimated  Free  Billed   Amount
search   professional    $45.00/h     7h 30m    2h  5h 30m  $247.50
search   clerical        $20.00/h     3h 10m     -  3h 15m   $65.00
review   attorney        $80.00/h        13h     -  exempt    $0.00
copying  color         $0.50/page         40    40       0    $0.00
copying  paper         $0.10/page      1,350    60   1,290  $129.00

Fee: $441.50
Quote: $1,850.00 ($1,408.50 more than the fee)

Without             Fee   Saves
Mayor's email   $351.50  $90.00
Contracts       $357.50  $84.00
Deputy's email  $411.50  $30.00

Shared search  Fee without    Saves  Goes only without all of
Mail archive        $34.00  $407.50  Mayor's email; Deputy's email
```

The first table is the bill. The second gives the fee without each part, with the largest saving
first. The savings needn't add up to the fee. Here neither email part saves the search of the mail
archive, since the other still needs it. So the last table gives the fee without all of a search's
parts. Their own work goes too, and so does any other search that only they need.

To see the whole report for a narrower request, withdraw parts by `--without`. That report isn't
compared with the quote, which was for the whole request.

    tmp/fee-check examples/schedule.json examples/request.json \
      --without "Mayor's email" --without "Deputy's email"

The command exits with 0 after a report, whatever the quote was and even if no plan fits. It exits with
1 for a mistake in the schedule, the request or a part's name, or too many parts to plan for, with 2
for a wrong option or a file that can't be read, and with 3 if the output was lost.

## Planning for a budget

    tmp/fee-check examples/schedule.json examples/request.json --budget 100

This prints the report, and then:

```text
Budget: $100.00
Plan: $34.00 (parts kept: 1 of 3; worth kept: 1 of 3)

Drop            Worth  Fee if put back
Mayor's email       1          $411.50
Deputy's email      1          $351.50
```

The plan drops parts until the fee is at most the budget, and keeps as much worth as it can. Give a
part a `worth` in the request to say how much you want it. Of the plans that keep the most, it's the
cheapest. The last column is the plan's fee with that one part restored.

`--keep PART` forbids dropping a part. It can be repeated, and is a wrong option without `--budget`. If
those parts alone cost too much, you're told so, as in `No plan: the parts to keep cost $267.50`. Parts
that `--without` withdraws go first, so keeping one is refused, and the plan neither counts nor lists
them. At most 20 parts may be neither withdrawn nor kept, whatever the budget.

## What to enter

The schedule and the request are both JSON files. Money is a number of dollars, and a rate may have
four decimal places. A time is text, such as `"2h"`, `"1.5h"`, `"1h 20m"` or `"45m"`. Fields in bold are
required.

| The schedule | Meaning | If it's left out |
|-|-|-|
| `hourly_rates` | The price of an hour of search or review, by grade of staff | no rates |
| `page_rates` | The price of a page, by kind of copy | no rates |
| `bulk_pages` | A lower **`price`** for a page, **`from`** a whole number of pages (1 or more), by kind of copy | no bulk prices |
| `round_labor` | **`to`** a time, in a **`direction`**: `up`, `nearest` or `down` | by the minute |
| `free_first` | Where allowances go first: `highest_rate` or `lowest_rate` | `highest_rate` |
| `waive_below` | A fee below this is waived | no waiver |
| **`categories`** | Each category, by name | |

| A category | Meaning | If it's left out |
|-|-|-|
| **`pays_for`** | Any of `search`, `review` and `copying`. The rest is exempt | |
| `free_time`, `free_pages` | What each request gets free | nothing |
| `free_time_covers` | Any of `search` and `review` | both |

| The request | Meaning |
|-|-|
| **`category`** | One of the schedule's categories |
| `quote` | The agency's figure for the whole request |
| **`parts`** | Each has a **`name`**, times for `search` and `review` by grade, `pages` by kind, and a whole `worth` from 1 to 100, which is 1 if it's left out |
| `shared_searches` | Each has a **`name`**, the **`parts`** that it serves, and times for its **`search`** |

## Mistakes that are refused

Each of these is refused, even if it's in exempt work or in a part that's withdrawn:

- A field, category, rate or part is unknown. A name that refers to one has to match it exactly, in
  case and spacing.
- A number is negative or outside its range, or a time isn't whole minutes, as `1.33h` isn't.
- A shared search names no parts, or names one twice.
- Two parts, or two shared searches, have names that are equal once white space is taken off the ends
  and each inner run of it counts as one space. That includes tabs and no-break spaces. Case tells
  names apart.
- A bulk price is $0, is for a kind that isn't in `page_rates`, or isn't below the kind's price there.
  That's so even if the request has no such pages.

A request is also refused if a total of minutes, pages or cents on its bill doesn't fit in 64 bits.

## Work that's entered twice

Enter a shared search only under `shared_searches`, and not under its parts as well. Time in both
places could be separate work, so it's all charged, but you may be warned after the fee and any quote:

```text
Check: Mail archive may also be entered under each of its parts
```

That's printed if the shared search has some time above zero, and every remaining part of it has
exactly the same minutes of its own search at each grade where the shared search has time above zero.
Other grades and the category don't matter. **It misses other double entries,** such as a search that's
repeated under only some of its parts, split among them, or added to their own time at that grade, and
work that's entered again under another name.

## How a fee is worked out

Agencies differ in the details, so compare these steps with yours. NOTES.md has the smaller choices.

1. The request's work is totaled, into one line for each kind of work at each rate. Work that your
   category doesn't pay for is exempt.
2. The free time and pages are taken off. They go by price, in the order that `free_first` chooses,
   then to search before review, and then by the rate's name. Work at exactly $0 takes none of them.
3. The labor that's left on each line is rounded. An agency that rounds each part by itself will get
   another figure.
4. Each line is priced, at any bulk price, and rounded to the nearest cent.
5. The sum of the lines is the fee, unless it's below the threshold. A fee that equals the threshold is
   owed, so for a schedule that waives "$25.00 or less", enter 25.01.

**The two `free_first` choices aren't the least and the most that an agency could charge,** since an
allowance isn't moved to where it would save most. With rounding, another order may reach another fee.
Say that 2h are free, labor is rounded up to the hour, and a clerk searches for 2h 30m and a technician
for 10m, both at $40/h. Either choice gives $80, but freeing the technician's time first gives $40.

## Bulk prices and the two fees

    "page_rates": {"paper": 0.10, "color": 0.50},
    "bulk_pages": {"paper": {"from": 1000, "price": 0.08}}

When a request is billed for `from` or more pages of a kind, all of those pages are at the bulk price,
and the line is marked `(bulk)`. Each kind is counted by itself, over the whole request, after the free
pages, which still go by the ordinary prices. Each fee without a part or a search, or in a plan, goes by
the pages that are left.

A smaller order pays the ordinary price, **unless that would cost more than `from` pages do in bulk.**
Then it's billed as `from` pages, so that dropping a part never raises your fee. Here 800 pages are $80
at the ordinary price, and 801 to 999 are billed as 1,000:

```text
Work     Rate               Price  Estimated  Free  Billed  Amount
copying  paper (bulk)  $0.08/page        900     -   1,000  $80.00

Fee: $80.00 or $90.00
Quote: $90.00 ($10.00 more than the lower fee; the same as the higher)
```

Your agency may not do the same, so every fee comes with a **higher fee** wherever that differs. It has
the same free pages and rounding, but each kind that's short of `from` is at its ordinary price. The
threshold is tested on each sum by itself. A higher fee that's too large to total reads
`$80.00 or more`, and the quote isn't compared with it. A report or a plan that shows either kind of
pair ends with a `Two fees:` paragraph, which explains it.

The bill, the waiver's words, the savings, the rankings and the choice of plan all go by the lower fee,
which is what "the fee" means on this page. **If your agency charges the higher fee, then dropping a
part can raise it, it can be owed where the lower is waived, and a plan can go over your budget.**

## Using the library

Add this folder to your program with `stet add DIR desk/records_fee`, where `desk` is any scope that
you choose. The library reads and prints nothing. A `Schedule` and a `Request` are plain records, so
you can also build them in code.

```stet
import desk/records_fee { Request, Schedule }

pub fn biggest_saving(schedule_json: Str, request_json: Str) -> Text? {
  findings = records_fee.check(Schedule.from_json(schedule_json), Request.from_json(request_json))
  top = try findings.omissions.first()
  "Dropping {top.part} saves ${top.saving} of ${findings.bill.fee}"
}
```

`narrow` withdraws parts, and `plan` returns a plan for a budget, or else the fee for the parts to keep.
`report_text` and `plan_text` write the text above.

| To get | Read |
|-|-|
| The fee without each shared search | The findings' `search_omissions` |
| The searches that the report warns of | The findings' `possible_double_entries` |
| What a line was charged at | Its `price` and `is_bulk()`. Its `charge.price` is always the ordinary one |
| A higher fee | The `higher_fee` or `higher_fee_if_put_back` beside the fee, or the second value of `:no_plan`. It's `:exactly(amount)`, even if the two are the same, or else `:too_large` |
| How the quote compares with each fee | The findings' `verdict` and `higher_verdict` |

**Only the library's own readers, `Schedule.from_json` and `Request.from_json`, refuse an unknown
field.** A general reader such as `json.decode<Schedule>` skips it. If `free_pages` is misspelled
`free_page`, that loses the free pages, and the example's $441.50 becomes $467.50.

`Schedule.from_json` also refuses a wrong bulk price. In a schedule that's built in code, one that isn't
below a page rate for its kind makes `check`, `narrow` and `plan` fail with `Mistake.wrong_bulk_price`.

## What's proved

The proofs cover the library's work, from any `Schedule` and `Request` to what `check`, `narrow` and
`plan` return. A fee here is the [lower one](#bulk-prices-and-the-two-fees), unless it's called higher.

**Refusals.** A request is refused as a mistake just when it has an unknown category, rate or part, two
parts or two shared searches whose names have the same words, or a shared search that names no parts or
names one twice, or when a bulk price isn't below a page rate for its kind. Any other is priced, unless
a total doesn't fit in 64 bits. `narrow` refuses those mistakes anywhere in the whole request, and a
name that isn't a part. A plan is refused just when `check` refuses the request, a name to keep isn't a
part, or more than 20 parts could be dropped.

**The bill.** It has all the work that was entered, and follows the five steps and the rules for bulk
prices above. The gap from the quote is exact, and in the right direction, for both fees. Also:

- Exempt work is never billed, and other work at $0 is billed whole for $0.00. Neither uses an
  allowance, and adding or removing either leaves the fee as it was, if both requests are priced.
- A shared search is charged once, however many parts it serves, and until none of them remains. The
  possible double entries are just those that the rule for `Check:` gives, in the request's order.
- The free time and pages are given once: the category's allowance, or all that work with a price can
  use if that's less. Splitting the same work among more parts doesn't change the fee, and nor does a
  part's worth.
- Adding a valid bulk price to a schedule never raises a fee, and never gets a request refused.
- The higher fee is exact, unless it doesn't fit in 64 bits. It's never below the fee, and differs only
  if a line bills more pages than are left to pay for.

**Leaving parts out.** Every part and every shared search is listed once, with the two fees that `check`
gives when that part, or all of that search's parts, are withdrawn. The largest saving is first, and
ties keep the request's order. `narrow` takes out just the named parts, the searches that only they
needed, and the quote. Dropping parts never raises a fee, and never gets a request refused.

**Plans.** A plan never costs more than the budget, and never drops a part that was to be kept. Also:

- No other choice within those limits keeps more worth. Ties go to the lowest fee, and then to the
  choice that keeps the first part on which they differ. There's no plan only if no choice fits.
- Each fee in a plan, and its higher fee, is what you'd get by withdrawing the parts that it leaves out.
  So are those for the parts to keep, when there's no plan. No dropped part would fit if it were put back.
- Its counts of parts and worth are right, and it lists each dropped part once, in the request's order.

It's also proved that no input makes the command panic. The proofs assume that memory and time don't
run out and that `unicode.words` returns, and rely on the claims of Stet's own libraries.

## What's only tested

- Reading the JSON is only tested: times, money, defaults, and refusing an unknown field or a number
  that's out of range. The records' types hold those ranges, which are checked at run time.
- So is all that's printed, including each higher fee and warning, which mistake a refusal names, and
  its wording.
- So are the command's exit codes, its reading of `--budget`, and that it passes its files and options
  to the library.
- Tests show that two names have the same words just when they differ at most in spacing. The code and
  the claims both split them by Stet's `unicode.words`.
- Tests show that another program can add the library, and that records_fee.stet passes its calls on.
- Only tests show that the rules are the ones that were meant. They use fees that were worked out by
  hand, and a slow model that counts every minute and page of generated requests. The report's amounts
  are compared with that model too, and plans with the best of all its selections of five parts.
- Scripts run the built command on a request of 100,000 parts and as many searches, and on a plan for 20
  parts, 20 searches and a dozen rates. They check the answers, and not the time. Timed by hand, the
  first took under a second, and the slowest such plan that was found took two.
