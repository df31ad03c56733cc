// The two fees of an order that's just short of a bulk price.
import server/scenarios { CommandResult }
import ./setup { bulk_paper, bulk_schedule, run_on }

// At the ordinary price, the 900 pages would cost $10 more than all 1,000.
test "dropping a part doesn't raise the fee by losing a bulk price" with scenarios {
  request = `
    {
      "category": "commercial",
      "parts": [
        {"name": "Emails", "pages": {"paper": 900}},
        {"name": "Memos", "pages": {"paper": 100}}
      ]
    }
    `

  expect run_on(bulk_schedule(bulk_paper), request).stdout.ends_with("""
    Fee: $80.00

    Without               Fee   Saves
    Emails             $10.00  $70.00
    Memos    $80.00 or $90.00   $0.00

    Two fees: the lower bills a short order of copies as a bulk order, and the higher doesn't.

    """)

  expect run_on(bulk_schedule(bulk_paper), request, "--without Memos").stdout.contains("""
    Work     Rate               Price  Estimated  Free  Billed  Amount
    copying  paper (bulk)  $0.08/page        900     -   1,000  $80.00

    Fee: $80.00 or $90.00

    """)
}

test "a short order shows both fees, and the quote is compared with each" with scenarios {
  schedule = bulk_schedule(bulk_paper)
  request = `
    {
      "category": "news media",
      "quote": 90,
      "parts": [{"name": "Email", "pages": {"paper": 1000}}]
    }
    `

  expect run_on(schedule, request) == CommandResult {
    stdout: """
      Category: news media

      Work     Rate               Price  Estimated  Free  Billed  Amount
      copying  paper (bulk)  $0.08/page      1,000   100   1,000  $80.00

      Fee: $80.00 or $90.00
      Quote: $90.00 ($10.00 more than the lower fee; the same as the higher)

      Without    Fee   Saves
      Email    $0.00  $80.00

      Two fees: the lower bills a short order of copies as a bulk order, and the higher doesn't.

      """,
  }
}

test "a fee that's only waived in bulk shows what could be owed" with scenarios {
  schedule = bulk_schedule(bulk_paper, waive_below: 85)
  request = `
    {"category": "commercial", "parts": [{"name": "Email", "pages": {"paper": 900}}]}
    `

  expect run_on(schedule, request, "--budget 0") == CommandResult {
    stdout: """
      Category: commercial

      Work     Rate               Price  Estimated  Free  Billed  Amount
      copying  paper (bulk)  $0.08/page        900     -   1,000  $80.00

      Fee: $0.00 or $90.00 ($80.00 is below the threshold, and is waived)

      Without    Fee  Saves
      Email    $0.00  $0.00

      Two fees: the lower bills a short order of copies as a bulk order, and the higher doesn't.

      Budget: $0.00
      Plan: $0.00 or $90.00 (parts kept: 1 of 1; worth kept: 1 of 1)

      Two fees: the lower bills a short order of copies as a bulk order, and the higher doesn't.

      """,
  }
}

test "each fee for a short order has its higher fee, though the whole has none" with scenarios {
  schedule = bulk_schedule(bulk_paper)
  request = `
    {
      "category": "commercial",
      "quote": 150,
      "parts": [
        {"name": "Email", "pages": {"paper": 850}, "worth": 5},
        {"name": "Memos", "pages": {"paper": 100}},
        {"name": "Contracts", "pages": {"paper": 600}}
      ],
      "shared_searches": [
        {"name": "File room", "parts": ["Memos", "Contracts"], "search": {"clerical": "1h"}}
      ]
    }
    `

  expect run_on(schedule, request, "--budget 80") == CommandResult {
    stdout: """
      Category: commercial

      Work     Rate               Price  Estimated  Free  Billed   Amount
      search   clerical        $20.00/h         1h     -      1h   $20.00
      copying  paper (bulk)  $0.08/page      1,550     -   1,550  $124.00

      Fee: $144.00
      Quote: $150.00 ($6.00 more than the fee)

      Without                   Fee   Saves
      Email                  $90.00  $54.00
      Contracts  $100.00 or $115.00  $44.00
      Memos                 $136.00   $8.00

      Shared search       Fee without   Saves  Goes only without all of
      File room      $80.00 or $85.00  $64.00  Memos; Contracts

      Two fees: the lower bills a short order of copies as a bulk order, and the higher doesn't.

      Budget: $80.00
      Plan: $80.00 or $85.00 (parts kept: 1 of 3; worth kept: 5 of 7)

      Drop       Worth     Fee if put back
      Memos          1  $100.00 or $115.00
      Contracts      1             $136.00

      Two fees: the lower bills a short order of copies as a bulk order, and the higher doesn't.

      """,
  }
}

test "the higher fee keeps the bulk price of a kind that has reached it" with scenarios {
  schedule =
    bulk_schedule(`{"paper": {"from": 1000, "price": 0.08}, "color": {"from": 100, "price": 0.3}}`)
  request = `
    {
      "category": "commercial",
      "parts": [
        {"name": "Email", "pages": {"paper": 999, "color": 100}},
        {"name": "Memos", "pages": {"paper": 1}}
      ]
    }
    `

  expect run_on(schedule, request, "--budget 100 --keep Email") == CommandResult {
    stdout: """
      Category: commercial

      Work     Rate               Price  Estimated  Free  Billed  Amount
      copying  color (bulk)  $0.30/page        100     -     100  $30.00
      copying  paper (bulk)  $0.08/page      1,000     -   1,000  $80.00

      Fee: $110.00

      Without                 Fee    Saves
      Email                 $0.10  $109.90
      Memos    $110.00 or $129.90    $0.00

      Two fees: the lower bills a short order of copies as a bulk order, and the higher doesn't.

      Budget: $100.00
      No plan: the parts to keep cost $110.00 or $129.90

      Two fees: the lower bills a short order of copies as a bulk order, and the higher doesn't.

      """,
  }
}

test "there's one fee if both are waived" with scenarios {
  schedule = `
    {
      "hourly_rates": {"clerk": 20},
      "page_rates": {"paper": 0.1},
      "categories": {"commercial": {"pays_for": ["search", "review", "copying"]}},
      "bulk_pages": {"paper": {"from": 1000, "price": 0.08}},
      "waive_below": 100
    }
    `
  request = `
    {
      "category": "commercial",
      "quote": 90,
      "parts": [{"name": "Email", "pages": {"paper": 900}}]
    }
    `

  expect run_on(schedule, request) == CommandResult {
    stdout: """
      Category: commercial

      Work     Rate               Price  Estimated  Free  Billed  Amount
      copying  paper (bulk)  $0.08/page        900     -   1,000  $80.00

      Fee: $0.00 ($80.00 is below the threshold, and is waived)
      Quote: $90.00 ($90.00 more than the fee)

      Without    Fee  Saves
      Email    $0.00  $0.00

      """,
  }
}

test "a fee that reads \"or more\" is a pair, in the report and in the plan" with scenarios {
  schedule = `
    {
      "page_rates": {"paper": 5},
      "bulk_pages": {"paper": {"from": 1000000000000000000, "price": 0.0001}},
      "categories": {"commercial": {"pays_for": ["search", "review", "copying"]}}
    }
    `
  request = `
    {
      "category": "commercial",
      "quote": 5,
      "parts": [
        {"name": "Everything", "pages": {"paper": 900000000000000000}},
        {"name": "Index", "pages": {"paper": 1}}
      ]
    }
    `

  expect run_on(schedule, request, "--budget 10") == CommandResult {
    stdout: """
      Category: commercial

      Work     Rate                 Price                Estimated  Free                     Billed                   Amount
      copying  paper (bulk)  $0.0001/page  900,000,000,000,000,001     -  1,000,000,000,000,000,000  $100,000,000,000,000.00

      Fee: $100,000,000,000,000.00 or more
      Quote: $5.00 ($99,999,999,999,995.00 less than the fee)

      Without                                 Fee                   Saves
      Everything                            $5.00  $99,999,999,999,995.00
      Index       $100,000,000,000,000.00 or more                   $0.00

      Two fees: the lower bills a short order of copies as a bulk order, and the higher doesn't.

      Budget: $10.00
      Plan: $5.00 (parts kept: 1 of 2; worth kept: 1 of 2)

      Drop        Worth                  Fee if put back
      Everything      1  $100,000,000,000,000.00 or more

      Two fees: the lower bills a short order of copies as a bulk order, and the higher doesn't.

      """,
  }
}
