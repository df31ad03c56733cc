// Copies at a bulk price.
import server/scenarios { CommandResult }
import ./setup { bulk_paper, bulk_schedule, run_on }

test "a kind is counted over the whole request, and again without each part" with scenarios {
  schedule = bulk_schedule(bulk_paper)
  request = `
    {
      "category": "commercial",
      "parts": [
        {"name": "Emails", "pages": {"paper": 700}},
        {"name": "Contracts", "pages": {"paper": 600, "color": 20}}
      ],
      "quote": 140
    }
    `

  expect run_on(schedule, request) == CommandResult {
    stdout: """
      Category: commercial

      Work     Rate               Price  Estimated  Free  Billed   Amount
      copying  color         $0.50/page         20     -      20   $10.00
      copying  paper (bulk)  $0.08/page      1,300     -   1,300  $104.00

      Fee: $114.00
      Quote: $140.00 ($26.00 more than the fee)

      Without       Fee   Saves
      Emails     $70.00  $44.00
      Contracts  $70.00  $44.00

      """,
  }
}

test "pages are counted toward a bulk price after the free ones" with scenarios {
  schedule = bulk_schedule(`{"color": {"from": 10, "price": 0.46}}`)
  request = `
    {
      "category": "news media",
      "parts": [
        {"name": "Maps", "pages": {"color": 109}},
        {"name": "Photo", "pages": {"color": 1, "paper": 30}}
      ]
    }
    `

  expect run_on(schedule, request) == CommandResult {
    stdout: """
      Category: news media

      Work     Rate               Price  Estimated  Free  Billed  Amount
      copying  color (bulk)  $0.46/page        110   100      10   $4.60
      copying  paper         $0.10/page         30     -      30   $3.00

      Fee: $7.60

      Without    Fee  Saves
      Maps     $0.00  $7.60
      Photo    $4.50  $3.10

      """,
  }
}

test "free pages and a line's place go by the ordinary prices" with scenarios {
  schedule = bulk_schedule(
    `{"color": {"from": 200, "price": 0.0525}, "paper": {"from": 1000, "price": 0.08}}`,
    waive_below: 60,
  )
  request = `
    {
      "category": "news media",
      "parts": [
        {"name": "Photos", "pages": {"color": 2102}},
        {"name": "Memos", "pages": {"paper": 500}}
      ]
    }
    `

  expect run_on(schedule, request) == CommandResult {
    stdout: """
      Category: news media

      Work     Rate                 Price  Estimated  Free  Billed   Amount
      copying  color (bulk)  $0.0525/page      2,102   100   2,002  $105.11
      copying  paper           $0.10/page        500     -     500   $50.00

      Fee: $155.11

      Without      Fee    Saves
      Photos     $0.00  $155.11
      Memos    $105.11   $50.00

      """,
  }
}

test "the threshold is tested on the sum at bulk prices" with scenarios {
  schedule = bulk_schedule(bulk_paper, waive_below: 125)
  request = `
    {
      "category": "commercial",
      "parts": [
        {"name": "Emails", "pages": {"paper": 1500}}
      ]
    }
    `

  expect run_on(schedule, request) == CommandResult {
    stdout: """
      Category: commercial

      Work     Rate               Price  Estimated  Free  Billed   Amount
      copying  paper (bulk)  $0.08/page      1,500     -   1,500  $120.00

      Fee: $0.00 ($120.00 is below the threshold, and is waived)

      Without    Fee  Saves
      Emails   $0.00  $0.00

      """,
  }
}

test "exempt copying isn't shown at a bulk price" with scenarios {
  schedule = bulk_schedule(bulk_paper)
  request = `
    {
      "category": "no copies",
      "parts": [
        {"name": "Emails", "pages": {"paper": 5000}, "search": {"clerical": "1h"}}
      ]
    }
    `

  expect run_on(schedule, request) == CommandResult {
    stdout: """
      Category: no copies

      Work     Rate           Price  Estimated  Free  Billed  Amount
      search   clerical    $20.00/h         1h     -      1h  $20.00
      copying  paper     $0.10/page      5,000     -  exempt   $0.00

      Fee: $20.00

      Without    Fee   Saves
      Emails   $0.00  $20.00

      """,
  }
}

test "a shared search and a plan are priced by the pages that are left" with scenarios {
  schedule = bulk_schedule(bulk_paper)
  request = `
    {
      "category": "commercial",
      "parts": [
        {"name": "Mayor", "pages": {"paper": 1300}, "worth": 3},
        {"name": "Deputy", "pages": {"paper": 400}},
        {"name": "Contracts", "pages": {"paper": 300}, "worth": 2},
        {"name": "Logs", "pages": {"paper": 2000}}
      ],
      "shared_searches": [
        {"name": "Mail archive", "parts": ["Mayor", "Deputy"], "search": {"clerical": "1h"}}
      ]
    }
    `

  expect run_on(schedule, request, "--without Logs --budget 150") == CommandResult {
    stdout: """
      Category: commercial
      Withdrawn: Logs

      Work     Rate               Price  Estimated  Free  Billed   Amount
      search   clerical        $20.00/h         1h     -      1h   $20.00
      copying  paper (bulk)  $0.08/page      2,000     -   2,000  $160.00

      Fee: $180.00

      Without        Fee   Saves
      Mayor       $90.00  $90.00
      Deputy     $148.00  $32.00
      Contracts  $156.00  $24.00

      Shared search  Fee without    Saves  Goes only without all of
      Mail archive        $30.00  $150.00  Mayor; Deputy

      Budget: $150.00
      Plan: $148.00 (parts kept: 2 of 3; worth kept: 5 of 6)

      Drop    Worth  Fee if put back
      Deputy      1          $180.00

      """,
  }
}
