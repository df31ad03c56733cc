import ./tests/helpers { failure_of }

const sample = `
  {
    "hourly_rates": {"senior": 60, "clerk": 20, "aide": 20},
    "page_rates": {"paper": 0.075},
    "round_labor": {"to": "15m", "direction": "nearest"},
    "waive_below": 25,
    "categories": {
      "media": {"pays_for": ["copying"], "free_pages": 100},
      "public": {"pays_for": ["search", "review"], "free_time": "1h"},
      "firm": {"pays_for": ["search", "review"], "free_time": "2h", "free_time_covers": ["search"]}
    }
  }
  `

test "a tariff has the schedule's terms and its category's allowances" {
  schedule = Schedule.from_json(sample)
  expect schedule.tariff_for("media") is Tariff { free_minutes: 0, free_pages: 100, .. }
  expect schedule.tariff_for("firm") is Tariff { free_minutes: 120, waive_below: 25, .. }
  expect schedule.tariff_for("firm").rounding == Rounding { step_minutes: 15, direction: :nearest }
  expect schedule.tariff_for("Media") fails Mistake.unknown_category("Media")
}

test "a category decides what is exempt, and what its allowances cover" {
  (category, expected) = each(
    ("media", [Liability.exempt, :exempt, :after_free_pages]),
    ("public", [Liability.after_free_time, :after_free_time, :exempt]),
    ("firm", [Liability.after_free_time, :in_full, :exempt]),
  )

  charges = Schedule.from_json(sample).tariff_for(category).charges
  expect charges.size == 7
  for charge in charges { expect charge.liability == expected[Int(charge.work)] }
}

fn labor_order(schedule: Schedule) -> Text {
  labor = schedule.tariff_for("public").charges.filter(charge => charge.work.is_labor)
  labor.map(charge => "{charge.work.name} {charge.rate}").join(", ")
}

test "free time goes to the highest rate first, unless the schedule says the lowest" {
  schedule = Schedule.from_json(sample)
  expect labor_order(schedule)
    == "search senior, review senior, search aide, search clerk, review aide, review clerk"
  expect labor_order(Schedule { ..schedule, free_first: :lowest_rate })
    == "search aide, search clerk, review aide, review clerk, search senior, review senior"
}

test "a mistake in a schedule is refused, with where it is" {
  (right, wrong, path) = each(
    (`"senior": 60`, `"senior": -60`, "hourly_rates.senior"),
    (`"aide"`, `"clerk"`, "hourly_rates.clerk"),
    (`0.075`, `0.07501`, "page_rates.paper"),
    (`"15m"`, `"0m"`, "round_labor"),
    (`, "direction": "nearest"`, "", "round_labor.direction"),
    (`25`, `-25`, "waive_below"),
    (`100`, `-100`, "categories.media.free_pages"),
    (`"pays_for": ["copying"], `, "", "categories.media.pays_for"),
    (`25`, `25.001`, "waive_below"),
    (`"free_pages"`, `"free_page"`, "categories.media.free_page"),
    (`"1h"`, `1`, "categories.public.free_time"),
    (`["search"]`, `["copying"]`, "categories.firm"),
  )

  expect failure_of(() => Schedule.from_json(sample.replace(right, wrong))).path == path
}

test "what a schedule leaves out is no rates, rounding, waiver or allowance" {
  category = Category {
    pays_for: [:review],
    free_time: Time { minutes: 0 },
    free_time_covers: [:search, :review],
    free_pages: 0,
  }

  expect Schedule.from_json(`{"categories": {"firm": {"pays_for": ["review"]}}}`) == Schedule {
    hourly_rates: Map(),
    page_rates: Map(),
    bulk_pages: Map(),
    round_labor: RoundLabor { to: Time { minutes: 1 }, direction: :up },
    free_first: :highest_rate,
    waive_below: 0,
    categories: Map.of_pairs([("firm", category)]),
  }
}

test "a schedule's choices and fractions of a cent are read as they're written" {
  source = sample.replace(`"nearest"}`, `"down"}, "free_first": "lowest_rate"`)
  schedule = Schedule.from_json(source.replace("0.075", "0.0751"))
  expect schedule.round_labor.direction == :down and schedule.free_first == :lowest_rate
  expect schedule.page_rates.get("paper") == 0.0751
}

fn with_bulk(entries: Str) -> Text {
  sample.replace(
    `"waive_below"`,
    `"bulk_pages": {ENTRIES}, "waive_below"`.replace("ENTRIES", entries),
  )
}

test "a bulk price goes to the copies of its kind, and not to a grade of that name" {
  source = with_bulk(`"paper": {"from": 1, "price": 0.0749}`).replace("aide", "paper")
  charges = Schedule.from_json(source).tariff_for("media").charges
  expect charges.filter(charge => charge.bulk is not none).map(charge => (charge.work, charge.bulk))
    == [(:copying, BulkPrice { from: 1, price: 0.0749 })]
}

test "a wrong bulk price is refused, with its kind" {
  (entries, path) = each(
    (`"paper": {"price": 0.05}`, "bulk_pages.paper.from"),
    (`"paper": {"from": 0, "price": 0.05}`, "bulk_pages.paper.from"),
    (`"paper": {"from": -1, "price": 0.05}`, "bulk_pages.paper.from"),
    (`"paper": {"from": 1.5, "price": 0.05}`, "bulk_pages.paper.from"),
    (`"paper": {"from": 1000.0, "price": 0.05}`, "bulk_pages.paper.from"),
    (`"paper": {"from": "9", "price": 0.05}`, "bulk_pages.paper.from"),
    (`"paper": {"from": 9}`, "bulk_pages.paper.price"),
    (`"paper": {"from": 9, "price": 0}`, "bulk_pages.paper.price"),
    (`"paper": {"from": 9, "price": -0.05}`, "bulk_pages.paper.price"),
    (`"paper": {"from": 9, "price": 0.05001}`, "bulk_pages.paper.price"),
    (`"paper": {"from": 9, "price": 0.05, "to": 99}`, "bulk_pages.paper.to"),
    (`"paper": {"from": 9, "price": 0.075}`, "bulk_pages.paper"),
    (`"paper": {"from": 9, "price": 0.08}`, "bulk_pages.paper"),
    (`"paper": null`, "bulk_pages.paper"),
    (
      `"paper": {"from": 9, "price": 0.05}, "paper": {"from": 99, "price": 0.04}`,
      "bulk_pages.paper",
    ),
    (`"paper": {"from": 9, "price": 0.05}, "clerk": {"from": 9, "price": 1}`, "bulk_pages.clerk"),
  )

  expect failure_of(() => Schedule.from_json(with_bulk(entries))).path == path
}
