const sample = `
  {
    "hourly_rates": {"senior": 60, "clerk": 20, "aide": 20},
    "page_rates": {"paper": 0.075},
    "round_labor": {"to": "15m", "direction": "nearest"},
    "waive_below": 25,
    "categories": {
      "media": {"pays_for": ["copying"], "free_pages": 100},
      "public": {"pays_for": ["search", "review"], "free_time": "1h"},
      "firm": {"pays_for": ["search", "review"], "free_time": "2h", "free_time_covers": ["search"]}
    }
  }
  `

fn tariff_of(schedule: Schedule, category: Str) -> Tariff {
  schedule.tariff_for(category) else panic("the sample has that category")
}

test "a tariff has the schedule's terms and its category's allowances" {
  schedule = Schedule.from_json(sample)
  expect tariff_of(schedule, "media") is Tariff { free_minutes: 0, free_pages: 100, .. }
  expect tariff_of(schedule, "firm") is Tariff { free_minutes: 120, waive_below: 25, .. }
  expect tariff_of(schedule, "firm").rounding == Rounding { step_minutes: 15, direction: :nearest }
  expect schedule.tariff_for("Media") is none
}

test "a category decides what is exempt, and what its allowances cover" {
  (category, expected) = each(
    ("media", [Liability.exempt, :exempt, :after_free_pages]),
    ("public", [Liability.after_free_time, :after_free_time, :exempt]),
    ("firm", [Liability.after_free_time, :in_full, :exempt]),
  )

  charges = tariff_of(Schedule.from_json(sample), category).charges
  expect charges.size == 7
  for charge in charges { expect charge.liability == expected[Int(charge.work)] }
}

fn labor_order(schedule: Schedule) -> Text {
  labor = tariff_of(schedule, "public").charges.filter(charge => charge.work.is_labor)
  labor.map(charge => "{charge.work.name} {charge.rate}").join(", ")
}

test "free time goes to the highest rate first, unless the schedule says the lowest" {
  schedule = Schedule.from_json(sample)
  expect labor_order(schedule)
    == "search senior, review senior, search aide, search clerk, review aide, review clerk"
  expect labor_order(Schedule { ..schedule, free_first: :lowest_rate })
    == "search aide, search clerk, review aide, review clerk, search senior, review senior"
}

test "a mistake in a schedule is refused, with where it is" {
  (right, wrong, path) = each(
    (`"senior": 60`, `"senior": -60`, "hourly_rates.senior"),
    (`"aide"`, `"clerk"`, "hourly_rates.clerk"),
    (`"15m"`, `"0m"`, "round_labor"),
    (`25`, `25.001`, "waive_below"),
    (`"free_pages"`, `"free_page"`, "categories.media.free_page"),
    (`"1h"`, `1`, "categories.public.free_time"),
    (`["search"]`, `["copying"]`, "categories.firm"),
  )

  _ = Schedule.from_json(sample.replace(right, wrong)) catch e {
    expect e.path == path
    return
  }

  panic("it was accepted")
}
