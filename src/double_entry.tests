import ./schedule { Schedule }

const sample_schedule = `
  {"hourly_rates": {"clerk": 20, "IT": 80, "judge": 200}, "categories": {"media": {"pays_for": []}}}
  `

const sample = `
  {
    "category": "media",
    "parts": [
      {"name": "Emails", "search": {"clerk": "1.5h", "IT": "10m"}},
      {"name": "Texts", WORK},
      {"name": "Logs"}
    ],
    "shared_searches": [{"name": "Server", "parts": ["Texts", "Emails"], "search": SHARED}]
  }
  `

fn is_suspected(shared: Str, texts_work: Str) -> Bool {
  request = Request.from_json(sample.replace("SHARED", shared).replace("WORK", texts_work))
  suspects(CheckedRequest.of(Schedule.from_json(sample_schedule), request)) == ["Server"]
}

test "every part has to have just the search's minutes, at each of its grades" {
  shared = `{"clerk": "90m", "IT": "10m"}`
  expect is_suspected(shared, `"search": {"IT": "10m", "clerk": "1h 30m"}`)
  expect not is_suspected(shared, `"search": {"IT": "11m", "clerk": "1h 30m"}`)
  expect not is_suspected(shared, `"search": {"clerk": "1h 30m"}`)
  expect not is_suspected(shared, `"review": {"IT": "10m", "clerk": "1h 30m"}`)
}

test "a grade where the search has no time doesn't matter" {
  shared = each(`{"clerk": "90m"}`, `{"clerk": "90m", "IT": "0m"}`)
  expect is_suspected(shared, `"search": {"clerk": "90m", "judge": "5m"}`)
}

test "a search with no time isn't suspected" {
  expect not is_suspected(each(`{}`, `{"judge": "0m"}`), `"search": {"judge": "0m"}`)
}
