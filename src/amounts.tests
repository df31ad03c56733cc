test "a time is read in hours, minutes or both" {
  (text, minutes) = each(
    ("2h", 120),
    ("1.5h", 90),
    ("0.05h", 3),
    ("1.250h", 75),
    ("1h20m", 80),
    ("1h 20m", 80),
    ("90m", 90),
    ("0m", 0),
    ("92233720368547759h", 5534023222112865540),
  )

  expect Time.read(text) == Time { minutes }
}

test "a time needs a unit, and has to be whole minutes that aren't negative" {
  text =
    each("", "2", "h", "m", "1h 20", "20m 1h", "1.33h", "1.5m", "-1h", "-0h 5m", "1h -5m", "1.5e3h")
  expect Time.read(text) is none
}

expect Time.read("1h 9223372036854775807m") is none
expect [0, 45, 120, 135].map(minutes => "{Time { minutes }}") == ["0m", "45m", "2h", "2h 15m"]

test "a time reads back from its text" (time: Time) { expect Time.read("{time}") == time }

test "a fraction of an hour is read just when it's whole minutes" {
  for thousandths in 0..1000 {
    time = Time.read("2.{thousandths.zero_pad(3)}h")
    if thousandths * 60 % 1000 == 0 {
      expect time == Time { minutes: 120 + thousandths * 60 / 1000 }
    } else {
      expect time is none
    }
  }
}

test "the longest time is read, and no longer one" {
  expect Time.read("153722867280912930.1h 1m") == Time { minutes: Int.max_value() }
  text = each("153722867280912930.15h", "153722867280912931h", "9223372036854775808m")
  expect Time.read(text) is none
}
