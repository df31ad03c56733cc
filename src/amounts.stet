// The quantities and sums of money that the library works in. All of them are exact.

// A number of minutes or of pages.
pub type Count = Int where it >= 0

pub type Usd = Decimal(2)
pub type Amount = Usd where it >= 0

// Dollars for an hour or for a page. A page may cost a fraction of a cent.
pub type Price = Decimal(4) where it >= 0

// A total of minutes, pages or cents doesn't fit in 64 bits.
pub data TooLarge {}

TooLarge is Shown {
  fn text(self) -> Text { "the request's totals are too large to work out" }
}

// A length of labor. Its text always has a unit, so that hours can't be taken for minutes.
pub data Time { minutes: Count }

pub Time is Shown {
  fn text(self) -> Text {
    (hours, minutes) = (@minutes / 60, @minutes % 60)
    if hours == 0 {
      "{minutes}m"
    } else if minutes == 0 {
      "{hours}h"
    } else {
      "{hours}h {minutes}m"
    }
  }
}

pub Time is FromText {
  misfit = `must be a time in whole minutes, such as "2h", "1.5h", "1h 20m" or "45m"`

  fn read(text: Str) -> Time? {
    (before, after) = text.cut('h')
    rest = after else return Time { minutes: try read_minutes(text) }
    in_hours = try read_hours(before)
    extra = if rest.is_empty() { 0 } else { try read_minutes(rest.trim_prefix(" ")) }
    Time { minutes: try in_hours.checked_add(extra) }
  }
}

fn read_minutes(text: Str) -> Count? {
  digits = try text.strip_suffix("m")
  Count.of(try digits.parse_digits(10))
}

// Returns the minutes in a number of hours such as 2 or 1.25, or none if they aren't whole.
fn read_hours(number: Str) -> Count? {
  (whole, fraction) = number.cut('.')
  hours = try whole.parse_digits(10)
  places = fraction else "0"
  if not places.bytes.all(byte => byte.is_digit()) { return none }  // Decimals allow an exponent.
  hundredths = (try Fraction.read("0.{places}")).units
  if hundredths % 5 != 0 { return none }  // Five hundredths are three minutes.
  Count.of(try (try hours.checked_mul(60)).checked_add(hundredths / 5 * 3))
}

// No fraction of an hour with more places than two is a whole number of minutes.
type Fraction = Decimal(2)
