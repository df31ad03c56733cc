// The quantities and sums of money that the library works in. All of them are exact.

// A number of minutes or of pages.
pub type Count = Int where it >= 0

pub type Usd = Decimal(2)
pub type Amount = Usd where it >= 0

// Dollars for an hour or for a page. A page may cost a fraction of a cent.
pub type Price = Decimal(4) where it >= 0

// A total of minutes, pages or cents doesn't fit in 64 bits.
pub data TooLarge {}

TooLarge is Shown {
  fn text(self) -> Text { "the request's totals are too large to work out" }
}
