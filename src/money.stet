// Money. It's kept as a whole number of cents, so every sum is exact.

// A price in the rules, from 0 to 9999999.99.
pub type Amount = Int where 0 <= it <= 999_999_999

// A sum or a difference. The calendar keeps one performer's sums within an Int, but there's no
// limit on the size of the cast.
pub type Cents = i128

// Reads digits with no decimals or exactly two, such as "450" or "65.50".
pub fn parse(text: Str) -> Amount? {
  (whole, fraction) = text.cut('.')
  decimals = fraction else "00"
  if whole.is_empty() or decimals.size != 2 { return none }
  Amount.of(try "{whole}{decimals}".parse_digits(10))
}

// Writes two decimals and no separators.
pub fn show(cents: Cents) -> Text {
  require cents >= 0

  "{cents / 100}.{Int(cents % 100).zero_pad(2)}"
}

pub fn show_change(cents: Cents) -> Text {
  sign = if cents > 0 { "+" } else if cents < 0 { "-" } else { "" }
  "{sign}{show(cents.abs())}"
}
