// Script lengths. They're kept as a whole number of eighths of a page, so every sum is exact.

pub type Eighths = Int where it >= 0

// Reads a length such as "2", "3/8", "2 3/8" or "19/8".
pub fn parse(text: Str) -> Eighths? {
  match text.words().list() {
    [fraction] if fraction.has('/') => parse_fraction(fraction)
    [whole] => in_eighths(try whole.parse_digits(10), 0)
    [whole, fraction] => {
      eighths = try parse_fraction(fraction)
      if eighths >= 8 { return none }  // "1 11/8" is more likely a slip than 2 3/8.
      in_eighths(try whole.parse_digits(10), eighths)
    }
    else => none
  }
}

fn parse_fraction(text: Str) -> Eighths? {
  numerator = try text.strip_suffix("/8")
  numerator.parse_digits(10)
}

// Returns none if the length is too large to count.
fn in_eighths(whole_pages: Int, eighths: Eighths) -> Eighths? {
  require whole_pages >= 0
  claim if result is some(length) { length == 8 * whole_pages + eighths }
  claim (result is none) == (8 * whole_pages + eighths > Int.max_value())

  (try whole_pages.checked_mul(8)).checked_add(eighths)
}

// Writes a length as a schedule does, where half a page is "4/8" and never "1/2".
pub fn show(length: Eighths) -> Text {
  match (length / 8, length % 8) {
    (whole, 0) => "{whole}"
    (0, eighths) => "{eighths}/8"
    (whole, eighths) => "{whole} {eighths}/8"
  }
}
