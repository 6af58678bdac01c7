// Text that looks as it would if it were typed, but isn't the same.
import unicode

pub fn chars_where(is_wanted: fn(Char) -> Bool) -> List<Char> {
  var found = List<Char>()
  for code in 0..=0x10ffff {
    if Char.of(u32(code)) is some(char) and is_wanted(char) { found.push(char) }
  }

  found
}

pub const marks = chars_where(char => unicode.is_default_ignorable(char))

fn stays_on_line(space: Char) -> Bool {
  space == '\t' or unicode.category(space) == :space_separator
}

// Between them, these two have all of Unicode's white space.
pub const spaces = chars_where(char => char.is_space() and stays_on_line(char))
pub const breaks = chars_where(char => char.is_space() and not stays_on_line(char))

const hyphens: List<Text> = ["-", "\u{2010}", "\u{2011}"]

// Returns ways to write a date that all look like `typed`: with each pair of hyphens, with a mark
// at each position, and with every kind of mark at all of them.
pub fn dates_like(typed: Str) -> List<Text> {
  var found = List<Text>()
  for first in hyphens {
    for second in hyphens {
      date = "{typed[..4]}{first}{typed[5..7]}{second}{typed[8..]}"
      found.push(date)
      found.push("\u{200e} {date} \u{200b}")
      for (at, _) in unicode.char_indices(date) { found.push("{date[..at]}\u{200b}{date[at..]}") }
    }
  }

  for mark in marks {
    found.push("{mark}" + typed.char_list().map(char => "{char}{mark}").join(""))
  }

  found
}
