// The layout that both input files share: one item on each line, with | between its fields.
import time
import unicode
import ./names

// Something that's wrong with a file. It has no line if it's about the file as a whole.
pub data Mistake { line: Int? = none, message: Text }

// `keyword` is the first field, in lower case, and `fields` are the rest.
pub data Line { number: Int, keyword: Text, fields: List<Text> }

// Leaves out lines that look blank, and comments, which start with #.
pub fn split(text: Str) -> List<Line> {
  // A lone CR has to end a line too, or a comment would swallow what follows it.
  unified = text.replace("\r\n", "\n").replace("\r", "\n")
  var found = List<Line>(), is_first = true
  for index, line in unified.lines() {
    if names.is_blank(line) { continue }

    // The first line may start with a byte-order mark, even if blank lines were put above it.
    trimmed = unicode.trim(if is_first { line.trim_prefix("\u{feff}") } else { line })
    is_first = false
    if trimmed.chars.any(char => is_soft_break(char)) {
      message = "this line has a soft line break in it: use an ordinary one, or a space"
      fail Mistake { line: index + 1, message }
    }

    if trimmed.starts_with("#") { continue }
    var fields = List<Text>()
    for field in trimmed.split('|') {
      fields.push(if names.is_blank(field) { "" } else { unicode.trim(field) })
    }

    keyword = fields.remove(0).lower_ascii()
    found.push(Line { number: index + 1, keyword, fields })
  }

  found
}

// Some editors start a new line at these, and others don't. Either guess could be wrong without
// warning, as with the DAY that ends a scene's description.
fn is_soft_break(char: Char) -> Bool {
  char is '\u{b}' | '\u{c}' | '\u{85}' | '\u{2028}' | '\u{2029}'
}

// Finds a line that may only be given once.
pub fn setting(all: [Line], keyword: Str) -> Line? {
  found = all.filter(line => line.keyword == keyword)
  if found.size > 1 { fail found[1].mistake("\"{keyword}\" is given twice") }
  found.first()
}

pub fn Line.mistake(self, take message: Text) -> Mistake { Mistake { line: @number, message } }

// Fails unless the line has at most `most` fields, of which the first `required` aren't blank.
// `form` names the fields that follow the keyword.
pub fn Line.check_form(self, form: Str, required: Size, most: Size) {
  if not required <= @fields.size <= most or @fields[..required].any(field => field.is_empty()) {
    fail @mistake("expected \"{@keyword} | {form}\"")
  }
}

// A field that's left off the end of the line is the same as a blank one.
pub fn Line.field(self, at: Size) -> Str {
  if at < @fields.size { @fields[at] } else { "" }
}

pub fn Line.date(self, text: Str) -> time.Date {
  time.Date.parse(text) else fail @mistake("\"{text}\" isn't a date such as 2027-03-01")
}

const date_form = "0000-00-00"

// How the text looks on screen, with 0 for each digit. U+2010 and U+2011 look just like a hyphen.
fn visible_form(text: Str) -> List<u8> {
  visible = names.without_marks(text).replace("\u{2010}", "-").replace("\u{2011}", "-")
  unicode.trim(visible).bytes.map(byte => if byte.is_digit() { '0' } else { byte })
}

// Looks for anything that's written like a date, whether or not it's a real one.
pub fn has_date(text: Str) -> Bool { visible_form(text).contains(date_form) }

pub fn is_only_date(text: Str) -> Bool { visible_form(text) == date_form.bytes }

pub fn Line.cast_number(self, text: Str) -> Int {
  text.parse_digits(10) else fail @mistake("\"{text}\" isn't a cast number")
}
