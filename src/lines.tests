test "comments, blank lines and the spaces around fields are left out" {
  expect split("\u{feff}# Cast\r\n\r\n Cast | 1 |\u{a0}Ann \r\n# Days\rday") == [
    Line { number: 3, keyword: "cast", fields: ["1", "Ann"] },
    Line { number: 5, keyword: "day", fields: [] },
  ]
}

// All of Unicode's white space, which either stays on the line or starts a new one.
fn white_space(stays_on_line: Bool) -> List<Char> {
  var found = List<Char>()
  for code in 0..=0x10ffff {
    char = Char.of(u32(code)) else continue
    if not char.is_space() { continue }
    if (char == '\t' or unicode.category(char) == :space_separator) == stays_on_line {
      found.push(char)
    }
  }

  found
}

const spaces = white_space(true)
const breaks = white_space(false)

test "whatever breaks a line, what follows is never read as part of that line" {
  first = each("# A note", "day", "cast | 1 | Ann", "scene | 1 | 1 | 1 | INT. HALL")
  found = split("{first}{each(breaks)}keep | 1") catch mistake {
    expect mistake.line == 1
    return
  }

  expect found.last() is some(line) and line.keyword == "keep" and line.fields == ["1"]
}

test "a break at either end of a line, or a space anywhere, does no harm" {
  (edge, space) = (each(breaks), each(spaces))
  expect split("{edge}# A{space}note{edge}\n{edge}cast |{space}Ann{space}Lee{edge}\n{edge}")
      .map(line => (line.keyword, line.fields))
    == [("cast", ["Ann{space}Lee"])]
}
