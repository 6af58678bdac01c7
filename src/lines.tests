import server/scenarios { CommandResult }
import ./main { check_refused, run_dood }
import ./pasted { breaks, spaces }
import ./samples { chart_key, rules_for, sample_rules, sample_schedule }

// Returns what's wrong with a text that `read` is given, after its line number.
pub fn refusal<T: Owned>(read: fn(Str) -> T fails Mistake, text: Str) -> Text {
  _ = read(text) catch mistake { return "{mistake.line else 0}: {mistake.message}" }
  "accepted"
}

test "comments, blank lines and the spaces around fields are left out" {
  expect split("\u{feff}# Cast\r\n\r\n Cast | 1 |\u{a0}Ann \r\n# Days\rday") == [
    Line { number: 3, keyword: "cast", fields: ["1", "Ann"] },
    Line { number: 5, keyword: "day", fields: [] },
  ]
}

test "whatever breaks a line, what follows is never read as part of that line" {
  first = each("# A note", "day", "cast | 1 | Ann", "scene | 1 | 1 | 1 | INT. HALL")
  found = split("{first}{each(breaks)}keep | 1") catch mistake {
    expect mistake.line == 1
    return
  }

  expect found.last() is some(line) and line.keyword == "keep" and line.fields == ["1"]
}

test "a break at either end of a line, or a space anywhere, does no harm" {
  (edge, space) = (each(breaks), each(spaces))
  expect split("{edge}# A{space}note{edge}\n{edge}cast |{space}Ann{space}Lee{edge}\n{edge}")
      .map(line => (line.keyword, line.fields))
    == [("cast", ["Ann{space}Lee"])]
}

// Adds the line at each position in a file. Only the later lines' numbers may change.
fn check_is_ignored(blank: Str, first_line: Str) {
  file: List<Text> = [first_line, "# A note", "scene | 1 | 1"]
  plain = split(file.join("\n"))
  for at in 0..=file.size {
    var longer = copy file
    longer.insert(at, blank)
    moved = plain.map(line => Line { ..line, number: line.number + 1 })
    above = plain.count(line => line.number <= at)
    expect split(longer.join("\n")) == plain[..above] + moved[above..]
  }
}

test "adding a line of any one invisible mark changes nothing but line numbers" {
  for mark in pasted.marks { check_is_ignored("{mark}", "day") }
}

test "any mix of spaces and marks is a blank line, even above a byte-order mark" {
  first_line = each("day", "\u{feff}day", "\u{feff}# Days")
  mark = each("", "\u{200b}", "\u{feff}")
  for space in spaces + breaks.filter(char => char is not '\n' | '\r') {
    check_is_ignored("{mark}{space}{mark}", first_line)
    check_is_ignored("{space}{mark}{space}", first_line)
  }
}

test "a line with more than spaces and marks on it isn't blank" {
  line = each("\u{200b}x", "\u{200b}|", "\u{200b}# A note", "\u{feff}day", "\u{1a}")
  expect split("{each("day", "# Days")}\n{line}").last()?.number == 2
}

test "a soft line break can't hide an unavailable date or a day off" with scenarios {
  advice = "this line has a soft line break in it: use an ordinary one, or a space"
  busy = sample_rules + "# Ann's wedding\u{2028}unavailable | 1 | 2027-04-29"
  check_refused(busy, sample_schedule, "rules.txt:6: {advice}")
  soft = "day | 2027-03-01\nscene | 1 | 1 | 1 | INT. HALL\u{b}off\nday"
  check_refused(sample_rules, soft, "schedule.txt:2: {advice}")
}

test "a line that looks blank is ignored in either file" with scenarios {
  production = "base | London\n \u{200e} \u{200b}\nminimum gap | 4 | calendar days\n"
    + "cast | 1 | Mara\ncast | 2 | Tomas\n"
  plan = "day | 2027-03-10\nscene | 1 | 1 | 1, 2\n\u{200b}\nday\n"
  expect run_dood(production, plan) == CommandResult {
    stdout: """
      Mar 2027  Wed 10  Thu 11
      Day       1       2
      Pages     1       0
      1 Mara    SWF
      2 Tomas   SWF

      {chart_key}

      Cast     Start       Finish      Work  Hold  Travel  Paid  Pages
      1 Mara   2027-03-10  2027-03-10     1     0       0     1      1
      2 Tomas  2027-03-10  2027-03-10     1     0       0     1      1

      Shoot days: 2. Scenes: 1. Pages: 1.

      Clashes: none.

      """,
  }
}

test "a line that looks blank still counts in line numbers" with scenarios {
  check_refused(
    rules_for(["1 | Mara", "2 | Tomas", "3 | Ines | Lisbon"]),
    "day | 2027-03-01\n\u{200b}\nmove |  | Lisbon # by air\nday\nscene | 1 | 1 | 3\n",
    "schedule.txt:3: a place can't have # in it: a comment needs a line of its own",
  )
}
