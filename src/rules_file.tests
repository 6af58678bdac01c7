import time
import unicode
import server/scenarios { CommandResult }
import ./lines { refusal }
import ./main { check_refused, run_dood }
import ./model
import ./pasted
import ./samples { chart_key, rules_for }

const required = "minimum gap | 3 | shoot days\nbase | London\n"

// The base comes last, so that the text's line numbers start at 1.
fn with_base(text: Str) -> Rules { parse("{text}\nbase | London") }

test "the policy is read, and days off are unpaid unless it says so" {
  expect parse(required).policy == Policy { minimum_gap: Minimum { length: 3, unit: :shoot_days } }
  expect not parse(required + "days off | unpaid").policy.pays_days_off
  expect parse("days off | Paid\nminimum gap | 10 | calendar days\nbase | Bath").policy
    == Policy { minimum_gap: Minimum { length: 10, unit: :calendar_days }, pays_days_off: true }
}

test "the cast is put in order, and a line may name someone who's listed later" {
  rules = parse(required + "keep | 10\ncast | 10 | Bo\ncast | 2 | Ann")
  expect rules.cast.keys() == [2, 10]
  expect rules.cast.values().map(performer => performer.is_kept) == [false, true]
}

test "a performer lives at the base, unless they're given a home" {
  rules = parse(required + "cast | 1 | Ann\ncast | 2 | Bo | Oslo")
  expect rules.cast.values().map(performer => performer.home.name) == ["London", "Oslo"]
  expect parse("cast | 1 | Ann\nbase | Bath\nminimum gap | 3 | shoot days").cast[1].home.name
    == "Bath"
  expect parse("") fails Mistake { line: none, message: `there's no "base" line` }
}

test "the minimum gap has to be given once, in full" {
  expect refusal(with_base, "") == `0: there's no "minimum gap" line`
  expect refusal(with_base, "minimum gap | 3 | shoot days\nminimum gap | 4 | shoot days")
    .ends_with(`"minimum gap" is given twice`)
  expect refusal(with_base, "minimum gap | 3")
    == `1: expected "minimum gap | NUMBER | calendar days or shoot days"`
  expect refusal(
    with_base,
    "minimum gap | {each("0", "-1", "x", "99999999999999999999")} | shoot days",
  ) == "1: the minimum gap has to be a whole number, of at least 1"
  expect refusal(with_base, "minimum gap | 3 | weeks")
    == `1: the gap has to be in "calendar days" or "shoot days"`
}

test "a mistake is refused with its line" {
  expect refusal(with_base, "days off | yes\nminimum gap | 3 | shoot days")
    == `1: days off have to be "paid" or "unpaid"`
  expect refusal(with_base, "cast | 1 | Ann\ncast | 01 | Bo") == "2: cast number 1 is listed twice"
  expect refusal(with_base, "cast | one | Ann") == `1: "one" isn't a cast number`
  expect refusal(with_base, "cast | 1 |").starts_with(`1: expected "cast | NUMBER | NAME`)
  expect refusal(with_base, "keep | 1") == "1: cast number 1 isn't in the cast list"
}

// These are in the order in which they're looked for. Those in one group are found in one pass, so
// of them the earlier line is named.
const mistakes_by_pass: List<List<Text>> = [
  ["# A soft\u{b}break"],
  ["base | Bath # or Bristol"],
  ["cast | one | Ann"],
  ["keep | 9", "own gap | 1 | 0 | shoot days", "unavailable | 1 | soon", "kepe | 1"],
  ["minimum gap | 0 | shoot days"],
  ["days off | yes"],
  ["rate | 1 | 65.5"],
  ["hold pay | 101"],
  ["travel pay | 101"],
  ["per diem | Rome | 65.5"],
  ["fare | Rome | ROME | 10"],
]

// Returns rules that start with these lines, and have whatever else is needed after them.
fn starting_with(first: Str, second: Str) -> Text {
  var text = "{first}\n{second}\ncast | 1 | Ann\n"
  if not text.contains("base |") { text.add("base | London\n") }
  if not text.contains("minimum gap |") { text.add("minimum gap | 3 | shoot days\n") }
  text
}

test "of two mistakes, the one that's looked for first is named, wherever it is" {
  (pass, other_pass) = (each(0..mistakes_by_pass.size), each(0..mistakes_by_pass.size))
  (first, second) = (each(mistakes_by_pass[pass]), each(mistakes_by_pass[other_pass]))
  if first == second { return }
  text = starting_with(first, second)
  if pass <= other_pass {
    expect parse(text) fails Mistake { line: some(1), .. }
  } else {
    expect parse(text) fails Mistake { line: some(2), .. }
  }
}

test "of several mistakes, only one is reported" with scenarios {
  plan = "day | 2027-03-01\nscene | 7 | 1 3/8 of 3 | 1\nday\nscene | 7 | 1 5/8 of 3 | 1\n"
  check_refused(
    rules_for(["1 | Mara"], gap: "0 | calendar days") + "rate | 1 | 65.5\nkeep | 9\n",
    plan,
    "rules.txt:5: cast number 9 isn't in the cast list",
  )
  check_refused(
    """
      fare | Rome | ROME | 10
      rate | 1 | 65.5
      base | London
      cast | 1 | Mara
      minimum gap | 0 | calendar days
      """,
    plan,
    "rules.txt:5: the minimum gap has to be a whole number, of at least 1",
  )
}

test "a line of an unknown kind is refused with a list of the kinds" {
  expect refusal(with_base, "kepe | 1")
    == "1: expected a line that starts with base, minimum gap, days off, cast, keep, own gap, "
      + "unavailable, rate, hold pay, travel pay, per diem or fare"
}

test "unavailable dates have to be real, in order, and for someone in the cast" {
  ann = "cast | 1 | Ann\nunavailable | "
  expect refusal(with_base, ann + "1 | 2027-03-02..2027-03-01")
    == "2: these dates end before they start"
  expect refusal(with_base, ann + "1 | 2027-03-02..") == `2: "" isn't a date such as 2027-03-01`
  expect refusal(with_base, ann + "2 | 2027-03-02") == "2: cast number 2 isn't in the cast list"
}

test "an own gap is one performer's alone, wherever its line is, and they may be kept too" {
  var text: List<Text> = [
    "base | Bath",
    "cast | 2 | Bo",
    "keep | 2",
    "minimum gap | 3 | shoot days",
    "cast | 1 | Ann",
  ]
  var expected = parse(text.join("\n"))
  expect expected.cast.values().all(performer => performer.own_gap is none)

  (who, length) = (each(1, 2), each(1, 10, Int.max_value()))
  unit = each(GapUnit.all)
  text.insert(each(0..=5), "own gap | {who} | {length} | {unit.name.replace("_", " ")}")
  expected.cast[who].own_gap = Minimum { length, unit }
  expect parse(text.join("\n")) == expected
}

const own_gap = "cast | 1 | Ann\nown gap | "

test "an own gap needs its three fields, and no more" {
  fields = each("1", "1 | 5", "1 | 5 |", "1 | | shoot days", "| 5 | shoot days")
  form = `2: expected "own gap | CAST NUMBER | NUMBER | calendar days or shoot days"`
  expect refusal(with_base, own_gap + fields) == form
  expect refusal(with_base, own_gap + "1 | 5 | shoot days | {each("", "agreed")}") == form
}

test "an own gap needs a listed performer, a whole number of days and a unit" {
  expect refusal(with_base, own_gap + "2 | 5 | shoot days")
    == "2: cast number 2 isn't in the cast list"
  length = each("0", "-1", "+1", "1.5", "ten", "99999999999999999999")
  expect refusal(with_base, own_gap + "1 | {length} | shoot days")
    == "2: the own gap has to be a whole number, of at least 1"
  expect refusal(with_base, own_gap + "1 | 5 | {each("days", "weeks", "shoot day")}")
    == `2: the gap has to be in "calendar days" or "shoot days"`
}

test "a second own gap is refused on the later line, even if it's the same" {
  again = each("1 | 5 | shoot days", "01 | 9 | calendar days")
  expect refusal(with_base, own_gap + "1 | 5 | shoot days\nkeep | 1\nOwn Gap | {again}")
    == "4: the own gap for cast number 1 is given twice"
}

test "a bad own gap is refused with its file and line" with scenarios {
  mara = rules_for(["1 | Mara"], gap: "2 | calendar days")
  monday = "day | 2027-03-01\nscene | 1 | 1 | 1\n"
  twice = mara + "own gap | 1 | 5 | calendar days\nOwn Gap | 1 | 5 | Calendar Days\n"
  check_refused(twice, monday, "rules.txt:5: the own gap for cast number 1 is given twice")
  stranger = mara + "own gap | 2 | 5 | calendar days\n"
  check_refused(stranger, monday, "rules.txt:4: cast number 2 isn't in the cast list")
  form = "own gap | CAST NUMBER | NUMBER | calendar days or shoot days"
  check_refused(mara + "own gap | 1 | 5\n", monday, "rules.txt:4: expected \"{form}\"")
}

test "keywords ignore case" {
  text = """
    base | 1
    minimum gap | 3 | {each("shoot", "calendar")} days
    days off | {each("paid", "unpaid")}
    cast | 1 | 1
    keep | 1
    own gap | 1 | 5 | {each("shoot", "calendar")} days
    unavailable | 1 | 2027-03-01
    """
  expect parse(text.upper_ascii()) == parse(text)
}

// What someone might put before a date or after one.
table Filler  | text: Str {
  nothing     | ""
  space       | " "
  range       | ".."
  field       | " | "
  blank_field | " | | "
  hyphen      | "-"
  comma       | ", "
  word        | " until "
  reason      | " | tour ("
  digit       | "1"
  accent      | "é"
}

// Types an `unavailable` line that has these dates, each with its filler after it.
fn check_dates_count(typed: [(model.Offset, Filler)]) {
  dates = typed.map(((day, filler)) => "{model.date(day)}{filler.text}")
  text = "{required}cast | 1 | Ann\nunavailable | 1 | {dates.join("")}"
  ann = parse(text).cast[1] catch mistake {
    expect mistake.line == 4
    return
  }

  for (day, _) in typed {
    expect ann.absences.any(absence => absence.covers(model.date(day).day_number()))
  }
}

test "each date on an unavailable line counts, or the line is refused" {
  for first in Filler.all {
    for second in Filler.all {
      check_dates_count([(1, first), (3, second)])
      for third in Filler.all {
        check_dates_count([(1, first), (3, second), (5, third)])
        check_dates_count([(3, first), (5, second), (1, third)])
      }
    }
  }
}

fn absent_for(reason: Str) -> Text {
  "{required}cast | 1 | Ann\nunavailable | 1 | 2027-03-10 | {reason}"
}

const around: List<Text> = ["", "x", "1", "-", "é", "2027-", "2027-03-1x"]

test "a date anywhere in a reason is refused, even one that isn't real or that already counts" {
  date = each("2027-03-12", "2027-03-10", "0000-00-00", "9999-99-99")
  expect parse(absent_for("{each(around)}{date}{each(around)}")) fails Mistake { line: some(4), .. }
}

test "a reason that's one character away from a date is only words" {
  date = "2027-03-12"
  at = each(0..date.size)
  wrong = each("", "x", "/", ":", "٣", "–", if date[at] == '-' { "0" } else { "-" })
  reason = "{each("", "back ")}{date[..at]}{wrong}{date[at + 1..]}"
  expect parse(absent_for(reason)).cast[1].absences.map(absence => absence.reason) == [reason]
}

test "a date that looks like the usual form counts, or the line is refused" {
  (before, after) = each(
    ("", ""),
    ("2027-03-10..", " | tour"),
    ("2027-03-10 | ", ""),
    ("2027-03-10 | tour (until ", ")"),
  )
  day = time.Date.of(2027, 3, 12)?.day_number() else panic("that's a date")
  for date in pasted.dates_like("2027-03-12") {
    text = "{required}cast | 1 | Ann\nunavailable | 1 | {before}{date}{after}"
    ann = parse(text).cast[1] catch mistake {
      expect mistake.line == 4
      continue
    }

    expect ann.absences.any(absence => absence.covers(day))
  }
}

test "a date with any other dash, or in other digits, is only words" {
  dashes = pasted
    .chars_where(char => unicode.category(char) == :dash_punctuation)
    .filter(char => char is not '-' | '\u{2010}' | '\u{2011}')
  for reason in dashes.map(dash => "2027{dash}03{dash}12") + ["２０２７-０３-１２"] {
    expect parse(absent_for(reason)).cast[1].absences[0].reason == reason
  }
}

test "a reason with no date in it keeps its marks and hyphens" {
  reason = "\u{200e}re\u{2011}shoot, 2027\u{2010}03\u{200b}"
  expect parse(absent_for(reason)).cast[1].absences[0].reason == reason
}

test "a date in a reason is refused, whether it's typed or pasted" with scenarios {
  fields = each(
    "2027-03-10 | 2027-03-12",
    "2027-03-08..2027-03-10 | tour, maybe until 2027-03-12",
    "2027-03-10 | \u{200e}2027-\u{200e}03-\u{200e}12",
    "2027-03-10 | until 2027\u{2011}03\u{2011}12",
  )
  check_refused(
    rules_for(["1 | Mara", "2 | Tomas"]) + "unavailable | 2 | {fields}\n",
    "day | 2027-03-10\nday\nscene | 1 | 1 | 1, 2\n",
    "rules.txt:5: a reason can't have a date in it: write a range as in 2027-03-10..2027-03-12",
  )
}

test "other words in a reason are printed with its clash" with scenarios {
  words = rules_for(["2 | Tomas"])
    + "unavailable | 2 | 2027-03-10..2027-03-12 | 2027 tour, back 13 March\n"
  expect run_dood(words, "day | 2027-03-11\nscene | 1 | 2 | 2\n") == CommandResult {
    exit_code: 1,
    stdout: """
      Mar 2027  Thu 11
      Day       1
      Pages     2
      2 Tomas   SWF!

      {chart_key}

      Cast     Start       Finish      Work  Hold  Travel  Paid  Pages
      2 Tomas  2027-03-11  2027-03-11     1     0       0     1      2

      Shoot days: 1. Scenes: 1. Pages: 2.

      Clashes: 1
        2 Tomas: work on Thu 2027-03-11, but unavailable (2027 tour, back 13 March)

      """,
  }
}
