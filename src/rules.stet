// The production's rules file: its cast, when they're held or released, and what they cost.
import time
import ./lines { Line, Mistake }
import ./places { Place }
import ./prices { Prices }

// Which days count toward a gap.
pub type GapUnit = calendar_days | shoot_days

pub type GapLength = Int where it >= 1

// The fewest free days for a release.
pub data Minimum { length: GapLength, unit: GapUnit }

pub data Policy { minimum_gap: Minimum, pays_days_off: Bool = false }

// A run of dates on which a performer is unavailable, including both ends.
pub data Absence { first_day: time.DayNumber, last_day: time.DayNumber, reason: Text }

pub fn Absence.covers(self, day: Int) -> Bool { @first_day <= day <= @last_day }

pub data Performer {
  number: Int,
  name: Text,
  home: Place,
  is_kept: Bool = false,     // A kept performer is never released, however long the gap.
  own_gap: Minimum? = none,  // Their contract's minimum, which is on top of the production's.
  absences: List<Absence> = [],
}

pub fn Performer.label(self) -> Text { "{@number} {@name}" }

// The company starts at `base`. `cast` is keyed by cast number, in rising order.
pub data Rules { base: Place, policy: Policy, cast: Map<Int, Performer>, prices: Prices }

// The lines may come in any order.
pub fn parse(text: Str) -> Rules {
  all = lines.split(text)
  base = parse_base(all)
  var cast = parse_cast(all, base)
  for line in all {
    match line.keyword {
      "keep" => {
        line.check_form("keep | CAST NUMBER", 1, 1)
        cast[listed_number(cast, line, line.field(0))].is_kept = true
      }
      "own gap" => {
        line.check_form("own gap | CAST NUMBER | NUMBER | calendar days or shoot days", 3, 3)
        edit performer = cast[listed_number(cast, line, line.field(0))]
        if performer.own_gap is not none {
          fail line.mistake("the own gap for cast number {performer.number} is given twice")
        }

        performer.own_gap = parse_minimum(line, line.field(1), line.field(2))
      }
      "unavailable" => {
        line.check_form("unavailable | CAST NUMBER | DATE or DATE..DATE | REASON", 2, 3)
        cast[listed_number(cast, line, line.field(0))].absences.push(parse_absence(line))
      }
      "base" | "cast" | "minimum gap" | "days off" => {}
      "rate" | "hold pay" | "travel pay" | "per diem" | "fare" => {}
      else => fail line.mistake(
        "expected a line that starts with base, minimum gap, days off, cast, keep, own gap, "
          + "unavailable, rate, hold pay, travel pay, per diem or fare"
      )
    }
  }

  Rules { base, policy: parse_policy(all), cast, prices: prices.parse(all, cast) }
}

// Reads a cast number, which has to be in the cast list, since a slip would lose someone's call.
pub fn listed_number(cast: Map<Int, Performer>, line: Line, text: Str) -> Int {
  number = line.cast_number(text)
  if not cast.has(number) {
    fail line.mistake("cast number {number} isn't in the cast list")
  }

  number
}

fn parse_base(all: [Line]) -> Place {
  line = setting(all, "base") else fail Mistake { message: "there's no \"base\" line" }
  line.check_form("base | PLACE", 1, 1)
  places.parse(line, line.field(0))
}

fn parse_cast(all: [Line], base: Place) -> Map<Int, Performer> {
  claim if succeeds {
    every number, performer in result { performer.number == number }
  }

  var performers = List<Performer>(), numbers = Set<Int>()
  for line in all {
    if line.keyword != "cast" { continue }
    line.check_form("cast | NUMBER | NAME | HOME", 2, 3)
    number = line.cast_number(line.field(0))
    if not numbers.add(number) { fail line.mistake("cast number {number} is listed twice") }
    home = if line.field(2).is_empty() { base } else { places.parse(line, line.field(2)) }
    performers.push(Performer { number, name: line.field(1), home })
  }

  performers.sort_by(performer => performer.number)
  Map.of(performers, performer => (performer.number, performer))
}

fn parse_absence(line: Line) -> Absence {
  (start, end) = line.field(1).cut_text("..")
  first = line.date(start.trim())
  last = line.date((end else start).trim())
  if last < first { fail line.mistake("these dates end before they start") }

  // A date in the reason wouldn't count as unavailable, so a clash with it would be missed.
  reason = line.field(2)
  if lines.has_date(reason) {
    fail line.mistake(
      "a reason can't have a date in it: write a range as in 2027-03-10..2027-03-12"
    )
  }

  Absence { first_day: first.day_number(), last_day: last.day_number(), reason }
}

fn parse_policy(all: [Line]) -> Policy {
  line = setting(all, "minimum gap")
    else fail Mistake { message: "there's no \"minimum gap\" line" }
  line.check_form("minimum gap | NUMBER | calendar days or shoot days", 2, 2)
  minimum_gap = parse_minimum(line, line.field(0), line.field(1))
  Policy { minimum_gap, pays_days_off: parse_days_off(all) }
}

fn parse_minimum(line: Line, length_text: Str, unit_text: Str) -> Minimum {
  some(some(length)) = length_text.parse_digits(10).map(days => GapLength.of(days))
    else fail line.mistake("the {line.keyword} has to be a whole number, of at least 1")
  unit: GapUnit = match unit_text.lower_ascii() {
    "calendar days" => :calendar_days
    "shoot days" => :shoot_days
    else => fail line.mistake("the gap has to be in \"calendar days\" or \"shoot days\"")
  }

  Minimum { length, unit }
}

fn parse_days_off(all: [Line]) -> Bool {
  line = setting(all, "days off") else return false
  line.check_form("days off | paid or unpaid", 1, 1)
  match line.field(0).lower_ascii() {
    "paid" => true
    "unpaid" => false
    else => fail line.mistake("days off have to be \"paid\" or \"unpaid\"")
  }
}

// Finds a line that may only be given once.
pub fn setting(all: [Line], keyword: Str) -> Line? {
  found = all.filter(line => line.keyword == keyword)
  if found.size > 1 { fail found[1].mistake("\"{keyword}\" is given twice") }
  found.first()
}
