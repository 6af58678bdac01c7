// Reads a rules file, whose lines may come in any order.
import ./lines { Line, Mistake }
import ./money { Amount }
import ./places { Place }
import ./prices { Percent, Prices, Rate, route }
import ./rules { Absence, GapLength, GapUnit, Minimum, Performer, Policy, Rules }

pub fn parse(text: Str) -> Rules {
  all = lines.split(text)
  base = parse_base(all)
  var cast = parse_cast(all, base)
  for line in all {
    match line.keyword {
      "keep" => {
        line.check_form("keep | CAST NUMBER", 1, 1)
        cast[listed_number(cast, line, line.field(0))].is_kept = true
      }
      "own gap" => {
        line.check_form("own gap | CAST NUMBER | NUMBER | calendar days or shoot days", 3, 3)
        edit performer = cast[listed_number(cast, line, line.field(0))]
        if performer.own_gap is not none {
          fail line.mistake("the own gap for cast number {performer.number} is given twice")
        }

        performer.own_gap = parse_minimum(line, line.field(1), line.field(2))
      }
      "unavailable" => {
        line.check_form("unavailable | CAST NUMBER | DATE or DATE..DATE | REASON", 2, 3)
        cast[listed_number(cast, line, line.field(0))].absences.push(parse_absence(line))
      }
      "base" | "cast" | "minimum gap" | "days off" => {}
      "rate" | "hold pay" | "travel pay" | "per diem" | "fare" => {}
      else => fail line.mistake(
        "expected a line that starts with base, minimum gap, days off, cast, keep, own gap, "
          + "unavailable, rate, hold pay, travel pay, per diem or fare"
      )
    }
  }

  Rules { base, policy: parse_policy(all), cast, prices: parse_prices(all, cast) }
}

// Reads a cast number, which has to be in the cast list, since a slip would lose someone's call.
pub fn listed_number(cast: Map<Int, Performer>, line: Line, text: Str) -> Int {
  number = line.cast_number(text)
  if not cast.has(number) {
    fail line.mistake("cast number {number} isn't in the cast list")
  }

  number
}

fn parse_base(all: [Line]) -> Place {
  line = lines.setting(all, "base") else fail Mistake { message: "there's no \"base\" line" }
  line.check_form("base | PLACE", 1, 1)
  places.parse(line, line.field(0))
}

fn parse_cast(all: [Line], base: Place) -> Map<Int, Performer> {
  claim if succeeds {
    every number, performer in result { performer.number == number }
  }

  var performers = List<Performer>(), numbers = Set<Int>()
  for line in all {
    if line.keyword != "cast" { continue }
    line.check_form("cast | NUMBER | NAME | HOME", 2, 3)
    number = line.cast_number(line.field(0))
    if not numbers.add(number) { fail line.mistake("cast number {number} is listed twice") }
    home = if line.field(2).is_empty() { base } else { places.parse(line, line.field(2)) }
    performers.push(Performer { number, name: line.field(1), home })
  }

  performers.sort_by(performer => performer.number)
  Map.of(performers, performer => (performer.number, performer))
}

fn parse_absence(line: Line) -> Absence {
  (start, end) = line.field(1).cut_text("..")
  first = line.date(start.trim())
  last = line.date((end else start).trim())
  if last < first { fail line.mistake("these dates end before they start") }

  // A date in the reason wouldn't count as unavailable, so a clash with it would be missed.
  reason = line.field(2)
  if lines.has_date(reason) {
    fail line.mistake(
      "a reason can't have a date in it: write a range as in 2027-03-10..2027-03-12"
    )
  }

  Absence { first_day: first.day_number(), last_day: last.day_number(), reason }
}

fn parse_policy(all: [Line]) -> Policy {
  line = lines.setting(all, "minimum gap")
    else fail Mistake { message: "there's no \"minimum gap\" line" }
  line.check_form("minimum gap | NUMBER | calendar days or shoot days", 2, 2)
  minimum_gap = parse_minimum(line, line.field(0), line.field(1))
  Policy { minimum_gap, pays_days_off: parse_days_off(all) }
}

fn parse_minimum(line: Line, length_text: Str, unit_text: Str) -> Minimum {
  some(some(length)) = length_text.parse_digits(10).map(days => GapLength.of(days))
    else fail line.mistake("the {line.keyword} has to be a whole number, of at least 1")
  unit: GapUnit = match unit_text.lower_ascii() {
    "calendar days" => :calendar_days
    "shoot days" => :shoot_days
    else => fail line.mistake("the gap has to be in \"calendar days\" or \"shoot days\"")
  }

  Minimum { length, unit }
}

fn parse_days_off(all: [Line]) -> Bool {
  line = lines.setting(all, "days off") else return false
  line.check_form("days off | paid or unpaid", 1, 1)
  match line.field(0).lower_ascii() {
    "paid" => true
    "unpaid" => false
    else => fail line.mistake("days off have to be \"paid\" or \"unpaid\"")
  }
}

fn parse_prices(all: [Line], cast: Map<Int, Performer>) -> Prices {
  Prices {
    rates: parse_rates(all, cast),
    hold_pay: parse_percent(all, "hold pay"),
    travel_pay: parse_percent(all, "travel pay"),
    per_diems: parse_per_diems(all),
    fares: parse_fares(all),
  }
}

fn parse_rates(all: [Line], cast: Map<Int, Performer>) -> Map<Int, Rate> {
  var rates = Map<Int, Rate>()
  for line in all {
    if line.keyword != "rate" { continue }
    line.check_form("rate | CAST NUMBER | DAY RATE | WEEKLY RATE", 2, 3)
    number = listed_number(cast, line, line.field(0))
    if rates.has(number) {
      fail line.mistake("the rate for cast number {number} is given twice")
    }

    daily = parse_amount(line, line.field(1))
    weekly: Amount? = if line.field(2).is_empty() {
      none
    } else {
      parse_amount(line, line.field(2))
    }

    if weekly is some(amount) and amount < daily {
      fail line.mistake(
        "the weekly rate is less than the day rate: it may be left out if there's none"
      )
    }

    rates[number] = Rate { daily, weekly }
  }

  rates
}

fn parse_percent(all: [Line], keyword: Str) -> Percent {
  line = lines.setting(all, keyword) else return 100
  line.check_form("{keyword} | PERCENTAGE", 1, 1)
  some(some(percent)) = line.field(0).parse_digits(10).map(number => Percent.of(number))
    else fail line.mistake("{keyword} has to be a whole number, from 0 to 100")
  percent
}

fn parse_per_diems(all: [Line]) -> Map<Text, Amount> {
  var per_diems = Map<Text, Amount>()
  for line in all {
    if line.keyword != "per diem" { continue }
    line.check_form("per diem | PLACE | AMOUNT", 2, 2)
    place = places.parse(line, line.field(0))
    if per_diems.has(place.key) {
      fail line.mistake("the per diem for {place.name} is given twice")
    }

    per_diems[place.key] = parse_amount(line, line.field(1))
  }

  per_diems
}

fn parse_fares(all: [Line]) -> Map<(Text, Text), Amount> {
  var fares = Map<(Text, Text), Amount>()
  for line in all {
    if line.keyword != "fare" { continue }
    line.check_form("fare | PLACE | PLACE | AMOUNT", 3, 3)
    (from, to) = (places.parse(line, line.field(0)), places.parse(line, line.field(1)))
    if from.key == to.key { fail line.mistake("this fare is from {from.name} to itself") }
    if fares.has(route(from, to)) {
      fail line.mistake("the fare between {from.name} and {to.name} is given twice")
    }

    fares[route(from, to)] = parse_amount(line, line.field(2))
  }

  fares
}

fn parse_amount(line: Line, text: Str) -> Amount {
  money.parse(text)
    else fail line.mistake("\"{text}\" isn't an amount such as 450 or 65.50, up to 9999999.99")
}
