// Reads a rules file, whose lines may come in any order.
import ./lines { Line, Mistake }
import ./money { Amount }
import ./places { Place }
import ./prices { Percent, Prices, Rate, route }
import ./rules { Absence, GapLength, GapUnit, Minimum, Performer, Policy, Rules }

// The kinds of line, in the order in which they're listed to someone who writes another.
table Kind    | keyword: Str {
  base        | "base"
  minimum_gap | "minimum gap"
  days_off    | "days off"
  cast        | "cast"
  keep        | "keep"
  own_gap     | "own gap"
  unavailable | "unavailable"
  rate        | "rate"
  hold_pay    | "hold pay"
  travel_pay  | "travel pay"
  per_diem    | "per diem"
  fare        | "fare"
}

// A line may rely on a later one, so the file is read in passes, each for its own kinds of line.
// Only the first mistake is reported, so the order of the passes decides which one that is.
pub fn parse(text: Str) -> Rules {
  all = lines.split(text)
  base = parse_base(all)
  var cast = parse_cast(all, base)
  add_personal_terms(edit cast, all)
  policy = parse_policy(all)
  Rules { base, policy, cast, prices: parse_prices(all, cast) }
}

fn kind_of(line: Line) -> Kind {
  if Kind.all.first_where(kind => kind.keyword == line.keyword) is some(found) { return found }
  keywords = Kind.all.map(kind => kind.keyword)
  last = keywords.size - 1
  fail line.mistake(
    "expected a line that starts with {keywords[..last].join(", ")} or {keywords[last]}"
  )
}

fn required_setting(all: [Line], kind: Kind) -> Line {
  lines.setting(all, kind.keyword)
    else fail Mistake { message: "there's no \"{kind.keyword}\" line" }
}

// Reads a cast number, which has to be in the cast list, since a slip would lose someone's call.
pub fn listed_number(cast: Map<Int, Performer>, line: Line, text: Str) -> Int {
  number = line.cast_number(text)
  if not cast.has(number) {
    fail line.mistake("cast number {number} isn't in the cast list")
  }

  number
}

fn parse_base(all: [Line]) -> Place {
  line = required_setting(all, :base)
  line.check_form("PLACE", 1, 1)
  places.parse(line, line.field(0))
}

fn parse_cast(all: [Line], base: Place) -> Map<Int, Performer> {
  claim if succeeds {
    every number, performer in result { performer.number == number }
  }

  var performers = List<Performer>(), numbers = Set<Int>()
  for line in all {
    if line.keyword != Kind.cast.keyword { continue }
    line.check_form("NUMBER | NAME | HOME", 2, 3)
    number = line.cast_number(line.field(0))
    if not numbers.add(number) { fail line.mistake("cast number {number} is listed twice") }
    home = if line.field(2).is_empty() { base } else { places.parse(line, line.field(2)) }
    performers.push(Performer { number, name: line.field(1), home })
  }

  performers.sort_by(performer => performer.number)
  Map.of(performers, performer => (performer.number, performer))
}

// Reads the lines that add to a performer. This pass also refuses any line of an unknown kind.
fn add_personal_terms(edit cast: Map<Int, Performer>, all: [Line]) {
  for line in all {
    kind = kind_of(line)
    if kind == :keep { add_keep(edit cast, line) }
    if kind == :own_gap { add_own_gap(edit cast, line) }
    if kind == :unavailable { add_absence(edit cast, line) }
  }
}

fn add_keep(edit cast: Map<Int, Performer>, line: Line) {
  line.check_form("CAST NUMBER", 1, 1)
  cast[listed_number(cast, line, line.field(0))].is_kept = true
}

fn add_own_gap(edit cast: Map<Int, Performer>, line: Line) {
  line.check_form("CAST NUMBER | NUMBER | calendar days or shoot days", 3, 3)
  edit performer = cast[listed_number(cast, line, line.field(0))]
  if performer.own_gap is not none {
    fail line.mistake("the own gap for cast number {performer.number} is given twice")
  }

  performer.own_gap = parse_minimum(line, line.field(1), line.field(2))
}

fn add_absence(edit cast: Map<Int, Performer>, line: Line) {
  line.check_form("CAST NUMBER | DATE or DATE..DATE | REASON", 2, 3)
  cast[listed_number(cast, line, line.field(0))].absences.push(parse_absence(line))
}

fn parse_absence(line: Line) -> Absence {
  (start, end) = line.field(1).cut_text("..")
  first = line.date(start.trim())
  last = line.date((end else start).trim())
  if last < first { fail line.mistake("these dates end before they start") }

  // A date in the reason wouldn't count as unavailable, so a clash with it would be missed.
  reason = line.field(2)
  if lines.has_date(reason) {
    fail line.mistake(
      "a reason can't have a date in it: write a range as in 2027-03-10..2027-03-12"
    )
  }

  Absence { first_day: first.day_number(), last_day: last.day_number(), reason }
}

fn parse_policy(all: [Line]) -> Policy {
  line = required_setting(all, :minimum_gap)
  line.check_form("NUMBER | calendar days or shoot days", 2, 2)
  minimum_gap = parse_minimum(line, line.field(0), line.field(1))
  Policy { minimum_gap, pays_days_off: parse_days_off(all) }
}

fn parse_minimum(line: Line, length_text: Str, unit_text: Str) -> Minimum {
  some(some(length)) = length_text.parse_digits(10).map(days => GapLength.of(days))
    else fail line.mistake("the {line.keyword} has to be a whole number, of at least 1")
  unit: GapUnit = match unit_text.lower_ascii() {
    "calendar days" => :calendar_days
    "shoot days" => :shoot_days
    else => fail line.mistake("the gap has to be in \"calendar days\" or \"shoot days\"")
  }

  Minimum { length, unit }
}

fn parse_days_off(all: [Line]) -> Bool {
  line = lines.setting(all, Kind.days_off.keyword) else return false
  line.check_form("paid or unpaid", 1, 1)
  match line.field(0).lower_ascii() {
    "paid" => true
    "unpaid" => false
    else => fail line.mistake("days off have to be \"paid\" or \"unpaid\"")
  }
}

fn parse_prices(all: [Line], cast: Map<Int, Performer>) -> Prices {
  Prices {
    rates: parse_rates(all, cast),
    hold_pay: parse_percent(all, :hold_pay),
    travel_pay: parse_percent(all, :travel_pay),
    per_diems: parse_per_diems(all),
    fares: parse_fares(all),
  }
}

fn parse_rates(all: [Line], cast: Map<Int, Performer>) -> Map<Int, Rate> {
  var rates = Map<Int, Rate>()
  for line in all {
    if line.keyword != Kind.rate.keyword { continue }
    line.check_form("CAST NUMBER | DAY RATE | WEEKLY RATE", 2, 3)
    number = listed_number(cast, line, line.field(0))
    if rates.has(number) {
      fail line.mistake("the rate for cast number {number} is given twice")
    }

    daily = parse_amount(line, line.field(1))
    weekly: Amount? = if line.field(2).is_empty() {
      none
    } else {
      parse_amount(line, line.field(2))
    }

    if weekly is some(amount) and amount < daily {
      fail line.mistake(
        "the weekly rate is less than the day rate: it may be left out if there's none"
      )
    }

    rates[number] = Rate { daily, weekly }
  }

  rates
}

fn parse_percent(all: [Line], kind: Kind) -> Percent {
  line = lines.setting(all, kind.keyword) else return 100
  line.check_form("PERCENTAGE", 1, 1)
  some(some(percent)) = line.field(0).parse_digits(10).map(number => Percent.of(number))
    else fail line.mistake("{kind.keyword} has to be a whole number, from 0 to 100")
  percent
}

fn parse_per_diems(all: [Line]) -> Map<Text, Amount> {
  var per_diems = Map<Text, Amount>()
  for line in all {
    if line.keyword != Kind.per_diem.keyword { continue }
    line.check_form("PLACE | AMOUNT", 2, 2)
    place = places.parse(line, line.field(0))
    if per_diems.has(place.key) {
      fail line.mistake("the per diem for {place.name} is given twice")
    }

    per_diems[place.key] = parse_amount(line, line.field(1))
  }

  per_diems
}

fn parse_fares(all: [Line]) -> Map<(Text, Text), Amount> {
  var fares = Map<(Text, Text), Amount>()
  for line in all {
    if line.keyword != Kind.fare.keyword { continue }
    line.check_form("PLACE | PLACE | AMOUNT", 3, 3)
    (from, to) = (places.parse(line, line.field(0)), places.parse(line, line.field(1)))
    if from.key == to.key { fail line.mistake("this fare is from {from.name} to itself") }
    if fares.has(route(from, to)) {
      fail line.mistake("the fare between {from.name} and {to.name} is given twice")
    }

    fares[route(from, to)] = parse_amount(line, line.field(2))
  }

  fares
}

fn parse_amount(line: Line, text: Str) -> Amount {
  money.parse(text)
    else fail line.mistake("\"{text}\" isn't an amount such as 450 or 65.50, up to 9999999.99")
}
