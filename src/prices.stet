// The lines of the rules file that say what the cast costs.
import ./lines { Line, Mistake }
import ./money { Amount }
import ./places { Place }
import ./rules { Performer }

pub type Percent = Int where 0 <= it <= 100

// A week that cost less than a day would undercut every work day, and at 0 would make them free.
pub data Rate { daily: Amount, weekly: Amount? } where (weekly else daily) >= daily

// `rates` is keyed by cast number, `per_diems` by a place's key and `fares` by `route`.
pub data Prices {
  rates: Map<Int, Rate>,
  hold_pay: Percent,
  travel_pay: Percent,
  per_diems: Map<Text, Amount>,
  fares: Map<(Text, Text), Amount>,
}

// A route is the same in either direction.
pub fn route(from: Place, to: Place) -> (Text, Text) {
  if from.key < to.key { (from.key, to.key) } else { (to.key, from.key) }
}

// A price that isn't given is never taken as zero. It's a mistake in the rules, if it's needed.
pub fn Prices.rate(self, performer: Performer) -> Rate {
  @rates.get(performer.number)
    else fail Mistake { message: "there's no rate for {performer.label()}" }
}

pub fn Prices.per_diem(self, place: Place) -> Amount {
  @per_diems.get(place.key) else fail Mistake { message: "there's no per diem for {place.name}" }
}

pub fn Prices.fare(self, from: Place, to: Place) -> Amount {
  @fares.get(route(from, to))
    else fail Mistake { message: "there's no fare between {from.name} and {to.name}" }
}

pub fn parse(all: [Line], cast: Map<Int, Performer>) -> Prices {
  Prices {
    rates: parse_rates(all, cast),
    hold_pay: parse_percent(all, "hold pay"),
    travel_pay: parse_percent(all, "travel pay"),
    per_diems: parse_per_diems(all),
    fares: parse_fares(all),
  }
}

fn parse_rates(all: [Line], cast: Map<Int, Performer>) -> Map<Int, Rate> {
  var rates = Map<Int, Rate>()
  for line in all {
    if line.keyword != "rate" { continue }
    line.check_form("rate | CAST NUMBER | DAY RATE | WEEKLY RATE", 2, 3)
    number = rules.listed_number(cast, line, line.field(0))
    if rates.has(number) {
      fail line.mistake("the rate for cast number {number} is given twice")
    }

    daily = parse_amount(line, line.field(1))
    weekly: Amount? = if line.field(2).is_empty() {
      none
    } else {
      parse_amount(line, line.field(2))
    }

    if weekly is some(amount) and amount < daily {
      fail line.mistake(
        "the weekly rate is less than the day rate: it may be left out if there's none"
      )
    }

    rates[number] = Rate { daily, weekly }
  }

  rates
}

fn parse_percent(all: [Line], keyword: Str) -> Percent {
  line = rules.setting(all, keyword) else return 100
  line.check_form("{keyword} | PERCENTAGE", 1, 1)
  some(some(percent)) = line.field(0).parse_digits(10).map(number => Percent.of(number))
    else fail line.mistake("{keyword} has to be a whole number, from 0 to 100")
  percent
}

fn parse_per_diems(all: [Line]) -> Map<Text, Amount> {
  var per_diems = Map<Text, Amount>()
  for line in all {
    if line.keyword != "per diem" { continue }
    line.check_form("per diem | PLACE | AMOUNT", 2, 2)
    place = places.parse(line, line.field(0))
    if per_diems.has(place.key) {
      fail line.mistake("the per diem for {place.name} is given twice")
    }

    per_diems[place.key] = parse_amount(line, line.field(1))
  }

  per_diems
}

fn parse_fares(all: [Line]) -> Map<(Text, Text), Amount> {
  var fares = Map<(Text, Text), Amount>()
  for line in all {
    if line.keyword != "fare" { continue }
    line.check_form("fare | PLACE | PLACE | AMOUNT", 3, 3)
    (from, to) = (places.parse(line, line.field(0)), places.parse(line, line.field(1)))
    if from.key == to.key { fail line.mistake("this fare is from {from.name} to itself") }
    if fares.has(route(from, to)) {
      fail line.mistake("the fare between {from.name} and {to.name} is given twice")
    }

    fares[route(from, to)] = parse_amount(line, line.field(2))
  }

  fares
}

fn parse_amount(line: Line, text: Str) -> Amount {
  money.parse(text)
    else fail line.mistake("\"{text}\" isn't an amount such as 450 or 65.50, up to 9999999.99")
}
