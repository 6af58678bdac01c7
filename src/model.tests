// A slow, plain model of the whole program, which calls none of its code. It writes the input files
// from generated values, and works out each day by looking backward and forward from it.
import random
import time

pub type Town = london | rome | oslo
pub type Small = Int where 0 <= it <= 3
pub type Offset = Int where 0 <= it <= 20

pub table Cast | numbers: Str {
  ann          | "1"
  bo           | "2"
  both         | "2, 1"
  nobody       | ""
}

// A scene that's on more than one strip is split, and each of those strips is a part of it.
pub data Strip { scene: Offset, size: Small, cast: Cast }

// A move to where the company already is becomes a day off.
pub type Step = shoot(List<Strip>) | off | move(Town)

pub type Days = Int where 1 <= it <= 6

pub data OwnGap { days: Days, in_shoot_days: Bool }

pub data Actor {
  home: Town,
  is_kept: Bool,
  own_gap: OwnGap? = none,
  away_from: Offset,
  away_for: Small,
}

pub data Terms { extra_gap: Small, in_shoot_days: Bool, pays_days_off: Bool, ann: Actor, bo: Actor }

pub data Shoot { delay: Small, steps: List<Step> }

pub const names: List<Text> = ["1 Ann", "2 Bo"]

// Days are counted from here, which is a day before the earliest start.
pub fn date(day: Int) -> time.Date {
  time.Date.of(2028, 2, 24)?.plus_days(day) else panic("that's a date")
}

fn Terms.actor(self, who: Int) -> Actor {
  if who == 0 { @ann } else { @bo }
}

fn Terms.is_unavailable(self, who: Int, day: Int) -> Bool {
  0 <= day - @actor(who).away_from <= @actor(who).away_for
}

fn unit(in_shoot_days: Bool) -> Str {
  if in_shoot_days { "shoot days" } else { "calendar days" }
}

pub fn Terms.file(self) -> Text {
  var text = "base | london\nminimum gap | {@extra_gap + 1} | {unit(@in_shoot_days)}\n"
  if @pays_days_off { text.add("days off | paid\n") }
  for who, name in names {
    actor = @actor(who)
    last = actor.away_from + actor.away_for
    text.add("cast | {name.replace(" ", " | ")} | {actor.home.name}\n")
    text.add("unavailable | {who + 1} | {date(actor.away_from)}..{date(last)}\n")
    if actor.is_kept { text.add("keep | {who + 1}\n") }
    if actor.own_gap is some(own) {
      text.add("own gap | {who + 1} | {own.days} | {unit(own.in_shoot_days)}\n")
    }
  }

  text
}

// The first day in the file is always a day off, which carries the date.
fn Shoot.first_step_day(self) -> Int { @delay + 2 }

pub fn Shoot.end(self) -> Int { @first_step_day() + @steps.size + 1 }

fn Shoot.town(self, day: Int) -> Town {
  var town = Town.london
  for at, step in @steps {
    if @first_step_day() + at <= day and step is :move(to) { town = to }
  }

  town
}

pub fn Shoot.step(self, day: Int) -> Step {
  step = @steps.get(day - @first_step_day()) else return :off
  if step is :move(to) and to == @town(day - 1) { :off } else { step }
}

pub fn Step.strips(self) -> List<Strip> {
  if self is :shoot(strips) { strips } else { [] }
}

pub fn Shoot.all_strips(self) -> List<Strip> { @steps.flat_map(step => step.strips()) }

pub fn Strip.eighths(self) -> Int { 3 * @size }

pub fn show_eighths(eighths: Int) -> Text {
  var words = List<Text>()
  if eighths >= 8 or eighths == 0 { words.push("{eighths / 8}") }
  if eighths % 8 > 0 { words.push("{eighths % 8}/8") }
  words.join(" ")
}

// Returns "3/8" for a whole scene, and "3/8 of 2" for a part.
fn Shoot.pages(self, strip: Strip) -> Text {
  parts = @all_strips().filter(other => other.scene == strip.scene)
  whole = show_eighths(parts.sum(part => part.eighths()))
  if parts.size == 1 { whole } else { "{show_eighths(strip.eighths())} of {whole}" }
}

// A scene's letter changes its case from one day to the next.
pub fn Shoot.file(self) -> Text {
  var text = "off | {date(@delay + 1)}\n"
  for day in @first_step_day()..@end() - 1 {
    text.add(match @step(day) {
      :shoot(_) => "day\n"
      :off => "off\n"
      :move(to) => "move | | {to.name}\n"
    })

    letter = if day % 2 == 0 { "é" } else { "É" }
    for strip in @step(day).strips() {
      text.add("scene | {strip.scene}{letter} | {@pages(strip)} | {strip.cast.numbers}\n")
    }
  }

  text
}

// Returns one performer's strips on one day.
pub fn Shoot.strips(self, who: Int, day: Int) -> List<Strip> {
  @step(day).strips().filter(strip => strip.cast.numbers.contains("{who + 1}"))
}

fn Shoot.works(self, who: Int, day: Int) -> Bool { not @strips(who, day).is_empty() }

fn Shoot.work_days(self, who: Int, from: Int, to: Int) -> List<Int> {
  var found = List<Int>()
  for day in from..to {
    if @works(who, day) { found.push(day) }
  }

  found
}

// The day would be spent going home from work, or coming from home to work.
fn Shoot.is_journey(self, terms: Terms, who: Int, day: Int) -> Bool {
  [day - 1, day + 1].any(near => @works(who, near) and @town(near) != terms.actor(who).home)
}

fn Shoot.releases(self, terms: Terms, who: Int, previous: Int, next: Int) -> Bool {
  var free = 0, free_shoot_days = 0
  for day in previous + 1..next {
    if @is_journey(terms, who, day) { continue }
    free += 1
    if @step(day) is :shoot(_) { free_shoot_days += 1 }
  }

  if terms.actor(who).own_gap is some(own)
      and (if own.in_shoot_days { free_shoot_days } else { free }) < own.days {
    return false
  }

  (if terms.in_shoot_days { free_shoot_days } else { free }) > terms.extra_gap
    and not terms.actor(who).is_kept
}

// Returns the chart's code for the day.
pub fn Shoot.code(self, terms: Terms, who: Int, day: Int) -> Text {
  previous = @work_days(who, 0, day).last()
  next = @work_days(who, day + 1, @end()).first()
  if @works(who, day) {
    var code = ""
    if previous is none { code.add("S") }
    if previous is some(other) and @releases(terms, who, other, day) { code.add("P") }
    code.add("W")
    if next is some(other) and @releases(terms, who, day, other) { code.add("D") }
    if next is none { code.add("F") }
    return code
  }

  if previous is some(from) and next is some(to) and not @releases(terms, who, from, to) {
    var arrival = to
    while arrival > from and @step(arrival) is not :move(_) { arrival -= 1 }
    if day == arrival and @town(from) != @town(to) { return "T" }
    return if @step(day) == :off and not terms.pays_days_off { "/" } else { "H" }
  }

  if @is_journey(terms, who, day) { "T" } else { "" }
}

// Returns "work", "hold" or "travel", or none for a day that's their own.
pub fn Shoot.booking(self, terms: Terms, who: Int, day: Int) -> Text? {
  match @code(terms, who, day) {
    "" | "/" => none
    "H" => "hold"
    "T" => "travel"
    else => "work"
  }
}

// Follows a performer who sets out from home, and changes town only on their travel days. Each
// journey is to where they next work, or else home.
fn Shoot.whereabouts(self, terms: Terms, who: Int, day: Int) -> Town {
  var town = terms.actor(who).home
  for passed in 0..day {
    if @code(terms, who, passed) != "T" { continue }
    var arrival = passed + 1
    while @code(terms, who, arrival) is "H" | "/" { arrival += 1 }
    town = if @works(who, arrival) { @town(arrival) } else { terms.actor(who).home }
  }

  town
}

// Returns what clashes with this date, if the performer is unavailable and anything does.
pub fn Shoot.clash(self, terms: Terms, who: Int, day: Int) -> Text? {
  if not terms.is_unavailable(who, day) { return none }
  if @booking(terms, who, day) is some(what) { return what }
  town = @whereabouts(terms, who, day)
  if town == terms.actor(who).home { none } else { "day off in {town.name}" }
}

fn Shoot.calls(self, who: Int, day: Int) -> List<Text> {
  @strips(who, day).map(strip => "sc. {strip.scene}É ({@pages(strip)})")
}

// Someone has to be told about a date if this differs.
pub fn Shoot.notice(self, terms: Terms, who: Int, day: Int) -> Text {
  if not @works(who, day) { return @booking(terms, who, day) else "" }
  var text = "in {@town(day).name}"
  for scene in 0..=20 {
    own = @strips(who, day).filter(strip => strip.scene == scene)
    if own.is_empty() { continue }
    whole = @all_strips().filter(strip => strip.scene == scene).sum(strip => strip.eighths())
    text.add(", {own.sum(strip => strip.eighths())} of {whole} in {scene}")
  }

  text
}

// Returns what they're then told about it.
pub fn Shoot.wording(self, terms: Terms, who: Int, day: Int) -> Text {
  if @works(who, day) {
    return "work in {@town(day).name} on {@calls(who, day).join(", ")}"
  }

  if @booking(terms, who, day) is some(what) { return what }
  has_started = not @work_days(who, 0, day).is_empty()
  has_finished = @work_days(who, day, @end()).is_empty()
  is_released = has_started and not has_finished and @code(terms, who, day) == ""
  if is_released { "released" } else { "free" }
}

pub type Cents = Int where 0 <= it <= 999_999_999
pub type Percent = Int where 0 <= it <= 100

table Route   | one: Town | other: Town {
  rome_oslo   | :rome     | :oslo
  london_oslo | :london   | :oslo
  london_rome | :london   | :rome
}

// There's a rate for each performer, a per diem for each Town and a fare for each Route, in their
// order. A weekly rate that's less than its day rate is refused.
pub data Tariff {
  daily: [Cents; 2],
  weekly: [Cents?; 2],
  hold_pay: Percent,
  travel_pay: Percent,
  per_diems: [Cents; 3],
  fares: [Cents; 3],
} where every who in 0..2 { (weekly[who] else daily[who]) >= daily[who] }

pub fn show_cents(cents: Int) -> Text {
  digits = cents.zero_pad(3)
  "{digits[..digits.size - 2]}.{digits[digits.size - 2..]}"
}

pub fn Tariff.file(self) -> Text {
  var text = "hold pay | {@hold_pay}\ntravel pay | {@travel_pay}\n"
  for who in 0..2 {
    weekly = @weekly[who].map(cents => show_cents(cents)) else ""
    text.add("rate | {who + 1} | {show_cents(@daily[who])} | {weekly}\n")
  }

  for at, town in Town.all {
    text.add("per diem | {town.name} | {show_cents(@per_diems[at])}\n")
  }

  for at, route in Route.all {
    ends = "{route.one.name} | {route.other.name}".upper_ascii()
    text.add("fare | {ends} | {show_cents(@fares[at])}\n")
  }

  text
}

fn Tariff.fare(self, from: Town, to: Town) -> Int {
  at = Route.all.find_where(route => [(from, to), (to, from)].has((route.one, route.other)))
    else panic("a trip is between two towns")
  @fares[at]
}

// Tries both ways of paying for the first of these days, and then for whatever that leaves.
fn Tariff.fees(self, who: Int, paid: [(Int, Text)]) -> Int {
  (first, what) = paid.first() else return 0
  percent = match what {
    "hold" => @hold_pay
    "travel" => @travel_pay
    else => 100
  }

  single = @daily[who].mul_div(percent, 100, :half_up) else panic("it's at most the day rate")
  singly = single + @fees(who, paid[1..])
  weekly = @weekly[who] else return singly
  min(singly, weekly + @fees(who, paid.filter(((day, _)) => day > first + 6)))
}

// The figures in one row of the table of prices. Money is in cents.
pub data Bill { paid_days: Int, fees: Int, nights: Int, per_diem: Int, trips: Int, fares: Int }

pub fn Bill.total(self) -> Int { @fees + @per_diem + @fares }

pub fn Bill.plus(self, other: Bill) -> Bill {
  Bill {
    paid_days: @paid_days + other.paid_days,
    fees: @fees + other.fees,
    nights: @nights + other.nights,
    per_diem: @per_diem + other.per_diem,
    trips: @trips + other.trips,
    fares: @fares + other.fares,
  }
}

pub fn Shoot.bill(self, terms: Terms, tariff: Tariff, who: Int) -> Bill {
  var paid = List<(Int, Text)>(), nights = List<Int>(), trips = List<Int>()
  var morning = terms.actor(who).home
  for day in 0..@end() {
    if @booking(terms, who, day) is some(what) { paid.push((day, what)) }
    evening = @whereabouts(terms, who, day + 1)
    if evening != terms.actor(who).home { nights.push(tariff.per_diems[Int(evening)]) }
    if evening != morning { trips.push(tariff.fare(morning, evening)) }
    morning = evening
  }

  Bill {
    paid_days: paid.size,
    fees: tariff.fees(who, paid),
    nights: nights.size,
    per_diem: nights.sum(),
    trips: trips.size,
    fares: trips.sum(),
  }
}

// A week costs from one to seven days' pay, so that it's sometimes worth it and sometimes not.
pub fn random_tariff(edit rng: random.Rng) -> Tariff {
  var tariff = Tariff {
    daily: [0; 2],
    weekly: [none; 2],
    hold_pay: rng.below(101),
    travel_pay: rng.below(101),
    per_diems: [0; 3],
    fares: [0; 3],
  }

  for who in 0..2 {
    daily = rng.below(100_000)
    tariff.daily[who] = daily
    if rng.below(4) > 0 { tariff.weekly[who] = daily + rng.below(6 * daily + 1) }
  }

  for at in 0..3 {
    tariff.per_diems[at] = rng.below(10_000)
    tariff.fares[at] = rng.below(10_000)
  }

  tariff
}

pub fn random_own_gap(edit rng: random.Rng) -> OwnGap {
  OwnGap { days: 1 + rng.below(6), in_shoot_days: rng.below(2) == 0 }
}

fn random_actor(edit rng: random.Rng) -> Actor {
  Actor {
    home: Town.all[rng.below(3)],
    is_kept: rng.below(4) == 0,
    own_gap: if rng.below(3) == 0 { random_own_gap(edit rng) } else { none },
    away_from: rng.below(21),
    away_for: rng.below(4),
  }
}

pub fn random_terms(edit rng: random.Rng) -> Terms {
  ann = random_actor(edit rng)
  bo = random_actor(edit rng)
  Terms {
    extra_gap: rng.below(4),
    in_shoot_days: rng.below(2) == 0,
    pays_days_off: rng.below(2) == 0,
    ann,
    bo,
  }
}

fn random_strip(edit rng: random.Rng) -> Strip {
  Strip { scene: rng.below(21), size: rng.below(4), cast: Cast.all[rng.below(4)] }
}

pub fn random_step(edit rng: random.Rng) -> Step {
  match rng.below(10) {
    0..=2 => :shoot(List.filled_by(1 + rng.below(3), _ => random_strip(edit rng)))
    3 | 4 => :move(Town.all[rng.below(3)])
    5 | 6 => :off
    else => :shoot([])
  }
}

// Returns three weeks, in which each performer works about one day in five.
pub fn random_shoot(edit rng: random.Rng) -> Shoot {
  steps = List.filled_by(21, _ => random_step(edit rng))
  Shoot { delay: rng.below(4), steps }
}
