// A slow, plain model of the whole program, which calls none of its code. It writes the input files
// from generated values, and works out each day by looking backward and forward from it.
import random
import time

pub type Town = london | rome | oslo
pub type Small = Int where 0 <= it <= 3
pub type Offset = Int where 0 <= it <= 20

// A move to where the company already is becomes a day off.
pub type Step =
  | with_ann(Small)
  | with_bo(Small)
  | with_both(Small)
  | without_cast
  | off
  | move(Town)

pub data Actor { home: Town, is_kept: Bool, away_from: Offset, away_for: Small }

pub data Terms { extra_gap: Small, in_shoot_days: Bool, pays_days_off: Bool, ann: Actor, bo: Actor }

pub data Shoot { delay: Small, steps: List<Step> }

pub const names: List<Text> = ["1 Ann", "2 Bo"]

// Days are counted from here, which is a day before the earliest start.
pub fn date(day: Int) -> time.Date {
  time.Date.of(2028, 2, 24)?.plus_days(day) else panic("that's a date")
}

fn Terms.actor(self, who: Int) -> Actor {
  if who == 0 { @ann } else { @bo }
}

pub fn Terms.is_unavailable(self, who: Int, day: Int) -> Bool {
  0 <= day - @actor(who).away_from <= @actor(who).away_for
}

pub fn Terms.file(self) -> Text {
  unit = if @in_shoot_days { "shoot days" } else { "calendar days" }
  var text = "base | london\nminimum gap | {@extra_gap + 1} | {unit}\n"
  if @pays_days_off { text.add("days off | paid\n") }
  for who, name in names {
    actor = @actor(who)
    last = actor.away_from + actor.away_for
    text.add("cast | {name.replace(" ", " | ")} | {actor.home.name}\n")
    text.add("unavailable | {who + 1} | {date(actor.away_from)}..{date(last)}\n")
    if actor.is_kept { text.add("keep | {who + 1}\n") }
  }

  text
}

// The first day in the file is always a day off, which carries the date.
fn Shoot.first_step_day(self) -> Int { @delay + 2 }

pub fn Shoot.end(self) -> Int { @first_step_day() + @steps.size + 1 }

fn Shoot.town(self, day: Int) -> Town {
  var town = Town.london
  for at, step in @steps {
    if @first_step_day() + at <= day and step is :move(to) { town = to }
  }

  town
}

fn Shoot.step(self, day: Int) -> Step {
  step = @steps.get(day - @first_step_day()) else return :off
  if step is :move(to) and to == @town(day - 1) { :off } else { step }
}

// Each scene is named after its date.
pub fn Shoot.file(self) -> Text {
  var text = "off | {date(@delay + 1)}\n"
  for day in @first_step_day()..@end() - 1 {
    text.add(match @step(day) {
      :with_ann(size) => "day\nscene | {day} | {3 * size}/8 | 1\n"
      :with_bo(size) => "day\nscene | {day} | {3 * size}/8 | 2\n"
      :with_both(size) => "day\nscene | {day} | {3 * size}/8 | 1, 2\n"
      :without_cast => "day\n"
      :off => "off\n"
      :move(to) => "move | | {to.name}\n"
    })
  }

  text
}

// Returns none if they don't work that day.
pub fn Shoot.eighths(self, who: Int, day: Int) -> Int? {
  match @step(day) {
    :with_ann(size) if who == 0 => 3 * size
    :with_bo(size) if who == 1 => 3 * size
    :with_both(size) => 3 * size
    else => none
  }
}

fn Shoot.work_days(self, who: Int, from: Int, to: Int) -> List<Int> {
  var found = List<Int>()
  for day in from..to {
    if @eighths(who, day) is not none { found.push(day) }
  }

  found
}

// The day would be spent going home from work, or coming from home to work.
fn Shoot.is_journey(self, terms: Terms, who: Int, day: Int) -> Bool {
  [day - 1, day + 1].any(
    near => @eighths(who, near) is not none and @town(near) != terms.actor(who).home
  )
}

fn Shoot.releases(self, terms: Terms, who: Int, previous: Int, next: Int) -> Bool {
  var free = 0
  for day in previous + 1..next {
    is_shooting = @step(day) is not :off | :move(_)
    if not @is_journey(terms, who, day) and (is_shooting or not terms.in_shoot_days) { free += 1 }
  }

  free > terms.extra_gap and not terms.actor(who).is_kept
}

// Returns the chart's code for the day.
pub fn Shoot.code(self, terms: Terms, who: Int, day: Int) -> Text {
  previous = @work_days(who, 0, day).last()
  next = @work_days(who, day + 1, @end()).first()
  if @eighths(who, day) is not none {
    var code = ""
    if previous is none { code.add("S") }
    if previous is some(other) and @releases(terms, who, other, day) { code.add("P") }
    code.add("W")
    if next is some(other) and @releases(terms, who, day, other) { code.add("D") }
    if next is none { code.add("F") }
    return code
  }

  if previous is some(from) and next is some(to) and not @releases(terms, who, from, to) {
    var arrival = to
    while arrival > from and @step(arrival) is not :move(_) { arrival -= 1 }
    if day == arrival and @town(from) != @town(to) { return "T" }
    return if @step(day) == :off and not terms.pays_days_off { "/" } else { "H" }
  }

  if @is_journey(terms, who, day) { "T" } else { "" }
}

// Returns "work", "hold" or "travel", or none for a day that's their own.
pub fn Shoot.booking(self, terms: Terms, who: Int, day: Int) -> Text? {
  match @code(terms, who, day) {
    "" | "/" => none
    "H" => "hold"
    "T" => "travel"
    else => "work"
  }
}

pub fn Shoot.notice(self, terms: Terms, who: Int, day: Int) -> Text {
  if @eighths(who, day) is some(length) { return "{length} in {@town(day).name}" }
  @booking(terms, who, day) else ""
}

fn random_actor(edit rng: random.Rng) -> Actor {
  Actor {
    home: Town.all[rng.below(3)],
    is_kept: rng.below(4) == 0,
    away_from: rng.below(21),
    away_for: rng.below(4),
  }
}

pub fn random_terms(edit rng: random.Rng) -> Terms {
  ann = random_actor(edit rng)
  bo = random_actor(edit rng)
  Terms {
    extra_gap: rng.below(4),
    in_shoot_days: rng.below(2) == 0,
    pays_days_off: rng.below(2) == 0,
    ann,
    bo,
  }
}

// Returns three weeks, in which each performer works about one day in five.
pub fn random_shoot(edit rng: random.Rng) -> Shoot {
  var steps = List<Step>()
  for _ in 0..21 {
    steps.push(match rng.below(10) {
      0 => :with_ann(rng.below(4))
      1 => :with_bo(rng.below(4))
      2 => :with_both(rng.below(4))
      3 | 4 => :move(Town.all[rng.below(3)])
      5 | 6 => :off
      else => :without_cast
    })
  }

  Shoot { delay: rng.below(4), steps }
}
