// Reads a schedule file, in which each day's line is followed by that day's scenes.
import time
import unicode
import ./lines { Line, Mistake }
import ./names
import ./pages { Eighths }
import ./places { Place }
import ./rules { Rules }
import ./rules_file
import ./schedule { Day, Scene, Schedule }
import ./schedule_spec {
  all_scenes, only_moves_change_place, only_shoot_days_have_scenes, parts_add_up,
  repeats_only_in_parts, scheduled_length, total_length,
}

// A scene, and where it was written.
data Strip { line: Line, scene: Scene }

spec fn scenes_of(strips: [Strip]) -> [Scene] { strips.map(strip => strip.scene) }

pub fn parse(text: Str, production: Rules) -> Schedule {
  all = lines.split(text)
  first = all.first() else fail Mistake { message: "the schedule has no days" }

  // A schedule starts with a spare day, so its first day is the one before the file's.
  first_day = day_in_calendar(first, parse_start(first) - 1)
  var days: List<Day> = [spare_day(production.base)]
  var strips = List<Strip>()
  for line in all {
    invariant days.size >= 1 and days[0].kind == :off
    invariant only_shoot_days_have_scenes(days)
    invariant only_moves_change_place(days)
    invariant scenes_of(strips) == all_scenes(days)

    if line.keyword == "scene" {
      scene = parse_scene(line, production)
      edit day = days[days.size - 1]
      if day.kind != :shoot { fail line.mistake("a scene has to be under a \"day\" line") }
      day.scenes.push(scene)
      strips.push(Strip { line, scene })
    } else {
      day = parse_day(line, days[days.size - 1].place)
      check_date(line, first_day + days.size)
      days.push(day)
    }
  }

  days.push(spare_day(days[days.size - 1].place))
  check_total_fits(strips)
  check_repeats(strips)
  check_parts(strips)
  Schedule(first_day, days)
}

// One of these goes at each end of the file's days, so that a performer has a day on which to
// travel to a scene on the first of them, or home from a scene on the last.
fn spare_day(place: Place) -> Day { Day { kind: :off, place } }

fn parse_start(line: Line) -> time.DayNumber {
  if line.keyword == "scene" or line.field(0).is_empty() {
    fail line.mistake("the schedule has to start with a date, as in \"day | 2027-03-01\"")
  }

  line.date(line.field(0)).day_number()
}

// `place` is where the company was the day before.
fn parse_day(line: Line, place: Place) -> Day {
  claim if succeeds {
    result.scenes.is_empty() and (result.kind == :move or result.place == place)
  }

  match line.keyword {
    "day" | "off" => {
      line.check_form("DATE | NOTE", 0, 2)

      // If two days were meant, every undated day after them would come a day early.
      if lines.is_only_date(line.field(1)) {
        fail line.mistake("a note can't be just a date: each day needs a line of its own")
      }

      Day { kind: if line.keyword == "day" { :shoot } else { :off }, place }
    }
    "move" => {
      if line.fields.size != 2 or line.field(1).is_empty() {
        fail line.mistake("expected \"move | DATE | PLACE\", where DATE may be blank")
      }

      destination = places.parse(line, line.field(1))
      if destination.key == place.key {
        fail line.mistake("the company is already in {place.name}")
      }

      Day { kind: :move, place: destination }
    }
    else => fail line.mistake("expected a line that starts with day, off, move or scene")
  }
}

// A day's date is optional, since it follows from the day before. One that's given has to agree, so
// that a slip in a date can't open a gap and release the cast.
fn check_date(line: Line, day_number: Int) {
  _ = day_in_calendar(line, day_number + 1)  // The spare day after it needs a date too.
  expected = time.Date.from_day_number(day_number)
  written = line.field(0)
  if not written.is_empty() and line.date(written) != expected {
    fail line.mistake("this day is {expected}, not {written}: each day needs one line, in order")
  }
}

fn day_in_calendar(line: Line, day_number: Int) -> time.DayNumber {
  time.DayNumber.of(day_number)
    else fail line.mistake("a schedule has to fit between 0000-01-02 and 9999-12-30")
}

fn parse_scene(line: Line, production: Rules) -> Scene {
  line.check_form("NUMBER | PAGES | CAST | DESCRIPTION", 2, 4)
  (length_text, whole_text) = cut_at_of(line.field(1))
  length = parse_length(line, length_text)
  part_of = whole_text.map(text => parse_length(line, text))
  cast = parse_cast(line, line.field(2).replace(",", " ").words().list(), production)
  Scene { number: scene_number(line.field(0)), length, part_of, cast }
}

fn parse_cast(line: Line, words: [Str], production: Rules) -> List<Int> {
  // Everyone who's written on the line is in the scene, and nobody else is.
  claim if succeeds {
    result.size == words.size and every at, number in result {
      words[at].parse_digits(10) == number and production.cast.has(number)
    }
  }

  var cast = List<Int>()
  for word in words {
    number = rules_file.listed_number(production.cast, line, word)
    if cast.has(number) {
      fail line.mistake("cast number {number} is in this scene twice")
    }

    cast.push(number)
  }

  cast
}

// Splits "3/8 of 2" into the part and the whole. The "of" may be in capitals.
fn cut_at_of(text: Str) -> (Str, Str?) {
  at = text.lower_ascii().find_bytes(" of ") else return (text, none)
  (text[..at], text[at + " of ".size..])
}

// Every spelling of a number gives the same text, in capitals, so that it can be compared and
// shown.
fn scene_number(written: Str) -> Text { unicode.nfc(unicode.upper(names.key(written))) }

fn parse_length(line: Line, text: Str) -> Eighths {
  pages.parse(text) else fail line.mistake("\"{text}\" isn't a length such as 2, 3/8 or 2 3/8")
}

// Every other sum of lengths is a part of this one, so none of them can overflow.
fn check_total_fits(strips: [Strip]) {
  claim succeeds == (total_length(scenes_of(strips)) <= Int.max_value())

  var total = 0
  for strip in strips {
    total = total.checked_add(strip.scene.length)
      else fail strip.line.mistake("there are too many pages to count")
  }
}

fn check_repeats(strips: [Strip]) {
  claim succeeds == repeats_only_in_parts(scenes_of(strips))

  var is_in_parts = Map<Text, Bool>()
  for at, strip in strips {
    invariant every done in 0..at {
      is_in_parts.get(strips[done].scene.number) == (strips[done].scene.part_of is not none)
    }

    invariant every number: Text {
      if is_in_parts.has(number) {
        any done in 0..at { strips[done].scene.number == number }
      }
    }

    number = strip.scene.number
    is_part = strip.scene.part_of is not none
    if is_in_parts.get(number) is some(was_part) and not (was_part and is_part) {
      advice = "write each part's pages as in \"3/8 of 2\""
      fail strip.line.mistake("scene {number} is scheduled twice: {advice}")
    }

    is_in_parts[number] = is_part
  }
}

fn check_parts(strips: [Strip]) {
  claim succeeds == parts_add_up(scenes_of(strips))

  var scheduled = Map<Text, Eighths>()
  for at, strip in strips {
    invariant every number: Text {
      (scheduled.get(number) else 0) == scheduled_length(scenes_of(strips)[..at], number)
    }

    scheduled.get_or_insert(strip.scene.number, 0) += strip.scene.length
  }

  for strip in strips {
    whole = strip.scene.part_of else continue
    number = strip.scene.number
    if scheduled[number] != whole {
      sizes = "{pages.show(scheduled[number])} pages, not {pages.show(whole)}"
      fail strip.line.mistake("the parts of scene {number} add up to {sizes}")
    }
  }
}
