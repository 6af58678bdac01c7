import ./rules
import ./schedule_file

// Returns one performer's codes, with a dot for a blank. In `pattern`, w is a day with one of their
// scenes, d is a shoot day without one, and o is a day off.
fn codes(pattern: Str, settings: Str) -> Text {
  production = rules.parse("cast | 1 | Ann\n{settings}")
  var text = "off | 2027-02-28\n"
  for at, letter in pattern.words().list() {
    match letter {
      "w" => text.add("day\nscene | {at} | 1 | 1\n")
      "d" => text.add("day\nscene | {at} | 1\n")
      else => text.add("off\n")
    }
  }

  plan = schedule_file.parse(text, production)
  statuses = book(plan.days, production.cast[1], production.policy)
  all = List.filled_by(statuses.size, at => code(statuses, at))
  all.map(letters => if letters.is_empty() { "." } else { letters[..] }).join(" ").trim_chars(edges)
}

const edges = ascii_set(". ")
const three_days = "minimum gap | 3 | calendar days\n"
const three_shoot_days = "minimum gap | 3 | shoot days\n"

test "a performer starts on their first work day, and finishes on their last" {
  expect codes("d w w w d", three_days) == "SW W WF"
  expect codes("w", three_days) == "SWF"
  expect codes("d o d", three_days) == ""
}

test "a gap that's one day short is held, and one that meets the minimum is released" {
  expect codes("w d d w", three_days) == "SW H H WF"
  expect codes("w d d d w", three_days) == "SWD . . . PWF"
}

test "each gap is judged by itself" {
  expect codes("w d w d d d w d d d w w", three_days) == "SW H WD . . . PWD . . . PW WF"
}

test "days off count toward a gap in calendar days, and not one in shoot days" {
  expect codes("w d o o w", three_days) == "SWD . . . PWF"
  expect codes("w d o o d w", three_shoot_days) == "SW H / / H WF"
  expect codes("w d o o d d w", three_shoot_days) == "SWD . . . . . PWF"
}

test "days off during a hold are paid if the rules say so" {
  expect codes("o w o o w o", three_days + "days off | paid") == "SW H H WF"
}

test "a kept performer is never released" {
  expect codes("w d d o d d w", three_days + "keep | 1") == "SW H H / H H WF"
}
