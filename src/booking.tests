import server/scenarios { CommandResult }
import ./main { run_dood }
import ./rules_file
import ./samples { chart_key, schedule_like }
import ./schedule_file

// Returns Ann's codes, with a dot for a blank. `pattern` is as for `schedule_like`.
fn codes(pattern: Str, settings: Str, home: Str = "London") -> Text {
  production = rules_file.parse("base | London\ncast | 1 | Ann | {home}\n{settings}")
  plan = schedule_file.parse(schedule_like(pattern), production)
  statuses = book(plan, production.cast[1], production.policy)
  all = List.filled_by(statuses.size, at => code(statuses, at))
  all.map(letters => if letters.is_empty() { "." } else { letters[..] }).join(" ").trim_chars(edges)
}

const edges = ascii_set(". ")
const three_days = "minimum gap | 3 | calendar days\n"
const three_shoot_days = "minimum gap | 3 | shoot days\n"

test "a performer starts on their first work day, and finishes on their last" {
  expect codes("d w w w d", three_days) == "SW W WF"
  expect codes("w", three_days) == "SWF"
  expect codes("d o d", three_days) == ""
}

test "a gap that's one day short is held, and one that meets the minimum is released" {
  expect codes("w d d w", three_days) == "SW H H WF"
  expect codes("w d d d w", three_days) == "SWD . . . PWF"
}

test "each gap is judged by itself" {
  expect codes("w d w d d d w d d d w w", three_days) == "SW H WD . . . PWD . . . PW WF"
}

test "days off count toward a gap in calendar days, and not one in shoot days" {
  expect codes("w d o o w", three_days) == "SWD . . . PWF"
  expect codes("w d o o d w", three_shoot_days) == "SW H / / H WF"
  expect codes("w d o o d d w", three_shoot_days) == "SWD . . . . . PWF"
}

test "days off during a hold are paid if the rules say so" {
  expect codes("o w o o w o", three_days + "days off | paid") == "SW H H WF"
}

test "a kept performer is never released" {
  expect codes("w d d o d d w", three_days + "keep | 1") == "SW H H / H H WF"
}

test "a performer travels the day before they start and the day after they finish, if away" {
  expect codes("Rome d w w d", three_days) == "T SW WF T"
  expect codes("w", three_days, home: "Rome") == "T SWF T"
  expect codes("Rome w", three_days, home: "ROME") == "SWF"
  expect codes("Málaga w", three_days, home: each("MÁLAGA", "Ma\u{301}laga")) == "SWF"
}

test "a held performer travels with the company, on its last move before their next scene" {
  expect codes("w Rome o w London w", three_days) == "SW T / W T WF"
  expect codes("w Rome d Oslo w", three_shoot_days) == "SW H H T WF T"
}

test "a held performer stays put while the company goes away and comes back" {
  expect codes("w Rome d London w", three_shoot_days) == "SW H H H WF"
}

test "days spent traveling home and back don't count toward the gap" {
  expect codes("Rome w d d d d w", three_days) == "T SW H H H H WF T"
  expect codes("Rome w d d d d d w", three_days) == "T SWD T . . . T PWF T"
  expect codes("w Rome d d w", three_days) == "SW T H H WF T"
  expect codes("w Rome d d d w", three_days) == "SWD . . . T PWF T"
  expect codes("Rome w d w", "minimum gap | 1 | calendar days") == "T SW H WF T"
}

test "nobody travels to their own town because its name was typed another way" {
  expect codes("İzmir w", three_days, home: each("İZMİR", "izmir")) == "SWF"
  expect codes("Diyarbakır w", three_days, home: "DİYARBAKIR") == "SWF"
  expect codes("New\u{a0}York w", three_days, home: each("New York", "New  York")) == "SWF"
  expect codes("w", three_days, home: each("London\u{200e}", "\u{200b}")) == "SWF"
}

fn with_own_gap(minimum: Str, own: Str) -> Text { "minimum gap | {minimum}\nown gap | 1 | {own}\n" }

test "a gap that's one day short of an own gap is held, and one that meets it is released" {
  settings = with_own_gap("2 | calendar days", "4 | calendar days")
  expect codes("w d o d w d o d d w", settings) == "SW H / H WD . . . . PWF"
  expect codes("w d o d w", settings + "days off | paid") == "SW H H H WF"
  expect codes("w d d d d w", settings + "keep | 1") == "SW H H H H WF"
}

test "an own gap is counted in its own unit, without the trips home and back" {
  in_shoot_days = with_own_gap("1 | calendar days", "2 | shoot days")
  expect codes("w d o Rome London w", in_shoot_days) == "SW H / H H WF"
  expect codes("w d o d w", in_shoot_days) == "SWD . . . PWF"
  expect codes("Rome w d d d w", in_shoot_days) == "T SW H H H WF T"
  expect codes("Rome w o d d o w", in_shoot_days) == "T SWD T . . T PWF T"

  in_calendar_days = with_own_gap("1 | shoot days", "3 | calendar days")
  expect codes("w d o o w", in_calendar_days) == "SWD . . . PWF"
  expect codes("Rome w o d o o w", in_calendar_days) == "T SW / H / / WF T"
}

test "an own gap never releases anyone for less than the production's minimum" {
  shorter = with_own_gap("4 | calendar days", "2 | calendar days")
  expect codes("w d d d w", shorter) == "SW H H H WF"
  expect codes("w d d d d w", shorter) == "SWD . . . . PWF"

  // Here the own gap is the larger number, and it's still met first.
  other_unit = with_own_gap("3 | shoot days", "4 | calendar days")
  expect codes("w d o o d w", other_unit) == "SW H / / H WF"
  expect codes("w d d d w", other_unit) == "SW H H H WF"
  expect codes("w d o d d w", other_unit) == "SWD . . . . PWF"
}

test "an own gap holds only its performer, and someone who's kept stays held" with scenarios {
  production = """
    base | London
    minimum gap | 2 | calendar days
    cast | 1 | Mara
    own gap | 1 | 4 | calendar days
    cast | 2 | Tomas
    own gap | 2 | 3 | calendar days
    cast | 3 | Ines
    cast | 4 | Porter
    keep | 4
    own gap | 4 | 3 | calendar days
    """
  plan =
    "day | 2027-03-01\nscene | 1 | 1 | 1, 2, 3, 4\nday\nday\nday\nday\nscene | 2 | 1 | 1, 2, 3, 4\n"
  expect run_dood(production, plan) == CommandResult {
    stdout: """
      Mar 2027  Mon 01  Tue 02  Wed 03  Thu 04  Fri 05
      Day       1       2       3       4       5
      Pages     1       0       0       0       1
      1 Mara    SW      H       H       H       WF
      2 Tomas   SWD                             PWF
      3 Ines    SWD                             PWF
      4 Porter  SW      H       H       H       WF

      {chart_key}

      Cast      Start       Finish      Work  Hold  Travel  Paid  Pages
      1 Mara    2027-03-01  2027-03-05     2     3       0     5      2
      2 Tomas   2027-03-01  2027-03-05     2     0       0     2      2
      3 Ines    2027-03-01  2027-03-05     2     0       0     2      2
      4 Porter  2027-03-01  2027-03-05     2     3       0     5      2

      Shoot days: 5. Scenes: 2. Pages: 2.

      Clashes: none.

      """,
  }
}

test "each own gap is counted in the unit that its line gives" with scenarios {
  production = """
    base | London
    minimum gap | 2 | calendar days
    cast | 1 | Mara
    own gap | 1 | 3 | shoot days
    cast | 2 | Tomas
    own gap | 2 | 4 | calendar days
    cast | 3 | Ines
    own gap | 3 | 2 | shoot days
    """
  plan =
    "day | 2027-03-04\nscene | 1 | 1 | 1, 2, 3\nday\noff\noff\nday\nday\nscene | 2 | 1 | 1, 2, 3\n"
  expect run_dood(production, plan) == CommandResult {
    stdout: """
      Mar 2027  Thu 04  Fri 05  Sat 06  Sun 07
      Day       1       2       off     off
      Pages     1       0
      1 Mara    SW      H       /       /
      2 Tomas   SWD
      3 Ines    SWD

      Mar 2027  Mon 08  Tue 09
      Day       3       4
      Pages     0       1
      1 Mara    H       WF
      2 Tomas           PWF
      3 Ines            PWF

      {chart_key}

      Cast     Start       Finish      Work  Hold  Travel  Paid  Pages
      1 Mara   2027-03-04  2027-03-09     2     2       0     4      2
      2 Tomas  2027-03-04  2027-03-09     2     0       0     2      2
      3 Ines   2027-03-04  2027-03-09     2     0       0     2      2

      Shoot days: 4. Scenes: 2. Pages: 2.

      Clashes: none.

      """,
  }
}

test "someone whose own gap is below the minimum is held until the minimum is met" with scenarios {
  production = """
    base | London
    minimum gap | 4 | calendar days
    cast | 1 | Mara
    own gap | 1 | 2 | calendar days
    cast | 2 | Tomas
    own gap | 2 | 2 | calendar days
    """
  plan = """
    day | 2027-03-01
    scene | 1 | 1 | 1, 2
    day
    day
    day
    day
    scene | 2 | 1 | 1
    day
    scene | 3 | 1 | 2
    """
  expect run_dood(production, plan) == CommandResult {
    stdout: """
      Mar 2027  Mon 01  Tue 02  Wed 03  Thu 04  Fri 05  Sat 06
      Day       1       2       3       4       5       6
      Pages     1       0       0       0       1       1
      1 Mara    SW      H       H       H       WF
      2 Tomas   SWD                                     PWF

      {chart_key}

      Cast     Start       Finish      Work  Hold  Travel  Paid  Pages
      1 Mara   2027-03-01  2027-03-05     2     3       0     5      2
      2 Tomas  2027-03-01  2027-03-06     2     0       0     2      2

      Shoot days: 6. Scenes: 3. Pages: 3.

      Clashes: none.

      """,
  }
}
