import server/scenarios { CommandResult }
import ./main { run_dood }
import ./rules_file
import ./samples { rules_for, sample_rules }
import ./schedule_file

// Each schedule is written on one line, with semicolons for its line breaks.
fn compare(old_text: Str, new_text: Str) -> Text {
  production = rules_file.parse(rules_for(["1 | Ann", "2 | Bo"], gap: "2 | shoot days"))
  before = schedule_file.parse(old_text.replace(";", "\n"), production)
  after = schedule_file.parse(new_text.replace(";", "\n"), production)
  old_bookings = booking.book_cast(before, production)
  report(before, old_bookings, after, booking.book_cast(after, production))
}

fn told(old_text: Str, new_text: Str) -> Text { compare(old_text, new_text).lines()[0] }

const monday = "day | 2027-03-01;"
const nobody = "Nobody needs to be told."

test "a performer is told each date that differs, and their new totals" {
  before = monday + "scene|1|1|1; day; scene|2|1|2; day; scene|3|3/8|1"
  after = monday + "scene|1|1|1; day; scene|2|1|2; day; day; scene|3|3/8|1"
  expect compare(before, after) == """
    Must be told: 1 Ann

    1 Ann
      Tue 2027-03-02  hold -> released
      Wed 2027-03-03  work in London on sc. 3 (3/8) -> released
      Thu 2027-03-04  free -> work in London on sc. 3 (3/8)
      Days: work 2, hold 1 -> 0, travel 0, paid 3 -> 2

    """
}

test "a performer whose scenes stay put is told if a day off takes away a hold" {
  expect told(
    monday + "scene|1|1|1; day; day; scene|2|1|1",
    monday + "scene|1|1|1; off; day; scene|2|1|1",
  ) == "Must be told: 1 Ann"
}

test "schedules are compared by date, and not by shoot day" {
  plan = monday + "scene|1|1|1"
  expect told(plan, "day | 2027-02-28; day; scene|1|1|1") == nobody
  expect told(plan, "day | {each("2027-03-02", "2026-03-01")}; scene|1|1|1")
    == "Must be told: 1 Ann"
}

test "a performer who's added or written out is told" {
  expect told(monday + "scene|1|1|1", monday + "scene|1|1|2") == "Must be told: 1 Ann, 2 Bo"
  expect told(monday + "scene|1|1|1", monday + "scene|1|1|1,2") == "Must be told: 2 Bo"
}

test "other scenes, other pages or another place on the same date are a change" {
  expect told(monday + "scene|1|1|1", monday + "scene|2|1|1") == "Must be told: 1 Ann"
  expect told(
    monday + "scene|1|1 of 3|1; day; scene|1|2 of 3|1",
    monday + "scene|1|2 of 3|1; day; scene|1|1 of 3|1",
  ) == "Must be told: 1 Ann"
  expect told("move|2027-03-01|Rome; day; scene|1|1|1", "move|2027-03-01|Oslo; day; scene|1|1|1")
    == "Must be told: 1 Ann"
}

test "the order within a day, a description and a place's capitals aren't a change" {
  expect told(
    "move|2027-03-01|Rome; day; scene|1|1|1|INT. HALL; scene|2|1|1,2",
    "move|2027-03-01|ROME; day; scene|2|1|2,1; scene|1|1|1|INT. LOBBY",
  ) == nobody
}

test "only those in a scene that moves are told, though others work on both days" {
  expect told(
    monday + "scene|1|1|1; scene|2|1|2; scene|3|1|2; day; scene|4|1|1,2",
    monday + "scene|1|1|1; scene|2|1|2; day; scene|4|1|1,2; scene|3|1|2",
  ) == "Must be told: 2 Bo"
}

test "a performer in one part of a scene is told if the whole scene gets longer" {
  expect told(
    monday + "scene|1|1 of 2|1; day; scene|1|1 of 2",
    monday + "scene|1|1 of 3|1; day; scene|1|2 of 3",
  ) == "Must be told: 1 Ann"
}

test "nobody is told that the same pages of a scene are cut into other parts on the same day" {
  whole = monday + "scene|7|2|1,2"
  expect told(whole, monday + "scene|7|2 of 2|1,2") == nobody
  expect told(whole, monday + "scene|7|1 of 2|1,2; scene|7|1 of 2|1") == "Must be told: 2 Bo"
  expect told(monday + "scene|7|2|1", monday + "scene|7|2 of 2|1; day; scene|7|0 of 2|2")
    == "Must be told: 2 Bo"
}

test "a notice gives the whole scene's new length, and recut parts are no change" with scenarios {
  production = rules_for(["1 | Mara", "2 | Tomas", "3 | Ines"])
  plan = """
    day | 2027-03-01
    scene | 1 | 2 | 1
    scene | 2 | 3/8 | 1
    day
    scene | 7 | 1 of 2 | 2
    day
    scene | 7 | 1 of 2 | 3
    """
  revised = """
    day | 2027-03-01
    scene | 2 | 3/8 | 1
    scene | 1 | 5/8 of 2 | 1
    scene | 1 | 1 3/8 of 2 | 1
    day
    scene | 7 | 1 of 2 4/8 | 2
    day
    scene | 7 | 1 4/8 of 2 4/8 | 3
    """
  expect run_dood(production, plan, revised) == CommandResult {
    stdout: """
      Must be told: 2 Tomas, 3 Ines

      2 Tomas
        Tue 2027-03-02  work in London on sc. 7 (1 of 2) -> work in London on sc. 7 (1 of 2 4/8)
        Days: work 1, hold 0, travel 0, paid 1

      3 Ines
        Wed 2027-03-03  work in London on sc. 7 (1 of 2) -> work in London on sc. 7 (1 4/8 of 2 4/8)
        Days: work 1, hold 0, travel 0, paid 1

      Clashes before: none.

      Clashes now: none.

      """,
  }
}

test "nobody is told of a drop and pickup that changes no paid day" with scenarios {
  short = rules_for(["2 | Tomas"], gap: "2 | shoot days")
  held = "day | 2027-03-05\nscene | 1 | 2 | 2\noff\noff\nday\nscene | 2 | 1 | 2\n"
  dropped = "day | 2027-03-05\nscene | 1 | 2 | 2\nday\nday\nday\nscene | 2 | 1 | 2\n"
  expect run_dood(short, held, dropped) == CommandResult {
    stdout: "Nobody needs to be told.\n\nClashes before: none.\n\nClashes now: none.\n",
  }
}

test "a notice leaves out a travel day that keeps its date" with scenarios {
  rome = "move | 2027-03-01 | Rome\nday\nscene | 1 | 1 | 1"
  oslo = "move | 2027-03-01 | Oslo\nday\nscene | 1 | 1 | 1"
  expect run_dood(sample_rules, rome, oslo).stdout.starts_with("""
    Must be told: 1 Ann

    1 Ann
      Tue 2027-03-02  work in Rome on sc. 1 (1) -> work in Oslo on sc. 1 (1)
      Days: work 1, hold 0, travel 2, paid 3

    """)
}

test "a reshuffle that takes a gap below an own gap tells of the new holds" with scenarios {
  production = """
    base | London
    minimum gap | 2 | calendar days
    cast | 1 | Mara
    own gap | 1 | 4 | calendar days
    cast | 2 | Tomas
    """
  plan = "day | 2027-03-01\nscene | 1 | 1 | 1, 2\nday\nday\nday\nday\nday\nscene | 2 | 1 | 1, 2\n"
  revised =
    "day | 2027-03-01\nscene | 1 | 1 | 1, 2\nday\nday\nday\nday\nscene | 2 | 1 | 1, 2\nday\n"
  expect run_dood(production, plan, revised) == CommandResult {
    stdout: """
      Must be told: 1 Mara, 2 Tomas

      1 Mara
        Tue 2027-03-02  released -> hold
        Wed 2027-03-03  released -> hold
        Thu 2027-03-04  released -> hold
        Fri 2027-03-05  released -> work in London on sc. 2 (1)
        Sat 2027-03-06  work in London on sc. 2 (1) -> free
        Days: work 2, hold 0 -> 3, travel 0, paid 2 -> 5

      2 Tomas
        Fri 2027-03-05  released -> work in London on sc. 2 (1)
        Sat 2027-03-06  work in London on sc. 2 (1) -> free
        Days: work 2, hold 0, travel 0, paid 2

      Clashes before: none.

      Clashes now: none.

      """,
  }
}
