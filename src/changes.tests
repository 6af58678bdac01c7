import ./rules
import ./schedule_file

const rules_text = """
  base | London
  minimum gap | 2 | shoot days
  cast | 1 | Ann
  cast | 2 | Bo
  """

// Each schedule is written on one line, with semicolons for its line breaks.
fn compare(old_text: Str, new_text: Str) -> Text {
  production = rules.parse(rules_text)
  before = schedule_file.parse(old_text.replace(";", "\n"), production)
  after = schedule_file.parse(new_text.replace(";", "\n"), production)
  old_bookings = booking.book_cast(before, production)
  report(before, old_bookings, after, booking.book_cast(after, production))
}

fn told(old_text: Str, new_text: Str) -> Text { compare(old_text, new_text).lines()[0] }

const monday = "day | 2027-03-01;"
const nobody = "Nobody needs to be told."

test "a performer is told each date that differs, and their new totals" {
  before = monday + "scene|1|1|1; day; scene|2|1|2; day; scene|3|3/8|1"
  after = monday + "scene|1|1|1; day; scene|2|1|2; day; day; scene|3|3/8|1"
  expect compare(before, after) == """
    Must be told: 1 Ann

    1 Ann
      Tue 2027-03-02  hold -> released
      Wed 2027-03-03  work in London on sc. 3 (3/8) -> released
      Thu 2027-03-04  free -> work in London on sc. 3 (3/8)
      Days: work 2, hold 1 -> 0, travel 0, paid 3 -> 2

    """
}

test "a performer whose scenes stay put is told if a day off takes away a hold" {
  expect told(
    monday + "scene|1|1|1; day; day; scene|2|1|1",
    monday + "scene|1|1|1; off; day; scene|2|1|1",
  ) == "Must be told: 1 Ann"
}

test "schedules are compared by date, and not by shoot day" {
  plan = monday + "scene|1|1|1"
  expect told(plan, "day | 2027-02-28; day; scene|1|1|1") == nobody
  expect told(plan, "day | {each("2027-03-02", "2026-03-01")}; scene|1|1|1")
    == "Must be told: 1 Ann"
}

test "a performer who's added or written out is told" {
  expect told(monday + "scene|1|1|1", monday + "scene|1|1|2") == "Must be told: 1 Ann, 2 Bo"
  expect told(monday + "scene|1|1|1", monday + "scene|1|1|1,2") == "Must be told: 2 Bo"
}

test "other scenes, other pages or another place on the same date are a change" {
  expect told(monday + "scene|1|1|1", monday + "scene|2|1|1") == "Must be told: 1 Ann"
  expect told(
    monday + "scene|1|1 of 3|1; day; scene|1|2 of 3|1",
    monday + "scene|1|2 of 3|1; day; scene|1|1 of 3|1",
  ) == "Must be told: 1 Ann"
  expect told("move|2027-03-01|Rome; day; scene|1|1|1", "move|2027-03-01|Oslo; day; scene|1|1|1")
    == "Must be told: 1 Ann"
}

test "the order within a day, a description and a place's capitals aren't a change" {
  expect told(
    "move|2027-03-01|Rome; day; scene|1|1|1|INT. HALL; scene|2|1|1,2",
    "move|2027-03-01|ROME; day; scene|2|1|2,1; scene|1|1|1|INT. LOBBY",
  ) == nobody
}

test "only those in a scene that moves are told, though others work on both days" {
  expect told(
    monday + "scene|1|1|1; scene|2|1|2; scene|3|1|2; day; scene|4|1|1,2",
    monday + "scene|1|1|1; scene|2|1|2; day; scene|4|1|1,2; scene|3|1|2",
  ) == "Must be told: 2 Bo"
}

test "a performer in one part of a scene is told if the whole scene gets longer" {
  expect told(
    monday + "scene|1|1 of 2|1; day; scene|1|1 of 2",
    monday + "scene|1|1 of 3|1; day; scene|1|2 of 3",
  ) == "Must be told: 1 Ann"
}

test "nobody is told that the same pages of a scene are cut into other parts on the same day" {
  whole = monday + "scene|7|2|1,2"
  expect told(whole, monday + "scene|7|2 of 2|1,2") == nobody
  expect told(whole, monday + "scene|7|1 of 2|1,2; scene|7|1 of 2|1") == "Must be told: 2 Bo"
  expect told(monday + "scene|7|2|1", monday + "scene|7|2 of 2|1; day; scene|7|0 of 2|2")
    == "Must be told: 2 Bo"
}
