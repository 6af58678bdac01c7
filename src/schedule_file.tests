import server/scenarios
import ./lines { refusal }
import ./main { check_refused, run_dood }
import ./pasted { chars_where }
import ./samples { rules_for, sample_rules }

const monday = "day | 2027-03-01\n"

fn read(text: Str) -> Schedule {
  parse(text, rules_file.parse(rules_for(["1 | Ann", "2 | Bo"])))
}

test "scenes belong to the day above them, and dates follow on" {
  plan = read("""
    day | 2028-02-28
    scene | 1a | 2 3/8 | 1, 2 | INT. KITCHEN - DAY
    scene | 2 | 7/8
    off | | Leap day
    day | 2028-03-01
    day
    scene | 3 | 6/8 | 2 1
    """)
  expect plan.days.map(day => day.kind) == [:off, :shoot, :off, :shoot, :shoot, :off]
  expect "{plan.date(4)}" == "2028-03-02"
  expect plan.days[1].scenes.map(scene => (scene.number, scene.cast)) == [("1A", [1, 2]), ("2", [])]
  expect plan.days.map(day => day.length()) == [0, 26, 0, 0, 6, 0]
  expect plan.length() == 32
}

test "a schedule starts with a date" {
  expect refusal(read, "# Nothing yet") == "0: the schedule has no days"
  expect refusal(read, each("day", "scene | 1 | 1 | 1"))
    == `1: the schedule has to start with a date, as in "day | 2027-03-01"`
  expect refusal(read, "day | 2027-02-29") == `1: "2027-02-29" isn't a date such as 2027-03-01`
}

test "a date can't be skipped, repeated or out of order" {
  date = each("2027-03-03", "2027-03-01", "2027-02-28", "2207-03-02")
  expect refusal(read, "{monday}day | {date}")
    == "2: this day is 2027-03-02, not {date}: each day needs one line, in order"
}

test "a note that's nothing but a date is refused, real or not" {
  date = each("2027-03-03", "2027-03-02", "2027-02-30", "0000-00-00", "9999-99-99")
  expect refusal(read, "{monday}{each("day", "OFF")} | {each("2027-03-02", "")} |\u{a0}{date} ")
    == "2: a note can't be just a date: each day needs a line of its own"
}

test "a note with more in it, or with a date in another form, stays a note" {
  note = each(
    "was 2027-03-04",
    "2027-03-04?",
    "12027-03-04",
    "2027-03-02..2027-03-03",
    "2027-3-4",
    "2027/03/04",
    "04-03-2027",
    "2027–03–04",
    "２０２７-０３-０４",
  )
  expect refusal(read, "{monday}{each("day", "off")} | | {note}") == "accepted"
}

test "a note that looks like nothing but a date is refused, and one with more in it isn't" {
  start = "{monday}{each("day", "off")} | |"
  for date in pasted.dates_like("2027-03-03") {
    expect refusal(read, "{start} {date}")
      == "2: a note can't be just a date: each day needs a line of its own"
    expect refusal(read, "{start} was {date}") == "accepted"
    expect refusal(read, "{start} {date}?") == "accepted"
  }
}

test "a second date on a day off is refused, and isn't taken for a note" with scenarios {
  check_refused(
    sample_rules,
    "day | 2027-03-05\nscene | 1 | 1 | 1\noff | 2027-03-06 | 2027-03-07\nday\nscene | 2 | 1 | 1\n",
    "schedule.txt:3: a note can't be just a date: each day needs a line of its own",
  )
}

test "a pasted date is refused as a note, as a typed one is" with scenarios {
  check_refused(
    sample_rules + "unavailable | 2 | 2027-03-08\n",
    "day | 2027-03-05\noff | 2027-03-06 | \u{200e}2027-03-07\nday\nscene | 1 | 1 | 2\n",
    "schedule.txt:2: a note can't be just a date: each day needs a line of its own",
  )
}

test "a scene's description may be a date" {
  expect refusal(read, monday + "scene | 1 | 1 | 1 | 2027-03-04") == "accepted"
}

test "the calendar has to have a day to travel on at each end" {
  limits = "a schedule has to fit between 0000-01-02 and 9999-12-30"
  expect refusal(read, "day | 0000-01-01") == "1: {limits}"
  expect refusal(read, "day | 9999-12-30\nday") == "2: {limits}"
  expect refusal(read, "day | {each("0000-01-02", "9999-12-30")}") == "accepted"
}

test "a move takes a day, and the company stays where it went" {
  plan = read(monday + "move | | Lisbon\nday")
  expect plan.days.map(day => day.place.name) == ["London", "London", "Lisbon", "Lisbon", "Lisbon"]
  expect refusal(read, monday + "move | Lisbon")
    == `2: expected "move | DATE | PLACE", where DATE may be blank`
  expect refusal(read, monday + "move | | LONDON") == "2: the company is already in London"
  expect refusal(read, monday + "move | | Oslo\nscene | 1 | 1")
    == `3: a scene has to be under a "day" line`
}

test "a mistake in a scene is refused with its line" {
  expect refusal(read, monday + "off\nscene | 1 | 1") == `3: a scene has to be under a "day" line`
  expect refusal(read, monday + "scene | 1")
    == `2: expected "scene | NUMBER | PAGES | CAST | DESCRIPTION"`
  expect refusal(read, monday + "scene | 1 | 1/2")
    == `2: "1/2" isn't a length such as 2, 3/8 or 2 3/8`
  expect refusal(read, monday + "scene | 1 | 1 | 3") == "2: cast number 3 isn't in the cast list"
  expect refusal(read, monday + "scene | 1 | 1 | 1, 1") == "2: cast number 1 is in this scene twice"
  expect refusal(read, monday + "scene | 1 | 1 | INT. HALL") == `2: "INT." isn't a cast number`
  expect refusal(read, monday + "scene | 1a | 1\nscene | 1A | 1")
    .starts_with("3: scene 1A is scheduled twice")
  expect refusal(read, monday + "secne | 1 | 1")
    .starts_with("2: expected a line that starts with day")
}

test "pages that add up to too many to count are refused" {
  expect refusal(read, monday + "scene | 1 | {Int.max_value()}/8\nscene | 2 | 1/8")
    == "3: there are too many pages to count"
}

test "a scene shot over two days is counted in its declared parts" {
  plan = read(monday + "scene | 7 | 1 3/8 of 3 | 1, 2\nday\nscene | 7 | 1 5/8 of 3 | 2")
  expect plan.days.map(day => day.length()) == [0, 11, 13, 0]
  expect plan.days[1..3].map(day => day.scenes[0].cast) == [[1, 2], [2]]
  expect plan.length() == 24
  expect plan.scene_count() == 1
}

test "a scene's parts have to add up to the whole" {
  first = monday + "scene | 7 | 1 3/8 of 3\nday\n"
  expect refusal(read, first) == "2: the parts of scene 7 add up to 1 3/8 pages, not 3"
  expect refusal(read, first + "scene | 7 | 1 6/8 of 3")
    == "2: the parts of scene 7 add up to 3 1/8 pages, not 3"
  expect refusal(read, first + "scene | 7 | 1 5/8 of 4")
    == "4: the parts of scene 7 add up to 3 pages, not 4"
  expect refusal(read, first + "scene | 7 | 1 5/8")
    == `4: scene 7 is scheduled twice: write each part's pages as in "3/8 of 2"`
  expect refusal(read, first + "scene | 7 | 1 5/8 of all")
    == `4: "all" isn't a length such as 2, 3/8 or 2 3/8`
}

test "parts that don't add up in a revised schedule are refused with that file's line"
    with scenarios {
  start = monday + "scene | 7 | 1 3/8 of 3 | 1\nday\n"
  check_refused(
    rules_for(["1 | Mara"]),
    start + "scene | 7 | 1 5/8 of 3 | 1\n",
    "revised.txt:2: the parts of scene 7 add up to 2 7/8 pages, not 3",
    revised: start + "scene | 7 | 1 4/8 of 3 | 1\n",
  )
}

test "keywords ignore case, and so does the `of` in a part's length" {
  plan = read("""
    DAY | 2027-03-01
    Scene | 7 | 1 OF 2
    MOVE | | Oslo
    OFF
    Day
    SCENE | 7 | 1 Of 2
    """)
  expect plan.days.map(day => day.kind) == [:off, :shoot, :move, :off, :shoot, :off]
  expect plan.days.flat_map(day => day.scenes.map(scene => scene.part_of)) == [some(16), some(16)]
  expect refusal(read, monday + "scene | 7 | 1 OF ALL")
    == `2: "ALL" isn't a length such as 2, 3/8 or 2 3/8`
}

test "a scene's number ignores case in any alphabet, and how an accent was typed" {
  (one, other, shown) =
    each(("1é", "1É", "1É"), ("1e\u{301}", "1É", "1É"), ("1б", "1Б", "1Б"), ("1ß", "1ẞ", "1SS"))
  expect refusal(read, monday + "scene | {one} | 1\nscene | {other} | 1")
    .starts_with("3: scene {shown} is scheduled twice")
  expect read(monday + "scene | {one} | 1 of 2\nday\nscene | {other} | 1 of 2").scene_count() == 1
}

test "an accent makes another scene" {
  expect read(monday + "scene | 1e | 1\nscene | 1é | 1").scene_count() == 2
}

test "a scene isn't counted twice because its number was typed another way" {
  (one, other) = each(("7", "7\u{200b}"), ("7 pt", "7\u{a0}pt"), ("7i", "7İ"))
  expect refusal(read, monday + "scene | {one} | 1\nscene | {other} | 1")
    .contains("scheduled twice")
}

// Places and scene numbers are both names that people type, and they have to follow one rule.
fn is_same_name(one: Str, other: Str) -> Bool {
  as_place = refusal(read, monday + "move | | {one}\nmove | | {other}")
  as_scene = refusal(read, monday + "scene | {one} | 1\nscene | {other} | 1")
  is_same = as_place.contains("is already in")
  expect if is_same {
    as_scene.contains("is scheduled twice")
  } else {
    as_place == "accepted" and as_scene == "accepted"
  }

  is_same
}

test "a name is the same in capitals and in small letters, in every alphabet" {
  for letter in chars_where(char => unicode.is_upper(char) or unicode.is_lower(char)) {
    name = "a{letter}b"
    expect is_same_name(name, unicode.upper(name))
    expect is_same_name(name, unicode.lower(name))
    expect is_same_name(name, unicode.nfd(name))
  }

  // Turkish and Azerbaijani pair these in their own way.
  expect is_same_name("aib", "AİB") and is_same_name("aıb", "AIB")
}

test "a name is the same with any spaces between its words, or with marks that can't be seen" {
  for space in pasted.spaces {
    expect is_same_name("La Paz", "La{space}Paz") and is_same_name("La Paz", "La {space}Paz")
  }

  for mark in pasted.marks {
    expect is_same_name("La Paz", "{mark} La {mark} P{mark}az{mark}")
  }
}

test "any other letter, digit, accent or word makes another name" {
  pieces = ["", "a", "á", "b", "i", "í", "z", "ż", "s", "ş", "0", "7", "-", " c", "c", "б", "東"]
  (one, other) = (each(pieces), each(pieces))
  expect is_same_name("1{one}", "1{other}") == (one == other)
}

test "Lisboa isn't Lisbon, and scene 07 isn't scene 7" with scenarios {
  lisboa = "base | Lisbon\nminimum gap | 1 | shoot days\ncast | 1 | Ines | Lisboa"
  sevens = "day | 2027-03-02\nscene | 7 | 1 | 1\nscene | 07 | 1 | 1"
  printed = run_dood(lisboa, sevens).stdout
  expect printed.contains("1 Ines    T       SWF     T\n")
  expect printed.contains("Scenes: 2. Pages: 2.\n")
}
