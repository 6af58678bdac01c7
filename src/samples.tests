// Input files, and pieces of output, that the tests of several subjects share.

// Returns rules with a base in London on line 1, the minimum gap on line 2, and then a line for
// each performer, who's given as in "3 | Ines | Lisbon". More lines can be added at the end.
pub fn rules_for(cast: [Str], gap: Str = "4 | calendar days") -> Text {
  "base | London\nminimum gap | {gap}\n" + cast.map(fields => "cast | {fields}\n").join("")
}

pub const sample_rules = rules_for(["1 | Ann", "2 | Bo", "3 | Cy"], gap: "3 | shoot days")

// Ann works in London. Bo starts there and is held until his scene in Rome. Cy has no scenes.
pub const sample_schedule = """
  day | 2027-04-29
  scene | 1 | 7/8 | 1, 2
  scene | 2 | 1 3/8 of 2 | 1
  day
  scene | 2 | 5/8 of 2 | 1
  move | | Rome
  off
  day
  scene | 3 | 1 4/8 | 2
  """

// This is written out, and not taken from chart.stet, so that a slip there is caught.
pub const chart_key = """
  S start, W work, F finish, H hold, T travel, D drop (released), P pickup
  / unpaid day off, ! clash with an unavailable date
  """

// A production that has every kind of price, and a schedule that needs them all.
pub const lisbon_rules = """
  base | London
  minimum gap | 4 | calendar days
  cast | 1 | Mara
  keep | 1
  cast | 2 | Tomas
  unavailable | 2 | 2027-03-10..2027-03-12 | wedding
  cast | 3 | Ines | Lisbon
  cast | 4 | Porter
  cast | 5 | Nurse
  rate | 1 | 1000 | 4000
  rate | 2 | 450 | 1800
  rate | 3 | 600
  rate | 4 | 200
  hold pay | 50
  travel pay | 75
  per diem | Lisbon | 65.50
  fare | London | Lisbon | 220
  """

pub const lisbon_schedule = """
  day | 2027-03-01
  scene | 1 | 1 | 1, 2, 4
  day
  scene | 2 | 1 | 1, 2
  day
  scene | 3 | 1 | 1
  day
  scene | 4 | 1 | 1, 4
  move |  | Lisbon
  off
  off
  day
  scene | 5 | 1 | 2, 3
  day
  scene | 6 | 1 | 1, 3
  """

// Returns a schedule with a day for each word of `pattern`, after a day off that carries the date.
// w is a day on which cast number 1 works, d is a shoot day without them, o is a day off, and any
// other word is a move to there.
pub fn schedule_like(pattern: Str) -> Text {
  var text = "off | 2027-02-28\n"
  for at, word in pattern.words().list() {
    text.add(match word {
      "w" => "day\nscene | {at} | 1 | 1\n"
      "d" => "day\nscene | {at} | 1\n"
      "o" => "off\n"
      else => "move | | {word}\n"
    })
  }

  text
}
