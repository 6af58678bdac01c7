// The prices come first, so that their line numbers start at 1.
import server/scenarios { CommandResult }
import ./lines { Line, refusal }
import ./main { check_refused, run_dood }
import ./rules_file
import ./samples { chart_key, rules_for, sample_rules, sample_schedule }

fn read(text: Str) -> Prices {
  rules_file.parse("{text}\n" + rules_for(["1 | Ann", "2 | Bo"])).prices
}

test "a rate has a day rate, and may have a weekly one" {
  rates = read("rate | 2 | 450 | 1800\nRATE | 01 | 99.95{each("", " |")}").rates
  expect rates[2] == Rate { daily: 45_000, weekly: 180_000 }
  expect rates[1] == Rate { daily: 9_995, weekly: none }
}

test "a weekly rate is refused exactly when it's less than the day rate" {
  amounts = [0, 1, 99, 100, 900, 100_000, 999_999_998, 999_999_999]
  (daily, weekly) = (each(amounts), each(amounts))
  text = "rate | 1 | {money.show(daily)} | {money.show(weekly)}"
  if weekly < daily {
    expect refusal(read, text)
      == "1: the weekly rate is less than the day rate: it may be left out if there's none"
  } else {
    expect read(text).rates[1] == Rate { daily, weekly }
  }
}

test "a weekly rate of 0 is refused, so nobody works for nothing" with scenarios {
  check_refused(
    sample_rules + "rate | 1 | 1000 | 0\nrate | 2 | 450\n",
    sample_schedule,
    "rules.txt:6: the weekly rate is less than the day rate: it may be left out if there's none",
  )
}

test "hold and travel pay are whole percentages, and each defaults to 100" {
  percent = each(0, 50, 100)
  held = read("Hold Pay | {percent}")
  expect (held.hold_pay, held.travel_pay) == (percent, 100)
  traveled = read("travel pay | {percent}")
  expect (traveled.hold_pay, traveled.travel_pay) == (100, percent)

  keyword = each("hold pay", "travel pay")
  expect refusal(read, "{keyword} | {each("101", "-1", "50%", "50.00", "half", "9".repeat(30))}")
    == "1: {keyword} has to be a whole number, from 0 to 100"
}

test "places are compared as elsewhere, and a fare is for either direction" {
  given = read("per diem | İZMİR | 65.50\nfare | new  york | İzmir | 220")
  line = Line { number: 1, keyword: "fare", fields: [] }
  (izmir, new_york) = (places.parse(line, "Izmir"), places.parse(line, "New York"))
  expect given.per_diems.get(izmir.key) == 6_550
  expect given.fares.get(each(route(izmir, new_york), route(new_york, izmir))) == 22_000
}

test "a price that's given twice is refused, even if the two agree" {
  expect refusal(read, "rate | 1 | 5\nrate | 01 | 5")
    == "2: the rate for cast number 1 is given twice"
  keyword = each("hold pay", "travel pay")
  expect refusal(read, "{keyword} | 5\n{keyword} | 5") == "2: \"{keyword}\" is given twice"
  expect refusal(read, "per diem | Rome | 5\nper diem | ROME | 5")
    == "2: the per diem for ROME is given twice"
  (from, to) = each(("ROME", "Oslo"), ("Oslo", "ROME"))
  expect refusal(read, "fare | Rome | Oslo | 5\nfare | {from} | {to} | 5")
    == "2: the fare between {from} and {to} is given twice"
}

test "fares that share a place, or the letters of two, are different fares" {
  expect read("fare | a | bc | 1\nfare | ab | c | 2\nfare | c | a | 3").fares.size == 3
}

test "an unlisted cast number, and a fare from a place to itself, are refused" {
  expect refusal(read, "rate | 3 | 5") == "1: cast number 3 isn't in the cast list"
  expect refusal(read, "fare | Rome | ROME | 0") == "1: this fare is from Rome to itself"
}

test "a line with a field too few or too many is refused" {
  expect refusal(read, each("rate | 1", "rate | 1 | | 5", "rate | 1 | 5 | 5 | 5"))
    == `1: expected "rate | CAST NUMBER | DAY RATE | WEEKLY RATE"`
  expect refusal(read, each("hold pay", "hold pay |", "hold pay | 5 | 5"))
    == `1: expected "hold pay | PERCENTAGE"`
  expect refusal(read, each("per diem | Rome", "per diem | | 5", "per diem | Rome | 5 | 5"))
    == `1: expected "per diem | PLACE | AMOUNT"`
  expect refusal(read, each("fare | Rome | 5", "fare | Rome | | 5", "fare | Rome | Oslo | 5 | 5"))
    == `1: expected "fare | PLACE | PLACE | AMOUNT"`
}

test "a malformed amount is refused wherever it stands" {
  start = each("rate | 1", "rate | 1 | 5", "per diem | Rome", "fare | Rome | Oslo")
  expect refusal(read, "{start} | 65.5")
    == `1: "65.5" isn't an amount such as 450 or 65.50, up to 9999999.99`
}

test "without --cost, prices change nothing, but they have to be sound" with scenarios {
  tuesday = "day | 2027-03-02 | was 2027-03-04\nscene | 1 | 1 | 1\n"
  twice = rules_for(["1 | Ann"]) + "fare | London | Rome | 150\nfare | ROME | London | 150\n"
  check_refused(twice, tuesday, "rules.txt:5: the fare between ROME and London is given twice")

  no_fare = rules_for(["1 | Ann | Londn"]) + "rate | 1 | 100\nper diem | London | 90\n"
  expect run_dood(no_fare, tuesday) == CommandResult {
    stdout: """
      Mar 2027  Mon 01  Tue 02  Wed 03
      Day       off     1       off
      Pages             1
      1 Ann     T       SWF     T

      {chart_key}

      Cast   Start       Finish      Work  Hold  Travel  Paid  Pages
      1 Ann  2027-03-02  2027-03-02     1     0       2     3      1

      Shoot days: 1. Scenes: 1. Pages: 1.

      Clashes: none.

      """,
  }
}
