import server/scenarios { CommandResult }
import ./main { check_refused, run_cost }
import ./samples { rules_for, sample_rules, sample_schedule }

test "a comment after a home is refused, and isn't taken for another place" with scenarios {
  check_refused(
    rules_for(["1 | Mara", "2 | Tomas", "3 | Ines | London # local"]),
    "day | 2027-03-02\nscene | 1 | 1 | 3\n",
    "rules.txt:5: a place can't have # in it: a comment needs a line of its own",
  )
}

test "a comment is refused after every kind of place" with scenarios {
  place = each("Rome # by air", "Rome#", "# Rome")
  advice = "a place can't have # in it: a comment needs a line of its own"
  if each(true, false) {
    check_refused(sample_rules, "move | 2027-03-01 | {place}", "schedule.txt:1: {advice}")
    return
  }

  production = each(
    "base | {place}\nminimum gap | 4 | calendar days",
    "cast | 4 | Ines | {place}\n{sample_rules}",
    "per diem | {place} | 5\n{sample_rules}",
    "fare | {place} | Oslo | 5\n{sample_rules}",
    "fare | Oslo | {place} | 5\n{sample_rules}",
  )
  check_refused(production, sample_schedule, "rules.txt:1: {advice}")
}

test "a name, a reason, a note and a description may have # in them" with scenarios {
  production = """
    base | London
    minimum gap | 4 | calendar days
    cast | 1 | Mara
    cast | 2 | Cop #2
    unavailable | 2 | 2027-03-11 | tour #3
    rate | 1 | 1000 | 1000
    rate | 2 | 0 | 0
    """
  plan = """
    day | 2027-03-10 | was \u{200e}2027-03-04
    scene | 1 | 1 | 1 | INT. ROOM #12
    day |  | unit #2
    scene | 2 | 1 | 1, 2
    """
  expect run_cost(production, plan) == CommandResult {
    exit_code: 1,
    stdout: """
      Cast      Paid     Fees  Nights  Per diem  Trips  Fares    Total
      1 Mara       2  1000.00       0      0.00      0   0.00  1000.00
      2 Cop #2     1     0.00       0      0.00      0   0.00     0.00
      Total        3  1000.00       0      0.00      0   0.00  1000.00

      Clashes: 1
        2 Cop #2: work on Thu 2027-03-11, but unavailable (tour #3)

      """,
  }
}
