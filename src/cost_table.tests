import server/scenarios { CommandResult }
import ./main { run_cost }
import ./samples { lisbon_rules, lisbon_schedule, rules_for }

test "--cost prices each performer, and adds up each column" with scenarios {
  expect run_cost(lisbon_rules, lisbon_schedule) == CommandResult {
    stdout: """
      Cast      Paid      Fees  Nights  Per diem  Trips   Fares     Total
      1 Mara       8   6250.00       5    327.50      2  440.00   7017.50
      2 Tomas      5   2025.00       2    131.00      2  440.00   2596.00
      3 Ines       2   1200.00       0      0.00      0    0.00   1200.00
      4 Porter     4    600.00       0      0.00      0    0.00    600.00
      5 Nurse      0      0.00       0      0.00      0    0.00      0.00
      Total       19  10075.00       7    458.50      4  880.00  11413.50

      Clashes: none.

      """,
  }
}

test "--cost prices a reshuffle, and still reports its clashes" with scenarios {
  revised = """
    day | 2027-03-01
    scene | 1 | 1 | 1, 2, 4
    day
    scene | 4 | 1 | 1, 4
    day
    scene | 3 | 1 | 1
    day
    scene | 2 | 1 | 1, 2
    move |  | Lisbon
    off
    off
    day
    scene | 6 | 1 | 1, 3
    day
    scene | 5 | 1 | 2, 3
    """
  expect run_cost(lisbon_rules, lisbon_schedule, revised) == CommandResult {
    exit_code: 1,
    stdout: """
      Cast        Before       Now     Fees  Per diem  Fares   Change
      1 Mara     7017.50   6452.00  -500.00    -65.50   0.00  -565.50
      2 Tomas    2596.00   3467.50  +675.00   +196.50   0.00  +871.50
      3 Ines     1200.00   1200.00     0.00      0.00   0.00     0.00
      4 Porter    600.00    400.00  -200.00      0.00   0.00  -200.00
      5 Nurse       0.00      0.00     0.00      0.00   0.00     0.00
      Total     11413.50  11519.50   -25.00   +131.00   0.00  +106.00

      Clashes before: none.

      Clashes now: 1
        2 Tomas: travel on Wed 2027-03-10, but unavailable (wedding)

      """,
  }
}

test "a reshuffle that saves money and cures a clash exits with 0" with scenarios {
  production = """
    base | London
    minimum gap | 4 | calendar days
    cast | 1 | Mara
    unavailable | 1 | 2027-03-02 | play
    cast | 2 | Ines | Lisbon
    rate | 1 | 500
    rate | 2 | 300 | 1000
    hold pay | 50
    per diem | London | 90
    fare | London | Lisbon | 220
    """
  plan = """
    day | 2027-03-01
    scene | 1 | 1 | 1, 2
    day
    day
    scene | 2 | 1 | 1, 2
    """
  revised = """
    day | 2027-03-08
    scene | 1 | 1 | 1, 2
    scene | 2 | 1 | 1, 2
    """
  expect run_cost(production, plan, revised) == CommandResult {
    stdout: """
      Cast     Before      Now     Fees  Per diem  Fares    Change
      1 Mara  1250.00   500.00  -750.00      0.00   0.00   -750.00
      2 Ines  1800.00  1520.00  -100.00   -180.00   0.00   -280.00
      Total   3050.00  2020.00  -850.00   -180.00   0.00  -1030.00

      Clashes before: 1
        1 Mara: hold on Tue 2027-03-02, but unavailable (play)

      Clashes now: none.

      """,
  }
}

test "with no cast, --cost has only its totals" with scenarios {
  expect run_cost(rules_for([]), "day | 2027-03-02\n").stdout == """
    Cast   Paid  Fees  Nights  Per diem  Trips  Fares  Total
    Total     0  0.00       0      0.00      0   0.00   0.00

    Clashes: none.

    """
}
