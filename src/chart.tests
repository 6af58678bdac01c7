import server/scenarios { CommandResult }
import ./main { run_dood }
import ./samples { chart_key, rules_for, sample_rules, sample_schedule }

test "the chart has a block for each week, and then the totals" with scenarios {
  expect run_dood(sample_rules, sample_schedule) == CommandResult {
    stdout: """
      Apr 2027  Thu 29  Fri 30  Sat 01  Sun 02
      Day       1       2       move    off
      Pages     2 2/8   5/8
      1 Ann     SW      WF
      2 Bo      SW      H       T       /
      Move to Rome on 2027-05-01.

      May 2027  Mon 03  Tue 04
      Day       3       off
      Pages     1 4/8
      2 Bo      WF      T

      {chart_key}

      Cast   Start       Finish      Work  Hold  Travel  Paid  Pages
      1 Ann  2027-04-29  2027-04-30     2     0       0     2  2 7/8
      2 Bo   2027-04-29  2027-05-03     2     1       2     5  2 3/8
      3 Cy   -           -              0     0       0     0      0

      Shoot days: 3. Scenes: 3. Pages: 4 3/8.

      Clashes: none.

      """,
  }
}

test "a split scene counts once, and each performer has the pages of their own parts"
    with scenarios {
  production = rules_for(["1 | Mara", "2 | Tomas", "3 | Ines"])
  plan = """
    day | 2027-03-01
    scene | 1 | 7/8 | 1, 3
    scene | 7a | 1 3/8 of 3 | 1, 2
    day
    scene | 7A | 1 5/8 of 3 | 1
    scene | 8 | 0 |
    day
    scene | 9 | 5/8 | 2
    """
  expect run_dood(production, plan) == CommandResult {
    stdout: """
      Mar 2027  Mon 01  Tue 02  Wed 03
      Day       1       2       3
      Pages     2 2/8   1 5/8   5/8
      1 Mara    SW      WF
      2 Tomas   SW      H       WF
      3 Ines    SWF

      {chart_key}

      Cast     Start       Finish      Work  Hold  Travel  Paid  Pages
      1 Mara   2027-03-01  2027-03-02     2     0       0     2  3 7/8
      2 Tomas  2027-03-01  2027-03-03     2     1       0     3      2
      3 Ines   2027-03-01  2027-03-01     1     0       0     1    7/8

      Shoot days: 3. Scenes: 4. Pages: 4 4/8.

      Clashes: none.

      """,
  }
}

test "a week keeps its days across a new year, and travel outside the schedule is shown"
    with scenarios {
  production = """

    \u{feff}base | London
    minimum gap | 4 | calendar days
    days off | paid
    cast | 1 | Ines | Lisbon
    unavailable | 1 | 2027-12-28..2027-12-30 | play
    unavailable | 1 | 2027-12-30 | dentist
    unavailable | 1 | 2028-01-04

    """.replace("\n", "\r\n")
  plan = "day | 2027-12-31\rscene | 1 | 1 | 1\roff\roff\rday\rscene | 2 | 4/8 | 1\r"
  expect run_dood(production, plan) == CommandResult {
    exit_code: 1,
    stdout: """
      Dec 2027  Thu 30  Fri 31  Sat 01  Sun 02
      Day       off     1       off     off
      Pages             1
      1 Ines    T!      SW      H       H

      Jan 2028  Mon 03  Tue 04
      Day       2       off
      Pages     4/8
      1 Ines    WF      T!

      {chart_key}

      Cast    Start       Finish      Work  Hold  Travel  Paid  Pages
      1 Ines  2027-12-31  2028-01-03     2     2       2     6  1 4/8

      Shoot days: 2. Scenes: 2. Pages: 1 4/8.

      Clashes: 2
        1 Ines: travel on Thu 2027-12-30, but unavailable (play; dentist)
        1 Ines: travel on Tue 2028-01-04, but unavailable

      """,
  }
}

test "travel on the first and last days of the calendar is shown and compared" with scenarios {
  abroad = "base | Oslo\nminimum gap | 1 | shoot days\ncast | 1 | Ann | Rome"
  early = "day | 0000-01-02\nscene | 1 | 1 | 1"
  late = "day | 9999-12-30\nscene | 1 | 1 | 1"
  expect run_dood(abroad, early).stdout.starts_with("Jan 0000  Sat 01  Sun 02\n")
  expect run_dood(abroad, late).stdout.contains("Dec 9999  Wed 29  Thu 30  Fri 31\n")
  changed = run_dood(abroad, early, late).stdout
  expect changed.contains("  Sat 0000-01-01  travel -> free\n")
  expect changed.contains("  Fri 9999-12-31  free -> travel\n")
}
