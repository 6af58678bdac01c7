import server/scenarios { CommandResult }
import ./main { run_dood }
import ./samples { chart_key, rules_for, sample_rules, sample_schedule }

const tomas_at_a_wedding = rules_for(["2 | Tomas"]) + "unavailable | 2 | 2027-03-06 | wedding\n"

pub fn printed_clashes(output: Str) -> List<Text> {
  output.lines().filter(line => line.ends_with("unavailable")).map(line => "{line}")
}

test "work, hold, travel and a day off away from home all clash, but a free day doesn't"
    with scenarios {
  busy = sample_rules + """
    unavailable | 1 | 2027-05-01..9999-12-31
    unavailable | 2 | 2027-04-30 .. 2027-05-03 | wedding
    unavailable | 2 | 2027-05-03 | dentist
    unavailable | 2 | 2027-05-04
    """
  run = run_dood(busy, sample_schedule)
  expect run.exit_code == 1
  expect run.stdout.contains("2 Bo      SW      H!      T!      /!\n")
  expect run.stdout.ends_with("""
    Clashes: 5
      2 Bo: hold on Fri 2027-04-30, but unavailable (wedding)
      2 Bo: travel on Sat 2027-05-01, but unavailable (wedding)
      2 Bo: day off in Rome on Sun 2027-05-02, but unavailable (wedding)
      2 Bo: work on Mon 2027-05-03, but unavailable (wedding; dentist)
      2 Bo: travel on Tue 2027-05-04, but unavailable

    """)
}

test "everyone in a crowd scene is booked, and each of their clashes is reported" with scenarios {
  numbers = List.filled_by(60, at => at * at * at)
  cast = numbers.map(number => "cast | {number} | Extra\nunavailable | {number} | 2027-03-01\n")
  crowd = "base | Bath\nminimum gap | 1 | shoot days\n{cast.join("")}"
  listed = numbers.map(number => "{number}").reversed().join(each(",", " ", " , "))
  riot = "day | 2027-03-01\nscene | 1 | 1 | {listed}"
  run = run_dood(crowd, riot)
  expect run.exit_code == 1
  expect printed_clashes(run.stdout)
    == numbers.map(number => "  {number} Extra: work on Mon 2027-03-01, but unavailable")

  // They all live at the base, so nobody travels.
  expect run.stdout.starts_with("Mar 2027      Mon 01\n")
}

test "an unpaid day off on location clashes, and stays unpaid" with scenarios {
  lisbon = "move | 2027-03-04 | Lisbon\nday\nscene | 1 | 2 | 2\noff\noff\nday\nscene | 2 | 1 | 2\n"
  expect run_dood(tomas_at_a_wedding, lisbon) == CommandResult {
    exit_code: 1,
    stdout: """
      Mar 2027  Thu 04  Fri 05  Sat 06  Sun 07
      Day       move    1       off     off
      Pages             2
      2 Tomas   T       SW      /!      /
      Move to Lisbon on 2027-03-04.

      Mar 2027  Mon 08  Tue 09
      Day       2       off
      Pages     1
      2 Tomas   WF      T

      {chart_key}

      Cast     Start       Finish      Work  Hold  Travel  Paid  Pages
      2 Tomas  2027-03-05  2027-03-08     2     0       2     4      3

      Shoot days: 2. Scenes: 2. Pages: 3.

      Clashes: 1
        2 Tomas: day off in Lisbon on Sat 2027-03-06, but unavailable (wedding)

      """,
  }
}

test "a day off is spent where the performer is, and not where the company is" with scenarios {
  var busy = """
    base | London
    minimum gap | 2 | calendar days
    cast | 1 | Mara
    keep | 1
    cast | 2 | Tomas
    cast | 3 | Ines | Lisbon
    keep | 3

    """
  for number in 1..=3 {
    for day in [2, 4, 6] { busy.add("unavailable | {number} | 2027-03-0{day}\n") }
  }

  tour = """
    day | 2027-03-01
    scene | 1 | 1 | 1, 2, 3
    off
    move |  | Rome
    off
    move |  | Lisbon
    off
    day
    scene | 2 | 1 | 1, 2, 3
    """
  expect run_dood(busy, tour) == CommandResult {
    exit_code: 1,
    stdout: """
      Feb 2027  Sun 28
      Day       off
      Pages
      3 Ines    T

      Mar 2027  Mon 01  Tue 02  Wed 03  Thu 04  Fri 05  Sat 06  Sun 07
      Day       1       off     move    off     move    off     2
      Pages     1                                               1
      1 Mara    SW      /       H       /       T       /!      WF
      2 Tomas   SWD                                     T!      PWF
      3 Ines    SW      /!      H       /!      T       /       WF
      Move to Rome on 2027-03-03.
      Move to Lisbon on 2027-03-05.

      Mar 2027  Mon 08
      Day       off
      Pages
      1 Mara    T
      2 Tomas   T

      {chart_key}

      Cast     Start       Finish      Work  Hold  Travel  Paid  Pages
      1 Mara   2027-03-01  2027-03-07     2     1       2     5      2
      2 Tomas  2027-03-01  2027-03-07     2     0       2     4      2
      3 Ines   2027-03-01  2027-03-07     2     1       2     5      2

      Shoot days: 2. Scenes: 2. Pages: 2.

      Clashes: 4
        1 Mara: day off in Lisbon on Sat 2027-03-06, but unavailable
        2 Tomas: travel on Sat 2027-03-06, but unavailable
        3 Ines: day off in London on Tue 2027-03-02, but unavailable
        3 Ines: day off in London on Thu 2027-03-04, but unavailable

      """,
  }
}

test "a day off's place is compared like any other, and spelled as for its work day"
    with scenarios {
  busy = """
    base | Oslo
    minimum gap | 9 | shoot days
    cast | 1 | Ann
    cast | 2 | Bo | izmir
    unavailable | 1 | 2027-03-03
    unavailable | 1 | 2027-03-06
    unavailable | 2 | 2027-03-03
    unavailable | 2 | 2027-03-06
    """

  // The company goes to Oslo and back without them.
  there = """
    move | 2027-03-01 | İzmir
    day
    scene | 1 | 1 | 1, 2
    off
    move | | Oslo
    move | | İZMİR
    off
    day
    scene | 2 | 1 | 1, 2
    """
  expect run_dood(busy, there).stdout.ends_with("""
    Clashes: 2
      1 Ann: day off in İzmir on Wed 2027-03-03, but unavailable
      1 Ann: day off in İzmir on Sat 2027-03-06, but unavailable

    """)
}

test "a hold for an own gap leaves someone on location, where a day off can clash" with scenarios {
  production = """
    base | London
    minimum gap | 2 | calendar days
    cast | 1 | Mara | Lisbon
    own gap | 1 | 4 | calendar days
    unavailable | 1 | 2027-03-06 | wedding
    cast | 2 | Tomas | Lisbon
    own gap | 2 | 3 | calendar days
    unavailable | 2 | 2027-03-06 | play
    """
  plan =
    "day | 2027-03-03\nscene | 1 | 1 | 1, 2\nday\nday\noff\noff\nday\nday\nscene | 2 | 1 | 1, 2\n"
  expect run_dood(production, plan) == CommandResult {
    exit_code: 1,
    stdout: """
      Mar 2027  Tue 02  Wed 03  Thu 04  Fri 05  Sat 06  Sun 07
      Day       off     1       2       3       off     off
      Pages             1       0       0
      1 Mara    T       SW      H       H       /!      /
      2 Tomas   T       SWD     T

      Mar 2027  Mon 08  Tue 09  Wed 10
      Day       4       5       off
      Pages     0       1
      1 Mara    H       WF      T
      2 Tomas   T       PWF     T

      {chart_key}

      Cast     Start       Finish      Work  Hold  Travel  Paid  Pages
      1 Mara   2027-03-03  2027-03-09     2     3       2     7      2
      2 Tomas  2027-03-03  2027-03-09     2     0       4     6      2

      Shoot days: 5. Scenes: 2. Pages: 2.

      Clashes: 1
        1 Mara: day off in London on Sat 2027-03-06, but unavailable (wedding)

      """,
  }
}

test "a reshuffle can't cure a clash by leaving someone on location" with scenarios {
  start = "move | 2027-03-03 | Lisbon\nday\nscene | 1 | 2 | 2\n"
  (his, other) = ("day\nscene | 2 | 1 | 2\n", "day\nscene | 3 | 1 | \n")
  first = "{start}{his}off\noff\n{other}"
  second = "{start}{other}off\noff\n{his}"
  expect run_dood(tomas_at_a_wedding, first, second) == CommandResult {
    exit_code: 1,
    stdout: """
      Must be told: 2 Tomas

      2 Tomas
        Fri 2027-03-05  work in Lisbon on sc. 2 (1) -> hold
        Sat 2027-03-06  travel -> free
        Mon 2027-03-08  free -> work in Lisbon on sc. 2 (1)
        Tue 2027-03-09  free -> travel
        Days: work 2, hold 0 -> 1, travel 2, paid 4 -> 5

      Clashes before: 1
        2 Tomas: travel on Sat 2027-03-06, but unavailable (wedding)

      Clashes now: 1
        2 Tomas: day off in Lisbon on Sat 2027-03-06, but unavailable (wedding)

      """,
  }
}
