// These tests run the real main on a simulated machine.
import server/scenarios { CommandResult, run_command, write_file }

const rules_text = """
  base | London
  minimum gap | 3 | shoot days
  cast | 1 | Ann
  cast | 2 | Bo
  cast | 3 | Cy
  """

const schedule_text = """
  day | 2027-04-29
  scene | 1 | 7/8 | 1, 2
  scene | 2 | 1 3/8 of 2 | 1
  day
  scene | 2 | 5/8 of 2 | 1
  move | | Rome
  off
  day
  scene | 3 | 1 4/8 | 2
  """

fn with_files(scene: fn()) {
  files = [("rules", rules_text), ("plan", schedule_text)]
  scenarios.run(main, autostart: false, files: files.map(x => (x.0, x.1.bytes)), scene)
}

fn refused(message: Str) -> CommandResult {
  CommandResult { exit_code: 2, stderr: "dood: {message}\n" }
}

test "the chart has a block for each week, and then the totals" with scenarios {
  with_files(() => {
    expect run_command("rules plan") == CommandResult {
      stdout: """
        Apr 2027  Thu 29  Fri 30  Sat 01  Sun 02
        Day       1       2       move    off
        Pages     2 2/8   5/8
        1 Ann     SW      WF
        2 Bo      SW      H       T       /
        Move to Rome on 2027-05-01.

        May 2027  Mon 03  Tue 04
        Day       3       off
        Pages     1 4/8
        2 Bo      WF      T

        S start, W work, F finish, H hold, T travel, D drop (released), P pickup
        / unpaid day off, ! clash with an unavailable date

        Cast   Start       Finish      Work  Hold  Travel  Paid  Pages
        1 Ann  2027-04-29  2027-04-30     2     0       0     2  2 7/8
        2 Bo   2027-04-29  2027-05-03     2     1       2     5  2 3/8
        3 Cy   -           -              0     0       0     0      0

        Shoot days: 3. Scenes: 3. Pages: 4 3/8.

        Clashes: none.

        """,
    }
  })
}

test "bad input is named, and nothing else is printed" with scenarios {
  with_files(() => {
    expect run_command("rules missing") == refused("missing: no such file or folder")
    write_file("empty", "")
    expect run_command("rules empty") == refused("empty: the schedule has no days")
    write_file("stranger", "day | 2027-03-01\nscene | 1 | 1 | 9")
    expect run_command("rules stranger")
      == refused("stranger:2: cast number 9 isn't in the cast list")
    expect run_command("rules").exit_code == 2
  })
}

test "work, hold and travel on an unavailable date all clash, but a free day doesn't"
    with scenarios {
  with_files(() => {
    write_file(
      "busy",
      """
        {rules_text}
        unavailable | 1 | 2027-05-01..9999-12-31
        unavailable | 2 | 2027-04-30 .. 2027-05-03 | wedding
        unavailable | 2 | 2027-05-03 | dentist
        unavailable | 2 | 2027-05-04
        """,
    )
    run = run_command("busy plan")
    expect run.exit_code == 1
    expect run.stdout.contains("2 Bo      SW      H!      T!      /\n")
    expect run.stdout.ends_with("""
      Clashes: 4
        2 Bo: hold on Fri 2027-04-30, but unavailable (wedding)
        2 Bo: travel on Sat 2027-05-01, but unavailable (wedding)
        2 Bo: work on Mon 2027-05-03, but unavailable (wedding; dentist)
        2 Bo: travel on Tue 2027-05-04, but unavailable

      """)
  })
}

test "a comparison lists both schedules' clashes, and fails only if one remains" with scenarios {
  with_files(() => {
    write_file("busy", "{rules_text}\nunavailable | 3 | 2027-05-03")
    write_file("revised", schedule_text + ", 3")
    clash = "  3 Cy: work on Mon 2027-05-03, but unavailable\n"

    made = run_command("busy plan revised")
    expect made.exit_code == 1
    expect made.stdout.starts_with("Must be told: 3 Cy\n")
    expect made.stdout.ends_with("Clashes before: none.\n\nClashes now: 1\n{clash}")

    cleared = run_command("busy revised plan")
    expect cleared.exit_code == 0
    expect cleared.stdout.ends_with("Clashes before: 1\n{clash}\nClashes now: none.\n")

    expect run_command("busy revised revised") == CommandResult {
      exit_code: 1,
      stdout: "Nobody needs to be told.\n\nClashes before: 1\n{clash}\nClashes now: 1\n{clash}",
    }

    expect run_command("busy plan missing") == refused("missing: no such file or folder")
  })
}
