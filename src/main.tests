// Runs the real main on a simulated machine. The tests here are about the command line and the
// terminal. Each rule's tests are in its module's .tests file, and may use these helpers.
import server/scenarios { CommandResult, run_command }
import ./samples { lisbon_rules, lisbon_schedule, sample_rules, sample_schedule }

// `files` has the name and the text of each file on the machine.
fn run_with(files: [(Str, Str)], arguments: Str) -> CommandResult {
  var outcome = CommandResult {}
  scenarios.run(
    main,
    autostart: false,
    files: files.map(((name, text)) => (name, text.bytes)),
    () => { outcome = run_command(arguments) },
  )

  outcome
}

// Runs main on files that hold these texts, and are named rules.txt, schedule.txt and revised.txt.
pub fn run_dood(
  production: Str,
  plan: Str,
  revised: Str? = none,
  flags: Str = "",
) -> CommandResult {
  var files: List<(Str, Str)> = [("rules.txt", production), ("schedule.txt", plan)]
  if revised is some(text) { files.push(("revised.txt", text)) }
  run_with(files, "{flags} {files.map(((name, _)) => name).join(" ")}")
}

pub fn run_cost(production: Str, plan: Str, revised: Str? = none) -> CommandResult {
  run_dood(production, plan, revised, flags: "--cost")
}

pub fn refused(message: Str) -> CommandResult {
  CommandResult { exit_code: 2, stderr: "dood: {message}\n" }
}

// Expects the same refusal with and without --cost.
pub fn check_refused(production: Str, plan: Str, message: Str, revised: Str? = none) {
  expect run_dood(production, plan, revised) == refused(message)
  expect run_cost(production, plan, revised) == refused(message)
}

test "bad input is named, and nothing else is printed" with scenarios {
  files: List<(Str, Str)> = [
    ("rules", sample_rules),
    ("plan", sample_schedule),
    ("empty", ""),
    ("stranger", "day | 2027-03-01\nscene | 1 | 1 | 9"),
  ]
  expect run_with(files, "rules missing") == refused("missing: no such file or folder")
  expect run_with(files, "rules plan missing") == refused("missing: no such file or folder")
  expect run_with(files, "rules empty") == refused("empty: the schedule has no days")
  expect run_with(files, "rules stranger")
    == refused("stranger:2: cast number 9 isn't in the cast list")
  expect run_with(files, "rules").exit_code == 2
}

test "--cost may come after the files" with scenarios {
  expect run_with([("rules", lisbon_rules), ("plan", lisbon_schedule)], "rules plan --cost")
    == run_cost(lisbon_rules, lisbon_schedule)
}

test "one file may be given as both schedules" with scenarios {
  expect run_with([("rules", sample_rules), ("plan", sample_schedule)], "rules plan plan")
    == run_dood(sample_rules, sample_schedule, sample_schedule)
}

test "control characters in the files never reach the terminal" with scenarios {
  odd = "\u{1b}[2J"
  production = """
    base | {odd}
    minimum gap | 1 | shoot days
    cast | 1 | {odd}
    unavailable | 1 | 2027-03-01 | {odd}
    """
  first = "day | 2027-03-01\nscene | {odd} | 1 | 1\nmove | | Rome{odd}"
  second = "day | 2027-03-02\nscene | {odd} | 1 | 1"
  (plan, revised) = each<(Str, Str?)>((first, none), (first, second), ("day | {odd}", none))
  run = run_dood(production, plan, revised)
  printed = run.stdout + run.stderr
  expect printed.contains("[2J") and not printed.contains("\u{1b}")
}
