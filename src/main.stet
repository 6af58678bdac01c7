// dood [--cost] RULES SCHEDULE [REVISED]
//
// Prints a shooting schedule's Day Out of Days, or who must be told about a revised one, or what
// they cost. Only this module reads files or prints.
import cli
import io
import system
import ./lines { Mistake }
import ./reports { Report, Subject }
import ./rules_file
import ./schedule_file

// Prints each performer's work, hold and travel days. Exits with 1 if anyone is booked, or kept
// away from home, on a date when they're unavailable.
data Options {
  // price the cast, or the change, in place of the chart or the notices
  cost: Bool,
  rules: cli.File,     // the cast, and the production's rules for holding and paying them
  schedule: cli.File,  // the shooting schedule
  revised: cli.File?,  // a second schedule: list who must be told about the change
}

Options is cli.Cli {
  rules as "RULES", schedule as "SCHEDULE", revised as "REVISED"
}

type BadInput { message: Text }

const exit_clashes: u8 = 1
const exit_bad_input: u8 = 2
const exit_output_lost: u8 = 3

fn load<T: Owned>(file: cli.File, parse: fn(Str) -> T fails Mistake) -> T {
  text = io.read_text(file.path()) catch e { fail BadInput { message: "{e.unquoted()}" } }
  parse(text) catch mistake { fail found_in(file, mistake) }
}

fn found_in(file: cli.File, mistake: Mistake) -> BadInput {
  place = if mistake.line is some(line) { "{file.text()}:{line}" } else { "{file.text()}" }
  BadInput { message: "{place}: {mistake.message}" }
}

fn run(options: Options) -> Report {
  claim if succeeds {
    match (options.cost, options.revised) {
      (false, none) => reports.of_schedule(subject: :days) returned result
      (false, some(_)) => reports.of_reshuffle(subject: :days) returned result
      (true, none) => reports.of_schedule(subject: :cost) returned result
      (true, some(_)) => reports.of_reshuffle(subject: :cost) returned result
    }
  }

  production = load(options.rules, text => rules_file.parse(text))
  plan = load(options.schedule, text => schedule_file.parse(text, production))
  second = options.revised.map(file => load(file, text => schedule_file.parse(text, production)))
  subject: Subject = if options.cost { :cost } else { :days }
  match second {
    none => reports.of_schedule(subject, plan, production)
    some(revised) => reports.of_reshuffle(subject, plan, revised, production)
  } catch missing_price {
    fail found_in(options.rules, missing_price)
  }
}

fn main() -> u8 {
  // Unless the output was lost, the whole report is printed, and the exit code tells of a clash.
  claim every run returned report {
    result == 3
      or io.printed() == report.text.bytes and result == if report.has_clashes { 1 } else { 0 }
  }

  options = cli.read<Options>("dood") catch e { return cli.report(e) }
  report = run(options) catch e {
    return io.report(exit_bad_input, "dood: {system.unquoted_line(e.message)}")
  }

  io.with_stdout(add => add(report.text)) catch e {
    return io.report(exit_output_lost, "dood: the output is incomplete: {e}")
  }

  if report.has_clashes { exit_clashes } else { 0 }
}
