// dood RULES SCHEDULE
//
// Prints a shooting schedule's Day Out of Days. Only this module reads files or prints.
import cli
import io
import system
import ./booking
import ./chart
import ./clashes
import ./lines { Mistake }
import ./rules
import ./schedule_file

// Prints each performer's days.
data Options {
  rules: cli.File,     // the cast, and the production's rules for holding them
  schedule: cli.File,  // the shooting schedule
}

Options is cli.Cli { rules as "RULES", schedule as "SCHEDULE" }

type BadInput { message: Text }

data Report { text: Text, has_clashes: Bool }

const exit_clashes: u8 = 1
const exit_bad_input: u8 = 2
const exit_output_lost: u8 = 3

fn load<T: Owned>(file: cli.File, parse: fn(Str) -> T fails Mistake) -> T {
  text = io.read_text(file.path()) catch e { fail BadInput { message: "{e.unquoted()}" } }
  parse(text) catch mistake {
    place = if mistake.line is some(line) { "{file.text()}:{line}" } else { "{file.text()}" }
    fail BadInput { message: "{place}: {mistake.message}" }
  }
}

fn run(options: Options) -> Report {
  production = load(options.rules, text => rules.parse(text))
  plan = load(options.schedule, text => schedule_file.parse(text, production))
  bookings = booking.book_cast(plan.days, production)
  sections = [chart.report(plan, bookings), clashes.report("Clashes", plan, bookings)]
  Report { text: sections.join("\n"), has_clashes: clashes.exist(plan, bookings) }
}

fn main() -> u8 {
  options = cli.read<Options>("dood") catch e { return cli.report(e) }
  report = run(options) catch e {
    return io.report(exit_bad_input, "dood: {system.unquoted_line(e.message)}")
  }

  io.with_stdout(add => add(report.text)) catch e {
    return io.report(exit_output_lost, "dood: the output is incomplete: {e}")
  }

  if report.has_clashes { exit_clashes } else { 0 }
}
