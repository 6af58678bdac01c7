// dood RULES SCHEDULE [REVISED]
//
// Prints a shooting schedule's Day Out of Days, or who must be told about a revised one. Only this
// module reads files or prints.
import cli
import io
import system
import ./booking
import ./changes
import ./chart
import ./clashes
import ./lines { Mistake }
import ./rules { Rules }
import ./schedule { Schedule }
import ./schedule_file

// Prints each performer's work, hold and travel days. Exits with 1 if anyone is booked, or kept
// away from home, on a date when they're unavailable.
data Options {
  rules: cli.File,     // the cast, and the production's rules for holding them
  schedule: cli.File,  // the shooting schedule
  revised: cli.File?,  // a second schedule: list who must be told about the change
}

Options is cli.Cli {
  rules as "RULES", schedule as "SCHEDULE", revised as "REVISED"
}

type BadInput { message: Text }

data Report { text: Text, has_clashes: Bool }

const exit_clashes: u8 = 1
const exit_bad_input: u8 = 2
const exit_output_lost: u8 = 3

fn load<T: Owned>(file: cli.File, parse: fn(Str) -> T fails Mistake) -> T {
  text = io.read_text(file.path()) catch e { fail BadInput { message: "{e.unquoted()}" } }
  parse(text) catch mistake {
    place = if mistake.line is some(line) { "{file.text()}:{line}" } else { "{file.text()}" }
    fail BadInput { message: "{place}: {mistake.message}" }
  }
}

fn run(options: Options) -> Report {
  claim if succeeds {
    if options.revised is none {
      day_out_of_days returned result
    } else {
      reshuffle returned result
    }
  }

  production = load(options.rules, text => rules.parse(text))
  plan = load(options.schedule, text => schedule_file.parse(text, production))
  file = options.revised else return day_out_of_days(plan, production)
  reshuffle(plan, load(file, text => schedule_file.parse(text, production)), production)
}

fn day_out_of_days(plan: Schedule, production: Rules) -> Report {
  claim result.has_clashes == clashes.has_any(plan, booking.book_cast(plan, production))
  claim result.text.ends_with(clashes.report("Clashes", plan, booking.book_cast(plan, production)))

  bookings = booking.book_cast(plan, production)
  sections = [chart.report(plan, bookings), clashes.report("Clashes", plan, bookings)]
  Report { text: sections.join("\n"), has_clashes: clashes.exist(plan, bookings) }
}

// Lists both schedules' clashes, but only those that remain decide the exit code.
fn reshuffle(plan: Schedule, revised: Schedule, production: Rules) -> Report {
  claim result.text.starts_with(
    changes.report(
      plan,
      booking.book_cast(plan, production),
      revised,
      booking.book_cast(revised, production),
    )
  )
  claim result.has_clashes == clashes.has_any(revised, booking.book_cast(revised, production))
  claim result.text.contains(
    clashes.report("Clashes before", plan, booking.book_cast(plan, production))
  )
  claim result.text.ends_with(
    clashes.report("Clashes now", revised, booking.book_cast(revised, production))
  )

  bookings = booking.book_cast(plan, production)
  revised_bookings = booking.book_cast(revised, production)
  sections = [
    changes.report(plan, bookings, revised, revised_bookings),
    clashes.report("Clashes before", plan, bookings),
    clashes.report("Clashes now", revised, revised_bookings),
  ]
  Report { text: sections.join("\n"), has_clashes: clashes.exist(revised, revised_bookings) }
}

fn main() -> u8 {
  // Unless the output was lost, the whole report is printed, and the exit code tells of a clash.
  claim every run returned report {
    result == 3
      or io.printed() == report.text.bytes and result == if report.has_clashes { 1 } else { 0 }
  }

  options = cli.read<Options>("dood") catch e { return cli.report(e) }
  report = run(options) catch e {
    return io.report(exit_bad_input, "dood: {system.unquoted_line(e.message)}")
  }

  io.with_stdout(add => add(report.text)) catch e {
    return io.report(exit_output_lost, "dood: the output is incomplete: {e}")
  }

  if report.has_clashes { exit_clashes } else { 0 }
}
