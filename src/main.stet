// dood [--cost] RULES SCHEDULE [REVISED]
//
// Prints a shooting schedule's Day Out of Days, or who must be told about a revised one, or what
// they cost. Only this module reads files or prints.
import cli
import io
import system
import ./bills
import ./booking
import ./changes
import ./chart
import ./clashes
import ./cost_table
import ./lines { Mistake }
import ./rules { Rules }
import ./schedule { Schedule }
import ./schedule_file

// Prints each performer's work, hold and travel days. Exits with 1 if anyone is booked, or kept
// away from home, on a date when they're unavailable.
data Options {
  // price the cast, or the change, in place of the chart or the notices
  cost: Bool,
  rules: cli.File,     // the cast, and the production's rules for holding and paying them
  schedule: cli.File,  // the shooting schedule
  revised: cli.File?,  // a second schedule: list who must be told about the change
}

Options is cli.Cli {
  rules as "RULES", schedule as "SCHEDULE", revised as "REVISED"
}

type BadInput { message: Text }

data Report { text: Text, has_clashes: Bool }

const exit_clashes: u8 = 1
const exit_bad_input: u8 = 2
const exit_output_lost: u8 = 3

fn load<T: Owned>(file: cli.File, parse: fn(Str) -> T fails Mistake) -> T {
  text = io.read_text(file.path()) catch e { fail BadInput { message: "{e.unquoted()}" } }
  parse(text) catch mistake { fail found_in(file, mistake) }
}

fn found_in(file: cli.File, mistake: Mistake) -> BadInput {
  place = if mistake.line is some(line) { "{file.text()}:{line}" } else { "{file.text()}" }
  BadInput { message: "{place}: {mistake.message}" }
}

fn run(options: Options) -> Report {
  claim if succeeds {
    match (options.cost, options.revised) {
      (false, none) => day_out_of_days returned result
      (false, some(_)) => reshuffle returned result
      (true, none) => cast_cost returned result
      (true, some(_)) => reshuffle_cost returned result
    }
  }

  production = load(options.rules, text => rules.parse(text))
  plan = load(options.schedule, text => schedule_file.parse(text, production))
  second = options.revised.map(file => load(file, text => schedule_file.parse(text, production)))
  match (options.cost, second) {
    (false, none) => day_out_of_days(plan, production)
    (false, some(revised)) => reshuffle(plan, revised, production)
    (true, none) => cast_cost(plan, production)
    (true, some(revised)) => reshuffle_cost(plan, revised, production)
  } catch missing_price {
    fail found_in(options.rules, missing_price)
  }
}

fn day_out_of_days(plan: Schedule, production: Rules) -> Report {
  claim result.has_clashes == clashes.has_any(plan, booking.book_cast(plan, production))
  claim result.text.ends_with(clashes.report("Clashes", plan, booking.book_cast(plan, production)))

  bookings = booking.book_cast(plan, production)
  sections = [chart.report(plan, bookings), clashes.report("Clashes", plan, bookings)]
  Report { text: sections.join("\n"), has_clashes: clashes.exist(plan, bookings) }
}

// Lists both schedules' clashes, but only those that remain decide the exit code.
fn reshuffle(plan: Schedule, revised: Schedule, production: Rules) -> Report {
  claim result.text.starts_with(
    changes.report(
      plan,
      booking.book_cast(plan, production),
      revised,
      booking.book_cast(revised, production),
    )
  )
  claim result.has_clashes == clashes.has_any(revised, booking.book_cast(revised, production))
  claim result.text.contains(
    clashes.report("Clashes before", plan, booking.book_cast(plan, production))
  )
  claim result.text.ends_with(
    clashes.report("Clashes now", revised, booking.book_cast(revised, production))
  )

  bookings = booking.book_cast(plan, production)
  revised_bookings = booking.book_cast(revised, production)
  sections = [
    changes.report(plan, bookings, revised, revised_bookings),
    clashes.report("Clashes before", plan, bookings),
    clashes.report("Clashes now", revised, revised_bookings),
  ]
  Report { text: sections.join("\n"), has_clashes: clashes.exist(revised, revised_bookings) }
}

fn cast_cost(plan: Schedule, production: Rules) -> Report {
  claim if succeeds {
    booked = booking.book_cast(plan, production)
    costs = bills.price_cast(plan, booked, production.prices)
    result.text.starts_with(cost_table.report(booked, costs))
      and result.text.ends_with(clashes.report("Clashes", plan, booked))
      and result.has_clashes == clashes.has_any(plan, booked)
  }

  bookings = booking.book_cast(plan, production)
  sections = [
    cost_table.report(bookings, bills.price_cast(plan, bookings, production.prices)),
    clashes.report("Clashes", plan, bookings),
  ]
  Report { text: sections.join("\n"), has_clashes: clashes.exist(plan, bookings) }
}

fn reshuffle_cost(plan: Schedule, revised: Schedule, production: Rules) -> Report {
  claim if succeeds {
    booked = booking.book_cast(plan, production)
    rebooked = booking.book_cast(revised, production)
    old_costs = bills.price_cast(plan, booked, production.prices)
    new_costs = bills.price_cast(revised, rebooked, production.prices)
    result.text.starts_with(cost_table.comparison(booked, old_costs, new_costs))
      and result.text.contains(clashes.report("Clashes before", plan, booked))
      and result.text.ends_with(clashes.report("Clashes now", revised, rebooked))
      and result.has_clashes == clashes.has_any(revised, rebooked)
  }

  bookings = booking.book_cast(plan, production)
  revised_bookings = booking.book_cast(revised, production)
  before = bills.price_cast(plan, bookings, production.prices)
  now = bills.price_cast(revised, revised_bookings, production.prices)
  sections = [
    cost_table.comparison(bookings, before, now),
    clashes.report("Clashes before", plan, bookings),
    clashes.report("Clashes now", revised, revised_bookings),
  ]
  Report { text: sections.join("\n"), has_clashes: clashes.exist(revised, revised_bookings) }
}

fn main() -> u8 {
  // Unless the output was lost, the whole report is printed, and the exit code tells of a clash.
  claim every run returned report {
    result == 3
      or io.printed() == report.text.bytes and result == if report.has_clashes { 1 } else { 0 }
  }

  options = cli.read<Options>("dood") catch e { return cli.report(e) }
  report = run(options) catch e {
    return io.report(exit_bad_input, "dood: {system.unquoted_line(e.message)}")
  }

  io.with_stdout(add => add(report.text)) catch e {
    return io.report(exit_output_lost, "dood: the output is incomplete: {e}")
  }

  if report.has_clashes { exit_clashes } else { 0 }
}
