// Puts together what the program prints. Whatever a report is about, it ends with the clashes.
import ./bills
import ./booking
import ./changes
import ./chart
import ./clashes
import ./clashes_spec
import ./cost_table
import ./rules { Rules }
import ./schedule { Schedule }

// `has_clashes` decides the exit code.
pub data Report { text: Text, has_clashes: Bool }

// A report is about the cast's days, or about what they cost. Only a missing price can fail one.
pub type Subject = days | cost

// The Day Out of Days, or the table of prices.
pub fn of_schedule(subject: Subject, plan: Schedule, production: Rules) -> Report {
  claim if subject == :days { succeeds }
  claim if succeeds {
    booked = booking.book_cast(plan, production)
    opening = match subject {
      :days => chart.report(plan, booked)
      :cost => cost_table.report(booked, bills.price_cast(plan, booked, production.prices))
    }

    result.text.starts_with(opening)
      and result.text.ends_with(clashes.report("Clashes", plan, booked))
      and result.has_clashes == clashes_spec.has_any(plan, booked)
  }

  bookings = booking.book_cast(plan, production)
  body = match subject {
    :days => chart.report(plan, bookings)
    :cost => cost_table.report(bookings, bills.price_cast(plan, bookings, production.prices))
  }

  sections = [body, clashes.report("Clashes", plan, bookings)]
  Report { text: sections.join("\n"), has_clashes: clashes.exist(plan, bookings) }
}

// Who must be told, or how the prices change. Both schedules' clashes are listed, so that it shows
// which ones the reshuffle cures, but only those that remain decide the exit code.
pub fn of_reshuffle(
  subject: Subject,
  plan: Schedule,
  revised: Schedule,
  production: Rules,
) -> Report {
  claim if subject == :days { succeeds }
  claim if succeeds {
    booked = booking.book_cast(plan, production)
    rebooked = booking.book_cast(revised, production)
    opening = match subject {
      :days => changes.report(plan, booked, revised, rebooked)
      :cost => cost_table.comparison(
        booked,
        bills.price_cast(plan, booked, production.prices),
        bills.price_cast(revised, rebooked, production.prices),
      )
    }

    result.text.starts_with(opening)
      and result.text.contains(clashes.report("Clashes before", plan, booked))
      and result.text.ends_with(clashes.report("Clashes now", revised, rebooked))
      and result.has_clashes == clashes_spec.has_any(revised, rebooked)
  }

  bookings = booking.book_cast(plan, production)
  revised_bookings = booking.book_cast(revised, production)
  body = match subject {
    :days => changes.report(plan, bookings, revised, revised_bookings)
    :cost => {
      before = bills.price_cast(plan, bookings, production.prices)
      now = bills.price_cast(revised, revised_bookings, production.prices)
      cost_table.comparison(bookings, before, now)
    }
  }

  sections = [
    body,
    clashes.report("Clashes before", plan, bookings),
    clashes.report("Clashes now", revised, revised_bookings),
  ]
  Report { text: sections.join("\n"), has_clashes: clashes.exist(revised, revised_bookings) }
}
