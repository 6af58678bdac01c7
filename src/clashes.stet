// Finds the days on which a performer is booked but has said that they're unavailable.
import printf
import ./booking { Booking }
import ./booking_spec { is_home, stay_on }
import ./schedule { Schedule }

// This is an unpaid day off during a hold, and the performer spends it away from home.
pub spec fn is_kept_away(plan: Schedule, booked: Booking, at: Int) -> Bool {
  booked.statuses.get(at) == :rest
    and stay_on(booked.statuses, at) is some(worked)
    and plan.days.get(worked) is some(day)
    and not is_home(day, booked.performer)
}

// The performer is needed or kept away on this day, but has said that they're unavailable.
pub spec fn is_needed_but_absent(plan: Schedule, booked: Booking, at: Int) -> Bool {
  (booked.statuses.get(at) is some(:work | :hold | :travel) or is_kept_away(plan, booked, at))
    and any absence in booked.performer.absences {
      absence.first_day <= plan.first_day + at <= absence.last_day
    }
}

pub spec fn has_any(plan: Schedule, bookings: [Booking]) -> Bool {
  any booked in bookings {
    any at in 0..booked.statuses.size { is_needed_but_absent(plan, booked, at) }
  }
}

pub fn is_clash(plan: Schedule, booked: Booking, at: Size) -> Bool {
  booked.statuses[at].is_booked()
    and booked.performer.absences.any(absence => absence.covers(plan.first_day + at))
}

// Returns the positions of the days that clash, in order.
pub fn find(plan: Schedule, booked: Booking) -> List<Size> {
  claim every at in result { at < booked.statuses.size }
  claim every at in 0..booked.statuses.size {
    result.has(at) == is_needed_but_absent(plan, booked, at)
  }

  claim result.is_empty() or is_needed_but_absent(plan, booked, result[0])

  var found = List<Size>()
  for at in 0..booked.statuses.size {
    if is_clash(plan, booked, at) { found.push(at) }
  }

  found
}

pub fn exist(plan: Schedule, bookings: [Booking]) -> Bool {
  claim result == has_any(plan, bookings)

  bookings.any(booked => not find(plan, booked).is_empty())
}

// Lists every clash under `title`, or says that there are none.
pub fn report(title: Str, plan: Schedule, bookings: [Booking]) -> Text {
  // No clash is left out.
  claim every booked in bookings {
    every at in 0..booked.statuses.size {
      if is_needed_but_absent(plan, booked, at) { result.contains(describe(plan, booked, at)) }
    }
  }

  found = bookings.flat_map(booked => find(plan, booked).map(at => describe(plan, booked, at)))
  if found.is_empty() { return "{title}: none.\n" }
  "{title}: {found.size}\n{found.join("")}"
}

fn describe(plan: Schedule, booked: Booking, at: Size) -> Text {
  day = plan.first_day + at
  reasons = booked.performer.absences
    .filter(absence => absence.covers(day) and not absence.reason.is_empty())
    .map(absence => absence.reason)
  why = if reasons.is_empty() { "" } else { " ({reasons.join("; ")})" }
  what = "{booked.statuses[at].name} on {schedule.show_day(day)}"
  line = "{booked.performer.label()}: {what}, but unavailable{why}"
  "  {printf.replace_control_chars(line)}\n"
}
