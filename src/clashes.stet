// Finds the days on which a performer is booked, or kept away from home, but has said that they're
// unavailable.
import printf
import ./booking { Booking }
import ./booking_spec { stay_on }
import ./clashes_spec { has_any, is_needed_but_absent }
import ./schedule { Schedule }

// `at` is the day's position. If it's a day off, it's spent in the place of the work day at `stay`.
pub data Clash { at: Size, stay: Int? }

// Returns the days that clash, in order.
pub fn find(plan: Schedule, booked: Booking) -> List<Clash> {
  claim every clash in result {
    is_needed_but_absent(plan, booked, clash.at)
      and clash.stay == stay_on(booked.statuses, clash.at)
  }

  claim every at in 0..booked.statuses.size {
    if is_needed_but_absent(plan, booked, at) { result.any(clash => clash.at == at) }
  }

  performer = booked.performer
  var found = List<Clash>()
  var stay: Int? = none
  for at, status in booked.statuses {
    // `stay` is the work day in whose place the performer begins this day.
    invariant stay == stay_on(booked.statuses, at)

    is_on_location =
      status == :rest and stay is some(worked) and booking.is_away(plan.days[worked], performer)
    if (status.is_booked() or is_on_location)
        and performer.absences.any(absence => absence.covers(plan.first_day + at)) {
      found.push(Clash { at, stay })
    }

    stay = booking.next_stay(booked.statuses, at, stay)
  }

  found
}

pub fn exist(plan: Schedule, bookings: [Booking]) -> Bool {
  claim result == has_any(plan, bookings)

  bookings.any(booked => not find(plan, booked).is_empty())
}

// Lists every clash under `title`, or says that there are none.
pub fn report(title: Str, plan: Schedule, bookings: [Booking]) -> Text {
  // No clash is left out.
  claim every booked in bookings {
    every at in 0..booked.statuses.size {
      if is_needed_but_absent(plan, booked, at) {
        result.contains(describe(plan, booked, Clash { at, stay: stay_on(booked.statuses, at) }))
      }
    }
  }

  found =
    bookings.flat_map(booked => find(plan, booked).map(clash => describe(plan, booked, clash)))
  if found.is_empty() { return "{title}: none.\n" }
  "{title}: {found.size}\n{found.join("")}"
}

fn describe(plan: Schedule, booked: Booking, clash: Clash) -> Text {
  day = plan.first_day + clash.at
  reasons = booked.performer.absences
    .filter(absence => absence.covers(day) and not absence.reason.is_empty())
    .map(absence => absence.reason)
  why = if reasons.is_empty() { "" } else { " ({reasons.join("; ")})" }
  what = match booked.statuses[clash.at] {
    :rest => "day off in {plan.days[clash.stay else panic("a hold follows a work day")].place.name}"
    status => "{status.name}"
  }

  line = "{booked.performer.label()}: {what} on {schedule.show_day(day)}, but unavailable{why}"
  "  {printf.replace_control_chars(line)}\n"
}
