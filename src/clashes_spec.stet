// The terms that the claims about clashes use. They call none of the code that finds the clashes.
import ./booking { Booking }
import ./booking_spec { has_scene, is_home, stay_on, travels_between }
import ./schedule { Schedule }

// This is an unpaid day off during a hold, and the performer spends it away from home.
pub spec fn is_kept_away(plan: Schedule, booked: Booking, at: Int) -> Bool {
  booked.statuses.get(at) == :rest
    and stay_on(booked.statuses, at) is some(worked)
    and plan.days.get(worked) is some(day)
    and not is_home(day, booked.performer)
}

// The performer is needed or kept away on this day, but has said that they're unavailable.
pub spec fn is_needed_but_absent(plan: Schedule, booked: Booking, at: Int) -> Bool {
  (booked.statuses.get(at) is some(:work | :hold | :travel) or is_kept_away(plan, booked, at))
    and any absence in booked.performer.absences {
      absence.first_day <= plan.first_day + at <= absence.last_day
    }
}

pub spec fn has_any(plan: Schedule, bookings: [Booking]) -> Bool {
  any booked in bookings {
    any at in 0..booked.statuses.size { is_needed_but_absent(plan, booked, at) }
  }
}

// The performer works away from home on the day `worked`, and has no travel day between it and
// `at`.
pub spec fn is_stranded(plan: Schedule, booked: Booking, at: Int, worked: Int) -> Bool {
  plan.days.get(worked) is some(day)
    and has_scene(day, booked.performer)
    and not is_home(day, booked.performer)
    and not travels_between(booked.statuses, min(at, worked), max(at, worked))
}
