// Steps in the proofs of expenses_harms.
import ./booking { Booking }
import ./expenses_spec { is_trip, night_place }
import ./schedule { Schedule }

// Returns -1 if there has been no trip by this day.
pub spec fn last_trip(booked: Booking, at: Int) -> Int {
  claim result == -1 or result <= at and is_trip(booked, result)
  claim every since in result + 1..at + 1 { not is_trip(booked, since) }
  decreases max(at + 1, 0)

  if at < 0 { -1 } else if is_trip(booked, at) { at } else { last_trip(booked, at - 1) }
}

pub proof fn needs_a_trip_to_move(plan: Schedule, booked: Booking, from: Int, to: Int) {
  require from <= to, every at in from + 1..to + 1 { not is_trip(booked, at) }
  claim night_place(plan, booked, to) == night_place(plan, booked, from)
  decreases to - from

  if from < to { needs_a_trip_to_move(plan, booked, from, to - 1) }
}
