// Steps in the proofs of clashes_harms.
import ./booking { Booking, book }
import ./booking_spec { follows_rules, has_scene, is_gap, stay_on, travels_between }
import ./rules { Policy }
import ./schedule { Schedule }

// Each day off has a work day to take its place from, with no travel between them.
pub proof fn day_off_has_a_stay(plan: Schedule, booked: Booking, policy: Policy, at: Int) {
  require booked.statuses == book(plan, booked.performer, policy)
  require booked.statuses.get(at) == :rest
  claim stay_on(booked.statuses, at) is some(stay)
    and booked.statuses.get(stay) == :work
    and not travels_between(booked.statuses, min(at, stay), max(at, stay))

  spec earlier = plan.days[..at].find_last_where(day => has_scene(day, booked.performer))
  spec later = plan.days[at..].find_where(day => has_scene(day, booked.performer))
  if earlier is some(previous) and later is some(offset) {
    prove is_gap(plan.days, previous, at + offset, booked.performer)
    prove follows_rules(booked.statuses, plan.days, previous, at + offset, booked.performer, policy)
    prove booked.statuses[..at].find_last_where(status => status == :work) == previous
  }
}
