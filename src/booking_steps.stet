// Steps in the proofs of booking_harms.
import ./booking { Status, book }
import ./booking_spec {
  counts_toward_gap, earns_release, follows_rules, has_place, has_scene, is_free, is_gap, is_home,
  is_long_enough, travels_between,
}
import ./rules { Minimum, Performer, Policy }
import ./schedule { Day, Schedule }
import ./schedule_steps

// The days between the journeys are enough by themselves.
pub proof fn leaves_enough_days(
  days: [Day],
  previous: Int,
  next: Int,
  performer: Performer,
  minimum: Minimum,
  start: Int,
  end: Int,
) {
  require 0 <= previous < start < end <= next < days.size
  require is_long_enough(days, previous, next, performer, minimum)
  require start == if is_home(days[previous], performer) { previous + 1 } else { previous + 2 }
  require end == if is_home(days[next], performer) { next } else { next - 1 }
  claim days[start..end].count(day => counts_toward_gap(day, minimum.unit)) >= minimum.length
}

pub spec fn next_with_place(statuses: [Status], after: Int) -> Int {
  claim after < result and has_place(statuses, result)
  claim every at in after + 1..result { not has_place(statuses, at) }
  decreases statuses.size - after

  if has_place(statuses, after + 1) { after + 1 } else { next_with_place(statuses, after + 1) }
}

// The day next to a free one is spent at home or traveling.
pub proof fn leaves_home_by_travel(
  plan: Schedule,
  performer: Performer,
  policy: Policy,
  statuses: [Status],
  at: Int,
) {
  require statuses == book(plan, performer, policy)
  claim if is_free(statuses, at) {
    is_free(statuses, at + 1)
      or statuses[at + 1] == :travel
      or statuses[at + 1] == :work and is_home(plan.days[at + 1], performer)
  }

  claim if is_free(statuses, at + 1) {
    is_free(statuses, at)
      or statuses[at] == :travel
      or statuses[at] == :work and is_home(plan.days[at], performer)
  }

  if not 0 <= at < statuses.size - 1 { return }
  spec earlier = plan.days[..at + 1].find_last_where(day => has_scene(day, performer))
  spec later = plan.days[at + 1..].find_where(day => has_scene(day, performer))
  if earlier is some(previous) and later is some(offset) {
    prove is_gap(plan.days, previous, at + 1 + offset, performer)
    prove follows_rules(statuses, plan.days, previous, at + 1 + offset, performer, policy)
  }
}

pub proof fn travels_in_gap(
  plan: Schedule,
  performer: Performer,
  policy: Policy,
  statuses: [Status],
  previous: Int,
  next: Int,
) {
  require statuses == book(plan, performer, policy)
  require is_gap(plan.days, previous, next, performer)
  claim plan.days[previous].place.key == plan.days[next].place.key
    or travels_between(statuses, previous, next)

  if plan.days[previous].place.key == plan.days[next].place.key { return }
  schedule_steps.has_move_between(plan.days, previous, next)
  prove follows_rules(statuses, plan.days, previous, next, performer, policy)
  if earns_release(plan.days, previous, next, performer, policy) {
    prove statuses[previous + 1] == :travel or statuses[next - 1] == :travel
  } else {
    spec last_move = plan.days[previous + 1..next].find_last_where(day => day.kind == :move) else 0
    prove statuses[previous + 1 + last_move] == :travel
  }
}
