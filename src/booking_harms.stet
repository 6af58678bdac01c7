// What must never happen to a performer. `book` is proved to follow the rules in every gap, and
// these claims show that what it returns, for any schedule, does no harm.
import ./booking { Status, book }
import ./booking_spec {
  counts_toward_gap, earns_release, follows_rules, has_place, has_scene, is_free, is_full_break,
  is_gap, is_home, is_long_enough, performer_place, travels_between,
}
import ./rules { Minimum, Performer, Policy }
import ./schedule { Day, Schedule }
import ./schedule_spec

// Nobody has to be in two places, at work or at home, without a travel day in between.
pub proof fn can_get_there(
  plan: Schedule,
  performer: Performer,
  policy: Policy,
  statuses: [Status],
  from: Int,
  to: Int,
) {
  require statuses == book(plan, performer, policy)
  require from <= to, has_place(statuses, from), has_place(statuses, to)
  claim performer_place(statuses, plan.days, performer, from)
      == performer_place(statuses, plan.days, performer, to)
    or travels_between(statuses, from, to)
  decreases to - from

  if from == to { return }
  spec next = next_with_place(statuses, from)
  can_get_there(plan, performer, policy, statuses, next, to)
  if is_free(statuses, from) or is_free(statuses, next) {
    leaves_home_by_travel(plan, performer, policy, statuses, from)
    leaves_home_by_travel(plan, performer, policy, statuses, next - 1)
  } else {
    travels_in_gap(plan, performer, policy, statuses, from, next)
  }
}

// Nobody is released for less than their own gap, or for less than the production's minimum. Each
// released day is in an unbroken run of them that's long enough.
pub proof fn is_never_released_for_less(
  plan: Schedule,
  performer: Performer,
  policy: Policy,
  statuses: [Status],
  at: Int,
  minimum: Minimum,
) {
  require statuses == book(plan, performer, policy), statuses.get(at) == :released
  require performer.own_gap == minimum or policy.minimum_gap == minimum
  claim any start: Int, end: Int {
    start <= at < end and is_full_break(statuses, plan.days, start, end, minimum)
  }

  spec days = plan.days
  spec earlier = days[..at].find_last_where(day => has_scene(day, performer))
  spec later = days[at..].find_where(day => has_scene(day, performer))
  if earlier is some(previous) and later is some(offset) {
    spec next = at + offset
    prove is_gap(days, previous, next, performer)
    prove follows_rules(statuses, days, previous, next, performer, policy)
    prove earns_release(days, previous, next, performer, policy)
    spec start = if is_home(days[previous], performer) { previous + 1 } else { previous + 2 }
    spec end = if is_home(days[next], performer) { next } else { next - 1 }
    leaves_enough_days(days, previous, next, performer, minimum, start, end)
    prove start <= at < end and is_full_break(statuses, days, start, end, minimum)
  }
}

// Nobody goes unpaid for a shoot or move day between their scenes, unless they have at least the
// minimum gap to themselves.
//
// `is_never_released_for_less` starts from a released day, so it says nothing about a gap that has
// none. This adds that such a gap is paid: none of its shoot or move days is left blank, or taken
// for an unpaid day off. Only the part after the `or` is covered by both.
pub proof fn is_paid_unless_released(
  statuses: [Status],
  days: [Day],
  previous: Int,
  next: Int,
  performer: Performer,
  policy: Policy,
) {
  require is_gap(days, previous, next, performer)
  require follows_rules(statuses, days, previous, next, performer, policy)

  claim every at in previous + 1..next { days[at].kind == :off or statuses[at] is :hold | :travel }
    or statuses[previous + 1..next].count(status => status == :released)
      >= policy.minimum_gap.length

  // A release leaves every day free but the journeys, and those days alone meet the minimum.
  if earns_release(days, previous, next, performer, policy) {
    spec start = if is_home(days[previous], performer) { previous + 1 } else { previous + 2 }
    spec end = if is_home(days[next], performer) { next } else { next - 1 }
    prove days[start..end].count(day => counts_toward_gap(day, policy.minimum_gap.unit))
      >= policy.minimum_gap.length
    prove every status in statuses[start..end] { status == :released }
  }
}

// The rest are steps in the proofs of `is_never_released_for_less` and `can_get_there`.

// The days between the journeys are enough by themselves.
proof fn leaves_enough_days(
  days: [Day],
  previous: Int,
  next: Int,
  performer: Performer,
  minimum: Minimum,
  start: Int,
  end: Int,
) {
  require 0 <= previous < start < end <= next < days.size
  require is_long_enough(days, previous, next, performer, minimum)
  require start == if is_home(days[previous], performer) { previous + 1 } else { previous + 2 }
  require end == if is_home(days[next], performer) { next } else { next - 1 }
  claim days[start..end].count(day => counts_toward_gap(day, minimum.unit)) >= minimum.length
}

spec fn next_with_place(statuses: [Status], after: Int) -> Int {
  claim after < result and has_place(statuses, result)
  claim every at in after + 1..result { not has_place(statuses, at) }
  decreases statuses.size - after

  if has_place(statuses, after + 1) { after + 1 } else { next_with_place(statuses, after + 1) }
}

// The day next to a free one is spent at home or traveling.
proof fn leaves_home_by_travel(
  plan: Schedule,
  performer: Performer,
  policy: Policy,
  statuses: [Status],
  at: Int,
) {
  require statuses == book(plan, performer, policy)
  claim if is_free(statuses, at) {
    is_free(statuses, at + 1)
      or statuses[at + 1] == :travel
      or statuses[at + 1] == :work and is_home(plan.days[at + 1], performer)
  }

  claim if is_free(statuses, at + 1) {
    is_free(statuses, at)
      or statuses[at] == :travel
      or statuses[at] == :work and is_home(plan.days[at], performer)
  }

  if not 0 <= at < statuses.size - 1 { return }
  spec earlier = plan.days[..at + 1].find_last_where(day => has_scene(day, performer))
  spec later = plan.days[at + 1..].find_where(day => has_scene(day, performer))
  if earlier is some(previous) and later is some(offset) {
    prove is_gap(plan.days, previous, at + 1 + offset, performer)
    prove follows_rules(statuses, plan.days, previous, at + 1 + offset, performer, policy)
  }
}

proof fn travels_in_gap(
  plan: Schedule,
  performer: Performer,
  policy: Policy,
  statuses: [Status],
  previous: Int,
  next: Int,
) {
  require statuses == book(plan, performer, policy)
  require is_gap(plan.days, previous, next, performer)
  claim plan.days[previous].place.key == plan.days[next].place.key
    or travels_between(statuses, previous, next)

  if plan.days[previous].place.key == plan.days[next].place.key { return }
  schedule_spec.has_move_between(plan.days, previous, next)
  prove follows_rules(statuses, plan.days, previous, next, performer, policy)
  if earns_release(plan.days, previous, next, performer, policy) {
    prove statuses[previous + 1] == :travel or statuses[next - 1] == :travel
  } else {
    spec last_move = plan.days[previous + 1..next].find_last_where(day => day.kind == :move) else 0
    prove statuses[previous + 1 + last_move] == :travel
  }
}
