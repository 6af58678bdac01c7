// What must never happen to a performer. `book` is proved to follow the rules in every gap, and
// these claims show that what it returns, for any schedule, does no harm.
import ./booking { Status, book }
import ./booking_spec {
  counts_toward_gap, earns_release, follows_rules, has_place, has_scene, is_free, is_full_break,
  is_gap, is_home, performer_place, travels_between,
}
import ./booking_steps {
  leaves_enough_days, leaves_home_by_travel, next_with_place, travels_in_gap,
}
import ./rules { Minimum, Performer, Policy }
import ./schedule { Day, Schedule }

// Nobody has to be in two places, at work or at home, without a travel day in between.
pub proof fn can_get_there(
  plan: Schedule,
  performer: Performer,
  policy: Policy,
  statuses: [Status],
  from: Int,
  to: Int,
) {
  require statuses == book(plan, performer, policy)
  require from <= to, has_place(statuses, from), has_place(statuses, to)
  claim performer_place(statuses, plan.days, performer, from)
      == performer_place(statuses, plan.days, performer, to)
    or travels_between(statuses, from, to)
  decreases to - from

  if from == to { return }
  spec next = next_with_place(statuses, from)
  can_get_there(plan, performer, policy, statuses, next, to)
  if is_free(statuses, from) or is_free(statuses, next) {
    leaves_home_by_travel(plan, performer, policy, statuses, from)
    leaves_home_by_travel(plan, performer, policy, statuses, next - 1)
  } else {
    travels_in_gap(plan, performer, policy, statuses, from, next)
  }
}

// Nobody is released for less than their own gap, or for less than the production's minimum. Each
// released day is in an unbroken run of them that's long enough.
pub proof fn is_never_released_for_less(
  plan: Schedule,
  performer: Performer,
  policy: Policy,
  statuses: [Status],
  at: Int,
  minimum: Minimum,
) {
  require statuses == book(plan, performer, policy), statuses.get(at) == :released
  require performer.own_gap == minimum or policy.minimum_gap == minimum
  claim any start: Int, end: Int {
    start <= at < end and is_full_break(statuses, plan.days, start, end, minimum)
  }

  spec days = plan.days
  spec earlier = days[..at].find_last_where(day => has_scene(day, performer))
  spec later = days[at..].find_where(day => has_scene(day, performer))
  if earlier is some(previous) and later is some(offset) {
    spec next = at + offset
    prove is_gap(days, previous, next, performer)
    prove follows_rules(statuses, days, previous, next, performer, policy)
    prove earns_release(days, previous, next, performer, policy)
    spec start = if is_home(days[previous], performer) { previous + 1 } else { previous + 2 }
    spec end = if is_home(days[next], performer) { next } else { next - 1 }
    leaves_enough_days(days, previous, next, performer, minimum, start, end)
    prove start <= at < end and is_full_break(statuses, days, start, end, minimum)
  }
}

// Nobody goes unpaid for a shoot or move day between their scenes, unless they have at least the
// minimum gap to themselves.
//
// `is_never_released_for_less` starts from a released day, so it says nothing about a gap that has
// none. This adds that such a gap is paid: none of its shoot or move days is left blank, or taken
// for an unpaid day off. Only the part after the `or` is covered by both.
pub proof fn is_paid_unless_released(
  statuses: [Status],
  days: [Day],
  previous: Int,
  next: Int,
  performer: Performer,
  policy: Policy,
) {
  require is_gap(days, previous, next, performer)
  require follows_rules(statuses, days, previous, next, performer, policy)

  claim every at in previous + 1..next { days[at].kind == :off or statuses[at] is :hold | :travel }
    or statuses[previous + 1..next].count(status => status == :released)
      >= policy.minimum_gap.length

  // A release leaves every day free but the journeys, and those days alone meet the minimum.
  if earns_release(days, previous, next, performer, policy) {
    spec start = if is_home(days[previous], performer) { previous + 1 } else { previous + 2 }
    spec end = if is_home(days[next], performer) { next } else { next - 1 }
    prove days[start..end].count(day => counts_toward_gap(day, policy.minimum_gap.unit))
      >= policy.minimum_gap.length
    prove every status in statuses[start..end] { status == :released }
  }
}
