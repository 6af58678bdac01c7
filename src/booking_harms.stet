// What must never happen to a performer. `book` is proved to follow the rules in every gap, and
// these claims show that the rules themselves do no harm.
import ./booking { Status }
import ./booking_spec { earns_release, follows_rules, is_gap, is_home, counts_toward_gap }
import ./rules { Performer, Policy }
import ./schedule { Day }

// Nobody has to be in another place without a day to get there.
pub proof fn can_get_there(
  statuses: [Status],
  days: [Day],
  previous: Int,
  next: Int,
  performer: Performer,
  policy: Policy,
) {
  require is_gap(days, previous, next, performer)
  require follows_rules(statuses, days, previous, next, performer, policy)
  require days[previous].place.key != days[next].place.key
  require days[previous + 1..next].any(day => day.kind == :move)  // Only a move changes the place.
  claim statuses[previous + 1..next].has(:travel)

  if earns_release(days, previous, next, performer, policy) {
    prove statuses[previous + 1] == :travel or statuses[next - 1] == :travel
  } else {
    spec last_move = days[previous + 1..next].find_last_where(day => day.kind == :move) else 0
    prove statuses[previous + 1 + last_move] == :travel
  }
}

// Nobody goes unpaid for a working day between their scenes, unless they have at least the minimum
// gap to themselves.
pub proof fn is_paid_or_free(
  statuses: [Status],
  days: [Day],
  previous: Int,
  next: Int,
  performer: Performer,
  policy: Policy,
) {
  require is_gap(days, previous, next, performer)
  require follows_rules(statuses, days, previous, next, performer, policy)

  claim every at in previous + 1..next { days[at].kind == :off or statuses[at] is :hold | :travel }
    or statuses[previous + 1..next].count(status => status == :released) >= policy.minimum_gap

  if earns_release(days, previous, next, performer, policy) {
    spec start = if is_home(days[previous], performer) { previous + 1 } else { previous + 2 }
    spec end = if is_home(days[next], performer) { next } else { next - 1 }
    prove start < end
    prove days[start..end].count(day => counts_toward_gap(day, policy)) >= policy.minimum_gap
    prove every status in statuses[start..end] { status == :released }
  }
}
