// What must never happen on a date when a performer is unavailable. These claims look only at where
// they work and when they travel, and don't restate where a day off is spent.
import ./booking { Booking, book }
import ./booking_harms { can_get_there }
import ./booking_spec { stay_on, travels_between }
import ./clashes_spec { is_needed_but_absent, is_stranded }
import ./clashes_steps { day_off_has_a_stay }
import ./rules { Policy }
import ./schedule { Schedule }

// Nobody is left on location on an unavailable date, with no day to get home or back, and no clash.
pub proof fn is_never_stranded_unseen(
  plan: Schedule,
  booked: Booking,
  policy: Policy,
  at: Int,
  worked: Int,
) {
  require booked.statuses == book(plan, booked.performer, policy)
  require any absence in booked.performer.absences {
    absence.first_day <= plan.first_day + at <= absence.last_day
  }

  require is_stranded(plan, booked, at, worked)
  claim is_needed_but_absent(plan, booked, at)

  if booked.statuses.get(at) == :rest {
    spec stay = stay_on(booked.statuses, at) else at

    // There's no travel between the two work days either, so they're in the same place.
    prove not travels_between(booked.statuses, min(stay, worked), max(stay, worked))
    can_get_there(
      plan,
      booked.performer,
      policy,
      booked.statuses,
      min(stay, worked),
      max(stay, worked),
    )
  } else if booked.statuses.get(at) is none | some(:outside | :released) {
    can_get_there(plan, booked.performer, policy, booked.statuses, min(at, worked), max(at, worked))
  }
}

// An unpaid day never clashes unless the performer is stranded.
pub proof fn is_no_false_alarm(plan: Schedule, booked: Booking, policy: Policy, at: Int) {
  require booked.statuses == book(plan, booked.performer, policy)
  require is_needed_but_absent(plan, booked, at)
  claim booked.statuses[at] is :work | :hold | :travel
    or any worked: Int { is_stranded(plan, booked, at, worked) }

  if booked.statuses[at] == :rest { day_off_has_a_stay(plan, booked, policy, at) }
}
