// What must never happen to a performer's trips and nights: a night that's charged in a place where
// they can't be, or left out when they're on location, or a trip that goes nowhere.
import ./booking { Booking, book }
import ./booking_harms { can_get_there }
import ./booking_spec {
  earns_release, follows_rules, has_place, has_scene, is_free, is_gap, performer_place,
  travels_between,
}
import ./expenses_spec { is_drop_or_finish, is_trip, night_place, trip_end }
import ./expenses_steps { last_trip, needs_a_trip_to_move }
import ./rules { Policy }
import ./schedule { Schedule }

// The trip after a drop or a finish goes home. Any other goes straight to the next work day's
// place.
pub proof fn goes_home_or_to_work(plan: Schedule, booked: Booking, policy: Policy, at: Int) {
  require booked.statuses == book(plan, booked.performer, policy), is_trip(booked, at)
  claim if is_drop_or_finish(plan.days, at - 1, booked.performer, policy) {
    is_free(booked.statuses, at + 1) and trip_end(plan, booked, at) == booked.performer.home.key
  } else {
    booked.statuses[at + 1..].find(:work) is some(wait)
      and trip_end(plan, booked, at) == plan.days[at + 1 + wait].place.key
      and every between in at + 1..at + 1 + wait { booked.statuses[between] is :hold | :rest }
  }

  spec performer = booked.performer
  spec earlier = plan.days[..at].find_last_where(day => has_scene(day, performer))
  spec later = plan.days[at + 1..].find_where(day => has_scene(day, performer))
  prove booked.statuses[at + 1..].find(:work) == later
  if earlier is some(previous) and later is some(wait) {
    prove is_gap(plan.days, previous, at + 1 + wait, performer)
    prove follows_rules(booked.statuses, plan.days, previous, at + 1 + wait, performer, policy)
    prove plan.days[at..].find_where(day => has_scene(day, performer)) == wait + 1
  }
}

// A work day's night is spent where the work is. A night before the start, after the finish or in a
// release is spent at home.
pub proof fn sleeps_at_work_or_home(plan: Schedule, booked: Booking, policy: Policy, at: Int) {
  require booked.statuses == book(plan, booked.performer, policy), has_place(booked.statuses, at)
  claim night_place(plan, booked, at)
    == performer_place(booked.statuses, plan.days, booked.performer, at)

  if at < 0 { return }
  spec trip = last_trip(booked, at)
  needs_a_trip_to_move(plan, booked, trip, at)
  if trip < 0 {
    can_get_there(plan, booked.performer, policy, booked.statuses, -1, at)
  } else {
    leads_to(plan, booked, policy, trip, at)
  }
}

// No trip is from a place to itself, so every fare that's asked for can be given.
pub proof fn goes_somewhere(plan: Schedule, booked: Booking, policy: Policy, at: Int) {
  require booked.statuses == book(plan, booked.performer, policy), is_trip(booked, at)
  claim night_place(plan, booked, at - 1) != night_place(plan, booked, at)

  goes_home_or_to_work(plan, booked, policy, at)
  spec performer = booked.performer
  spec earlier = plan.days[..at].find_last_where(day => has_scene(day, performer))
  spec later = plan.days[at + 1..].find_where(day => has_scene(day, performer))
  prove booked.statuses[at + 1..].find(:work) == later
  if earlier is some(previous) and later is some(wait) {
    spec next = at + 1 + wait
    prove is_gap(plan.days, previous, next, performer)
    prove follows_rules(booked.statuses, plan.days, previous, next, performer, policy)
    if earns_release(plan.days, previous, next, performer, policy) {
      sleeps_at_work_or_home(plan, booked, policy, at - 1)
    } else {
      sleeps_at_work_or_home(plan, booked, policy, previous)
      needs_a_trip_to_move(plan, booked, previous, at - 1)
    }
  } else {
    sleeps_at_work_or_home(plan, booked, policy, at - 1)
  }
}

// A trip ends where the performer has to be on any day that comes before their next trip.
pub proof fn leads_to(plan: Schedule, booked: Booking, policy: Policy, trip: Int, at: Int) {
  require booked.statuses == book(plan, booked.performer, policy), is_trip(booked, trip)
  require trip < at, has_place(booked.statuses, at), not travels_between(booked.statuses, trip, at)
  claim trip_end(plan, booked, trip)
    == performer_place(booked.statuses, plan.days, booked.performer, at)

  goes_home_or_to_work(plan, booked, policy, trip)
  spec wait = if is_free(booked.statuses, trip + 1) {
    0
  } else {
    booked.statuses[trip + 1..].find(:work) else 0
  }

  can_get_there(plan, booked.performer, policy, booked.statuses, trip + 1 + wait, at)
}
