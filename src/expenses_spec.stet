// The terms that the claims about trips and nights use. They call none of the code that finds or
// prices them. A place is given by its key, and a day by its position, which may be any number.
import ./booking { Booking }
import ./booking_spec { earns_release, has_scene, is_free }
import ./expenses { Expenses }
import ./prices { Prices }
import ./rules { Performer, Policy }
import ./schedule { Day, Schedule }

pub spec fn is_trip(booked: Booking, at: Int) -> Bool { booked.statuses.get(at) == :travel }

// The performer works on this day, and is then released, or never works again.
pub spec fn is_drop_or_finish(days: [Day], at: Int, performer: Performer, policy: Policy) -> Bool {
  if not (days.get(at) is some(day) and has_scene(day, performer)) { return false }
  wait = days[at + 1..].find_where(later => has_scene(later, performer)) else return true
  earns_release(days, at, at + 1 + wait, performer, policy)
}

// Where a trip on this day ends. expenses_harms proves that it's home just after a drop or a
// finish, and that any other trip has a work day to go to.
pub spec fn trip_end(plan: Schedule, booked: Booking, at: Int) -> Text {
  if not is_free(booked.statuses, at + 1)
      and booked.statuses[at + 1..].find(:work) is some(wait)
      and plan.days.get(at + 1 + wait) is some(day) {
    return day.place.key
  }

  booked.performer.home.key
}

// Everyone starts at home, and stays where their last trip ended.
pub spec fn night_place(plan: Schedule, booked: Booking, at: Int) -> Text {
  decreases max(at + 1, 0)

  if at < 0 { return booked.performer.home.key }
  if is_trip(booked, at) { trip_end(plan, booked, at) } else { night_place(plan, booked, at - 1) }
}

pub spec fn is_night_away(plan: Schedule, booked: Booking, at: Int) -> Bool {
  night_place(plan, booked, at) != booked.performer.home.key
}

// This and `fare_due` are none if the day needs a price that isn't given.
pub spec fn per_diem_due(plan: Schedule, booked: Booking, given: Prices, at: Int) -> Int? {
  if not is_night_away(plan, booked, at) { return 0 }
  try given.per_diems.get(night_place(plan, booked, at))
}

pub spec fn fare_due(plan: Schedule, booked: Booking, given: Prices, at: Int) -> Int? {
  if not is_trip(booked, at) { return 0 }
  (from, to) = (night_place(plan, booked, at - 1), night_place(plan, booked, at))
  try given.fares.get(if from < to { (from, to) } else { (to, from) })
}

// The rest cover the days before `end`.

pub spec fn has_prices(plan: Schedule, booked: Booking, given: Prices, end: Int) -> Bool {
  every at in 0..end {
    per_diem_due(plan, booked, given, at) is not none
      and fare_due(plan, booked, given, at) is not none
  }
}

pub spec fn nights_until(plan: Schedule, booked: Booking, end: Int) -> Int {
  range_list(0, end).sum(at => Int(is_night_away(plan, booked, at)))
}

pub spec fn per_diem_until(plan: Schedule, booked: Booking, given: Prices, end: Int) -> Int {
  range_list(0, end).sum(at => per_diem_due(plan, booked, given, at) else 0)
}

pub spec fn trips_until(booked: Booking, end: Int) -> Int {
  range_list(0, end).sum(at => Int(is_trip(booked, at)))
}

pub spec fn fares_until(plan: Schedule, booked: Booking, given: Prices, end: Int) -> Int {
  range_list(0, end).sum(at => fare_due(plan, booked, given, at) else 0)
}

// Each night away and each trip before `end` is counted once, and charged once at its own price.
pub spec fn adds_up(
  spent: Expenses,
  plan: Schedule,
  booked: Booking,
  given: Prices,
  end: Int,
) -> Bool {
  spent.nights == nights_until(plan, booked, end)
    and spent.per_diem == per_diem_until(plan, booked, given, end)
    and spent.trips == trips_until(booked, end)
    and spent.fares == fares_until(plan, booked, given, end)
}
