// The terms that booking's claims use. They're written from the rules, and call none of its code.
import ./booking { Booking, Status }
import ./rules { GapUnit, Minimum, Performer, Policy }
import ./schedule { Day }

pub spec fn has_scene(day: Day, performer: Performer) -> Bool {
  any scene in day.scenes { scene.cast.has(performer.number) }
}

pub spec fn is_home(day: Day, performer: Performer) -> Bool { day.place.key == performer.home.key }

// The performer has scenes on these two days, and on none between them.
pub spec fn is_gap(days: [Day], previous: Int, next: Int, performer: Performer) -> Bool {
  0 <= previous < next < days.size
    and has_scene(days[previous], performer)
    and has_scene(days[next], performer)
    and every at in previous + 1..next { not has_scene(days[at], performer) }
}

pub spec fn counts_toward_gap(day: Day, unit: GapUnit) -> Bool {
  unit == :calendar_days or day.kind == :shoot
}

// The gap meets this minimum, without the days that it would take to go home and come back.
pub spec fn is_long_enough(
  days: [Day],
  previous: Int,
  next: Int,
  performer: Performer,
  minimum: Minimum,
) -> Bool {
  if not 0 <= previous < next < days.size { return false }
  unit = minimum.unit
  whole = days[previous + 1..next].count(day => counts_toward_gap(day, unit))
  going = not is_home(days[previous], performer) and counts_toward_gap(days[previous + 1], unit)
  coming = not is_home(days[next], performer) and counts_toward_gap(days[next - 1], unit)
  whole - Int(going) - Int(coming) >= minimum.length
}

// The gap meets the production's minimum, and the performer's own gap if they have one.
pub spec fn earns_release(
  days: [Day],
  previous: Int,
  next: Int,
  performer: Performer,
  policy: Policy,
) -> Bool {
  not performer.is_kept
    and is_long_enough(days, previous, next, performer, policy.minimum_gap)
    and if performer.own_gap is some(own) { is_long_enough(days, previous, next, performer, own) }
}

// The status that the rules give to a day in a gap.
pub spec fn due_in_gap(
  days: [Day],
  previous: Int,
  next: Int,
  performer: Performer,
  policy: Policy,
  at: Int,
) -> Status {
  if not 0 <= previous < at < next < days.size { return :outside }
  if earns_release(days, previous, next, performer, policy) {
    is_going = at == previous + 1 and not is_home(days[previous], performer)
    is_coming = at == next - 1 and not is_home(days[next], performer)
    return if is_going or is_coming { :travel } else { :released }
  }

  is_last_move = days[at].kind == :move
    and every later in at + 1..next { days[later].kind != :move }
  if is_last_move and days[previous].place.key != days[next].place.key { return :travel }
  if days[at].kind == :off and not policy.pays_days_off { :rest } else { :hold }
}

pub spec fn follows_rules(
  statuses: [Status],
  days: [Day],
  previous: Int,
  next: Int,
  performer: Performer,
  policy: Policy,
) -> Bool {
  0 <= previous < next < statuses.size and every at in previous + 1..next {
    statuses[at] == due_in_gap(days, previous, next, performer, policy, at)
  }
}

// The status of a day before the start or after the finish, where `neighbor` is the next day in.
pub spec fn due_outside(days: [Day], neighbor: Int, performer: Performer) -> Status {
  is_work_away = 0 <= neighbor < days.size
    and has_scene(days[neighbor], performer)
    and not is_home(days[neighbor], performer)
  if is_work_away { :travel } else { :outside }
}

// Someone on hold stays where they last worked until their travel day, and after it is where they
// next work. This is the position of that work day.
pub spec fn stay_on(statuses: [Status], at: Int) -> Int? {
  if not 0 <= at <= statuses.size { return none }
  previous = statuses[..at].find_last_where(status => status == :work)
  if every since in (previous else -1) + 1..at { statuses[since] != :travel } { return previous }
  at + try statuses[at..].find(:work)
}

// The status of a work, hold or travel day, which is paid. Any other position is the performer's
// own time, even outside the schedule, and gives none.
pub spec fn booked_as(booked: Booking, at: Int) -> Status? {
  status = try booked.statuses.get(at)
  if status is :work | :hold | :travel { status } else { none }
}

// A performer is at home on these days, which include those before and after the schedule.
pub spec fn is_free(statuses: [Status], at: Int) -> Bool {
  not 0 <= at < statuses.size or statuses[at] is :outside | :released
}

// They have to be in a given place on those days and on work days, but not while held or traveling.
pub spec fn has_place(statuses: [Status], at: Int) -> Bool {
  is_free(statuses, at) or statuses[at] == :work
}

// The key of that place.
pub spec fn performer_place(
  statuses: [Status],
  days: [Day],
  performer: Performer,
  at: Int,
) -> Text {
  if statuses.get(at) == :work and days.get(at) is some(day) {
    day.place.key
  } else {
    performer.home.key
  }
}

pub spec fn travels_between(statuses: [Status], from: Int, to: Int) -> Bool {
  any at in 0..statuses.size { from < at < to and statuses[at] == :travel }
}

// The performer is released for all of these days, and in the minimum's unit there are enough.
pub spec fn is_full_break(
  statuses: [Status],
  days: [Day],
  start: Int,
  end: Int,
  minimum: Minimum,
) -> Bool {
  if not (0 <= start <= end <= days.size and statuses.size == days.size) { return false }
  length = match minimum.unit {
    :calendar_days => end - start
    :shoot_days => days[start..end].count(day => day.kind == :shoot)
  }

  length >= minimum.length and every at in start..end { statuses[at] == :released }
}
