// Works out what one performer does on each day of a schedule.
import ./booking_spec {
  due_in_gap, due_outside, earns_release, follows_rules, has_scene, is_gap, stay_on,
}
import ./rules { Minimum, Performer, Policy, Rules }
import ./schedule { Day, Schedule }
import ./schedule_spec
import ./schedule_steps

pub type Status =
  | outside  // Before the performer starts, or after they finish.
  | work
  | hold
  | travel
  | rest  // An unpaid day off, during a hold.
  | released

// A performer is paid for these days, and has to be available on them.
pub fn Status.is_booked(self) -> Bool { self is :work | :hold | :travel }

// `statuses` has one status for each of the schedule's days.
pub data Booking { performer: Performer, statuses: List<Status> }

pub fn Booking.count(self, wanted: Status) -> Int { @statuses.count(status => status == wanted) }

pub fn Booking.paid_days(self) -> Int { @statuses.count(status => status.is_booked()) }

pub fn book_cast(plan: Schedule, production: Rules) -> List<Booking> {
  // The whole cast is booked, once each and in order.
  claim result.map(booked => booked.performer) == production.cast.values()
  claim every booked in result {
    booked.statuses == book(plan, booked.performer, production.policy)
  }

  production.cast.map((_, performer) => {
    Booking { performer, statuses: book(plan, performer, production.policy) }
  })
}

// Returns the performer's status on each of the days. The schedule's spare days have no scenes, so
// every work day has a day before it and a day after it to travel on.
pub fn book(plan: Schedule, performer: Performer, policy: Policy) -> List<Status> {
  claim never panics
  claim result.size == plan.days.size

  // A performer works on the days that have their scenes, and on no others.
  claim every at in 0..plan.days.size {
    (result[at] == :work) == has_scene(plan.days[at], performer)
  }

  // Each day between two work days is held, released or traveled as the rules say.
  claim every previous: Int, next: Int {
    if is_gap(plan.days, previous, next, performer) {
      follows_rules(result, plan.days, previous, next, performer, policy)
    }
  }

  // Before the start and after the finish there's nothing but the journey from home and back.
  claim every at in 0..plan.days.size {
    if every earlier in 0..at + 1 { not has_scene(plan.days[earlier], performer) } {
      result[at] == due_outside(plan.days, at + 1, performer)
    }
  }

  claim every at in 0..plan.days.size {
    if every later in at..plan.days.size { not has_scene(plan.days[later], performer) } {
      result[at] == due_outside(plan.days, at - 1, performer)
    }
  }

  days = plan.days
  var statuses = List.filled(days.size, Status.outside)
  var last_worked: Size? = none
  for at, day in days {
    invariant if last_worked is some(last) { last < at and has_scene(days[last], performer) }
    invariant every later in (last_worked else -1) + 1..days.size {
      statuses[later] == :outside and (later >= at or not has_scene(days[later], performer))
    }

    // Each gap is settled when the loop reaches the work day that ends it.
    invariant every previous: Int, next: Int {
      if next < at and is_gap(days, previous, next, performer) {
        follows_rules(statuses, days, previous, next, performer, policy)
      }
    }

    // The days before the start are settled at the first work day.
    invariant every done in 0..(last_worked else 0) {
      if every earlier in 0..done + 1 { not has_scene(days[earlier], performer) } {
        statuses[done] == due_outside(days, done + 1, performer)
      }
    }

    if not day.calls(performer.number) { continue }
    statuses[at] = :work
    if last_worked is some(previous) {
      fill_gap(edit statuses, days, previous, at, performer, policy)
    } else if is_away(day, performer) {
      statuses[at - 1] = :travel
    }

    last_worked = at
  }

  if last_worked is some(finish) and is_away(days[finish], performer) {
    statuses[finish + 1] = :travel
  }

  statuses
}

// Fills in the days between two work days.
fn fill_gap(
  edit statuses: [Status],
  days: [Day],
  previous: Size,
  next: Size,
  performer: Performer,
  policy: Policy,
) {
  require previous < next < days.size, statuses.size == days.size
  proved require schedule_spec.only_moves_change_place(days), days[next].kind == :shoot
  claim never panics
  claim follows_rules(statuses, days, previous, next, performer, policy)
  claim every at in 0..statuses.size { previous < at < next or statuses[at] == (old statuses)[at] }

  gap = plan_gap(days, previous, next, performer, policy)
  for at in previous + 1..next { statuses[at] = gap.status(days, at, policy) }
}

// How a performer spends the days between two work days.
type Gap = released(free_start: Int, free_end: Int) | held(travel_day: Int?)

fn plan_gap(days: [Day], previous: Size, next: Size, performer: Performer, policy: Policy) -> Gap {
  require previous < next < days.size
  proved require schedule_spec.only_moves_change_place(days), days[next].kind == :shoot
  claim never panics
  claim (result is :released(_, _)) == earns_release(days, previous, next, performer, policy)
  claim every at in previous + 1..next {
    result.status(days, at, policy) == due_in_gap(days, previous, next, performer, policy, at)
  }

  // A released performer goes home, and the days spent getting there and back aren't free.
  free_start = if is_away(days[previous], performer) { previous + 2 } else { previous + 1 }
  free_end = if is_away(days[next], performer) { next - 1 } else { next }
  has_free_days = free_start < free_end
  if has_free_days and allows_release(days[free_start..free_end], performer, policy) {
    return :released(free_start, free_end)
  }

  // A held performer stays put until the company makes the move that takes it to their next scene.
  if days[previous].place.key == days[next].place.key { return :held(none) }
  proof schedule_steps.has_move_between(days, previous, next)
  last_move = days[previous + 1..next].find_last_where(day => day.kind == :move)
    else panic("only a move changes the company's place")
  :held(previous + 1 + last_move)
}

fn Gap.status(self, days: [Day], at: Size, policy: Policy) -> Status {
  match self {
    :released(free_start, free_end) => if free_start <= at < free_end { :released } else { :travel }
    :held(travel_day) if travel_day == at => :travel
    :held(_) => if days[at].kind == :off and not policy.pays_days_off { :rest } else { :hold }
  }
}

pub fn is_away(day: Day, performer: Performer) -> Bool { day.place.key != performer.home.key }

// An own gap can lengthen the break that a release takes, but nobody is released for less than the
// production's minimum. The two may be in different units, so neither stands in for the other.
fn allows_release(free_days: [Day], performer: Performer, policy: Policy) -> Bool {
  if performer.is_kept { return false }
  if performer.own_gap is some(own_gap) and not meets(free_days, own_gap) { return false }
  meets(free_days, policy.minimum_gap)
}

fn meets(free_days: [Day], minimum: Minimum) -> Bool {
  length = match minimum.unit {
    :calendar_days => free_days.size
    :shoot_days => free_days.count(day => day.kind == :shoot)
  }

  length >= minimum.length
}

// A performer stays in the place of one work day until the next, or until they travel to it. Given
// the position of the work day where they begin this day, returns the one where they end it.
pub fn next_stay(statuses: [Status], at: Size, stay: Int?) -> Int? {
  proved require at < statuses.size, stay == stay_on(statuses, at)
  claim result == stay_on(statuses, at + 1)

  match statuses[at] {
    :work => at
    :travel => at + try statuses[at..].find(:work)
    else => stay
  }
}

// Returns the letters that a Day Out of Days chart uses for this day, such as SW for "start work".
pub fn code(statuses: [Status], at: Size) -> Text {
  match statuses[at] {
    :work => work_code(statuses[..at], statuses[at + 1..])
    :hold => "H"
    :travel => "T"
    :rest => "/"
    :outside | :released => ""
  }
}

fn work_code(earlier: [Status], later: [Status]) -> Text {
  opening = match earlier.last_where(status => status != :travel) {
    none | some(:outside) => "S"
    some(:released) => "P"
    else => ""
  }

  closing = match later.first_where(status => status != :travel) {
    none | some(:outside) => "F"
    some(:released) => "D"
    else => ""
  }

  "{opening}W{closing}"
}
