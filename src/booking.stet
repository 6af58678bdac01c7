// Works out what one performer does on each day of a schedule.
import ./rules { Performer, Policy, Rules }
import ./schedule { Day }

pub type Status =
  | outside  // Before the performer starts, or after they finish.
  | work
  | hold
  | rest  // An unpaid day off, during a hold.
  | released

// A performer is paid for these days, and has to be available on them.
pub fn Status.is_booked(self) -> Bool { self is :work | :hold }

// `statuses` has one status for each of the schedule's days.
pub data Booking { performer: Performer, statuses: List<Status> }

pub fn Booking.count(self, wanted: Status) -> Int { @statuses.count(status => status == wanted) }

pub fn Booking.paid_days(self) -> Int { @statuses.count(status => status.is_booked()) }

pub fn book_cast(days: [Day], production: Rules) -> List<Booking> {
  production.cast.map((_, performer) => {
    Booking { performer, statuses: book(days, performer, production.policy) }
  })
}

// Returns the performer's status on each of the days.
pub fn book(days: [Day], performer: Performer, policy: Policy) -> List<Status> {
  var statuses = List.filled(days.size, Status.outside)
  var last_worked: Size? = none
  for at, day in days {
    if not day.calls(performer.number) { continue }
    statuses[at] = :work
    if last_worked is some(previous) {
      gap = days[previous + 1..at]
      is_released = not performer.is_kept and meets_minimum(gap, policy)
      for between in previous + 1..at {
        statuses[between] = if is_released { :released } else { held(days[between], policy) }
      }
    }

    last_worked = at
  }

  statuses
}

fn meets_minimum(free_days: [Day], policy: Policy) -> Bool {
  length = match policy.gap_unit {
    :calendar_days => free_days.size
    :shoot_days => free_days.count(day => day.kind == :shoot)
  }

  length >= policy.minimum_gap
}

fn held(day: Day, policy: Policy) -> Status {
  if day.kind == :off and not policy.pays_days_off { :rest } else { :hold }
}

// Returns the letters that a Day Out of Days chart uses for this day, such as SW for "start work".
pub fn code(statuses: [Status], at: Size) -> Text {
  match statuses[at] {
    :work => work_code(statuses[..at], statuses[at + 1..])
    :hold => "H"
    :rest => "/"
    :outside | :released => ""
  }
}

fn work_code(earlier: [Status], later: [Status]) -> Text {
  opening = match earlier.last() {
    none | some(:outside) => "S"
    some(:released) => "P"
    else => ""
  }

  closing = match later.first() {
    none | some(:outside) => "F"
    some(:released) => "D"
    else => ""
  }

  "{opening}W{closing}"
}
