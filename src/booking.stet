// Works out what one performer does on each day of a schedule.
import ./rules { Performer, Policy, Rules }
import ./schedule { Day }

pub type Status =
  | outside  // Before the performer starts, or after they finish.
  | work
  | hold
  | travel
  | rest  // An unpaid day off, during a hold.
  | released

// A performer is paid for these days, and has to be available on them.
pub fn Status.is_booked(self) -> Bool { self is :work | :hold | :travel }

// `statuses` has one status for each of the schedule's days.
pub data Booking { performer: Performer, statuses: List<Status> }

pub fn Booking.count(self, wanted: Status) -> Int { @statuses.count(status => status == wanted) }

pub fn Booking.paid_days(self) -> Int { @statuses.count(status => status.is_booked()) }

pub fn book_cast(days: [Day], production: Rules) -> List<Booking> {
  production.cast.map((_, performer) => {
    Booking { performer, statuses: book(days, performer, production.policy) }
  })
}

// Returns the performer's status on each of the days.
pub fn book(days: [Day], performer: Performer, policy: Policy) -> List<Status> {
  var statuses = List.filled(days.size, Status.outside)
  var last_worked: Size? = none
  for at, day in days {
    if not day.calls(performer.number) { continue }
    statuses[at] = :work
    if last_worked is some(previous) {
      fill_gap(edit statuses, days, previous, at, performer, policy)
    } else if is_away(day, performer) {
      statuses[at - 1] = :travel
    }

    last_worked = at
  }

  if last_worked is some(finish) and is_away(days[finish], performer) {
    statuses[finish + 1] = :travel
  }

  statuses
}

// Fills in the days between two work days.
fn fill_gap(
  edit statuses: [Status],
  days: [Day],
  previous: Size,
  next: Size,
  performer: Performer,
  policy: Policy,
) {
  // A released performer goes home, and the days spent getting there and back aren't free.
  free_start = if is_away(days[previous], performer) { previous + 2 } else { previous + 1 }
  free_end = if is_away(days[next], performer) { next - 1 } else { next }
  has_free_days = free_start < free_end
  if not performer.is_kept and has_free_days and meets_minimum(days[free_start..free_end], policy) {
    for at in previous + 1..next {
      statuses[at] = if free_start <= at < free_end { :released } else { :travel }
    }

    return
  }

  for at in previous + 1..next { statuses[at] = held(days[at], policy) }

  // A held performer stays put until the company makes the move that takes it to their next scene.
  if days[previous].place.key != days[next].place.key {
    last_move = days[previous + 1..next].find_last_where(day => day.kind == :move)
      else panic("only a move changes the company's place")
    statuses[previous + 1 + last_move] = :travel
  }
}

fn is_away(day: Day, performer: Performer) -> Bool { day.place.key != performer.home.key }

fn meets_minimum(free_days: [Day], policy: Policy) -> Bool {
  length = match policy.gap_unit {
    :calendar_days => free_days.size
    :shoot_days => free_days.count(day => day.kind == :shoot)
  }

  length >= policy.minimum_gap
}

fn held(day: Day, policy: Policy) -> Status {
  if day.kind == :off and not policy.pays_days_off { :rest } else { :hold }
}

// Returns the letters that a Day Out of Days chart uses for this day, such as SW for "start work".
pub fn code(statuses: [Status], at: Size) -> Text {
  match statuses[at] {
    :work => work_code(statuses[..at], statuses[at + 1..])
    :hold => "H"
    :travel => "T"
    :rest => "/"
    :outside | :released => ""
  }
}

fn work_code(earlier: [Status], later: [Status]) -> Text {
  opening = match earlier.last_where(status => status != :travel) {
    none | some(:outside) => "S"
    some(:released) => "P"
    else => ""
  }

  closing = match later.first_where(status => status != :travel) {
    none | some(:outside) => "F"
    some(:released) => "D"
    else => ""
  }

  "{opening}W{closing}"
}
