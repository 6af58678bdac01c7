// Compares two schedules by date, to find who must be told about a reshuffle.
import printf
import ./booking { Booking, Status }
import ./changes_spec { is_changed, must_be_told, pages_of, scenes_on }
import ./pages { Eighths }
import ./schedule { Day, Scene, Schedule }

// One performer's days under one schedule.
data Diary { plan: read Schedule, booked: read Booking }

// All that a performer needs to know about one date.
type Duty = free | hold | travel | work(place_key: Text, scenes: Map<SceneKey, Eighths>)

// A scene's number and its whole length.
pub type SceneKey = (Text, Int)

// What they have to learn for a scene. Who else is in it doesn't concern them.
pub data Call { number: Text, length: Eighths, part_of: Eighths? }

fn Diary.end_day(self) -> Int { @plan.first_day + @booked.statuses.size }

// The two schedules may cover different dates, so this takes any date.
fn Diary.status(self, day: Int) -> Status {
  claim result == (@booked.statuses.get(day - @plan.first_day) else :outside)

  if @plan.first_day <= day < @end_day() {
    @booked.statuses[day - @plan.first_day]
  } else {
    :outside
  }
}

fn Diary.day(self, day: Int) -> read Day { @plan.days[day - @plan.first_day] }

fn Diary.calls(self, day: Int) -> List<Call> {
  claim result == scenes_on(@plan, @booked.performer.number, day)

  @day(day).scenes
    .filter(scene => scene.cast.has(@booked.performer.number))
    .map(scene => Call { number: scene.number, length: scene.length, part_of: scene.part_of })
}

fn Diary.duty(self, day: Int) -> Duty {
  match @status(day) {
    :outside | :rest | :released => :free
    :hold => :hold
    :travel => :travel
    :work => :work(@day(day).place.key, pages_by_scene(@calls(day)))
  }
}

// Adds up the parts of each scene. Their order within a day, and where they're cut, are matters for
// the call sheet.
fn pages_by_scene(calls: [Call]) -> Map<SceneKey, Eighths> {
  claim every scene: SceneKey { result.get(scene) == pages_of(calls, scene) }

  var totals = Map<SceneKey, Eighths>()
  for at, call in calls {
    invariant every scene: SceneKey { totals.get(scene) == pages_of(calls[..at], scene) }

    totals.get_or_insert((call.number, call.part_of else call.length), 0) += call.length
  }

  totals
}

fn differs(before: Diary, after: Diary, day: Int) -> Bool {
  claim result == is_changed(before.plan, before.booked, after.plan, after.booked, day)

  before.duty(day) != after.duty(day)
}

// Returns the dates on which the performer's duty differs, in order.
fn changed_days(before: Diary, after: Diary) -> List<Int> {
  claim every day: Int {
    result.has(day) == is_changed(before.plan, before.booked, after.plan, after.booked, day)
  }

  claim result.is_empty() != must_be_told(before.plan, before.booked, after.plan, after.booked)

  // Nobody gains or loses a work, hold or travel day without being told.
  claim every day: Int {
    if before.status(day) is :work | :hold | :travel
        or after.status(day) is :work | :hold | :travel {
      before.status(day) == after.status(day) or result.has(day)
    }
  }

  var changed = List<Int>()
  for day in min(before.plan.first_day, after.plan.first_day)..max(
    before.end_day(),
    after.end_day(),
  ) {
    if differs(before, after, day) { changed.push(day) }
  }

  prove changed.is_empty() or changed.has(changed[0])  // The first date shows that there is one.
  changed
}

// Someone who must be told, by their position in the cast, and the dates that changed for them.
data Change { who: Size, days: List<Int> }

fn find_changes(
  old_plan: Schedule,
  old_bookings: [Booking],
  new_plan: Schedule,
  new_bookings: [Booking],
) -> List<Change> {
  require old_bookings.size == new_bookings.size

  // Everyone who has a changed date is listed, and nobody else is.
  claim every change in result { change.who < new_bookings.size }
  claim every who in 0..new_bookings.size {
    result.any(change => change.who == who)
      == must_be_told(old_plan, old_bookings[who], new_plan, new_bookings[who])
  }

  claim every change in result {
    every day: Int {
      change.days.has(day)
        == is_changed(old_plan, old_bookings[change.who], new_plan, new_bookings[change.who], day)
    }
  }

  var found = List<Change>()
  for who, booked in new_bookings {
    before = Diary { plan: old_plan, booked: old_bookings[who] }
    days = changed_days(before, Diary { plan: new_plan, booked })
    if not days.is_empty() { found.push(Change { who, days }) }
  }

  found
}

pub fn report(
  old_plan: Schedule,
  old_bookings: [Booking],
  new_plan: Schedule,
  new_bookings: [Booking],
) -> Text {
  require old_bookings.size == new_bookings.size
  proved require every who in 0..new_bookings.size {
    old_bookings[who].performer == new_bookings[who].performer
  }

  // The report names those who were found, and has a notice for each of them.
  claim result.starts_with(
    heading(find_changes(old_plan, old_bookings, new_plan, new_bookings), new_bookings)
  )

  claim every change in find_changes(old_plan, old_bookings, new_plan, new_bookings) {
    before = Diary { plan: old_plan, booked: old_bookings[change.who] }
    after = Diary { plan: new_plan, booked: new_bookings[change.who] }
    result.contains(notice(before, after, change.days))
  }

  found = find_changes(old_plan, old_bookings, new_plan, new_bookings)
  notices = found.map(change => {
    before = Diary { plan: old_plan, booked: old_bookings[change.who] }
    notice(before, Diary { plan: new_plan, booked: new_bookings[change.who] }, change.days)
  })

  ([heading(found, new_bookings)] + notices).join("\n")
}

fn heading(found: [Change], bookings: [Booking]) -> Text {
  if found.is_empty() { return "Nobody needs to be told.\n" }
  names = found.map(change => bookings[change.who].performer.label())
  printable_line("Must be told: {names.join(", ")}")
}

fn notice(before: Diary, after: Diary, changed: [Int]) -> Text {
  var text = printable_line(after.booked.performer.label())
  for day in changed {
    change = "{before.describe(day)} -> {after.describe(day)}"
    text.add(printable_line("  {schedule.show_day(day)}  {change}"))
  }

  statuses: List<Status> = [:work, :hold, :travel]
  counts = statuses.map(status => {
    "{status.name} {show_count(before.booked.count(status), after.booked.count(status))}"
  })

  paid = show_count(before.booked.paid_days(), after.booked.paid_days())
  text + "  Days: {counts.join(", ")}, paid {paid}\n"
}

fn Diary.describe(self, day: Int) -> Text {
  match @status(day) {
    :outside | :rest => "free"
    :released => "released"
    :hold => "hold"
    :travel => "travel"
    :work => "work in {@day(day).place.name} on {@calls(day).map(call => call.show()).join(", ")}"
  }
}

fn Call.show(self) -> Text {
  whole = if @part_of is some(length) { " of {pages.show(length)}" } else { "" }
  "sc. {@number} ({pages.show(@length)}{whole})"
}

fn show_count(before: Int, after: Int) -> Text {
  if before == after { "{after}" } else { "{before} -> {after}" }
}

fn printable_line(text: Str) -> Text { "{printf.replace_control_chars(text)}\n" }
