// Lays out the Day Out of Days: a chart for each week, and then each performer's totals.
import printf
import unicode
import zone
import ./booking { Booking }
import ./clashes
import ./pages
import ./schedule { Schedule }

const key = """
  S start, W work, F finish, H hold, T travel, D drop (released), P pickup
  / unpaid day off, ! clash with an unavailable date

  """

pub fn report(plan: Schedule, bookings: [Booking]) -> Text {
  (weeks(plan, bookings) + [key, totals(plan, bookings), summary(plan)]).join("\n")
}

// A week ends on Sunday.
fn weeks(plan: Schedule, bookings: [Booking]) -> List<Text> {
  titles = day_titles(plan)
  clashing = bookings.map(booked => Set.of(clashes.find(plan, booked).map(clash => clash.at)))

  // The spare day at each end isn't in the file, so it's shown only if someone travels on it.
  last = plan.days.size - 1
  var start = if anyone_travels(bookings, 0) { 0 } else { 1 }
  stop = if anyone_travels(bookings, last) { last + 1 } else { last }

  var charts = List<Text>()
  while start < stop {
    end = min(start + 8 - plan.date(start).weekday(), stop)
    charts.push(week(plan, bookings, clashing, titles, start, end))
    start = end
  }

  charts
}

fn anyone_travels(bookings: [Booking], at: Size) -> Bool {
  bookings.any(booked => booked.statuses[at] == :travel)
}

// Shoot days are numbered from 1.
fn day_titles(plan: Schedule) -> List<Text> {
  var titles = List<Text>(), shoot_days = 0
  for day in plan.days {
    if day.kind == :shoot { shoot_days += 1 }
    titles.push(if day.kind == :shoot { "{shoot_days}" } else { day.kind.name })
  }

  titles
}

// Leaves out the performers who have nothing that week. `clashing` has the positions of the days
// that clash, for each booking.
fn week(
  plan: Schedule,
  bookings: [Booking],
  clashing: [Set<Size>],
  titles: [Text],
  start: Size,
  end: Size,
) -> Text {
  month = zone.format("%b %Y", plan.date(start).start_of_day())
  var rows: List<List<Text>> = [
    row(month, start, end, at => zone.format("%a %d", plan.date(at).start_of_day())),
    row("Day", start, end, at => titles[at]),
    row("Pages", start, end, at => {
      if plan.days[at].kind == :shoot { pages.show(plan.days[at].length()) } else { "" }
    }),
  ]

  for who, booked in bookings {
    cells = row(booked.performer.label(), start, end, at => cell(booked, clashing[who], at))
    if cells[1..].any(text => not text.is_empty()) { rows.push(cells) }
  }

  var text = unicode.format_table(rows, [])
  for at in start..end {
    if plan.days[at].kind == :move {
      text.add(
        "Move to {printf.replace_control_chars(plan.days[at].place.name)} on {plan.date(at)}.\n"
      )
    }
  }

  text
}

fn cell(booked: Booking, clashing: Set<Size>, at: Size) -> Text {
  code = booking.code(booked.statuses, at)
  if clashing.has(at) { "{code}!" } else { code }
}

fn row(title: Str, start: Size, end: Size, text_at: fn(Size) -> Text) -> List<Text> {
  var cells: List<Text> = [title]
  for at in start..end { cells.push(text_at(at)) }
  cells
}

fn totals(plan: Schedule, bookings: [Booking]) -> Text {
  var rows: List<List<Text>> = [
    ["Cast", "Start", "Finish", "Work", "Hold", "Travel", "Paid", "Pages"],
  ]
  for booked in bookings {
    rows.push([
      booked.performer.label(),
      date_or_dash(plan, booked.statuses.find(:work)),
      date_or_dash(plan, booked.statuses.find_last_where(status => status == :work)),
      "{booked.count(:work)}",
      "{booked.count(:hold)}",
      "{booked.count(:travel)}",
      "{booked.paid_days()}",
      pages.show(plan.length_for(booked.performer.number)),
    ])
  }

  unicode.format_table(rows, [:left, :left, :left, :right, :right, :right, :right, :right])
}

fn date_or_dash(plan: Schedule, found: Int?) -> Text {
  if found is some(at) { "{plan.date(at)}" } else { "-" }
}

fn summary(plan: Schedule) -> Text {
  shoot_days = plan.days.count(day => day.kind == :shoot)
  "Shoot days: {shoot_days}. Scenes: {plan.scene_count()}. Pages: {pages.show(plan.length())}.\n"
}
