// Compares the program's reports with the plain model's answers: first the chart, then who must be
// told, and then the prices.
import random
import zone
import ./clashes { printed_clashes }
import ./model { Bill, Shoot, Step, Strip, Tariff, Terms, show_cents }
import ./model_edits { Edit, edited, random_edit }
import ./reports { Report }
import ./rules_file
import ./schedule_file

// Reads a performer's cell off the printed chart, by the column that's under the date's heading.
fn printed_cell(output: Str, name: Str, day: Int) -> Text {
  heading = zone.format("%a %d", model.date(day).start_of_day())
  for block in output.split_text("\n\n") {
    rows = block.lines()
    column = rows[0].find_bytes(heading) else continue
    row = rows.first_where(line => line.starts_with(name)) else return ""
    return if column < row.size { row[column..].first_bytes(heading.size).trim() } else { "" }
  }

  ""
}

fn expected_clashes(terms: Terms, shoot: Shoot) -> List<Text> {
  var found = List<Text>()
  for who, name in model.names {
    for day in 0..shoot.end() {
      if shoot.clash(terms, who, day) is some(what) {
        when = zone.format("%a %Y-%m-%d", model.date(day).start_of_day())
        found.push("  {name}: {what} on {when}, but unavailable")
      }
    }
  }

  found
}

fn expected_totals(terms: Terms, shoot: Shoot, who: Int) -> Text {
  var worked = List<Text>(), holds = 0, travels = 0, eighths = 0
  for day in 0..shoot.end() {
    what = shoot.booking(terms, who, day) else continue
    if what == "work" { worked.push("{model.date(day)}") }
    if what == "hold" { holds += 1 }
    if what == "travel" { travels += 1 }
    eighths += shoot.strips(who, day).sum(strip => strip.eighths())
  }

  dates = "{worked.first() else "-"} {worked.last() else "-"}"
  counts = "{worked.size} {holds} {travels} {worked.size + holds + travels}"
  "{model.names[who]} {dates} {counts} {model.show_eighths(eighths)}"
}

fn expected_summary(shoot: Shoot) -> Text {
  strips = shoot.all_strips()
  var scenes = List<Int>()
  for strip in strips { scenes.push_unique(strip.scene) }
  shoot_days = shoot.steps.count(step => step is :shoot(_))
  length = model.show_eighths(strips.sum(strip => strip.eighths()))
  "Shoot days: {shoot_days}. Scenes: {scenes.size}. Pages: {length}."
}

// A heading such as "Mon 28" comes round again, so the chart is read for less than four weeks.
type ShortShoot = Shoot where it.steps.size <= 21

fn check_chart(terms: Terms, shoot: ShortShoot) {
  production = rules_file.parse(terms.file())
  report = reports.of_schedule(:days, schedule_file.parse(shoot.file(), production), production)
  rows = report.text.lines().map(line => line.words().list().join(" "))
  for who, name in model.names {
    expect rows.has(expected_totals(terms, shoot, who))
    for day in 0..shoot.end() {
      clashes_here = shoot.clash(terms, who, day) is not none
      expect printed_cell(report.text, name, day)
        == shoot.code(terms, who, day) + if clashes_here { "!" } else { "" }
    }
  }

  var shoot_days = 0
  for day in 0..shoot.end() {
    :shoot(strips) = shoot.step(day) else continue
    shoot_days += 1
    expect printed_cell(report.text, "Day", day) == "{shoot_days}"
    expect printed_cell(report.text, "Pages", day)
      == model.show_eighths(strips.sum(strip => strip.eighths()))
  }

  expect rows.has(expected_summary(shoot))
  expect printed_clashes(report.text) == expected_clashes(terms, shoot)
  expect report.has_clashes == not expected_clashes(terms, shoot).is_empty()
}

test "the chart, totals and clashes match a plain model" (terms: Terms, shoot: ShortShoot) {
  check_chart(terms, shoot)
}

// Generated schedules are short and busy, so they seldom have a long gap with a move in it.
test "long, sparse schedules match a plain model" {
  var rng = random.new(1)
  for _ in 0..1000 {
    check_chart(model.random_terms(edit rng), model.random_shoot(edit rng))
  }
}

// Generated schedules seldom have an unavailable date on a day off between two moves.
test "every short hold, with days off and moves in any order, matches a plain model" {
  steps: List<Step> = [:off, :move(:london), :move(:rome), :move(:oslo)]
  work: Step = :shoot([Strip { scene: 1, size: 1, cast: :both }])
  hold = List.filled_by(4, _ => steps[each(0..steps.size)])

  // Both are unavailable for all four days. Ann is always held, and Bo is released if he can be.
  ann = model.Actor { home: each(model.Town.all), is_kept: true, away_from: 3, away_for: 3 }
  bo = model.Actor { ..ann, is_kept: false }
  terms = Terms { extra_gap: 2, in_shoot_days: false, pays_days_off: false, ann, bo }
  check_chart(terms, Shoot { delay: 0, steps: [work] + hold + [work] })
}

// Returns what a performer should be told, which is nothing if none of their dates changed.
fn expected_notice(terms: Terms, shoot: Shoot, revised: Shoot, who: Int) -> Text {
  var dates = "", had = List<Text>(), has = List<Text>()
  for day in 0..max(shoot.end(), revised.end()) {
    if shoot.booking(terms, who, day) is some(what) { had.push(what) }
    if revised.booking(terms, who, day) is some(what) { has.push(what) }
    if shoot.notice(terms, who, day) == revised.notice(terms, who, day) { continue }
    when = zone.format("%a %Y-%m-%d", model.date(day).start_of_day())
    dates.add("  {when}  {shoot.wording(terms, who, day)} -> {revised.wording(terms, who, day)}\n")
  }

  if dates.is_empty() { return "" }
  counts = ["work", "hold", "travel", "paid"].map(title => {
    from = had.count(what => what == title or title == "paid")
    to = has.count(what => what == title or title == "paid")
    if from == to { "{title} {to}" } else { "{title} {from} -> {to}" }
  })

  "\n{model.names[who]}\n{dates}  Days: {counts.join(", ")}\n"
}

// Returns how many performers were told.
fn check_reshuffle(terms: Terms, shoot: Shoot, change: Edit) -> Int {
  revised = edited(shoot, change)
  var told = List<Text>(), notices = ""
  for who, name in model.names {
    notice = expected_notice(terms, shoot, revised, who)
    if not notice.is_empty() { told.push(name) }
    notices.add(notice)
  }

  production = rules_file.parse(terms.file())
  before = schedule_file.parse(shoot.file(), production)
  report =
    reports.of_reshuffle(:days, before, schedule_file.parse(revised.file(), production), production)
  heading = if told.is_empty() {
    "Nobody needs to be told."
  } else {
    "Must be told: {told.join(", ")}"
  }

  expect report.text.cut_text("\nClashes before").0 == "{heading}\n{notices}"
  expect printed_clashes(report.text)
    == expected_clashes(terms, shoot) + expected_clashes(terms, revised)
  expect report.has_clashes == not expected_clashes(terms, revised).is_empty()
  told.size
}

test "who must be told, and of which dates, matches a plain model" (
  terms: Terms,
  shoot: ShortShoot,
  change: Edit,
) {
  _ = check_reshuffle(terms, shoot, change)
}

test "reshuffles of long, sparse schedules match a plain model" {
  var rng = random.new(2), runs_by_number_told = [0; 3]
  for _ in 0..1000 {
    terms = model.random_terms(edit rng)
    shoot = model.random_shoot(edit rng)
    runs_by_number_told[check_reshuffle(terms, shoot, random_edit(edit rng))] += 1
  }

  // This would show little unless it were often nobody, often one of them and often both.
  expect runs_by_number_told.all(runs => runs >= 100)
}

// Returns the figures for each performer, and then their totals.
fn expected_bills(terms: Terms, tariff: Tariff, shoot: Shoot) -> List<Bill> {
  (ann, bo) = (shoot.bill(terms, tariff, 0), shoot.bill(terms, tariff, 1))
  [ann, bo, ann.plus(bo)]
}

fn expected_change(cents: Int) -> Text {
  if cents == 0 { return "0.00" }
  if cents > 0 { "+{show_cents(cents)}" } else { "-{show_cents(-cents)}" }
}

fn expected_cells(bill: Bill) -> Text {
  "{bill.paid_days} {show_cents(bill.fees)} {bill.nights} {show_cents(bill.per_diem)} "
    + "{bill.trips} {show_cents(bill.fares)} {show_cents(bill.total())}"
}

fn expected_compared_cells(had: Bill, has: Bill) -> Text {
  changes = [
    has.fees - had.fees,
    has.per_diem - had.per_diem,
    has.fares - had.fares,
    has.total() - had.total(),
  ].map(cents => expected_change(cents))
  "{show_cents(had.total())} {show_cents(has.total())} {changes.join(" ")}"
}

// Returns the table's rows, without its heading, and with one space between cells.
fn printed_rows(report: Report) -> List<Text> {
  report.text.cut_text("\n\n").0.lines()[1..].map(line => line.words().list().join(" "))
}

// Returns how many performers had something to pay for, and weren't told of the change.
fn check_cost(terms: Terms, tariff: Tariff, shoot: Shoot, change: Edit) -> Int {
  revised = edited(shoot, change)
  (before, now) = (expected_bills(terms, tariff, shoot), expected_bills(terms, tariff, revised))
  var rows = List<Text>(), compared_rows = List<Text>()
  for who, title in model.names + ["Total"] {
    rows.push("{title} {expected_cells(before[who])}")
    compared_rows.push("{title} {expected_compared_cells(before[who], now[who])}")
  }

  production = rules_file.parse(terms.file() + tariff.file())
  plan = schedule_file.parse(shoot.file(), production)
  new_plan = schedule_file.parse(revised.file(), production)
  (single, compared) = (
    reports.of_schedule(:cost, plan, production),
    reports.of_reshuffle(:cost, plan, new_plan, production),
  )
  expect printed_rows(single) == rows
  expect printed_rows(compared) == compared_rows

  notices = reports.of_reshuffle(:days, plan, new_plan, production)
  check_same_clashes(single, reports.of_schedule(:days, plan, production))
  check_same_clashes(compared, notices)

  var left_in_peace = 0
  for who, name in model.names {
    if notices.text.lines()[0].contains(name) { continue }
    expect printed_rows(compared)[who].ends_with(" 0.00 0.00 0.00 0.00")
    if before[who].total() > 0 { left_in_peace += 1 }
  }

  left_in_peace
}

fn check_same_clashes(priced: Report, plain: Report) {
  expect priced.text.cut_text("\n\nClashes").1 == plain.text.cut_text("\n\nClashes").1
  expect priced.has_clashes == plain.has_clashes
}

test "prices match a plain model" (terms: Terms, tariff: Tariff, shoot: ShortShoot, change: Edit) {
  _ = check_cost(terms, tariff, shoot, change)
}

test "prices of long, sparse schedules match a plain model" {
  var rng = random.new(3), left_in_peace = 0
  for _ in 0..500 {
    (terms, tariff) = (model.random_terms(edit rng), model.random_tariff(edit rng))
    shoot = model.random_shoot(edit rng)
    left_in_peace += check_cost(terms, tariff, shoot, random_edit(edit rng))
  }

  expect left_in_peace >= 200
}

// Returns one performer's row of prices, and then their cells in the chart.
fn printed_for(who: Int, terms: Terms, tariff: Tariff, shoot: ShortShoot) -> List<Text> {
  production = rules_file.parse(terms.file() + tariff.file())
  plan = schedule_file.parse(shoot.file(), production)
  days = reports.of_schedule(:days, plan, production).text
  cells = List.filled_by(shoot.end(), day => printed_cell(days, model.names[who], day))
  [printed_rows(reports.of_schedule(:cost, plan, production))[who]] + cells
}

test "adding a line for Ann's own gap changes none of Bo's days or prices" {
  var rng = random.new(4), changed_for_ann = 0
  for _ in 0..500 {
    var without = model.random_terms(edit rng)
    without.ann.own_gap = none
    var agreed = copy without
    agreed.ann.own_gap = model.random_own_gap(edit rng)
    (tariff, shoot) = (model.random_tariff(edit rng), model.random_shoot(edit rng))
    expect printed_for(1, agreed, tariff, shoot) == printed_for(1, without, tariff, shoot)
    if printed_for(0, agreed, tariff, shoot) != printed_for(0, without, tariff, shoot) {
      changed_for_ann += 1
    }
  }

  // This would show little unless the line often changed her own.
  expect changed_for_ann >= 50
}
