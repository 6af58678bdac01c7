import random
import server/scenarios { CommandResult }
import ./main { run_cost }

// In `days`, W is a work day, H a hold, T a travel day, / an unpaid day off and . a released day.
fn fees_for(days: Str, daily: Amount, weekly: Amount? = none, hold_pay: Percent = 50) -> Int {
  statuses = days.bytes.map(letter => match letter {
    'W' => Status.work
    'H' => Status.hold
    'T' => Status.travel
    '/' => Status.rest
    else => Status.released
  })

  given = Prices { rates: Map(), hold_pay, travel_pay: 75, per_diems: Map(), fares: Map() }
  total(statuses, Rate { daily, weekly }, given)
}

test "singly, a work day costs the day rate, and a hold or travel day its percentage" {
  expect fees_for("TWH/WT..W", 1000) == 750 + 1000 + 500 + 1000 + 750 + 1000
  expect fees_for("WHW", 1000, hold_pay: 0) == 2000
  expect fees_for("", 1000, weekly: 1000) == 0
}

test "each day is rounded by itself, half up" {
  expect fees_for("HHH", 101) == 3 * 51
  expect fees_for("H", 1, hold_pay: 49) == 0
  expect fees_for("TT", 103) == 2 * 77
  expect fees_for("H", 999_999_999, hold_pay: 100) == 999_999_999
}

test "a week is seven dates, paid or not, and may span a release" {
  expect fees_for("W.....W", 100, weekly: 150) == 150
  expect fees_for("W......W", 100, weekly: 150) == 200
  expect fees_for("WWWWW//WWWWW//WW", 100, weekly: 400) == 1000
}

test "a week starts wherever it saves the most" {
  expect fees_for("W...WWWWWWW", 100, weekly: 350) == 450

  // Taking the busiest seven days first would leave some on each side, and cost 570.
  expect fees_for("WWW.WWWWWWW.WW", 100, weekly: 190) == 380
}

test "a week is used only if it's cheaper" { expect fees_for("WWWWWWW", 100, weekly: 701) == 700 }

// The rules refuse a weekly rate below the day rate, so this calls `cheapest`, which doesn't rely
// on that.
test "the choice of weeks is right for any weekly amount, however low" {
  expect cheapest([100], 60) == 60
  expect cheapest(List.filled(8, 100), 0) == 0
}

// Tries every set of up to `weeks` more weeks that start on `from` or later, even ones that
// overlap.
fn by_trying(singles: [Int], weekly: Int, from: Int, weeks: Int) -> Int {
  var best = singles.sum()
  if weeks == 0 { return best }
  for start in from..singles.size {
    left =
      List.filled_by(singles.size, at => if start <= at <= start + 6 { 0 } else { singles[at] })
    best = min(best, weekly + by_trying(left, weekly, start + 1, weeks - 1))
  }

  best
}

test "no other choice of weeks is cheaper" {
  var rng = random.new(3)
  for _ in 0..300 {
    singles = List.filled_by(rng.below(22), _ => max(rng.below(16) - 5, 0))
    weekly = rng.below(40)
    expect cheapest(singles, weekly) == by_trying(singles, weekly, -6, 3)
  }
}

test "a week starts where it saves the most, and each hold is rounded" with scenarios {
  priced = """
    base | London
    minimum gap | 2 | calendar days
    cast | 1 | Ann
    cast | 2 | Bo
    keep | 2
    cast | 3 | Cy
    cast | 4 | Di
    rate | 1 | 100 | 350
    rate | 2 | 100.01
    rate | 3 | 100 | 250
    rate | 4 | 100 | 250
    hold pay | 50
    """
  shoot = """
    day | 2027-03-01
    scene | 1 | 1 | 1, 2
    day
    day
    scene | 3 | 1 | 3, 4
    day
    scene | 4 | 1 | 3, 4
    day
    scene | 5 | 1 | 1
    day
    scene | 6 | 1 | 1
    day
    scene | 7 | 1 | 1
    day
    scene | 8 | 1 | 1, 2
    day
    scene | 9 | 1 | 1, 3
    day
    scene | 10 | 1 | 1, 4
    day
    scene | 11 | 1 | 1
    """
  expect run_cost(priced, shoot) == CommandResult {
    stdout: """
      Cast   Paid     Fees  Nights  Per diem  Trips  Fares    Total
      1 Ann     8   450.00       0      0.00      0   0.00   450.00
      2 Bo      8   500.08       0      0.00      0   0.00   500.08
      3 Cy      3   250.00       0      0.00      0   0.00   250.00
      4 Di      3   300.00       0      0.00      0   0.00   300.00
      Total    22  1500.08       0      0.00      0   0.00  1500.08

      Clashes: none.

      """,
  }
}
