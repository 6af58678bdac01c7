// The terms that the claims about fees use. They're written from the rules, and call none of the
// code that works out fees.
import ./booking { Status }
import ./prices { Prices, Rate }

// The percentage of the day rate that a day earns.
pub spec fn percent_for(status: Status, given: Prices) -> Int {
  match status {
    :work => 100
    :hold => given.hold_pay
    :travel => given.travel_pay
    :outside | :rest | :released => 0
  }
}

// Rounds hundredths of a cent to the nearest cent, half up.
pub spec fn rounded(hundredths: Int) -> Int {
  hundredths / 100 + if hundredths % 100 >= 50 { 1 } else { 0 }
}

// What each date costs singly.
pub spec fn singles_due(statuses: [Status], rate: Rate, given: Prices) -> [Int] {
  statuses.map(status => rounded(rate.daily * percent_for(status, given)))
}

// A week is given by the position of its first date, which may be outside the schedule.
pub spec fn is_covered(weeks: [Int], at: Int) -> Bool {
  any start in weeks { start <= at <= start + 6 }
}

// What the dates before `end` cost singly, apart from those that a week covers.
pub spec fn left_over(singles: [Int], weeks: [Int], end: Int) -> Int {
  range_list(0, end).sum(at => if is_covered(weeks, at) { 0 } else { singles.get(at) else 0 })
}

// The fees with these weeks, when every other day is paid singly.
pub spec fn cost_with(singles: [Int], weekly: Int, weeks: [Int]) -> Int {
  weeks.size * weekly + left_over(singles, weeks, singles.size)
}

// The least that the dates before `end` can cost, as fees_harms proves.
pub spec fn least_until(singles: [Int], weekly: Int, end: Int) -> Int {
  claim if weekly >= 0 and singles.all(single => single == 0) { result == 0 }
  decreases max(end, 0)

  if end <= 0 { return 0 }
  min(
    least_until(singles, weekly, end - 1) + (singles.get(end - 1) else 0),
    least_until(singles, weekly, end - 7) + weekly,
  )
}

pub spec fn fees_due(statuses: [Status], rate: Rate, given: Prices) -> Int {
  singles = singles_due(statuses, rate, given)
  weekly = rate.weekly else return singles.sum()
  least_until(singles, weekly, singles.size)
}

// The weeks are in order, and no two overlap.
pub spec fn are_apart(weeks: [Int]) -> Bool {
  every at in 1..weeks.size { weeks[at - 1] + 7 <= weeks[at] }
}

// One choice of weeks that costs `least_until`, as fees_harms proves.
pub spec fn best_weeks(singles: [Int], weekly: Int, end: Int) -> [Int] {
  claim every start in result { start + 7 <= end }
  claim are_apart(result)
  decreases max(end, 0)

  if end <= 0 { return [] }
  if least_until(singles, weekly, end) == least_until(singles, weekly, end - 7) + weekly {
    best_weeks(singles, weekly, end - 7) + [end - 7]
  } else {
    best_weeks(singles, weekly, end - 1)
  }
}
