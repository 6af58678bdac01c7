// What must never happen to a performer's fees: a day that's left out or paid twice, a cheaper
// choice of weeks, or work for less than a day's pay. These claims say nothing of how the weeks are
// chosen.
import ./booking { Status }
import ./fees
import ./fees_spec {
  are_apart, best_weeks, cost_with, is_covered, least_until, left_over, singles_due,
}
import ./prices { Prices, Rate }

// No weeks, on any dates and in any number, give lower fees.
pub proof fn no_weeks_are_cheaper(statuses: [Status], rate: Rate, given: Prices, weeks: [Int]) {
  claim if rate.weekly is some(weekly) {
    fees.total(statuses, rate, given)
      <= cost_with(singles_due(statuses, rate, given), weekly, weeks)
  }

  if rate.weekly is some(weekly) {
    is_least(singles_due(statuses, rate, given), weekly, weeks, statuses.size)
  }
}

// The fees are those of some weeks that don't overlap, and of each other day singly.
pub proof fn pays_each_day_once(statuses: [Status], rate: Rate, given: Prices) {
  claim if rate.weekly is some(weekly) {
    singles = singles_due(statuses, rate, given)
    weeks = best_weeks(singles, weekly, statuses.size)
    are_apart(weeks) and fees.total(statuses, rate, given) == cost_with(singles, weekly, weeks)
  } else {
    fees.total(statuses, rate, given) == singles_due(statuses, rate, given).sum()
  }

  if rate.weekly is some(weekly) {
    is_reached(singles_due(statuses, rate, given), weekly, statuses.size)
  }
}

// Whoever works gets at least their day rate, whatever else the rules say.
pub proof fn work_earns_the_day_rate(statuses: [Status], rate: Rate, given: Prices) {
  claim if statuses.has(:work) { fees.total(statuses, rate, given) >= rate.daily }

  if statuses.find(:work) is some(at) and rate.weekly is some(weekly) {
    costs_a_day_or_a_week(singles_due(statuses, rate, given), weekly, at, statuses.size)
  }
}

// The rest are steps in those proofs.

proof fn is_reached(singles: [Int], weekly: Int, end: Int) {
  claim least_until(singles, weekly, end)
    == best_weeks(singles, weekly, end).size * weekly
      + left_over(singles, best_weeks(singles, weekly, end), end)
  decreases max(end, 0)

  if end <= 0 { return }
  spec weeks = best_weeks(singles, weekly, end)
  if least_until(singles, weekly, end) == least_until(singles, weekly, end - 7) + weekly {
    is_reached(singles, weekly, end - 7)
    spec earlier = best_weeks(singles, weekly, end - 7)
    prove every at in end - 7..end { is_covered(weeks, at) }
    prove left_over(singles, weeks, end - 7) == left_over(singles, earlier, end - 7)
    prove left_over(singles, weeks, end) == left_over(singles, weeks, end - 7)
  } else {
    is_reached(singles, weekly, end - 1)
  }
}

// If a week covers the last date, the other weeks have to do for the dates before the last seven.
proof fn is_least(singles: [Int], weekly: Int, weeks: [Int], end: Int) {
  require weekly >= 0, every single in singles { single >= 0 }
  claim least_until(singles, weekly, end) <= weeks.size * weekly + left_over(singles, weeks, end)
  decreases max(end, 0)

  if end <= 0 { return }
  if weeks.find_where(start => start <= end - 1 <= start + 6) is some(last) {
    spec others = weeks.without(last)
    is_least(singles, weekly, others, end - 7)
    prove left_over(singles, others, end - 7) == left_over(singles, weeks, end - 7)
  } else {
    is_least(singles, weekly, weeks, end - 1)
  }
}

proof fn costs_a_day_or_a_week(singles: [Int], weekly: Int, at: Int, end: Int) {
  require weekly >= 0, 0 <= at < singles.size, every single in singles { single >= 0 }
  claim least_until(singles, weekly, end) >= if at < end { min(singles[at], weekly) } else { 0 }
  decreases max(end, 0)

  if end <= 0 { return }
  costs_a_day_or_a_week(singles, weekly, at, end - 1)
  costs_a_day_or_a_week(singles, weekly, at, end - 7)
}
