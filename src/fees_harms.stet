// What must never happen to a performer's fees: a day that's left out or paid twice, a cheaper
// choice of weeks, or work for less than a day's pay. These claims say nothing of how the weeks are
// chosen.
import ./booking { Status }
import ./fees
import ./fees_spec { are_apart, best_weeks, cost_with, singles_due }
import ./fees_steps { costs_a_day_or_a_week, is_least, is_reached }
import ./prices { Prices, Rate }

// No weeks, on any dates and in any number, give lower fees.
pub proof fn no_weeks_are_cheaper(statuses: [Status], rate: Rate, given: Prices, weeks: [Int]) {
  claim if rate.weekly is some(weekly) {
    fees.total(statuses, rate, given)
      <= cost_with(singles_due(statuses, rate, given), weekly, weeks)
  }

  if rate.weekly is some(weekly) {
    is_least(singles_due(statuses, rate, given), weekly, weeks, statuses.size)
  }
}

// The fees are those of some weeks that don't overlap, and of each other day singly.
pub proof fn pays_each_day_once(statuses: [Status], rate: Rate, given: Prices) {
  claim if rate.weekly is some(weekly) {
    singles = singles_due(statuses, rate, given)
    weeks = best_weeks(singles, weekly, statuses.size)
    are_apart(weeks) and fees.total(statuses, rate, given) == cost_with(singles, weekly, weeks)
  } else {
    fees.total(statuses, rate, given) == singles_due(statuses, rate, given).sum()
  }

  if rate.weekly is some(weekly) {
    is_reached(singles_due(statuses, rate, given), weekly, statuses.size)
  }
}

// Whoever works gets at least their day rate, whatever else the rules say.
pub proof fn work_earns_the_day_rate(statuses: [Status], rate: Rate, given: Prices) {
  claim if statuses.has(:work) { fees.total(statuses, rate, given) >= rate.daily }

  if statuses.find(:work) is some(at) and rate.weekly is some(weekly) {
    costs_a_day_or_a_week(singles_due(statuses, rate, given), weekly, at, statuses.size)
  }
}
