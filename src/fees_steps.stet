// Steps in the proofs of fees_harms.
import ./fees_spec { best_weeks, is_covered, least_until, left_over }

pub proof fn is_reached(singles: [Int], weekly: Int, end: Int) {
  claim least_until(singles, weekly, end)
    == best_weeks(singles, weekly, end).size * weekly
      + left_over(singles, best_weeks(singles, weekly, end), end)
  decreases max(end, 0)

  if end <= 0 { return }
  spec weeks = best_weeks(singles, weekly, end)
  if least_until(singles, weekly, end) == least_until(singles, weekly, end - 7) + weekly {
    is_reached(singles, weekly, end - 7)
    spec earlier = best_weeks(singles, weekly, end - 7)
    prove every at in end - 7..end { is_covered(weeks, at) }
    prove left_over(singles, weeks, end - 7) == left_over(singles, earlier, end - 7)
    prove left_over(singles, weeks, end) == left_over(singles, weeks, end - 7)
  } else {
    is_reached(singles, weekly, end - 1)
  }
}

// If a week covers the last date, the other weeks have to do for the dates before the last seven.
pub proof fn is_least(singles: [Int], weekly: Int, weeks: [Int], end: Int) {
  require weekly >= 0, every single in singles { single >= 0 }
  claim least_until(singles, weekly, end) <= weeks.size * weekly + left_over(singles, weeks, end)
  decreases max(end, 0)

  if end <= 0 { return }
  if weeks.find_where(start => start <= end - 1 <= start + 6) is some(last) {
    spec others = weeks.without(last)
    is_least(singles, weekly, others, end - 7)
    prove left_over(singles, others, end - 7) == left_over(singles, weeks, end - 7)
  } else {
    is_least(singles, weekly, weeks, end - 1)
  }
}

pub proof fn costs_a_day_or_a_week(singles: [Int], weekly: Int, at: Int, end: Int) {
  require weekly >= 0, 0 <= at < singles.size, every single in singles { single >= 0 }
  claim least_until(singles, weekly, end) >= if at < end { min(singles[at], weekly) } else { 0 }
  decreases max(end, 0)

  if end <= 0 { return }
  costs_a_day_or_a_week(singles, weekly, at, end - 1)
  costs_a_day_or_a_week(singles, weekly, at, end - 7)
}
