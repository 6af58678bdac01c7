// Works out a performer's fees: the cheapest mix of weeks and single days.
import ./booking { Status }
import ./fees_spec { fees_due, least_until, percent_for, rounded, singles_due }
import ./money { Amount }
import ./prices { Percent, Prices, Rate }

const days_in_week = 7

// `statuses` has a status for every date, paid or not, so any seven in a row make a week.
pub fn total(statuses: [Status], rate: Rate, given: Prices) -> Int {
  claim result == fees_due(statuses, rate, given)

  singles = statuses.map(status => single_fee(status, rate.daily, given))
  if rate.weekly is some(weekly) { cheapest(singles, weekly) } else { singles.sum() }
}

// What a day costs if no week covers it.
fn single_fee(status: Status, daily: Amount, given: Prices) -> Int {
  claim result == rounded(daily * percent_for(status, given))

  match status {
    :work => daily
    :hold => share(daily, given.hold_pay)
    :travel => share(daily, given.travel_pay)
    :outside | :rest | :released => 0
  }
}

// Rounds to the nearest cent, half up.
fn share(daily: Amount, percent: Percent) -> Int { (daily * percent + 50) / 100 }

// `least[n]` is the least that the first n days can cost. The last of them is either paid singly,
// or ends a week, which may have begun before the first.
fn cheapest(singles: [Int], weekly: Amount) -> Int {
  claim result == least_until(singles, weekly, singles.size)

  var least: List<Int> = [0]
  for at, single in singles {
    // No entry changes once it's made, whatever days come later.
    invariant every end in 0..at + 1 { least[end] == least_until(singles, weekly, end) }

    least.push(min(least[at] + single, least[max(at + 1 - days_in_week, 0)] + weekly))
  }

  least[singles.size]
}
