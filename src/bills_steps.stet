// Steps in the proof of `bills_harms.keeps_price_unless_told`. A date's position in the new
// schedule is its position in the old one, plus `shift`.
import ./bills_spec { is_untold }
import ./booking { Booking }
import ./booking_spec { booked_as, is_free }
import ./changes_spec { must_be_told }
import ./expenses_harms { goes_home_or_to_work, leads_to }
import ./expenses_spec { is_trip, night_place, trip_end }
import ./fees_spec { fees_due, least_until, singles_due }
import ./prices { Prices, Rate }
import ./rules { Policy }
import ./schedule { Schedule }

pub proof fn counts_paid_days(booked: Booking, end: Int) {
  require 0 <= end <= booked.statuses.size
  claim booked.statuses[..end].count(status => status is :work | :hold | :travel)
    == range_list(0, end).sum(at => Int(booked_as(booked, at) is not none))

  if end > 0 { counts_paid_days(booked, end - 1) }
}

pub proof fn is_paid_alike(
  old_plan: Schedule,
  before: Booking,
  new_plan: Schedule,
  after: Booking,
  at: Int,
) {
  require not must_be_told(old_plan, before, new_plan, after)
  require before.statuses.size == old_plan.days.size, after.statuses.size == new_plan.days.size

  spec moved = at + old_plan.first_day - new_plan.first_day
  claim booked_as(before, at) == booked_as(after, moved)
  claim if booked_as(before, at) == :work {
    old_plan.days[at].place.key == new_plan.days[moved].place.key
  }
}

// A trip that goes to work under the old schedule ends in the same place under the new one, even if
// it now follows a drop, since that work is then at home.
proof fn arrives_alike(
  old_plan: Schedule,
  before: Booking,
  new_plan: Schedule,
  after: Booking,
  policy: Policy,
  at: Int,
) {
  require is_untold(old_plan, before, new_plan, after, policy)
  require is_trip(before, at), not is_free(before.statuses, at + 1)

  spec shift = old_plan.first_day - new_plan.first_day
  claim trip_end(old_plan, before, at) == trip_end(new_plan, after, at + shift)

  goes_home_or_to_work(old_plan, before, policy, at)
  spec next = at + 1 + (before.statuses[at + 1..].find(:work) else 0)
  is_paid_alike(old_plan, before, new_plan, after, at)

  // The next work day is the same in both schedules, and so is the place where the trip ends.
  is_paid_alike(old_plan, before, new_plan, after, next)
  prove every between in at + 1 + shift..next + shift { not is_trip(after, between) } by {
    is_paid_alike(old_plan, before, new_plan, after, between - shift)
  }

  leads_to(new_plan, after, policy, at + shift, next + shift)
}

pub proof fn sleeps_alike(
  old_plan: Schedule,
  before: Booking,
  new_plan: Schedule,
  after: Booking,
  policy: Policy,
  at: Int,
) {
  require is_untold(old_plan, before, new_plan, after, policy)

  spec shift = old_plan.first_day - new_plan.first_day
  claim night_place(old_plan, before, at) == night_place(new_plan, after, at + shift)

  decreases max(max(at, at + shift) + 1, 0)

  if at < 0 and at + shift < 0 { return }
  is_paid_alike(old_plan, before, new_plan, after, at)
  if not is_trip(before, at) {
    sleeps_alike(old_plan, before, new_plan, after, policy, at - 1)
  } else if not is_free(before.statuses, at + 1) {
    arrives_alike(old_plan, before, new_plan, after, policy, at)
  } else if not is_free(after.statuses, at + shift + 1) {
    arrives_alike(new_plan, after, old_plan, before, policy, at + shift)
  }
}

pub proof fn fees_alike(before: Booking, after: Booking, rate: Rate, given: Prices, shift: Int) {
  spec old_end = before.statuses.size
  spec new_end = after.statuses.size

  require every at in min(0, -shift)..max(old_end, new_end - shift) {
    booked_as(before, at) == booked_as(after, at + shift)
  }

  claim fees_due(before.statuses, rate, given) == fees_due(after.statuses, rate, given)

  spec was = singles_due(before.statuses, rate, given)
  spec now = singles_due(after.statuses, rate, given)
  spec end = max(old_end, new_end - shift)
  if rate.weekly is some(weekly) {
    weeks_alike(was, now, weekly, shift, end)

    // Either schedule may end first, and the dates after it add nothing.
    later_dates_add_nothing(was, weekly, end)
    later_dates_add_nothing(now, weekly, end + shift)
  } else {
    sums_alike(old_end, at => was.get(at) else 0, new_end, at => now.get(at) else 0, shift)
  }
}

proof fn weeks_alike(was: [Int], now: [Int], weekly: Int, shift: Int, end: Int) {
  require weekly >= 0
  require every at in min(0, -shift)..end { (was.get(at) else 0) == (now.get(at + shift) else 0) }
  claim least_until(was, weekly, end) == least_until(now, weekly, end + shift)
  decreases max(max(end, end + shift), 0)

  if end <= 0 and end + shift <= 0 { return }
  weeks_alike(was, now, weekly, shift, end - 1)
  weeks_alike(was, now, weekly, shift, end - 7)
}

// The dates after a schedule add nothing to the fees.
proof fn later_dates_add_nothing(singles: [Int], weekly: Int, end: Int) {
  require weekly >= 0, end >= singles.size, every single in singles { single >= 0 }
  claim least_until(singles, weekly, end) == least_until(singles, weekly, singles.size)
  decreases end - singles.size

  if end == singles.size { return }
  later_dates_add_nothing(singles, weekly, end - 1)
  never_falls(singles, weekly, end)
}

proof fn never_falls(singles: [Int], weekly: Int, end: Int) {
  require weekly >= 0, every single in singles { single >= 0 }
  claim least_until(singles, weekly, end - 1) <= least_until(singles, weekly, end)
  decreases max(end, 0)

  if end > 0 { never_falls(singles, weekly, end - 7) }
}

// Two schedules have the same total if each date adds the same to both, and nothing outside them.
pub proof fn sums_alike(
  old_end: Int,
  was: fn(Int) -> Int,
  new_end: Int,
  now: fn(Int) -> Int,
  shift: Int,
) {
  require old_end >= 0, new_end >= 0
  require every at in min(0, -shift)..max(old_end, new_end - shift) {
    (if 0 <= at < old_end { was(at) } else { 0 })
      == if 0 <= at + shift < new_end { now(at + shift) } else { 0 }
  }

  claim range_list(0, old_end).sum(was) == range_list(0, new_end).sum(now)
  decreases old_end + new_end

  if old_end == 0 and new_end == 0 { return }
  if new_end == 0 or old_end > 0 and old_end + shift > new_end {
    sums_alike(old_end - 1, was, new_end, now, shift)
  } else if old_end == 0 or old_end + shift < new_end {
    sums_alike(old_end, was, new_end - 1, now, shift)
  } else {
    sums_alike(old_end - 1, was, new_end - 1, now, shift)
  }
}
