// What must never happen to a performer's price: a change that they weren't told of, a change
// from someone else's own gap, or a charge for someone who has no scenes.
import ./bills { Bill }
import ./bills_spec { can_be_priced, is_right, is_untold }
import ./booking { Booking, book, book_cast }
import ./booking_spec { booked_as, has_scene, is_free }
import ./changes_spec { is_changed, must_be_told }
import ./expenses_harms { goes_home_or_to_work, leads_to, sleeps_at_work_or_home }
import ./expenses_spec { fare_due, is_night_away, is_trip, night_place, per_diem_due, trip_end }
import ./fees_spec { fees_due, least_until, singles_due }
import ./prices { Prices, Rate }
import ./rules { Minimum, Performer, Policy, Rules }
import ./schedule { Schedule }

// If a performer needn't be told of a reshuffle, every figure in their bill stays the same. The two
// schedules may cover different dates.
pub proof fn keeps_price_unless_told(
  old_plan: Schedule,
  before: Booking,
  new_plan: Schedule,
  after: Booking,
  policy: Policy,
  given: Prices,
  old_bill: Bill,
  new_bill: Bill,
) {
  require is_untold(old_plan, before, new_plan, after, policy)
  require is_right(old_bill, old_plan, before, given), is_right(new_bill, new_plan, after, given)
  claim old_bill == new_bill

  spec shift = old_plan.first_day - new_plan.first_day
  spec old_end = before.statuses.size
  spec new_end = after.statuses.size
  prove every at in min(0, -shift) - 1..max(old_end, new_end - shift) {
    night_place(old_plan, before, at) == night_place(new_plan, after, at + shift)
      and booked_as(before, at) == booked_as(after, at + shift)
  } by {
    sleeps_alike(old_plan, before, new_plan, after, policy, at)
    is_paid_alike(old_plan, before, new_plan, after, at)
  }

  prove every at in old_end..max(old_end, new_end - shift) {
    not is_night_away(old_plan, before, at)
  } by {
    sleeps_at_work_or_home(old_plan, before, policy, at)
  }

  prove every at in new_end..max(new_end, old_end + shift) {
    not is_night_away(new_plan, after, at)
  } by {
    sleeps_at_work_or_home(new_plan, after, policy, at)
  }

  sums_alike(
    old_end,
    at => Int(booked_as(before, at) is not none),
    new_end,
    at => Int(booked_as(after, at) is not none),
    shift,
  )
  sums_alike(
    old_end,
    at => Int(is_night_away(old_plan, before, at)),
    new_end,
    at => Int(is_night_away(new_plan, after, at)),
    shift,
  )
  sums_alike(
    old_end,
    at => per_diem_due(old_plan, before, given, at) else 0,
    new_end,
    at => per_diem_due(new_plan, after, given, at) else 0,
    shift,
  )
  sums_alike(old_end, at => Int(is_trip(before, at)), new_end, at => Int(is_trip(after, at)), shift)
  sums_alike(
    old_end,
    at => fare_due(old_plan, before, given, at) else 0,
    new_end,
    at => fare_due(new_plan, after, given, at) else 0,
    shift,
  )
  counts_paid_days(before, old_end)
  counts_paid_days(after, new_end)
  if given.rates.get(before.performer.number) is some(rate) {
    fees_alike(before, after, rate, given, shift)
  }
}

// Giving one performer an own gap, changing it or taking it away leaves everyone else's days as
// they were. They need the same prices, and get the same bill. `changed` and `other` are positions
// in the cast.
pub proof fn is_untouched_by_own_gap(
  plan: Schedule,
  before: Rules,
  after: Rules,
  changed: Int,
  own_gap: Minimum?,
  other: Int,
  bill: Bill,
) {
  require before.policy == after.policy, identical(before.prices, after.prices)
  require before.cast.size == after.cast.size, 0 <= other < before.cast.size, other != changed
  require every who, was in before.cast.values() {
    after.cast.values()[who] == if who == changed { Performer { ..was, own_gap } } else { was }
  }

  spec booked = book_cast(plan, before)[other]
  spec rebooked = book_cast(plan, after)[other]
  claim booked == rebooked
  claim can_be_priced(plan, booked, before.prices) == can_be_priced(plan, rebooked, after.prices)
  claim is_right(bill, plan, booked, before.prices) == is_right(bill, plan, rebooked, after.prices)
}

// Someone with no scenes needs no prices, and costs nothing.
pub proof fn costs_nothing_without_scenes(
  plan: Schedule,
  booked: Booking,
  policy: Policy,
  given: Prices,
  bill: Bill,
) {
  require booked.statuses == book(plan, booked.performer, policy)
  require every day in plan.days { not has_scene(day, booked.performer) }
  claim can_be_priced(plan, booked, given)
  claim if is_right(bill, plan, booked, given) {
    bill.fees == 0 and bill.per_diem == 0 and bill.fares == 0
  }

  prove every status in booked.statuses { status == :outside }
  prove every at in 0..booked.statuses.size { not is_night_away(plan, booked, at) } by {
    sleeps_at_work_or_home(plan, booked, policy, at)
  }
}

// The rest are steps in the proof of `keeps_price_unless_told`. A date's position in the new
// schedule is its position in the old one, plus `shift`.

proof fn counts_paid_days(booked: Booking, end: Int) {
  require 0 <= end <= booked.statuses.size
  claim booked.statuses[..end].count(status => status is :work | :hold | :travel)
    == range_list(0, end).sum(at => Int(booked_as(booked, at) is not none))

  if end > 0 { counts_paid_days(booked, end - 1) }
}

proof fn is_paid_alike(
  old_plan: Schedule,
  before: Booking,
  new_plan: Schedule,
  after: Booking,
  at: Int,
) {
  require not must_be_told(old_plan, before, new_plan, after)
  require before.statuses.size == old_plan.days.size, after.statuses.size == new_plan.days.size

  spec moved = at + old_plan.first_day - new_plan.first_day
  claim booked_as(before, at) == booked_as(after, moved)
  claim if booked_as(before, at) == :work {
    old_plan.days[at].place.key == new_plan.days[moved].place.key
  }

  if 0 <= at < before.statuses.size or 0 <= moved < after.statuses.size {
    prove not is_changed(old_plan, before, new_plan, after, old_plan.first_day + at)
  }
}

// A trip that goes to work under the old schedule ends in the same place under the new one, even if
// it now follows a drop, since that work is then at home.
proof fn arrives_alike(
  old_plan: Schedule,
  before: Booking,
  new_plan: Schedule,
  after: Booking,
  policy: Policy,
  at: Int,
) {
  require is_untold(old_plan, before, new_plan, after, policy)
  require is_trip(before, at), not is_free(before.statuses, at + 1)

  spec shift = old_plan.first_day - new_plan.first_day
  claim trip_end(old_plan, before, at) == trip_end(new_plan, after, at + shift)

  goes_home_or_to_work(old_plan, before, policy, at)
  spec next = at + 1 + (before.statuses[at + 1..].find(:work) else 0)
  is_paid_alike(old_plan, before, new_plan, after, at)

  // The next work day is the same in both schedules, and so is the place where the trip ends.
  is_paid_alike(old_plan, before, new_plan, after, next)
  prove every between in at + 1 + shift..next + shift { not is_trip(after, between) } by {
    is_paid_alike(old_plan, before, new_plan, after, between - shift)
  }

  leads_to(new_plan, after, policy, at + shift, next + shift)
}

proof fn sleeps_alike(
  old_plan: Schedule,
  before: Booking,
  new_plan: Schedule,
  after: Booking,
  policy: Policy,
  at: Int,
) {
  require is_untold(old_plan, before, new_plan, after, policy)

  spec shift = old_plan.first_day - new_plan.first_day
  claim night_place(old_plan, before, at) == night_place(new_plan, after, at + shift)

  decreases max(max(at, at + shift) + 1, 0)

  if at < 0 and at + shift < 0 { return }
  is_paid_alike(old_plan, before, new_plan, after, at)
  if not is_trip(before, at) {
    sleeps_alike(old_plan, before, new_plan, after, policy, at - 1)
  } else if not is_free(before.statuses, at + 1) {
    arrives_alike(old_plan, before, new_plan, after, policy, at)
  } else if not is_free(after.statuses, at + shift + 1) {
    arrives_alike(new_plan, after, old_plan, before, policy, at + shift)
  }
}

proof fn fees_alike(before: Booking, after: Booking, rate: Rate, given: Prices, shift: Int) {
  spec old_end = before.statuses.size
  spec new_end = after.statuses.size

  require every at in min(0, -shift)..max(old_end, new_end - shift) {
    booked_as(before, at) == booked_as(after, at + shift)
  }

  claim fees_due(before.statuses, rate, given) == fees_due(after.statuses, rate, given)

  spec was = singles_due(before.statuses, rate, given)
  spec now = singles_due(after.statuses, rate, given)
  spec end = max(old_end, new_end - shift)
  if rate.weekly is some(weekly) {
    weeks_alike(was, now, weekly, shift, end)

    // Either schedule may end first, and the dates after it add nothing.
    later_dates_add_nothing(was, weekly, end)
    later_dates_add_nothing(now, weekly, end + shift)
  } else {
    sums_alike(old_end, at => was.get(at) else 0, new_end, at => now.get(at) else 0, shift)
  }
}

proof fn weeks_alike(was: [Int], now: [Int], weekly: Int, shift: Int, end: Int) {
  require weekly >= 0
  require every at in min(0, -shift)..end { (was.get(at) else 0) == (now.get(at + shift) else 0) }
  claim least_until(was, weekly, end) == least_until(now, weekly, end + shift)
  decreases max(max(end, end + shift), 0)

  if end <= 0 and end + shift <= 0 { return }
  weeks_alike(was, now, weekly, shift, end - 1)
  weeks_alike(was, now, weekly, shift, end - 7)
}

// The dates after a schedule add nothing to the fees.
proof fn later_dates_add_nothing(singles: [Int], weekly: Int, end: Int) {
  require weekly >= 0, end >= singles.size, every single in singles { single >= 0 }
  claim least_until(singles, weekly, end) == least_until(singles, weekly, singles.size)
  decreases end - singles.size

  if end == singles.size { return }
  later_dates_add_nothing(singles, weekly, end - 1)
  never_falls(singles, weekly, end)
}

proof fn never_falls(singles: [Int], weekly: Int, end: Int) {
  require weekly >= 0, every single in singles { single >= 0 }
  claim least_until(singles, weekly, end - 1) <= least_until(singles, weekly, end)
  decreases max(end, 0)

  if end > 0 { never_falls(singles, weekly, end - 7) }
}

// Two schedules have the same total if each date adds the same to both, and nothing outside them.
proof fn sums_alike(
  old_end: Int,
  was: fn(Int) -> Int,
  new_end: Int,
  now: fn(Int) -> Int,
  shift: Int,
) {
  require old_end >= 0, new_end >= 0
  require every at in min(0, -shift)..max(old_end, new_end - shift) {
    (if 0 <= at < old_end { was(at) } else { 0 })
      == if 0 <= at + shift < new_end { now(at + shift) } else { 0 }
  }

  claim range_list(0, old_end).sum(was) == range_list(0, new_end).sum(now)
  decreases old_end + new_end

  if old_end == 0 and new_end == 0 { return }
  if new_end == 0 or old_end > 0 and old_end + shift > new_end {
    sums_alike(old_end - 1, was, new_end, now, shift)
  } else if old_end == 0 or old_end + shift < new_end {
    sums_alike(old_end, was, new_end - 1, now, shift)
  } else {
    sums_alike(old_end - 1, was, new_end - 1, now, shift)
  }
}
