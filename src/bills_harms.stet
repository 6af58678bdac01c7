// What must never happen to a performer's price: a change that they weren't told of, a change
// from someone else's own gap, or a charge for someone who has no scenes.
import ./bills { Bill }
import ./bills_spec { can_be_priced, is_right, is_untold }
import ./bills_steps { counts_paid_days, fees_alike, is_paid_alike, sleeps_alike, sums_alike }
import ./booking { Booking, book, book_cast }
import ./booking_spec { booked_as, has_scene }
import ./expenses_harms { sleeps_at_work_or_home }
import ./expenses_spec { fare_due, is_night_away, is_trip, night_place, per_diem_due }
import ./prices { Prices }
import ./rules { Minimum, Performer, Policy, Rules }
import ./schedule { Schedule }

// If a performer needn't be told of a reshuffle, every figure in their bill stays the same. The two
// schedules may cover different dates.
pub proof fn keeps_price_unless_told(
  old_plan: Schedule,
  before: Booking,
  new_plan: Schedule,
  after: Booking,
  policy: Policy,
  given: Prices,
  old_bill: Bill,
  new_bill: Bill,
) {
  require is_untold(old_plan, before, new_plan, after, policy)
  require is_right(old_bill, old_plan, before, given), is_right(new_bill, new_plan, after, given)
  claim old_bill == new_bill

  spec shift = old_plan.first_day - new_plan.first_day
  spec old_end = before.statuses.size
  spec new_end = after.statuses.size
  prove every at in min(0, -shift) - 1..max(old_end, new_end - shift) {
    night_place(old_plan, before, at) == night_place(new_plan, after, at + shift)
      and booked_as(before, at) == booked_as(after, at + shift)
  } by {
    sleeps_alike(old_plan, before, new_plan, after, policy, at)

    // A date that nobody is told of is booked the same way in both schedules.
    is_paid_alike(old_plan, before, new_plan, after, at)
  }

  prove every at in old_end..max(old_end, new_end - shift) {
    not is_night_away(old_plan, before, at)
  } by {
    sleeps_at_work_or_home(old_plan, before, policy, at)
  }

  prove every at in new_end..max(new_end, old_end + shift) {
    not is_night_away(new_plan, after, at)
  } by {
    sleeps_at_work_or_home(new_plan, after, policy, at)
  }

  sums_alike(
    old_end,
    at => Int(booked_as(before, at) is not none),
    new_end,
    at => Int(booked_as(after, at) is not none),
    shift,
  )
  sums_alike(
    old_end,
    at => Int(is_night_away(old_plan, before, at)),
    new_end,
    at => Int(is_night_away(new_plan, after, at)),
    shift,
  )
  sums_alike(
    old_end,
    at => per_diem_due(old_plan, before, given, at) else 0,
    new_end,
    at => per_diem_due(new_plan, after, given, at) else 0,
    shift,
  )
  sums_alike(old_end, at => Int(is_trip(before, at)), new_end, at => Int(is_trip(after, at)), shift)
  sums_alike(
    old_end,
    at => fare_due(old_plan, before, given, at) else 0,
    new_end,
    at => fare_due(new_plan, after, given, at) else 0,
    shift,
  )
  counts_paid_days(before, old_end)
  counts_paid_days(after, new_end)
  if given.rates.get(before.performer.number) is some(rate) {
    fees_alike(before, after, rate, given, shift)
  }
}

// Giving one performer an own gap, changing it or taking it away leaves everyone else's days as
// they were. They need the same prices, and get the same bill. `changed` and `other` are positions
// in the cast.
pub proof fn is_untouched_by_own_gap(
  plan: Schedule,
  before: Rules,
  after: Rules,
  changed: Int,
  own_gap: Minimum?,
  other: Int,
  bill: Bill,
) {
  require before.policy == after.policy, identical(before.prices, after.prices)
  require before.cast.size == after.cast.size, 0 <= other < before.cast.size, other != changed
  require every who, was in before.cast.values() {
    after.cast.values()[who] == if who == changed { Performer { ..was, own_gap } } else { was }
  }

  spec booked = book_cast(plan, before)[other]
  spec rebooked = book_cast(plan, after)[other]
  claim booked == rebooked
  claim can_be_priced(plan, booked, before.prices) == can_be_priced(plan, rebooked, after.prices)
  claim is_right(bill, plan, booked, before.prices) == is_right(bill, plan, rebooked, after.prices)
}

// Someone with no scenes needs no prices, and costs nothing.
pub proof fn costs_nothing_without_scenes(
  plan: Schedule,
  booked: Booking,
  policy: Policy,
  given: Prices,
  bill: Bill,
) {
  require booked.statuses == book(plan, booked.performer, policy)
  require every day in plan.days { not has_scene(day, booked.performer) }
  claim can_be_priced(plan, booked, given)
  claim if is_right(bill, plan, booked, given) {
    bill.fees == 0 and bill.per_diem == 0 and bill.fares == 0
  }

  prove every status in booked.statuses { status == :outside }
  prove every at in 0..booked.statuses.size { not is_night_away(plan, booked, at) } by {
    sleeps_at_work_or_home(plan, booked, policy, at)
  }
}
