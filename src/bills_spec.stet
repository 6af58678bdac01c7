// The terms that the claims about a performer's bill use. They call none of the code that prices
// it.
import ./bills { Bill }
import ./booking { Booking, book }
import ./changes_spec { must_be_told }
import ./expenses_spec { fares_until, has_prices, nights_until, per_diem_until, trips_until }
import ./fees_spec { fees_due }
import ./prices { Prices }
import ./rules { Policy }
import ./schedule { Schedule }

// The performer has a rate if they have a paid day, and each of their nights and trips has its
// price.
pub spec fn can_be_priced(plan: Schedule, booked: Booking, given: Prices) -> Bool {
  (given.rates.has(booked.performer.number)
      or booked.statuses.all(status => status is not :work | :hold | :travel))
    and has_prices(plan, booked, given, booked.statuses.size)
}

pub spec fn is_right(bill: Bill, plan: Schedule, booked: Booking, given: Prices) -> Bool {
  end = booked.statuses.size
  rate = given.rates.get(booked.performer.number)
  bill.paid_days == booked.statuses.count(status => status is :work | :hold | :travel)
    and bill.fees == (if rate is some(found) { fees_due(booked.statuses, found, given) } else { 0 })
    and bill.nights == nights_until(plan, booked, end)
    and bill.per_diem == per_diem_until(plan, booked, given, end)
    and bill.trips == trips_until(booked, end)
    and bill.fares == fares_until(plan, booked, given, end)
}

// One performer is booked under both schedules, and needn't be told.
pub spec fn is_untold(
  old_plan: Schedule,
  before: Booking,
  new_plan: Schedule,
  after: Booking,
  policy: Policy,
) -> Bool {
  before.performer == after.performer
    and before.statuses == book(old_plan, before.performer, policy)
    and after.statuses == book(new_plan, after.performer, policy)
    and not must_be_told(old_plan, before, new_plan, after)
}
