// What each performer costs under one schedule.
import ./bills_spec { can_be_priced, is_right }
import ./booking { Booking }
import ./expenses
import ./fees
import ./money { Cents }
import ./prices { Prices }
import ./schedule { Schedule }

pub data Bill {
  paid_days: Int,
  fees: Cents,
  nights: Int,
  per_diem: Cents,
  trips: Int,
  fares: Cents,
}

pub fn Bill.total(self) -> Cents { @fees + @per_diem + @fares }

// Returns a bill for each booking. Fails if a price is needed and isn't given.
pub fn price_cast(plan: Schedule, bookings: [Booking], given: Prices) -> List<Bill> {
  claim succeeds == every booked in bookings { can_be_priced(plan, booked, given) }
  claim if succeeds {
    result.size == bookings.size
      and every who, bill in result { is_right(bill, plan, bookings[who], given) }
  }

  bookings.map(booked => price(plan, booked, given))
}

fn price(plan: Schedule, booked: Booking, given: Prices) -> Bill {
  claim succeeds == can_be_priced(plan, booked, given)
  claim if succeeds { is_right(result, plan, booked, given) }

  paid_days = booked.paid_days()
  due = if paid_days == 0 {
    0
  } else {
    rate = given.rate(booked.performer.number, booked.performer.name)
    fees.total(booked.statuses, rate, given)
  }

  spent = expenses.total(plan, booked, given)
  Bill {
    paid_days,
    fees: due,
    nights: spent.nights,
    per_diem: spent.per_diem,
    trips: spent.trips,
    fares: spent.fares,
  }
}

// Adds up each column.
pub fn sum(bills: [Bill]) -> Bill {
  // The table comes to the same total across as down.
  claim result.total() == bills.sum(bill => bill.fees + bill.per_diem + bill.fares)
  claim result.fees == bills.sum(bill => bill.fees)
    and result.per_diem == bills.sum(bill => bill.per_diem)
    and result.fares == bills.sum(bill => bill.fares)

  Bill {
    paid_days: bills.sum(bill => bill.paid_days),
    fees: bills.sum(bill => bill.fees),
    nights: bills.sum(bill => bill.nights),
    per_diem: bills.sum(bill => bill.per_diem),
    trips: bills.sum(bill => bill.trips),
    fares: bills.sum(bill => bill.fares),
  }
}
