// Lays out what the cast costs, or how a reshuffle changes that.
import unicode
import ./bills { Bill }
import ./booking { Booking }
import ./money

// `costs` has a bill for each booking.
pub fn report(bookings: [Booking], costs: [Bill]) -> Text {
  var rows: List<List<Text>> = [
    ["Cast", "Paid", "Fees", "Nights", "Per diem", "Trips", "Fares", "Total"],
  ]
  for who, booked in bookings { rows.push(row(booked.performer.label(), costs[who])) }
  rows.push(row("Total", bills.sum(costs)))
  lay_out(rows)
}

fn row(title: Str, bill: Bill) -> List<Text> {
  [
    title,
    "{bill.paid_days}",
    money.show(bill.fees),
    "{bill.nights}",
    money.show(bill.per_diem),
    "{bill.trips}",
    money.show(bill.fares),
    money.show(bill.total()),
  ]
}

pub fn comparison(bookings: [Booking], before: [Bill], now: [Bill]) -> Text {
  var rows: List<List<Text>> = [["Cast", "Before", "Now", "Fees", "Per diem", "Fares", "Change"]]
  for who, booked in bookings {
    rows.push(compared_row(booked.performer.label(), before[who], now[who]))
  }

  rows.push(compared_row("Total", bills.sum(before), bills.sum(now)))
  lay_out(rows)
}

fn compared_row(title: Str, before: Bill, now: Bill) -> List<Text> {
  [
    title,
    money.show(before.total()),
    money.show(now.total()),
    money.show_change(now.fees - before.fees),
    money.show_change(now.per_diem - before.per_diem),
    money.show_change(now.fares - before.fares),
    money.show_change(now.total() - before.total()),
  ]
}

// Every column but the first holds numbers.
fn lay_out(rows: [List<Text>]) -> Text {
  unicode.format_table(rows, [:left, :right, :right, :right, :right, :right, :right, :right])
}
