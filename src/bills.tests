import ./lines { Mistake }
import ./rules
import ./schedule_file

// Ann works two days in Rome, and Bo has no scenes.
fn bills_for(given: Str) -> List<Bill> {
  production = rules.parse("""
    base | London
    minimum gap | 3 | shoot days
    cast | 1 | Ann
    cast | 2 | Bo | Oslo
    per diem | Rome | 10
    fare | London | Rome | 0.25
    {given}
    """)
  text = "move | 2027-03-01 | Rome\nday\nscene | 1 | 1 | 1\noff\nday\nscene | 2 | 1 | 1"
  plan = schedule_file.parse(text, production)
  price_cast(plan, booking.book_cast(plan, production), production.prices)
}

test "a bill has fees, per diem and fares, and someone with no scenes needs no rate" {
  bills = bills_for("rate | 1 | 100")
  expect bills == [
    Bill { paid_days: 4, fees: 40_000, nights: 4, per_diem: 4_000, trips: 2, fares: 50 },
    Bill { paid_days: 0, fees: 0, nights: 0, per_diem: 0, trips: 0, fares: 0 },
  ]
  expect bills[0].total() == 44_050
}

test "someone with scenes needs a rate, which may be zero" {
  expect bills_for("rate | 2 | 100") fails Mistake {
    line: none,
    message: "there's no rate for 1 Ann",
  }

  expect bills_for("rate | 1 | 0")[0].fees == 0
}

test "a large cast on the longest schedule, at the highest prices, still adds up to the cent" {
  days = 3_652_423
  most = i128(days) * 999_999_999
  bill = Bill { paid_days: days, fees: most, nights: days, per_diem: most, trips: 2, fares: 1 }
  all = sum(List.filled(10_000, bill))
  expect (all.paid_days, all.nights, all.trips) == (10_000 * days, 10_000 * days, 20_000)
  expect money.show(all.total()) == "730484599269515500.00"
}
