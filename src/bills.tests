import server/scenarios
import ./lines { Mistake }
import ./main { refused, run_cost, run_dood }
import ./rules_file
import ./samples { rules_for }
import ./schedule_file

// Ann works two days in Rome, and Bo has no scenes.
fn bills_for(given: Str) -> List<Bill> {
  production = rules_file.parse("""
    base | London
    minimum gap | 3 | shoot days
    cast | 1 | Ann
    cast | 2 | Bo | Oslo
    per diem | Rome | 10
    fare | London | Rome | 0.25
    {given}
    """)
  text = "move | 2027-03-01 | Rome\nday\nscene | 1 | 1 | 1\noff\nday\nscene | 2 | 1 | 1"
  plan = schedule_file.parse(text, production)
  price_cast(plan, booking.book_cast(plan, production), production.prices)
}

test "a bill has fees, per diem and fares, and someone with no scenes needs no rate" {
  bills = bills_for("rate | 1 | 100")
  expect bills == [
    Bill { paid_days: 4, fees: 40_000, nights: 4, per_diem: 4_000, trips: 2, fares: 50 },
    Bill { paid_days: 0, fees: 0, nights: 0, per_diem: 0, trips: 0, fares: 0 },
  ]
  expect bills[0].total() == 44_050
}

test "someone with scenes needs a rate, which may be zero" {
  expect bills_for("rate | 2 | 100") fails Mistake {
    line: none,
    message: "there's no rate for 1 Ann",
  }

  expect bills_for("rate | 1 | 0")[0].fees == 0
}

test "a large cast on the longest schedule, at the highest prices, still adds up to the cent" {
  days = 3_652_423
  most = i128(days) * 999_999_999
  bill = Bill { paid_days: days, fees: most, nights: days, per_diem: most, trips: 2, fares: 1 }
  all = sum(List.filled(10_000, bill))
  expect (all.paid_days, all.nights, all.trips) == (10_000 * days, 10_000 * days, 20_000)
  expect money.show(all.total()) == "730484599269515500.00"
}

test "a price that either schedule lacks is named, and nothing else is printed" with scenarios {
  ann = rules_for(["1 | Ann | Londn"])
  (tuesday, idle) = ("day | 2027-03-02\nscene | 1 | 1 | 1\n", "day | 2027-03-02\n")
  (plan, revised) = each<(Str, Str?)>((tuesday, none), (tuesday, idle), (idle, tuesday))
  (rate, per_diem, fare) =
    ("rate | 1 | 100\n", "per diem | London | 90\n", "fare | London | Londn | 5\n")

  expect run_cost(ann + rate + per_diem, plan, revised)
    == refused("rules.txt: there's no fare between Londn and London")
  expect run_cost(ann + rate + fare, plan, revised)
    == refused("rules.txt: there's no per diem for London")
  expect run_cost(ann + per_diem + fare, plan, revised)
    == refused("rules.txt: there's no rate for 1 Ann")
  expect run_cost(ann + per_diem + fare, idle).exit_code == 0
}

test "a hold for an own gap can need a fare that the release didn't" with scenarios {
  ann = """
    base | Oslo
    minimum gap | 1 | calendar days
    cast | 1 | Ann | London
    rate | 1 | 100
    per diem | Oslo | 80
    per diem | Rome | 50
    fare | London | Oslo | 120
    fare | London | Rome | 150
    """
  tour = "day | 2027-03-01\nscene | 1 | 1 | 1\nday\nmove | | Rome\nday\nday\nscene | 2 | 1 | 1\n"
  expect run_cost(ann, tour).exit_code == 0
  held = ann + "\nown gap | 1 | 2 | calendar days"
  expect run_cost(held, tour) == refused("rules.txt: there's no fare between Oslo and Rome")
}

test "a drop and pickup that nobody is told of costs nothing, though the dates covered differ"
    with scenarios {
  priced = """
    base | London
    minimum gap | 2 | shoot days
    cast | 1 | Ann | Rome
    rate | 1 | 100 | 250
    per diem | London | 90
    fare | Rome | London | 150
    """
  (first, second) =
    ("day | 2027-03-05\nscene | 1 | 1 | 1\nmove | | Rome\n", "day\nscene | 2 | 1 | 1\n")
  held = "{first}off\noff\n{second}"
  dropped = "day | 2027-03-03\noff\n{first}day\nday\n{second}day\n"
  expect run_dood(priced, held).stdout.contains("T       SW      T       /\n")
  expect run_dood(priced, dropped).stdout.contains("T       SWD     T\n")
  expect run_dood(priced, held, dropped).stdout.starts_with("Nobody needs to be told.\n")
  expect run_cost(priced, held, dropped).stdout.starts_with("""
    Cast   Before     Now  Fees  Per diem  Fares  Change
    1 Ann  730.00  730.00  0.00      0.00   0.00    0.00

    """)
}
