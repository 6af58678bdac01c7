import server/scenarios { CommandResult }
import ./lines { Mistake }
import ./main { run_cost }
import ./rules_file
import ./samples { rules_for, schedule_like }
import ./schedule_file

// Each price has a digit to itself, so that a total shows how often each was charged.
const all_prices = """
  per diem | London | 0.01
  per diem | Rome | 0.10
  per diem | Oslo | 1
  fare | London | Rome | 0.01
  fare | Oslo | London | 0.10
  fare | Rome | Oslo | 1
  """

// Returns Ann's expenses. `pattern` is as for `schedule_like`, and three free shoot days release
// her.
fn spent(pattern: Str, home: Str = "London", given: Str = all_prices) -> Expenses {
  production = rules_file.parse(rules_for(["1 | Ann | {home}"], gap: "3 | shoot days") + given)
  plan = schedule_file.parse(schedule_like(pattern), production)
  total(plan, booking.book_cast(plan, production)[0], production.prices)
}

test "someone who stays at home needs no prices, wherever the company goes" {
  expect spent(each("w o w", "w Rome d London w", "w Rome d d d London w", "Rome d"), given: "")
    == Expenses {}
}

test "the night of the trip out is away, and that of the trip home isn't" {
  expect spent("Rome w") == Expenses { nights: 2, per_diem: 20, trips: 2, fares: 2 }
  expect spent("w", home: "Oslo") == Expenses { nights: 2, per_diem: 2, trips: 2, fares: 20 }
}

test "an unpaid day off on location costs a night" {
  expect spent("Rome w o o w") == Expenses { nights: 5, per_diem: 50, trips: 2, fares: 2 }
}

test "a held performer goes straight to their next work, and a released one goes by way of home" {
  expect spent("Rome w Oslo d w") == Expenses { nights: 5, per_diem: 320, trips: 3, fares: 111 }
  expect spent("Rome w Oslo d d d d w")
    == Expenses { nights: 4, per_diem: 220, trips: 4, fares: 22 }
}

test "a held performer stays put until their trip, and needs no prices for where the company goes" {
  expect spent("Rome w Paris o Oslo w")
    == Expenses { nights: 6, per_diem: 240, trips: 3, fares: 111 }
  expect spent("Rome w Paris Rome w") == Expenses { nights: 5, per_diem: 50, trips: 2, fares: 2 }
}

test "a hold that ends at home has no nights away after its trip" {
  expect spent("Rome w o London o w") == Expenses { nights: 3, per_diem: 30, trips: 2, fares: 2 }
}

test "a missing price is named, and a price of zero isn't missing" {
  expect spent("Rome w", given: "per diem | Rome | 0") fails Mistake {
    line: none,
    message: "there's no fare between London and Rome",
  }

  expect spent("Rome w", given: "fare | Rome | London | 0") fails Mistake {
    line: none,
    message: "there's no per diem for Rome",
  }

  expect spent("Rome w", given: "per diem | Rome | 0\nfare | Rome | London | 0")
    == Expenses { nights: 2, trips: 2 }
}

test "nights and trips follow the performer, and not the company" with scenarios {
  priced = """
    base | London
    minimum gap | 9 | calendar days
    days off | paid
    cast | 1 | Ann
    cast | 2 | Bo | oslo
    rate | 1 | 100
    rate | 2 | 200
    hold pay | 0
    per diem | LONDON | 90
    per diem | Rome | 50
    per diem | Oslo | 80
    fare | London | Rome | 150
    fare | Oslo | Rome | 300
    fare | London | Oslo | 120
    """
  shoot = """
    day | 2027-03-01
    scene | 1 | 1 | 2
    move |  | Rome
    day
    scene | 2 | 1 | 1
    move |  | Paris
    day
    off
    move |  | Oslo
    day
    scene | 4 | 1 | 1, 2
    """
  expect run_cost(priced, shoot) == CommandResult {
    stdout: """
      Cast   Paid     Fees  Nights  Per diem  Trips   Fares    Total
      1 Ann     8   500.00       7    410.00      3  570.00  1480.00
      2 Bo      9   800.00       7    630.00      2  240.00  1670.00
      Total    17  1300.00      14   1040.00      5  810.00  3150.00

      Clashes: none.

      """,
  }
}

test "--cost charges for the holds and nights that an own gap brings" with scenarios {
  production = """
    base | London
    minimum gap | 2 | calendar days
    cast | 1 | Mara | Lisbon
    own gap | 1 | 4 | calendar days
    cast | 2 | Tomas | Lisbon
    rate | 1 | 500
    rate | 2 | 500
    hold pay | 50
    per diem | London | 100
    fare | London | Lisbon | 220
    """
  plan =
    "day | 2027-03-03\nscene | 1 | 1 | 1, 2\nday\nday\noff\noff\nday\nday\nscene | 2 | 1 | 1, 2\n"
  expect run_cost(production, plan) == CommandResult {
    stdout: """
      Cast     Paid     Fees  Nights  Per diem  Trips    Fares    Total
      1 Mara      7  2750.00       8    800.00      2   440.00  3990.00
      2 Tomas     6  3000.00       4    400.00      4   880.00  4280.00
      Total      13  5750.00      12   1200.00      6  1320.00  8270.00

      Clashes: none.

      """,
  }
}
