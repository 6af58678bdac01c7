import ./lines { Mistake }
import ./rules
import ./schedule_file

// Each price has a digit to itself, so that a total shows how often each was charged.
const all_prices = """
  per diem | London | 0.01
  per diem | Rome | 0.10
  per diem | Oslo | 1
  fare | London | Rome | 0.01
  fare | Oslo | London | 0.10
  fare | Rome | Oslo | 1
  """

// In `pattern`, w is a day with one of Ann's scenes, d is a shoot day without one, o is a day off,
// and any other word is a move to there. Three free days release her.
fn spent(pattern: Str, home: Str = "London", given: Str = all_prices) -> Expenses {
  production =
    rules.parse("base | London\nminimum gap | 3 | shoot days\ncast | 1 | Ann | {home}\n{given}")
  var text = "off | 2027-02-28\n"
  for at, word in pattern.words().list() {
    text.add(match word {
      "w" => "day\nscene | {at} | 1 | 1\n"
      "d" => "day\n"
      "o" => "off\n"
      else => "move | | {word}\n"
    })
  }

  plan = schedule_file.parse(text, production)
  total(plan, booking.book_cast(plan, production)[0], production.prices)
}

test "someone who stays at home needs no prices, wherever the company goes" {
  expect spent(each("w o w", "w Rome d London w", "w Rome d d d London w", "Rome d"), given: "")
    == Expenses {}
}

test "the night of the trip out is away, and that of the trip home isn't" {
  expect spent("Rome w") == Expenses { nights: 2, per_diem: 20, trips: 2, fares: 2 }
  expect spent("w", home: "Oslo") == Expenses { nights: 2, per_diem: 2, trips: 2, fares: 20 }
}

test "an unpaid day off on location costs a night" {
  expect spent("Rome w o o w") == Expenses { nights: 5, per_diem: 50, trips: 2, fares: 2 }
}

test "a held performer goes straight to their next work, and a released one goes by way of home" {
  expect spent("Rome w Oslo d w") == Expenses { nights: 5, per_diem: 320, trips: 3, fares: 111 }
  expect spent("Rome w Oslo d d d d w")
    == Expenses { nights: 4, per_diem: 220, trips: 4, fares: 22 }
}

test "a held performer stays put until their trip, and needs no prices for where the company goes" {
  expect spent("Rome w Paris o Oslo w")
    == Expenses { nights: 6, per_diem: 240, trips: 3, fares: 111 }
  expect spent("Rome w Paris Rome w") == Expenses { nights: 5, per_diem: 50, trips: 2, fares: 2 }
}

test "a hold that ends at home has no nights away after its trip" {
  expect spent("Rome w o London o w") == Expenses { nights: 3, per_diem: 30, trips: 2, fares: 2 }
}

test "a missing price is named, and a price of zero isn't missing" {
  expect spent("Rome w", given: "per diem | Rome | 0") fails Mistake {
    line: none,
    message: "there's no fare between London and Rome",
  }

  expect spent("Rome w", given: "fare | Rome | London | 0") fails Mistake {
    line: none,
    message: "there's no per diem for Rome",
  }

  expect spent("Rome w", given: "per diem | Rome | 0\nfare | Rome | London | 0")
    == Expenses { nights: 2, trips: 2 }
}
