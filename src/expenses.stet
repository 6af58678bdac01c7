// Follows a performer from home and back, and prices their trips and their nights away.
import ./booking { Booking }
import ./expenses_spec { adds_up, has_prices, night_place, trip_end }
import ./places { Place }
import ./prices { Prices }
import ./schedule { Schedule }

// `per_diem` and `fares` are in cents.
pub data Expenses { nights: Int = 0, per_diem: Int = 0, trips: Int = 0, fares: Int = 0 }

// Fails if a fare or a per diem is needed and isn't given.
pub fn total(plan: Schedule, booked: Booking, given: Prices) -> Expenses {
  claim succeeds == has_prices(plan, booked, given, booked.statuses.size)
  claim if succeeds { adds_up(result, plan, booked, given, booked.statuses.size) }

  home = booked.performer.home
  var spent = Expenses {}, place = copy home
  for at, status in booked.statuses {
    invariant place.key == night_place(plan, booked, at - 1)
    invariant has_prices(plan, booked, given, at) and adds_up(spent, plan, booked, given, at)

    if status == :travel {
      arrival = destination(plan, booked, at)
      spent.trips += 1
      spent.fares += given.fare(place, arrival)
      place = arrival
    }

    if place.key != home.key {
      spent.nights += 1
      spent.per_diem += given.per_diem(place)
    }
  }

  spent
}

// Only the trip after a drop or a finish is followed by a free day, or by no day at all.
fn destination(plan: Schedule, booked: Booking, at: Size) -> Place {
  claim result.key == trip_end(plan, booked, at)

  later = booked.statuses[at + 1..]
  if later.first() is none | some(:released | :outside) { return booked.performer.home }
  wait = later.find(:work) else panic("any other trip leads to a work day")
  plan.days[at + 1 + wait].place
}
