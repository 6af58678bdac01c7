// The prices that the rules give: rates, per diems and fares.
import ./lines { Mistake }
import ./money { Amount }
import ./places { Place }

pub type Percent = Int where 0 <= it <= 100

// A week that cost less than a day would undercut every work day, and at 0 would pay nothing.
pub data Rate { daily: Amount, weekly: Amount? } where (weekly else daily) >= daily

// `rates` is keyed by cast number, `per_diems` by a place's key and `fares` by `route`.
pub data Prices {
  rates: Map<Int, Rate>,
  hold_pay: Percent,
  travel_pay: Percent,
  per_diems: Map<Text, Amount>,
  fares: Map<(Text, Text), Amount>,
}

// A route is the same in either direction.
pub fn route(from: Place, to: Place) -> (Text, Text) {
  if from.key < to.key { (from.key, to.key) } else { (to.key, from.key) }
}

// A price that isn't given is never taken as zero. It's a mistake in the rules, if it's needed.
pub fn Prices.rate(self, cast_number: Int, name: Str) -> Rate {
  @rates.get(cast_number) else fail Mistake { message: "there's no rate for {cast_number} {name}" }
}

pub fn Prices.per_diem(self, place: Place) -> Amount {
  @per_diems.get(place.key) else fail Mistake { message: "there's no per diem for {place.name}" }
}

pub fn Prices.fare(self, from: Place, to: Place) -> Amount {
  @fares.get(route(from, to))
    else fail Mistake { message: "there's no fare between {from.name} and {to.name}" }
}
