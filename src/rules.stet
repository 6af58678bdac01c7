// The production's rules: its cast, when they're held or released, and what they cost.
import time
import ./places { Place }
import ./prices { Prices }

// Which days count toward a gap.
pub type GapUnit = calendar_days | shoot_days

pub type GapLength = Int where it >= 1

// The fewest free days for a release.
pub data Minimum { length: GapLength, unit: GapUnit }

pub data Policy { minimum_gap: Minimum, pays_days_off: Bool = false }

// A run of dates on which a performer is unavailable, including both ends.
pub data Absence { first_day: time.DayNumber, last_day: time.DayNumber, reason: Text }

pub fn Absence.covers(self, day: Int) -> Bool { @first_day <= day <= @last_day }

pub data Performer {
  number: Int,
  name: Text,
  home: Place,
  is_kept: Bool = false,     // A kept performer is never released, however long the gap.
  own_gap: Minimum? = none,  // Their contract's minimum, which is on top of the production's.
  absences: List<Absence> = [],
}

pub fn Performer.label(self) -> Text { "{@number} {@name}" }

// The company starts at `base`. `cast` is keyed by cast number, in rising order.
pub data Rules { base: Place, policy: Policy, cast: Map<Int, Performer>, prices: Prices }
