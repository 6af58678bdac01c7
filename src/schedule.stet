// A shooting schedule, as a run of calendar days that each hold their scenes.
import time
import zone
import ./pages { Eighths }
import ./places { Place }
import ./schedule_spec {
  all_scenes, has_spare_ends, one_of_each, only_moves_change_place, only_shoot_days_have_scenes,
  parts_add_up, repeats_only_in_parts, total_length,
}
import ./schedule_steps

// A scene, or the part of one that's shot on one day. `length` and `cast` are just that part's.
pub data Scene {
  number: Text,
  length: Eighths,
  part_of: Eighths? = none,  // For a part, this is the length of the whole scene.
  cast: List<Int>,
}

pub type DayKind = shoot | off | move

// `place` is where the company is at the end of the day.
pub data Day { kind: DayKind, place: Place, scenes: List<Scene> = [] }

// `days` has every calendar day from `first_day` on, so a day's position gives its date.
//
// Its first and last are spare days: days off that aren't in the file. Someone who works away from
// home on the file's first or last day travels on one, and so that travel has a position like any
// other. `first_day` is therefore the day before the file's first, which is at position 1.
pub type Schedule { pub readonly first_day: time.DayNumber, pub readonly days: List<Day> }
  claim has_spare_ends(@days)
  claim only_shoot_days_have_scenes(@days)
  claim only_moves_change_place(@days)
  claim repeats_only_in_parts(all_scenes(@days))
  claim parts_add_up(all_scenes(@days))
  claim total_length(all_scenes(@days)) <= Int.max_value()

pub fn Schedule.new(first_day: time.DayNumber, take days: List<Day>) -> Schedule {
  proved require has_spare_ends(days)
  proved require only_shoot_days_have_scenes(days)
  proved require only_moves_change_place(days)
  proved require repeats_only_in_parts(all_scenes(days))
  proved require parts_add_up(all_scenes(days))
  proved require total_length(all_scenes(days)) <= Int.max_value()

  Schedule { first_day, days }
}

pub fn Schedule.date(self, at: Size) -> time.Date { time.Date.from_day_number(@first_day + at) }

// Writes a day as in "Mon 2027-03-01".
pub fn show_day(day: time.DayNumber) -> Text {
  zone.format("%a %F", time.Date.from_day_number(day).start_of_day())
}

pub fn Day.calls(self, cast_number: Int) -> Bool {
  @scenes.any(scene => scene.cast.has(cast_number))
}

pub fn Day.length(self) -> Int {
  claim result == total_length(@scenes)

  @scenes.sum(scene => scene.length)
}

pub fn Schedule.length(self) -> Int {
  claim result == total_length(all_scenes(@days))

  proof schedule_steps.adds_up_by_day(@days, 0)
  @days.sum(day => day.length())
}

// Returns the length of the scenes, and parts of scenes, that one performer is in.
pub fn Schedule.length_for(self, cast_number: Int) -> Int {
  claim result == total_length(all_scenes(@days).filter(scene => scene.cast.has(cast_number)))

  proof schedule_steps.adds_up_by_day(@days, cast_number)
  @days.sum(day => day.scenes.sum(scene => if scene.cast.has(cast_number) {
    scene.length
  } else {
    0
  }))
}

// A scene that's shot in parts counts once.
pub fn Schedule.scene_count(self) -> Int {
  claim result == one_of_each(all_scenes(@days)).size

  numbers = @days.flat_map(day => day.scenes.map(scene => scene.number))
  distinct = Set.of(numbers)
  prove numbers == all_scenes(@days).map(scene => scene.number)
  spec script = one_of_each(all_scenes(@days))
  proof pigeonhole(script, scene => scene.number, distinct.keys())
  proof pigeonhole(distinct.keys(), number => number, script.map(scene => scene.number))
  distinct.size
}
