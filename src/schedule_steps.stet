// Steps in the proofs about a schedule, for its own claims and for those of other modules.
import ./schedule { Day, Scene }
import ./schedule_spec { all_scenes, only_moves_change_place, scheduled_length, total_length }

// The company can't be in another place unless there was a move in between.
pub proof fn has_move_between(days: [Day], from: Int, to: Int) {
  require only_moves_change_place(days), 0 <= from <= to < days.size
  claim days[from].place.key == days[to].place.key
    or any at in from + 1..to + 1 { days[at].kind == :move }
}

// Pages can be added up day by day, for everyone or for one performer.
pub proof fn adds_up_by_day(days: [Day], cast_number: Int) {
  claim total_length(all_scenes(days)) == days.sum(day => total_length(day.scenes))
  claim total_length(all_scenes(days).filter(scene => scene.cast.has(cast_number)))
    == days.sum(day => day.scenes.sum(scene => if scene.cast.has(cast_number) {
      scene.length
    } else {
      0
    }))

  last = days.last() else return
  spec earlier = days[..days.size - 1]
  adds_up_by_day(earlier, cast_number)
  prove all_scenes(days) == all_scenes(earlier) + last.scenes
}

// Pages can be added up scene by scene, given a list that has each scene once.
pub proof fn adds_up_by_number(scenes: [Scene], script: [Scene]) {
  require script.all_distinct(scene => scene.number)
  require every scene in scenes { script.any(first => first.number == scene.number) }
  claim total_length(scenes) == script.sum(first => scheduled_length(scenes, first.number))

  if scenes.is_empty() { return }
  adds_up_by_number(scenes[..scenes.size - 1], script)
}
