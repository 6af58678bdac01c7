// What must never happen to a page count: a scene that's counted twice, or only in part.
import ./schedule { Scene, Schedule }
import ./schedule_spec {
  all_scenes, one_of_each, parts_add_up, repeats_only_in_parts, scheduled_length, total_length,
}

// However its scenes are split, a schedule has as many pages as the script, in which each scene is
// counted once, at its whole length.
pub proof fn has_the_pages_of_the_script(plan: Schedule) {
  claim plan.length()
    == one_of_each(all_scenes(plan.days)).sum(scene => scene.part_of else scene.length)

  spec scenes = all_scenes(plan.days)
  spec script = one_of_each(scenes)
  adds_up_by_number(scenes, script)
  prove every scene in script {
    scheduled_length(scenes, scene.number) == (scene.part_of else scene.length)
  } by {
    has_whole_length(scenes, scenes.find(scene) else 0)
  }
}

// Pages can be added up scene by scene, given a list that has each scene once.
pub proof fn adds_up_by_number(scenes: [Scene], script: [Scene]) {
  require script.all_distinct(scene => scene.number)
  require every scene in scenes { script.any(first => first.number == scene.number) }
  claim total_length(scenes) == script.sum(first => scheduled_length(scenes, first.number))

  last = scenes.last() else return
  spec earlier = scenes[..scenes.size - 1]
  adds_up_by_number(earlier, script)
  spec at = script.find_where(first => first.number == last.number) else 0
  prove script.sum(first => if first.number == last.number { last.length } else { 0 })
    == last.length
  prove every first in script {
    scheduled_length(scenes, first.number)
      == scheduled_length(earlier, first.number)
        + if first.number == last.number { last.length } else { 0 }
  }
}

pub proof fn has_whole_length(scenes: [Scene], at: Int) {
  require repeats_only_in_parts(scenes), parts_add_up(scenes), 0 <= at < scenes.size
  claim scheduled_length(scenes, scenes[at].number) == (scenes[at].part_of else scenes[at].length)

  if scenes[at].part_of is none {
    prove scheduled_length(scenes[..at], scenes[at].number) == 0
    prove scheduled_length(scenes[at + 1..], scenes[at].number) == 0
  }
}
