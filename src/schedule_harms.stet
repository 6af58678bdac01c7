// What must never happen to a page count: a scene that's counted twice, or only in part.
import ./schedule { Scene, Schedule }
import ./schedule_spec { all_scenes, one_of_each, scheduled_length, total_length }

// However its scenes are split, a schedule has as many pages as the script, in which each scene is
// counted once, at its whole length.
pub proof fn has_the_pages_of_the_script(plan: Schedule) {
  claim plan.length()
    == one_of_each(all_scenes(plan.days)).sum(scene => scene.part_of else scene.length)

  spec scenes = all_scenes(plan.days)
  spec script = one_of_each(scenes)
  adds_up_by_number(scenes, script)
  prove every scene in script {
    scheduled_length(scenes, scene.number) == (scene.part_of else scene.length)
  }
}

// Pages can be added up scene by scene, given a list that has each scene once.
proof fn adds_up_by_number(scenes: [Scene], script: [Scene]) {
  require script.all_distinct(scene => scene.number)
  require every scene in scenes { script.any(first => first.number == scene.number) }
  claim total_length(scenes) == script.sum(first => scheduled_length(scenes, first.number))

  if scenes.is_empty() { return }
  adds_up_by_number(scenes[..scenes.size - 1], script)
}
