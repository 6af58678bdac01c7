// What must never happen to a page count: a scene that's counted twice, or only in part.
import ./schedule { Schedule }
import ./schedule_spec { all_scenes, one_of_each, scheduled_length }
import ./schedule_steps { adds_up_by_number }

// However its scenes are split, a schedule has as many pages as the script, in which each scene is
// counted once, at its whole length.
pub proof fn has_the_pages_of_the_script(plan: Schedule) {
  claim plan.length()
    == one_of_each(all_scenes(plan.days)).sum(scene => scene.part_of else scene.length)

  spec scenes = all_scenes(plan.days)
  spec script = one_of_each(scenes)
  adds_up_by_number(scenes, script)
  prove every scene in script {
    scheduled_length(scenes, scene.number) == (scene.part_of else scene.length)
  }
}
