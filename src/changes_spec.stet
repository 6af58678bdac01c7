// What counts as a change to a performer's days. It's written from the rules, and calls none of the
// code that finds the changes.
import ./booking { Booking }
import ./booking_spec { booked_as }
import ./changes { Call, SceneKey }
import ./rules { Performer }
import ./schedule { Schedule }

// The key of the place where the company is on this date.
pub spec fn company_place(plan: Schedule, day: Int) -> Text? {
  if plan.days.get(day - plan.first_day) is some(found) { found.place.key } else { none }
}

// The number and lengths of each scene that the performer has on this date.
pub spec fn scenes_on(plan: Schedule, cast_number: Int, day: Int) -> [Call] {
  found = plan.days.get(day - plan.first_day) else return []
  found.scenes
    .filter(scene => scene.cast.has(cast_number))
    .map(scene => Call { number: scene.number, length: scene.length, part_of: scene.part_of })
}

// How much of a scene the calls ask for, in any number of parts, or none if it isn't among them.
pub spec fn pages_of(calls: [Call], scene: SceneKey) -> Int? {
  if not calls.any(call => is_for(call, scene)) { return none }
  calls.sum(call => if is_for(call, scene) { call.length } else { 0 })
}

spec fn is_for(call: Call, scene: SceneKey) -> Bool {
  call.number == scene.0 and (call.part_of else call.length) == scene.1
}

pub spec fn is_changed(
  old_plan: Schedule,
  before: Booking,
  new_plan: Schedule,
  after: Booking,
  day: Int,
) -> Bool {
  was = booked_as(before, day - old_plan.first_day)
  if was != booked_as(after, day - new_plan.first_day) { return true }
  if was != :work { return false }
  company_place(old_plan, day) != company_place(new_plan, day) or any scene: SceneKey {
    pages_of(scenes_on(old_plan, before.performer.number, day), scene)
      != pages_of(scenes_on(new_plan, after.performer.number, day), scene)
  }
}

pub spec fn must_be_told(
  old_plan: Schedule,
  before: Booking,
  new_plan: Schedule,
  after: Booking,
) -> Bool {
  any day: Int { is_changed(old_plan, before, new_plan, after, day) }
}

// The performer is in this scene, or a part of it, on this date.
pub spec fn plays(plan: Schedule, performer: Performer, scene_number: Text, day: Int) -> Bool {
  plan.days.get(day - plan.first_day) is some(found) and any scene in found.scenes {
    scene.number == scene_number and scene.cast.has(performer.number)
  }
}

// The two schedules have the same shoot days, days off and moves.
pub spec fn has_same_calendar(old_plan: Schedule, new_plan: Schedule) -> Bool {
  old_plan.first_day == new_plan.first_day
    and old_plan.days.size == new_plan.days.size
    and every at in 0..old_plan.days.size {
      old_plan.days[at].kind == new_plan.days[at].kind
        and old_plan.days[at].place.key == new_plan.days[at].place.key
    }
}
