// What must never happen to a performer in a reshuffle. These claims start from the two schedules
// alone, and don't restate what counts as a change.
import ./booking { Booking, book }
import ./booking_spec { has_scene }
import ./changes { SceneKey }
import ./changes_spec { has_same_calendar, is_changed, must_be_told, pages_of, plays, scenes_on }
import ./changes_steps { ignores_order, is_booked_alike }
import ./rules { Performer, Policy }
import ./schedule { Schedule }

// Nobody misses a scene that has moved to a date, or turns up for one that has moved from it.
pub proof fn hears_of_a_moved_scene(
  old_plan: Schedule,
  new_plan: Schedule,
  performer: Performer,
  policy: Policy,
  scene_number: Text,
  day: Int,
) {
  require plays(old_plan, performer, scene_number, day)
    != plays(new_plan, performer, scene_number, day)
  claim is_changed(
    old_plan,
    Booking { performer, statuses: book(old_plan, performer, policy) },
    new_plan,
    Booking { performer, statuses: book(new_plan, performer, policy) },
    day,
  )

  prove plays(old_plan, performer, scene_number, day)
    == scenes_on(old_plan, performer.number, day).any(call => call.number == scene_number)
  prove plays(new_plan, performer, scene_number, day)
    == scenes_on(new_plan, performer.number, day).any(call => call.number == scene_number)

  spec was = scenes_on(old_plan, performer.number, day)
  spec now = scenes_on(new_plan, performer.number, day)
  if (was + now).first_where(call => call.number == scene_number) is some(moved) {
    spec scene = (moved.number, moved.part_of else moved.length)
    prove pages_of(was, scene) != pages_of(now, scene)
  }
}

// Nobody is troubled by a reshuffle of other people's scenes, or of the order within a day.
pub proof fn is_left_in_peace(
  old_plan: Schedule,
  new_plan: Schedule,
  performer: Performer,
  policy: Policy,
) {
  require has_same_calendar(old_plan, new_plan)
  require every day: Int {
    is_permutation(
      scenes_on(old_plan, performer.number, day),
      scenes_on(new_plan, performer.number, day),
    )
  }

  claim not must_be_told(
    old_plan,
    Booking { performer, statuses: book(old_plan, performer, policy) },
    new_plan,
    Booking { performer, statuses: book(new_plan, performer, policy) },
  )

  prove every at in 0..old_plan.days.size {
    has_scene(old_plan.days[at], performer) == has_scene(new_plan.days[at], performer)
  } by {
    prove has_scene(old_plan.days[at], performer)
      == (scenes_on(old_plan, performer.number, old_plan.first_day + at).size > 0)
    prove has_scene(new_plan.days[at], performer)
      == (scenes_on(new_plan, performer.number, old_plan.first_day + at).size > 0)
  }

  prove every at in 0..old_plan.days.size {
    book(old_plan, performer, policy)[at] == book(new_plan, performer, policy)[at]
  } by {
    is_booked_alike(old_plan, new_plan, performer, policy, at)
  }

  prove every day: Int, scene: SceneKey {
    pages_of(scenes_on(old_plan, performer.number, day), scene)
      == pages_of(scenes_on(new_plan, performer.number, day), scene)
  } by {
    // A scene's pages on a day are a sum, which doesn't depend on the order of the calls.
    ignores_order(
      scenes_on(old_plan, performer.number, day),
      scenes_on(new_plan, performer.number, day),
      scene,
    )
  }
}
