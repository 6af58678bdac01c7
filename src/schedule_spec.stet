// The terms that the claims about a schedule use.
import ./schedule { Day, Scene }

// The spare days that `Schedule` describes are days off, so they have no scenes.
pub spec fn has_spare_ends(days: [Day]) -> Bool {
  days.size >= 2 and days[0].kind == :off and days[days.size - 1].kind == :off
}

pub spec fn only_shoot_days_have_scenes(days: [Day]) -> Bool {
  every day in days { day.kind == :shoot or day.scenes.is_empty() }
}

pub spec fn only_moves_change_place(days: [Day]) -> Bool {
  every at in 1..days.size {
    days[at].kind == :move or days[at].place.key == days[at - 1].place.key
  }
}

pub spec fn all_scenes(days: [Day]) -> [Scene] { days.flat_map(day => day.scenes) }

pub spec fn total_length(scenes: [Scene]) -> Int { scenes.sum(scene => scene.length) }

pub spec fn scheduled_length(scenes: [Scene], number: Text) -> Int {
  scenes.sum(scene => if scene.number == number { scene.length } else { 0 })
}

// A scene appears more than once only if each appearance is declared as a part.
pub spec fn repeats_only_in_parts(scenes: [Scene]) -> Bool {
  every later in 0..scenes.size {
    every earlier in 0..later {
      if scenes[earlier].number == scenes[later].number {
        scenes[earlier].part_of is not none and scenes[later].part_of is not none
      }
    }
  }
}

// Each split scene's parts add up to its declared length.
pub spec fn parts_add_up(scenes: [Scene]) -> Bool {
  every scene in scenes {
    if scene.part_of is some(whole) { scheduled_length(scenes, scene.number) == whole }
  }
}

// The first appearance of each scene.
pub spec fn one_of_each(scenes: [Scene]) -> [Scene] {
  claim result.all_distinct(scene => scene.number)
  claim every first in result { scenes.has(first) }
  claim every scene in scenes { result.any(first => first.number == scene.number) }

  last = scenes.last() else return []
  earlier = one_of_each(scenes[..scenes.size - 1])
  if earlier.any(scene => scene.number == last.number) { earlier } else { earlier + [last] }
}
