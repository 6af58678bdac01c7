// Reshuffles of the model's schedules.
import random
import ./model { Offset, Shoot, Step, Strip }

// Two unrelated schedules would change things for everyone, so one is a small edit of the other.
// An edit to a scene takes the first one of its day, and counts only the days that have scenes.
pub type Edit =
  | replace(Offset, Step)
  | insert(Offset, Step)
  | delay(model.Small)
  | swap_days(Offset, Offset)
  | reverse_scenes(Offset)
  | move_scene(Offset, Offset)
  | recast(Offset, model.Cast)
  | resize(Offset, model.Small)
  | renumber(Offset, Offset)
  | cut_in_two(Offset, model.Small, model.Cast)

pub fn edited(shoot: Shoot, change: Edit) -> Shoot {
  var revised = copy shoot
  size = revised.steps.size
  match change {
    :replace(at, step) => if at < size { revised.steps[at] = step }
    :insert(at, step) => revised.steps.insert(min(at, size), step)
    :delay(days) => revised.delay = days
    :swap_days(one, other) => if size > 0 { revised.steps.swap(one % size, other % size) }
    :reverse_scenes(day) => edit_scenes(edit revised, day, strips => strips.reversed())
    :move_scene(from, to) => {
      var moved = List<Strip>()
      edit_scenes(edit revised, from, strips => {
        moved.push(strips[0])
        copy strips[1..]
      })

      if size > 0 {
        revised.steps[to % size] = :shoot(revised.steps[to % size].strips() + moved)
      }
    }
    :recast(day, cast) => edit_first(edit revised, day, strip => Strip { ..strip, cast })
    :resize(day, to) => edit_first(edit revised, day, strip => Strip { ..strip, size: to })
    :renumber(day, scene) => edit_first(edit revised, day, strip => Strip { ..strip, scene })
    :cut_in_two(day, most, cast) => edit_scenes(edit revised, day, strips => {
      first = strips[0]
      cut = min(most, first.size)
      [Strip { ..first, size: first.size - cut }, Strip { ..first, size: cut, cast }] + strips[1..]
    })
  }

  revised
}

fn edit_scenes(edit shoot: Shoot, day: Offset, change: fn([Strip]) -> List<Strip>) {
  var busy_days = List<Int>()
  for at, step in shoot.steps {
    if not step.strips().is_empty() { busy_days.push(at) }
  }

  if busy_days.is_empty() { return }
  at = busy_days[day % busy_days.size]
  shoot.steps[at] = :shoot(change(shoot.steps[at].strips()))
}

fn edit_first(edit shoot: Shoot, day: Offset, change: fn(Strip) -> Strip) {
  edit_scenes(edit shoot, day, strips => [change(strips[0])] + strips[1..])
}

pub fn random_edit(edit rng: random.Rng) -> Edit {
  at = rng.below(21)
  match rng.below(10) {
    0 => :replace(at, model.random_step(edit rng))
    1 => :insert(at, model.random_step(edit rng))
    2 => :delay(rng.below(4))
    3 => :swap_days(at, rng.below(21))
    4 => :reverse_scenes(at)
    5 => :move_scene(at, rng.below(21))
    6 => :recast(at, model.Cast.all[rng.below(4)])
    7 => :resize(at, rng.below(4))
    8 => :cut_in_two(at, rng.below(4), model.Cast.all[rng.below(4)])
    else => :renumber(at, rng.below(21))
  }
}
