// Steps in the proofs of changes_harms.
import ./booking { book }
import ./booking_spec { counts_toward_gap, earns_release, follows_rules, has_scene, is_gap }
import ./changes { Call, SceneKey }
import ./changes_spec { has_same_calendar, pages_of }
import ./rules { Performer, Policy }
import ./schedule { Schedule }

pub proof fn ignores_order(calls: [Call], others: [Call], scene: SceneKey) {
  require is_permutation(calls, others)
  claim pages_of(calls, scene) == pages_of(others, scene)
}

// The calendar and a performer's own work days decide all of their other days.
pub proof fn is_booked_alike(
  old_plan: Schedule,
  new_plan: Schedule,
  performer: Performer,
  policy: Policy,
  at: Int,
) {
  require has_same_calendar(old_plan, new_plan), 0 <= at < old_plan.days.size
  require every other in 0..old_plan.days.size {
    has_scene(old_plan.days[other], performer) == has_scene(new_plan.days[other], performer)
  }

  claim book(old_plan, performer, policy)[at] == book(new_plan, performer, policy)[at]

  if has_scene(old_plan.days[at], performer) { return }
  spec earlier = old_plan.days[..at].find_last_where(day => has_scene(day, performer))
  spec later = old_plan.days[at..].find_where(day => has_scene(day, performer))
  if earlier is some(previous) and later is some(offset) {
    spec next = at + offset
    prove is_gap(new_plan.days, previous, next, performer)
    prove old_plan.days[previous + 1..next].count(
      day => counts_toward_gap(day, policy.minimum_gap.unit)
    )
      == new_plan.days[previous + 1..next].count(
        day => counts_toward_gap(day, policy.minimum_gap.unit)
      )
    prove earns_release(old_plan.days, previous, next, performer, policy)
      == earns_release(new_plan.days, previous, next, performer, policy)
    prove follows_rules(
      book(old_plan, performer, policy),
      old_plan.days,
      previous,
      next,
      performer,
      policy,
    )
    prove follows_rules(
      book(new_plan, performer, policy),
      new_plan.days,
      previous,
      next,
      performer,
      policy,
    )
  }
}
