// Looks for changes that make a plan work. It tries every single change, but only some ways of
// making several, so it can miss a plan that exists. Its stages are:
//
// 1. If any single change works, the gentlest of those is the answer.
// 2. Otherwise, for each concession in `retreats`, it takes the first retreat that works.
// 3. It softens that retreat, by taking back as much of each change as the season allows.
// 4. It drops any change that's no longer needed, and softens the rest again, until all are needed.
// 5. That leaves at most one list for each concession, and the gentlest of those is the answer.
import ./changes { after_all, are_separate, changes_make_one_plan, least_demanding }
import ./choices { Choice }
import ./farm { Farm }
import ./fixes { gentlest_first, upheaval }
import ./plan { Plan }
import ./retreats { concessions_for, hay_then_herd, herd_alone, is_a_concession, retreats_from }
import ./season { works }

pub fn needed_changes(farm: Farm, plan: Plan) -> List<Choice>? {
  proved require not works(farm, plan)
  claim if result is some(changes) {
    (changes.size == 1 or are_separate(changes))
      and every change in changes { not plan.has(change) }
  }

  claim every change: Choice {
    if works(farm, plan.after(change)) { result is some([only]) and works(farm, plan.after(only)) }
  }

  claim if result is some(changes) and changes.size > 1 {
    every change in changes {
      not works(farm, after_all(plan, changes).after(plan.chosen(change.setting())))
    }
  }

  claim if result is some(changes) { works(farm, after_all(plan, changes)) }
  claim if works(farm, least_demanding(plan)) { result is not none }
  claim if works(farm, plan.after(:heifers(0)).after(:cows(1))) { result is not none }

  if gentlest_first(plan).first_where(change => works(farm, plan.after(change))) is some(change) {
    return [change]
  }

  // These two concessions reach the two plans with which she's never turned away.
  prove identical(after_all(plan, herd_alone), plan.after(:heifers(0)).after(:cows(1)))
  proof changes_make_one_plan(plan, hay_then_herd, least_demanding(plan))
  lists = concessions_for(plan).filter_map(concession => several_changes(farm, plan, concession))
  lists.min_by(changes => changes.sum(change => upheaval(plan, change)))
}

// What comes of one concession, if any of its retreats works.
fn several_changes(farm: Farm, plan: Plan, concession: List<Choice>) -> List<Choice>? {
  proved require is_a_concession(concession)
  claim if result is some(changes) {
    are_separate(changes) and works(farm, after_all(plan, changes)) and every change in changes {
      not plan.has(change)
        and not works(farm, after_all(plan, changes).after(plan.chosen(change.setting())))
    }
  }

  claim if works(farm, after_all(plan, concession)) { result is not none }

  retreat = try retreats_from(farm, plan, concession)
    .first_where(changes => works(farm, after_all(plan, changes)))
  var changes = softened(farm, plan, retreat)

  // Softening one change shifts the dates, which can leave another with nothing to do.
  while changes.find_where(change => is_needless(farm, plan, changes, change)) is some(at) {
    decreases changes.size
    invariant are_separate(changes) and every change in changes { not plan.has(change) }
    invariant works(farm, after_all(plan, changes))

    spec without = after_all(plan, changes).after(plan.chosen(changes[at].setting()))
    _ = changes.remove(at)
    proof changes_make_one_plan(plan, changes, without)
    changes = softened(farm, plan, changes)
  }

  changes
}

fn is_needless(farm: Farm, plan: Plan, changes: [Choice], change: Choice) -> Bool {
  works(farm, after_all(plan, changes).after(plan.chosen(change.setting())))
}

// Takes back as much of each change as the season allows, starting with the last.
fn softened(farm: Farm, plan: Plan, take changes: List<Choice>) -> List<Choice> {
  proved require are_separate(changes) and works(farm, after_all(plan, changes))
  claim are_separate(result) and every change in result { not plan.has(change) }
  claim result.size <= old changes.size
  claim works(farm, after_all(plan, result))

  options = gentlest_first(plan)
  for at in reverse 0..changes.size {
    invariant are_separate(changes) and works(farm, after_all(plan, changes))

    working = after_all(plan, changes)
    setting = changes[at].setting()
    if options.first_where(it => it.setting() == setting and works(farm, working.after(it)))
        is some(gentler) {
      changes[at] = gentler
      proof changes_make_one_plan(plan, changes, working.after(gentler))
    }
  }

  kept = changes.filter(change => not plan.has(change))
  proof changes_make_one_plan(plan, kept, after_all(plan, changes))
  kept
}
