// What she's promised when new figures, or starting over, call for changes to a plan. Finding
// those changes is left to `search`.
import ./changes { after_all, differs_only_by, least_demanding }
import ./choices { Choice }
import ./farm { Farm }
import ./plan { Plan, example_plan }
import ./search { needed_changes }
import ./season { works }
import ./setup { Setup }

// `setup` has the new figures, and the plan with `changes` made.
pub data Refit { setup: Setup, changes: List<Choice> }

pub fn Refit.lowers_the_herd(self, before: Plan) -> Bool {
  @setup.plan.cows < before.cows or @setup.plan.heifers < before.heifers
}

pub fn refit_for(farm: Farm, plan: Plan) -> Refit? {
  claim never panics
  claim terminates
  claim if result is some(found) { found.setup.farm == farm }

  // A plan that still works is left alone.
  claim if works(farm, plan) {
    result is some(found) and found.setup.plan == plan and found.changes.is_empty()
  }

  // Nothing changes but what's listed, and all that's listed does change, to the option named.
  claim if result is some(found) { differs_only_by(plan, found.setup.plan, found.changes) }
  claim if result is some(found) {
    every change in found.changes { found.setup.plan.has(change) and not plan.has(change) }
  }

  // She's never asked for several changes, or turned away, if one would do.
  claim every change: Choice {
    if works(farm, plan.after(change)) { result is some(found) and found.changes.size <= 1 }
  }

  // Nor is she turned away if her plan would carry the smallest herd, with all the hay that it
  // needs and none kept for winter, or with hay as she has set it.
  claim if works(farm, least_demanding(plan)) { result is not none }
  claim if works(farm, plan.after(:heifers(0)).after(:cows(1))) { result is not none }

  // Of several changes, there's none that she could go without.
  claim if result is some(found) and found.changes.size > 1 {
    every change in found.changes {
      not works(farm, found.setup.plan.after(plan.chosen(change.setting())))
    }
  }

  if Setup.checked(farm, plan) is some(setup) { return Refit { setup, changes: [] } }
  changes = try needed_changes(farm, plan)
  Refit { setup: try Setup.checked(farm, after_all(plan, changes)), changes }
}

// What starting over gives her: the example's plan, with any changes that her figures call for.
pub fn fresh_start(setup: Setup) -> Refit? {
  claim never panics
  claim terminates

  // Starting over never changes a farm figure.
  claim if result is some(fresh) { fresh.setup.farm == setup.farm }

  // She gets just the example's plan whenever that works.
  claim if works(setup.farm, example_plan) {
    result is some(fresh) and fresh.setup.plan == example_plan and fresh.changes.is_empty()
  }

  // Otherwise it differs by just what's listed, so none of her tangle is left in it unseen.
  claim if result is some(fresh) {
    differs_only_by(example_plan, fresh.setup.plan, fresh.changes)
      and every change in fresh.changes {
        fresh.setup.plan.has(change) and not example_plan.has(change)
      }
  }

  // She isn't turned away if one change would do, or if the smallest herd would.
  claim every change: Choice {
    if works(setup.farm, example_plan.after(change)) { result is not none }
  }

  claim if works(setup.farm, least_demanding(example_plan)) { result is not none }

  refit_for(setup.farm, example_plan)
}
