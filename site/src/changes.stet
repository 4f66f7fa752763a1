// Lists of changes to a plan: how they're made, and what's true of the plan that they give.
import ./choices { Choice, Setting }
import ./plan { Plan, same_choices_make_the_same_plan }

pub fn after_all(plan: Plan, changes: [Choice]) -> Plan {
  claim if changes is [only] { identical(result, plan.after(only)) }
  claim if changes is [first, second] { identical(result, plan.after(first).after(second)) }
  claim if changes.size == 1 or are_separate(changes) {
    differs_only_by(plan, result, changes) and every change in changes { result.has(change) }
  }

  var changed = copy plan
  for change in changes { changed = changed.after(change) }
  changed
}

// The smallest herd, with all the hay that it needs, and none kept for winter.
pub spec fn least_demanding(plan: Plan) -> Plan {
  plan.after(:share(100)).after(:heifers(0)).after(:cows(1)).after(:weeks(0))
}

// Whether `to` is `from` in all but the settings that `changes` name. If a paddock is moved, that's
// the only change, and the others keep their order.
pub spec fn differs_only_by(from: Plan, to: Plan, changes: [Choice]) -> Bool {
  (every setting: Setting {
    if setting is not :place(_) and every change in changes { change.setting() != setting } {
      to.chosen(setting) == from.chosen(setting)
    }
  })
    and match changes {
      [:place(moved, _)] =>
        to.order.filter(it => it != moved) == from.order.filter(it => it != moved)
      else => to.order == from.order
    }
}

// Whether each change is to a setting of its own, and none moves a paddock.
pub spec fn are_separate(changes: [Choice]) -> Bool {
  every later in 0..changes.size {
    changes[later] is not :place(_, _)
      and every earlier in 0..later { changes[earlier].setting() != changes[later].setting() }
  }
}

// Only one plan has these changes and no others.
pub proof fn changes_make_one_plan(plan: Plan, changes: [Choice], changed: Plan) {
  require are_separate(changes) and differs_only_by(plan, changed, changes)
  require every change in changes { changed.has(change) }
  claim identical(after_all(plan, changes), changed)

  same_choices_make_the_same_plan(after_all(plan, changes), changed)
}
