// Looks for changes that make a plan work with new figures. It tries every single change, but only
// some ways of making several, so it can miss a plan that exists.
import ./choices { Choice, Days, Setting }
import ./farm { Farm, Land, Paddock }
import ./fixes { gentlest_first, upheaval }
import ./plan { Plan, example_plan, same_choices_make_the_same_plan }
import ./season { works }
import ./setup { Setup }

// `setup` has the new figures, and the plan with `changes` made.
pub data Refit { setup: Setup, changes: List<Choice> }

pub fn Refit.lowers_the_herd(self, before: Plan) -> Bool {
  @setup.plan.cows < before.cows or @setup.plan.heifers < before.heifers
}

// Whether `to` is `from` in all but the settings that `changes` name. If a paddock is moved, that's
// the only change, and the others keep their order.
pub spec fn differs_only_by(from: Plan, to: Plan, changes: [Choice]) -> Bool {
  (every setting: Setting {
    if setting is not :place(_) and every change in changes { change.setting() != setting } {
      to.chosen(setting) == from.chosen(setting)
    }
  })
    and match changes {
      [:place(moved, _)] =>
        to.order.filter(it => it != moved) == from.order.filter(it => it != moved)
      else => to.order == from.order
    }
}

// Whether each change is to a setting of its own, and none moves a paddock.
spec fn are_separate(changes: [Choice]) -> Bool {
  every later in 0..changes.size {
    changes[later] is not :place(_, _)
      and every earlier in 0..later { changes[earlier].setting() != changes[later].setting() }
  }
}

spec fn are_about_feed(changes: [Choice]) -> Bool {
  are_separate(changes)
    and every change in changes { change is :cows(_) | :heifers(_) | :share(_) | :weeks(_) }
}

pub spec fn least_demanding(plan: Plan) -> Plan {
  plan.after(:share(100)).after(:heifers(0)).after(:cows(1)).after(:weeks(0))
}

pub fn refit_for(farm: Farm, plan: Plan) -> Refit? {
  claim never panics
  claim terminates
  claim if result is some(found) { found.setup.farm == farm }

  // A plan that still works is left alone.
  claim if works(farm, plan) {
    result is some(found) and found.setup.plan == plan and found.changes.is_empty()
  }

  // Nothing changes but what's listed, and all that's listed does change, to the option named.
  claim if result is some(found) { differs_only_by(plan, found.setup.plan, found.changes) }
  claim if result is some(found) {
    every change in found.changes { found.setup.plan.has(change) and not plan.has(change) }
  }

  // She's never asked for several changes, or turned away, if one would do.
  claim every change: Choice {
    if works(farm, plan.after(change)) { result is some(found) and found.changes.size <= 1 }
  }

  // Nor is she turned away if her plan would carry the smallest herd, with all the hay that it
  // needs and none kept for winter, or with hay as she has set it.
  claim if works(farm, least_demanding(plan)) { result is not none }
  claim if works(farm, plan.after(:heifers(0)).after(:cows(1))) { result is not none }

  // Of several changes, there's none that she could go without.
  claim if result is some(found) and found.changes.size > 1 {
    every change in found.changes {
      not works(farm, found.setup.plan.after(plan.chosen(change.setting())))
    }
  }

  if Setup.checked(farm, plan) is some(setup) { return Refit { setup, changes: [] } }
  changes = try needed_changes(farm, plan)
  Refit { setup: try Setup.checked(farm, after_all(plan, changes)), changes }
}

// What starting over gives her: the example's plan, with any changes that her figures call for.
pub fn fresh_start(setup: Setup) -> Refit? {
  claim never panics
  claim terminates

  // Starting over never changes a farm figure.
  claim if result is some(fresh) { fresh.setup.farm == setup.farm }

  // She gets just the example's plan whenever that works.
  claim if works(setup.farm, example_plan) {
    result is some(fresh) and fresh.setup.plan == example_plan and fresh.changes.is_empty()
  }

  // Otherwise it differs by just what's listed, so none of her tangle is left in it unseen.
  claim if result is some(fresh) {
    differs_only_by(example_plan, fresh.setup.plan, fresh.changes)
      and every change in fresh.changes {
        fresh.setup.plan.has(change) and not example_plan.has(change)
      }
  }

  // She isn't turned away if one change would do, or if the smallest herd would.
  claim every change: Choice {
    if works(setup.farm, example_plan.after(change)) { result is not none }
  }

  claim if works(setup.farm, least_demanding(example_plan)) { result is not none }

  refit_for(setup.farm, example_plan)
}

fn needed_changes(farm: Farm, plan: Plan) -> List<Choice>? {
  proved require not works(farm, plan)
  claim if result is some(changes) {
    (changes.size == 1 or are_separate(changes))
      and every change in changes { not plan.has(change) }
  }

  claim every change: Choice {
    if works(farm, plan.after(change)) { result is some([only]) and works(farm, plan.after(only)) }
  }

  claim if result is some(changes) and changes.size > 1 {
    every change in changes {
      not works(farm, after_all(plan, changes).after(plan.chosen(change.setting())))
    }
  }

  claim if result is some(changes) { works(farm, after_all(plan, changes)) }
  claim if works(farm, least_demanding(plan)) { result is not none }
  claim if works(farm, plan.after(:heifers(0)).after(:cows(1))) { result is not none }

  if gentlest_first(plan).first_where(change => works(farm, plan.after(change))) is some(change) {
    return [change]
  }

  orders = orders_of_giving_way(plan)
  prove identical(after_all(plan, orders[0]), plan.after(:heifers(0)).after(:cows(1)))
  proof changes_make_one_plan(plan, orders[1], least_demanding(plan))
  lists = orders.filter_map(first => several_changes(farm, plan, first))
  lists.min_by(changes => changes.sum(change => upheaval(plan, change)))
}

// The earlier a change comes, the more that setting gives way. No one order is always the gentlest:
// two heifers go sooner than more hay is fed, and weeks may cost more than cattle or less.
fn orders_of_giving_way(plan: Plan) -> List<List<Choice>> {
  var orders: List<List<Choice>> = [
    [:heifers(0), :cows(1)],
    [:share(100), :heifers(0), :cows(1), :weeks(0)],
  ]
  if plan.weeks > 0 {
    orders.push([:heifers(0), :weeks(0), :cows(1)])
    orders.push([:share(100), :weeks(0), :heifers(0), :cows(1)])
  }

  orders
}

fn several_changes(farm: Farm, plan: Plan, first: List<Choice>) -> List<Choice>? {
  proved require are_about_feed(first)
  claim if result is some(changes) {
    are_separate(changes) and works(farm, after_all(plan, changes)) and every change in changes {
      not plan.has(change)
        and not works(farm, after_all(plan, changes).after(plan.chosen(change.setting())))
    }
  }

  claim if works(farm, after_all(plan, first)) { result is not none }

  retreat =
    try retreats(farm, plan, first).first_where(changes => works(farm, after_all(plan, changes)))
  var changes = softened(farm, plan, retreat)

  // Softening one change shifts the dates, which can leave another with nothing to do.
  while changes.find_where(change => is_needless(farm, plan, changes, change)) is some(at) {
    decreases changes.size
    invariant are_separate(changes) and every change in changes { not plan.has(change) }
    invariant works(farm, after_all(plan, changes))

    spec without = after_all(plan, changes).after(plan.chosen(changes[at].setting()))
    _ = changes.remove(at)
    proof changes_make_one_plan(plan, changes, without)
    changes = softened(farm, plan, changes)
  }

  changes
}

fn is_needless(farm: Farm, plan: Plan, changes: [Choice], change: Choice) -> Bool {
  works(farm, after_all(plan, changes).after(plan.chosen(change.setting())))
}

// Ever more drastic ways to ask less of the farm.
fn retreats(farm: Farm, plan: Plan, small_herd: List<Choice>) -> List<List<Choice>> {
  proved require are_about_feed(small_herd)
  claim every changes in result { are_separate(changes) }
  claim result.size > 0 and identical(result[0], small_herd)

  short_rest = small_herd + [Choice.rest(16)]
  no_hay = short_rest + Paddock.all.map(paddock => Choice.hay(paddock, :no_cut))
  var found: List<List<Choice>> = [small_herd, short_rest, no_hay]
  for days in reverse 2..9 { found.push(with_turns(no_hay, _ => days)) }

  // Small paddocks need short turns, and to get their rest, they may need long ones elsewhere.
  for ample in farm.lands {
    shortened =
      with_turns(small_herd, it => min(plan.usage(it).days, days_by_area(farm.land(it), ample)))
    found.push(shortened)
  }

  for ample in farm.lands {
    found.push(with_turns(no_hay, it => days_by_area(farm.land(it), ample)))
  }

  found
}

// Adds each paddock's days, in as many strips as those allow.
fn with_turns(changes: List<Choice>, days: fn(Paddock) -> Days) -> List<Choice> {
  proved require are_separate(changes)
    and every change in changes { change is not :days(_, _) | :strips(_, _) }
  claim are_separate(result)

  turns = Paddock.all.map(paddock => Choice.days(paddock, days(paddock)))
  strips = Paddock.all.map(paddock => Choice.strips(paddock, min(days(paddock), 4)))
  changes + turns + strips
}

// The days that `land` gets, if one the size of `ample` gets the longest turn.
fn days_by_area(land: Land, ample: Land) -> Days { (8 * land.area / ample.area).clamp(2, 8) }

// Takes back as much of each change as the season allows.
fn softened(farm: Farm, plan: Plan, take changes: List<Choice>) -> List<Choice> {
  proved require are_separate(changes) and works(farm, after_all(plan, changes))
  claim are_separate(result) and every change in result { not plan.has(change) }
  claim result.size <= old changes.size
  claim works(farm, after_all(plan, result))

  options = gentlest_first(plan)
  for at in reverse 0..changes.size {
    invariant are_separate(changes) and works(farm, after_all(plan, changes))

    working = after_all(plan, changes)
    setting = changes[at].setting()
    if options.first_where(it => it.setting() == setting and works(farm, working.after(it)))
        is some(gentler) {
      changes[at] = gentler
      proof changes_make_one_plan(plan, changes, working.after(gentler))
    }
  }

  kept = changes.filter(change => not plan.has(change))
  proof changes_make_one_plan(plan, kept, after_all(plan, changes))
  kept
}

fn after_all(plan: Plan, changes: [Choice]) -> Plan {
  claim if changes is [only] { identical(result, plan.after(only)) }
  claim if changes is [first, second] { identical(result, plan.after(first).after(second)) }
  claim if changes.size == 1 or are_separate(changes) {
    differs_only_by(plan, result, changes) and every change in changes { result.has(change) }
  }

  var changed = copy plan
  for change in changes { changed = changed.after(change) }
  changed
}

// Only one plan has these changes and no others.
proof fn changes_make_one_plan(plan: Plan, changes: [Choice], changed: Plan) {
  require are_separate(changes) and differs_only_by(plan, changed, changes)
  require every change in changes { changed.has(change) }
  claim identical(after_all(plan, changes), changed)

  same_choices_make_the_same_plan(after_all(plan, changes), changed)
}
