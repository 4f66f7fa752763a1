// Looks for changes that make a plan work with new figures. It tries every single change, but only
// some ways of making several, so it can miss a plan that exists.
import ./choices { Choice }
import ./farm { Farm, Paddock }
import ./fixes { gentlest_first }
import ./plan { Plan }
import ./season { works }
import ./setup { Setup }

// `setup` has the new figures, and the plan with `changes` made.
pub data Refit { setup: Setup, changes: List<Choice> }

pub fn refit_for(farm: Farm, plan: Plan) -> Refit? {
  claim if result is some(found) { found.setup.farm == farm }

  // A plan that still works is left alone.
  claim if works(farm, plan) {
    result is some(found) and found.setup.plan == plan and found.changes.is_empty()
  }

  if Setup.checked(farm, plan) is some(setup) { return Refit { setup, changes: [] } }
  changes = try needed_changes(farm, plan)
  Refit { setup: try Setup.checked(farm, after_all(plan, changes)), changes }
}

fn needed_changes(farm: Farm, plan: Plan) -> List<Choice>? {
  if gentlest_first(plan).first_where(change => works(farm, plan.after(change))) is some(change) {
    return [change]
  }

  retreat = try retreats().first_where(changes => works(farm, after_all(plan, changes)))
  softened(farm, plan, retreat)
}

// Ever more drastic ways to ask less of the farm.
fn retreats() -> List<List<Choice>> {
  small_herd: List<Choice> = [:heifers(0), :cows(2)]
  short_rest = small_herd + [Choice.rest(16)]
  no_hay = short_rest + Paddock.all.map(paddock => Choice.hay(paddock, :no_cut))
  var found: List<List<Choice>> = [small_herd, short_rest, no_hay]
  for days in reverse 2..9 {
    turns = Paddock.all.map(paddock => Choice.days(paddock, days))
    strips = Paddock.all.map(paddock => Choice.strips(paddock, min(days, 4)))
    found.push(no_hay + turns + strips)
  }

  found
}

// Takes back as much of each change as the season allows.
fn softened(farm: Farm, plan: Plan, take changes: List<Choice>) -> List<Choice> {
  options = gentlest_first(plan)
  for at in reverse 0..changes.size {
    working = after_all(plan, changes)
    setting = changes[at].setting()
    if options.first_where(it => it.setting() == setting and works(farm, working.after(it)))
        is some(gentler) {
      changes[at] = gentler
    }
  }

  changes.filter(change => not plan.has(change))
}

fn after_all(plan: Plan, changes: [Choice]) -> Plan {
  var changed = copy plan
  for change in changes { changed = changed.after(change) }
  changed
}
