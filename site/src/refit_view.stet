// The list of changes that a plan needs, as the sheet and "Start over?" both give it.
import ./plan { Plan }
import ./refit { Refit }
import ./words

// `plan` is the one that's changed. `lead` comes before the list, and `if_none` takes its place if
// no changes were found.
pub view NeededChanges(plan: Plan, refit: Refit?, lead: Str, if_none: Str) {
  if refit is some(found) {
    <p>{lead}</p>
    <ul>
      for at, change in found.changes key at {
        <li>{words.change_text(plan, found.setup.plan, change.setting())}</li>
      }
    </ul>
    if found.lowers_the_herd(plan) { <p>{words.may_carry_more}</p> }
  } else {
    <p>{if_none}</p>
  }
}
