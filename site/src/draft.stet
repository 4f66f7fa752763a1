// The figures in the sheet. They're a draft until she accepts them, together with any changes that
// her plan then needs.
import ./explanation
import ./farm { Farm }
import ./planner
import ./refit { refit_for }
import ./season { forecast }

pub var is_open = false

// It's none while any field is blank or mistyped.
pub var figures: Farm? = none

pub live is_untouched = @figures == planner.accepted.farm

// Her plan, as it would go with these figures.
pub live season_with_figures = @figures.map(farm => forecast(farm, planner.accepted.plan))

pub live found_refit = if @figures is some(farm) {
  refit_for(farm, planner.accepted.plan)
} else {
  none
}

pub live needs_changes = @found_refit is some(found) and not found.changes.is_empty()

pub fn open() {
  explanation.dismiss()
  @figures = planner.accepted.farm
  @is_open = true
}

pub fn revise(figures: Farm?) { @figures = figures }

pub fn accept() {
  found = @found_refit else return
  if planner.adopt(found.setup) { close() }
}

pub fn close() { @is_open = false }
