// Decides which season the calendar draws. That's her own, unless she's looking at a change on
// screen.
import browser
import ./choices { Choice }
import ./draft
import ./explanation
import ./planner
import ./season { Season, forecast }
import ./words { choice_name }

pub type Target = option(Choice) | offer

data Showing { title: Text, season: Season }

var pointed: Target? = none
var settled: Target? = none
var is_printing = false

// The wait keeps the calendar still while the pointer is only crossing the grid.
task settle {
  restart on @pointed

  await sleep(150ms)
  @settled = @pointed
}

// An offer's button can go from under the pointer, which then never leaves it.
task forget_offer {
  restart on explanation.wanted

  stop()
}

// The media query covers a print layout that comes without the events, as an emulated one does.
pub fn follow_printing() {
  window.on_beforeprint(_ => @is_printing = true)
  window.on_afterprint(_ => @is_printing = false)
  window.match_media("print").on_change(media => @is_printing = media.matches)
}

live her_own = Showing { title: "Your plan works", season: planner.current }
live on_show = what_to_show()
pub live title = @on_show.title
pub live shown = @on_show.season

pub fn point_at(target: Target) { @pointed = target }

pub fn leave(target: Target) {
  if @pointed == target { @pointed = none }
}

pub fn stop() {
  @pointed = none
  @settled = none
}

fn what_to_show() -> Showing {
  if @is_printing { return @her_own }
  if draft.is_open {
    with_figures = draft.season_with_figures
      else return Showing { title: "With your earlier figures", season: planner.current }
    return preview_of("these figures", with_figures)
  }

  (farm, plan) = (planner.accepted.farm, planner.accepted.plan)
  if explanation.wanted is some(wanted) {
    if @settled is some(:offer) and explanation.offered_fix is some(fix) {
      return preview_of("both changes", forecast(farm, plan.after(fix).after(wanted)))
    }

    return preview_of(choice_name(wanted), explanation.season_with_wanted)
  }

  if @settled is some(:option(option)) and not plan.has(option) {
    return preview_of(choice_name(option), forecast(farm, plan.after(option)))
  }

  @her_own
}

fn preview_of(what: Str, take season: Season) -> Showing {
  Showing { title: "Preview: {what}", season }
}
