// Asks before starting over. The example's plan may not work with her figures, so this also lists
// the changes that it would come with, and follows any that another tab makes to those figures.
import widgets/dialog
import ./explain
import ./plan { example_plan }
import ./planner
import ./refit { fresh_start }
import ./refit_view { NeededChanges }
import ./season { forecast }

pub view StartOver(on.close) {
  live example_season = forecast(planner.accepted.farm, example_plan)
  live fresh = fresh_start(planner.accepted)

  fn accept() {
    planner.start_over()
    on.close()
  }

  <dialog.AlertDialog
    class="start-over"
    aria-labelledby="start-over-title"
    aria-describedby="start-over-detail"
    on.close={on.close()}
  >
    // The focus would otherwise start at Cancel, and scroll a long list of changes out of sight.
    <h2
      id="start-over-title"
      tabindex={@example_season.fault.map(_ => -1)}
      autofocus={@example_season.fault is not none}
    >
      "Start over?"
    </h2>
    <div id="start-over-detail" aria-live="polite">
      <p class="muted">
        "This replaces your plan with the example's, and keeps your farm figures."
      </p>
      if @example_season.fault is some(fault) {
        <div class="trouble">
          <p>
            <strong>"The example's plan wouldn't work with your figures. "</strong>
            {explain.fault_text(@example_season, fault)}
          </p>
          <NeededChanges
            plan={example_plan}
            refit={@fresh}
            lead="If you use it, it's changed to make it work:"
            if_none="No changes were found that would make it work, so your plan stays as it is."
          />
        </div>
      }
    </div>
    <div class="row answers">
      <button on.click={on.close()}>"Cancel"</button>
      <button class="primary" disabled={@fresh is none} on.click={accept()}>
        "Use the example plan"
      </button>
    </div>
  </dialog.AlertDialog>
}
