// Asks before starting over. The example's plan may not work with her figures, so this also lists
// the changes that it would come with, and follows any that another tab makes to those figures.
import widgets/dialog
import ./explain
import ./plan { example_plan }
import ./planner
import ./refit { Refit, fresh_start }
import ./season { forecast }
import ./words

pub view StartOver(on.close) {
  live tried = forecast(planner.accepted.farm, example_plan)
  live offer = fresh_start(planner.accepted)

  fn accept() {
    planner.start_over()
    on.close()
  }

  <dialog.AlertDialog
    class="start-over"
    aria-labelledby="start-over-title"
    aria-describedby="start-over-detail"
    on.close={on.close()}
  >
    // The focus would otherwise start at Cancel, and scroll a long list of changes out of sight.
    <h2
      id="start-over-title"
      tabindex={@tried.fault.map(_ => -1)}
      autofocus={@tried.fault is not none}
    >
      "Start over?"
    </h2>
    <div id="start-over-detail" aria-live="polite">
      <p class="muted">
        "This replaces your plan with the example's, and keeps your farm figures."
      </p>
      if @tried.fault is some(fault) {
        <div class="trouble">
          <p>
            <strong>"The example's plan wouldn't work with your figures. "</strong>
            {explain.fault_text(@tried, fault)}
          </p>
          <NeededChanges offer={@offer}/>
        </div>
      }
    </div>
    <div class="row answers">
      <button on.click={on.close()}>"Cancel"</button>
      <button class="primary" disabled={@offer is none} on.click={accept()}>
        "Use the example plan"
      </button>
    </div>
  </dialog.AlertDialog>
}

view NeededChanges(offer: Refit?) {
  if offer is some(fresh) {
    <p>"If you use it, it's changed to make it work:"</p>
    <ul>
      for at, change in fresh.changes key at {
        <li>{words.change_text(example_plan, fresh.setup.plan, change.setting())}</li>
      }
    </ul>
    if fresh.lowers_the_herd(example_plan) { <p>{words.may_carry_more}</p> }
  } else {
    <p>"No changes were found that would make it work, so your plan stays as it is."</p>
  }
}
