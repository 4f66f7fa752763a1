import icons { Icon }
import widgets/dialog
import widgets/shortcuts
import widgets/toasts
import widgets/tooltips
import ./blocked_view { Blocked }
import ./board_view { Board }
import ./diary_view { Diary }
import ./draft
import ./explanation
import ./figures_view { Figures }
import ./guide_view { Guide }
import ./map_view { FarmMap }
import ./planner
import ./preview
import ./start_over_view { StartOver }
import ./summary_view { Summary }

type Step = back | forward

const commands = [
  shortcuts.Command { id: Step.back, label: "Undo", keys: "mod+z" },
  shortcuts.Command { id: Step.forward, label: "Redo", keys: "mod+shift+z" },
]

view Page() {
  var listener = shortcuts.Listener()
  var is_starting_over = false

  fn run_shortcut(key: KeyEvent) {
    step = @listener.press(key, commands) else return
    match step {
      :back => planner.step_back()
      :forward => planner.step_forward()
    }
  }

  <main on.mount={preview.follow_printing()} on.keydown={run_shortcut(event)}>
    <Masthead on.start_over={@is_starting_over = true}/>
    if planner.is_save_unreadable {
      <p class="alert warning">"Your saved plan couldn't be used, so this is the example."</p>
    }
    <Summary/>
    <Board/>
    if explanation.wanted is some(wanted) {
      <Blocked key={explanation.times_asked} wanted={wanted}/>
    }
    <div class="panels">
      <FarmMap/>
      <Diary/>
    </div>
    <Guide/>
    if draft.is_open { <Figures/> }
    if @is_starting_over { <StartOver on.close={@is_starting_over = false}/> }
    <toasts.ToastList/>
    <tooltips.Tooltips/>
    <dialog.ConfirmDialog/>
  </main>
}

view Masthead(on.start_over) {
  <header class="masthead">
    <hgroup>
      <h1>"Grazing Round Setup"</h1>
      <p>"Thornbeck Farm, 1 May to 30 September"</p>
    </hgroup>
    <div class="row tools">
      <button
        class="ghost icon"
        aria-label="Undo"
        data-tip="Undo"
        disabled={not planner.can_undo}
        on.click={planner.step_back()}
      >
        <Icon name={icons.undo_2}/>
      </button>
      <button
        class="ghost icon"
        aria-label="Redo"
        data-tip="Redo"
        disabled={not planner.can_redo}
        on.click={planner.step_forward()}
      >
        <Icon name={icons.redo_2}/>
      </button>
      <button class="ghost" on.click={on.start_over()}>"Start over"</button>
      <button on.click={draft.open()}>
        <Icon name={icons.sliders_horizontal}/>"Farm figures"
      </button>
    </div>
  </header>
}
