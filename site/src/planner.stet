// The setup that she has accepted: saving it, undoing changes to it, and following other tabs.
import storage
import extra/undo
import widgets/toasts
import ./refit { fresh_start }
import ./season { forecast }
import ./setup { Setup }

live store = storage.slot("setup", Setup.example(), on.outside_change: follow_other_tab())
var history = undo.History<Setup>.new()

pub live accepted = @store.value
pub live is_save_unreadable = @store.is_unreadable
pub live can_undo = @history.can_undo()
pub live can_redo = @history.can_redo()

pub live current = forecast(@accepted.farm, @accepted.plan)
pub live blocked = @accepted.blocked()

// Goes up whenever she or another tab acts on her setup, even if that leaves it as it was.
pub var revision = 0

// Makes a change as one step to undo, or as none if it changes nothing. Returns false if another
// tab got there first.
pub fn adopt(setup: Setup, is_always_a_step: Bool = false) -> ignorable Bool {
  before = @accepted
  if not save(setup) { return false }
  if is_always_a_step or setup != before { @history.record(before) }
  @revision += 1
  true
}

// This is a step to undo even if it changes nothing, or Undo would take back the change before it.
pub fn start_over() {
  fresh = fresh_start(@accepted) else return
  adopt(fresh.setup, is_always_a_step: true)
}

pub fn step_back() {
  var setup = copy @accepted
  if @history.undo(edit setup) { save(setup) }
  @revision += 1
}

pub fn step_forward() {
  var setup = copy @accepted
  if @history.redo(edit setup) { save(setup) }
  @revision += 1
}

// Replaces only the setup that she can see, since a frozen tab isn't told what others have saved.
fn save(setup: Setup) -> ignorable Bool {
  seen = @accepted
  is_saved = @store.change(saved => {
    if saved != seen { return false }
    saved = setup
    true
  })

  if not is_saved {
    follow_other_tab()
    toasts.show(
      "Another tab has changed your plan or figures. Have a look, and try again.",
      kind: :warning,
    )
  }

  is_saved
}

// An Undo from before another tab's change would be about a plan that has gone.
fn follow_other_tab() {
  @history.clear()
  @revision += 1
}
