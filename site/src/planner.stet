// The page's state. Other files can read it, and can change it only by calling the functions here.
import storage
import extra/undo
import widgets/toasts
import ./choices { Choice }
import ./explain { Blocker }
import ./fixes { fixes_for }
import ./refit { fresh_start }
import ./season { forecast }
import ./setup { Setup }

live store = storage.slot("setup", Setup.example(), on.outside_change: follow_other_tab())
var history = undo.History<Setup>.new()

pub live accepted = @store.value
pub live is_save_unreadable = @store.is_unreadable
pub live can_undo = @history.can_undo()
pub live can_redo = @history.can_redo()

// The blocked option that's being explained, and how many of its fixes she has passed over.
pub var wanted: Choice? = none
var fixes_skipped = 0

// Each time that she asks, even about the same option, she gets a new explanation.
pub var times_asked = 0

pub live current = forecast(@accepted.farm, @accepted.plan)
pub live blocked = @accepted.blocked()

pub live fixes = @wanted.map(choice => fixes_for(@accepted, choice)) else []
pub live fix_index = @fixes_skipped % max(1, @fixes.size)
pub live offered_fix: Choice? = @fixes.get(@fix_index)

// The season as it would go with the wanted option, or as it stands if there isn't one.
pub live tried = forecast(
  @accepted.farm,
  if @wanted is some(choice) { @accepted.plan.after(choice) } else { @accepted.plan },
)

pub live blockers = blockers_beside(@offered_fix)

// The choices in the way of the wanted option, as they're given while `fix` is on offer.
pub fn blockers_beside(fix: Choice?) -> List<Blocker> {
  choice = @wanted else return []
  fault = @tried.fault else return []
  explain.blockers(@tried, fault, choice.setting(), fix?.setting())
}

// Makes a choice if it's available, and otherwise asks why it isn't. Returns whether it was made.
pub fn select(choice: Choice) -> ignorable Bool {
  dismiss()
  var setup = copy @accepted
  if setup.choose(choice) { return adopt(setup) }
  @wanted = choice
  @times_asked += 1
  false
}

pub fn accept_fix(choice: Choice, fix: Choice) {
  var setup = copy @accepted
  if setup.choose_with_fix(choice, fix) { adopt(setup) }
}

// Makes a change as one step to undo. Returns false if another tab got there first.
pub fn adopt(setup: Setup) -> ignorable Bool {
  before = @accepted
  if not save(setup) { return false }
  if setup != before { @history.record(before) }
  dismiss()
  true
}

// This is a step to undo even if it changes nothing, or Undo would take back the change before it.
pub fn start_over() {
  before = @accepted
  fresh = fresh_start(before) else return
  if save(fresh.setup) { @history.record(before) }
  dismiss()
}

pub fn step_back() {
  var setup = copy @accepted
  if @history.undo(edit setup) { save(setup) }
  dismiss()
}

pub fn step_forward() {
  var setup = copy @accepted
  if @history.redo(edit setup) { save(setup) }
  dismiss()
}

pub fn skip_fix() { @fixes_skipped += 1 }

pub fn dismiss() {
  @wanted = none
  @fixes_skipped = 0
}

// Replaces only the setup that she can see, since a frozen tab isn't told what others have saved.
fn save(setup: Setup) -> ignorable Bool {
  seen = @accepted
  is_saved = @store.change(saved => {
    if saved != seen { return false }
    saved = setup
    true
  })

  if not is_saved {
    follow_other_tab()
    toasts.show(
      "Another tab has changed your plan or figures. Have a look, and try again.",
      kind: :warning,
    )
  }

  is_saved
}

// An offer or an Undo from before another tab's change would be about a plan that has gone.
fn follow_other_tab() {
  @history.clear()
  dismiss()
}
