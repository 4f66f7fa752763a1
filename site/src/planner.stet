// The page's state. Other files can read it, and can change it only by calling the functions here.
import storage
import extra/undo
import ./choices { Choice }
import ./explain
import ./fixes { fixes_for }
import ./season { forecast }
import ./setup { Setup }

live store = storage.slot("setup", Setup.example(), on.outside_change: follow_other_tab())
var history = undo.History<Setup>.new()

pub live accepted = @store.value
pub live is_save_unreadable = @store.is_unreadable
pub live can_undo = @history.can_undo()
pub live can_redo = @history.can_redo()

// The blocked option that's being explained, and how many of its fixes she has passed over.
pub var wanted: Choice? = none
var fixes_skipped = 0

pub live current = forecast(@accepted.farm, @accepted.plan)
pub live blocked = @accepted.blocked()

pub live fixes = @wanted.map(choice => fixes_for(@accepted, choice)) else []
pub live fix_index = @fixes_skipped % max(1, @fixes.size)
pub live offered_fix: Choice? = @fixes.get(@fix_index)

// The season as it would go with the wanted option, or as it stands if there isn't one.
pub live tried = forecast(
  @accepted.farm,
  if @wanted is some(choice) { @accepted.plan.after(choice) } else { @accepted.plan },
)

pub live blockers = if @wanted is some(choice) and @tried.fault is some(fault) {
  explain.blockers(@tried, fault, choice.setting(), @offered_fix?.setting())
} else {
  []
}

// Makes a choice if it's available, and otherwise asks why it isn't.
pub fn select(choice: Choice) {
  dismiss()
  before = @accepted
  if @store.change(saved => saved.choose(choice)) { record(before) } else { @wanted = choice }
}

pub fn accept_fix(choice: Choice, fix: Choice) {
  before = @accepted
  if @store.change(saved => saved.choose_with_fix(choice, fix)) { record(before) }
}

pub fn adopt(setup: Setup) {
  before = @accepted
  @store.set(setup)
  record(before)
}

pub fn step_back() {
  var setup = copy @accepted
  if @history.undo(edit setup) { @store.set(setup) }
  dismiss()
}

pub fn step_forward() {
  var setup = copy @accepted
  if @history.redo(edit setup) { @store.set(setup) }
  dismiss()
}

pub fn skip_fix() { @fixes_skipped += 1 }

pub fn dismiss() {
  @wanted = none
  @fixes_skipped = 0
}

fn record(before: Setup) {
  if before != @accepted { @history.record(before) }
  dismiss()
}

// An offer or an Undo from before another tab's change would be about a plan that has gone.
fn follow_other_tab() {
  @history.clear()
  dismiss()
}
