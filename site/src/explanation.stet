// Takes the options that she selects. One that's available is made, and one that's blocked is
// explained, with the fixes that would free it on offer, one at a time.
import ./choices { Choice }
import ./explain { Blocker }
import ./fixes { fixes_for }
import ./planner
import ./season { forecast }

// A blocked option that she selected, and the planner's revision at the time.
data Question { option: Choice, revision: Int }

var asked: Question? = none
var fixes_skipped = 0

// Each time that she asks, even about the same option, she gets a new explanation.
pub var times_asked = 0

// The option that's being explained. A question lapses once her setup is acted on, since its offer
// would be about a plan that has gone.
pub live wanted: Choice? = if @asked is some(question) and question.revision == planner.revision {
  question.option
} else {
  none
}

pub live fixes = @wanted.map(choice => fixes_for(planner.accepted, choice)) else []
pub live fix_index = @fixes_skipped % max(1, @fixes.size)
pub live offered_fix: Choice? = @fixes.get(@fix_index)

// The season as it would go with the wanted option, or as it stands if there isn't one.
pub live season_with_wanted = forecast(
  planner.accepted.farm,
  if @wanted is some(choice) { planner.accepted.plan.after(choice) } else { planner.accepted.plan },
)

pub live blockers = blockers_beside(@offered_fix)

// The choices in the way of the wanted option, as they're given while `fix` is on offer.
pub fn blockers_beside(fix: Choice?) -> List<Blocker> {
  choice = @wanted else return []
  fault = @season_with_wanted.fault else return []
  explain.blockers(@season_with_wanted, fault, choice.setting(), fix?.setting())
}

// Returns whether the choice was made.
pub fn choose_or_explain(choice: Choice) -> ignorable Bool {
  var setup = copy planner.accepted
  if setup.choose(choice) { return planner.adopt(setup) }
  @asked = Question { option: choice, revision: planner.revision }
  @fixes_skipped = 0
  @times_asked += 1
  false
}

pub fn accept_fix(choice: Choice, fix: Choice) {
  var setup = copy planner.accepted
  if setup.choose_with_fix(choice, fix) { planner.adopt(setup) }
}

pub fn skip_fix() { @fixes_skipped += 1 }

pub fn dismiss() { @asked = none }
