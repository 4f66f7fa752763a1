// The farm and the plan that the farmer has accepted. The page keeps its state in a Setup, so no
// handler can leave her with a season that doesn't work.
import json { Json }
import ./choices { Choice }
import ./farm { Farm, example_farm }
import ./plan { Plan, example_plan }
import ./season { works }

pub type Setup { pub readonly farm: Farm, pub readonly plan: Plan }
  claim works(@farm, @plan)

// A farm and a plan that may not work together.
pub data Proposal { farm: Farm, plan: Plan }

pub fn Setup.checked(farm: Farm, plan: Plan) -> Setup? {
  claim (result is not none) == works(farm, plan)
  claim if result is some(setup) { setup.farm == farm and setup.plan == plan }

  if works(farm, plan) { Setup { farm, plan } } else { none }
}

pub fn Setup.example() -> Setup {
  Setup.checked(example_farm, example_plan) else panic("the example has to work")
}

// The options to strike through. They depend on the plan alone, and not on how it was reached.
pub fn Setup.blocked(self) -> List<Choice> {
  claim never panics
  claim terminates
  claim every choice: Choice { result.has(choice) == not works(@farm, @plan.after(choice)) }

  choices.all_choices().filter(choice => not works(@farm, @plan.after(choice)))
}

// Makes the choice if it's available, and otherwise changes nothing.
pub fn Setup.choose(edit self, choice: Choice) -> Bool {
  claim result == works(old @farm, (old @plan).after(choice))
  claim @farm == old @farm
  claim @plan == if result { (old @plan).after(choice) } else { old @plan }

  self = Setup.checked(@farm, @plan.after(choice)) else return false
  true
}

// Makes a blocked choice together with the change that frees it, or else makes neither.
pub fn Setup.choose_with_fix(edit self, wanted: Choice, fix: Choice) -> Bool {
  claim result == works(old @farm, (old @plan).after(fix).after(wanted))
  claim @farm == old @farm
  claim @plan == if result { (old @plan).after(fix).after(wanted) } else { old @plan }

  self = Setup.checked(@farm, @plan.after(fix).after(wanted)) else return false
  true
}

pub Setup is Json

// What's saved is tried again as it's loaded, since it may have been edited by hand.
pub Setup is StandIn {
  fn stand_in(self) -> Proposal { Proposal { farm: @farm, plan: @plan } }

  fn from_stand_in(take saved: Proposal) -> Setup? { Setup.checked(saved.farm, saved.plan) }
}

test "a blocked choice is refused until something frees it" {
  var setup = Setup.example()
  expect setup.blocked().has(:cows(28)) and not setup.choose(:cows(28))
  expect not setup.choose_with_fix(:cows(28), :heifers(14))
  expect setup == Setup.example()
  expect setup.choose(:heifers(0))
  expect not setup.blocked().has(:cows(28)) and setup.choose(:cows(28))
}

test "what's already chosen is never blocked" (wishes: List<Choice>, setting: choices.Setting) {
  var setup = Setup.example()
  for wish in wishes { _ = setup.choose(wish) }
  before = setup.plan
  expect setup.choose(before.chosen(setting)) and setup.plan == before
}
