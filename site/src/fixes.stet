// Finds the single changes that would free a blocked option, by trying every one.
import ./choices { Choice }
import ./plan { Plan }
import ./season { works }
import ./setup { Setup }

// Whether the season works with `wanted`, once `fix` has been made to some other setting.
fn frees(setup: Setup, wanted: Choice, fix: Choice) -> Bool {
  claim never panics
  claim terminates

  fix.setting() != wanted.setting() and works(setup.farm, setup.plan.after(fix).after(wanted))
}

// The gentlest fix for each setting that has one, with the gentlest of all first.
pub fn fixes_for(setup: Setup, wanted: Choice) -> List<Choice> {
  claim never panics
  claim terminates

  // These don't go by `frees`, or a slip there would change them too.
  claim every fix in result {
    fix.setting() != wanted.setting() and works(setup.farm, setup.plan.after(fix).after(wanted))
  }

  claim every fix: Choice {
    if fix.setting() != wanted.setting()
        and works(setup.farm, setup.plan.after(fix).after(wanted)) {
      any offered in result { offered.setting() == fix.setting() }
    }
  }

  freeing = gentlest_first(setup.plan).filter(fix => frees(setup, wanted, fix))
  var found = List<Choice>()
  for at, fix in freeing {
    invariant every earlier in 0..at {
      any offered in found { offered.setting() == freeing[earlier].setting() }
    }

    if found.all(other => other.setting() != fix.setting()) { found.push(fix) }
  }

  found
}

pub fn gentlest_first(plan: Plan) -> List<Choice> {
  claim every choice: Choice { result.has(choice) }

  choices.all_choices().sorted_by(choice => upheaval(plan, choice))
}

// A rough measure of how much a farmer would mind a change. She'd sooner put up a fence or sell two
// heifers than sell two cows or give up a crop of hay. More hay in the diet comes between the
// second heifer and the third. Changes that tie keep the order of `all_choices`, so the least share
// is first.
pub fn upheaval(plan: Plan, change: Choice) -> Int {
  match change {
    :heifers(heifers) => 2 * (heifers - plan.heifers).abs()
    :share(share) => if share == plan.share { 0 } else { 5 }
    :cows(cows) => 6 * (cows - plan.cows).abs()
    :weeks(weeks) => 6 * (weeks - plan.weeks).abs()
    :rest(days) => 6 * (days - plan.rest).abs()
    :strips(paddock, strips) => 8 * (strips - plan.usage(paddock).strips).abs()
    :days(paddock, days) => 8 * (days - plan.usage(paddock).days).abs()
    :place(paddock, place) => 14 * (place - plan.place(paddock)).abs()
    :hay(paddock, hay) => if hay == plan.usage(paddock).hay { 0 } else { 28 }
  }
}

test "more cows take the place of as few heifers as they can" {
  expect fixes_for(Setup.example(), :cows(27))[0] == :heifers(11)
  expect fixes_for(Setup.example(), :cows(28))[1] == :heifers(9)
}

test "the only cure for more strips than days is fewer strips" {
  var setup = Setup.example()
  expect setup.choose(:heifers(0))
  expect fixes_for(setup, :days(:river_flat, 2)) == [:strips(:river_flat, 2)]
}

expect fixes_for(Setup.example(), :cows(40)) == []

test "the least share of hay that works comes after two heifers, and before three" {
  var setup = Setup.example()
  expect fixes_for(setup, :cows(27))[..2] == [:heifers(11), :share(25)]
  expect fixes_for(setup, :cows(28))[..2] == [:share(25), :heifers(9)]
  expect fixes_for(setup, :cows(29))[0] == :share(50)
  expect fixes_for(setup, :heifers(21))[..2] == [:share(25), :cows(21)]
  expect setup.choose(:heifers(11))
  expect fixes_for(setup, :cows(28))[..2] == [:heifers(9), :share(25)]
}

test "each week less of winter hay counts like one cow fewer" {
  // 55 bales last four weeks for 26 cows with 12 heifers, and each two more heifers displace a cow.
  var setup = Setup.example()
  expect setup.choose(:weeks(4)) and setup.choose(:cows(26))
  var farm = copy setup.farm
  farm.growth = [55; 5]
  lush = Setup.checked(farm, setup.plan) else panic("it works")
  expect fixes_for(lush, :heifers(14))[..2] == [:cows(25), :weeks(2)]
  expect fixes_for(lush, :heifers(16))[..2] == [:cows(24), :weeks(2)]
  expect fixes_for(lush, :heifers(18))[..2] == [:weeks(2), :cows(23)]
}
