import ./farm { example_farm }
import ./plan { example_plan }

fn changes_for(farm: Farm) -> List<Choice>? { refit_for(farm, example_plan)?.changes }

test "one change is enough for slightly less grass" {
  // With 895 kg, the first stay is one kilogram short.
  expect changes_for(Farm { ..example_farm, growth: [150; 5], opening_grass: 895 })
    is some([:heifers(10)])
}

test "a late spring takes the heifers, and as few cows as it can" {
  // The first strip offers 285 kg for three days, which feeds six cows and not eight.
  farm = Farm { ..example_farm, opening_grass: 200 }
  expect changes_for(farm) is some([:heifers(0), :cows(6)])
}

test "three watered paddocks can still make a round" {
  var farm = example_farm
  for at in 0..5 { farm.lands[at].dry_from = 0 }
  expect changes_for(farm) is not none
}

expect changes_for(Farm { ..example_farm, opening_grass: 0 }) is none

test "a refit changes only what it lists" (farm: Farm, setting: choices.Setting) {
  found = refit_for(farm, example_plan) else return
  is_listed = found.changes.any(change => {
    change.setting() == setting or (change is :place(_, _) and setting is :place(_))
  })

  expect is_listed or found.setup.plan.chosen(setting) == example_plan.chosen(setting)
}
