import ./choices { Choice }
import ./farm { example_farm }
import ./plan { example_plan }

fn arrivals(plan: Plan, paddock: Paddock) -> List<Int> {
  stays = walk(example_farm, plan).stays
  stays.filter(stay => stay.paddock == paddock and stay.strip == 0).map(stay => Int(stay.from))
}

test "five days on two strips are three and then two" {
  expect walk(example_farm, example_plan).stays[..3] == [
    Stay { paddock: :home_field, strip: 0, from: 0, to: 3 },
    Stay { paddock: :home_field, strip: 1, from: 3, to: 5 },
    Stay { paddock: :spring_bank, strip: 0, from: 5, to: 9 },
  ]
}

test "shutting a paddock up for hay brings the herd back sooner" {
  expect arrivals(example_plan.after(:hay(:long_meadow, :no_cut)), :home_field)[1] == 37
  expect arrivals(example_plan, :home_field)[1] == 32
}

test "a hay paddock opens again once its stubble has rested" {
  expect is_shut(example_plan, :long_meadow, 61, 66)
  expect not is_shut(example_plan, :long_meadow, 62, 67)
}

test "July hay shuts the gate from 10 June until its stubble has rested" {
  plan = example_plan.after(:hay(:far_ley, :july))
  expect not is_shut(plan, :far_ley, 35, 40) and is_shut(plan, :far_ley, 36, 41)
  expect is_shut(plan, :far_ley, 101, 106) and not is_shut(plan, :far_ley, 102, 107)
}

test "a paddock is passed by unless its water lasts the whole turn" {
  var farm = example_farm
  farm.lands[0].dry_from = 5
  expect walk(farm, example_plan).stays[0].paddock == :home_field
  farm.lands[0].dry_from = 4
  expect walk(farm, example_plan).passes[0] == Pass { paddock: :home_field, day: 0, closure: :dry }
}

test "the round stops when no paddock has water" {
  var farm = example_farm
  for edit land in farm.lands { land.dry_from = 10 }
  expect walk(farm, example_plan).end == 9
}

test "seven dry paddocks don't strand the herd, whichever the eighth is" {
  watered = each(0..8)
  var farm = example_farm
  for at in 0..8 {
    farm.lands[at].dry_from = if at == watered { 153 } else { 0 }
  }

  round = walk(farm, example_plan.after(:hay(:long_meadow, :no_cut)))
  expect round.end == 153 and round.stays.all(stay => Int(stay.paddock) == watered)
}

test "each turn lasts its chosen days, unless the season ends first" (choices: List<Choice>) {
  var plan = example_plan
  for choice in choices { plan = plan.after(choice) }
  var day = 0
  for stay in walk(example_farm, plan).stays.filter(stay => stay.strip == 0) {
    expect stay.from == day
    day += plan.usage(stay.paddock).days
  }
}
