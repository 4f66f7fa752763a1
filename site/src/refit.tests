import ./choices { Setting }
import ./farm { Grass, Paddock, example_farm }

fn changes_for(farm: Farm) -> List<Choice>? { refit_for(farm, example_plan)?.changes }

test "one change is enough for slightly less grass" {
  // With 895 kg, the first stay is one kilogram short.
  expect changes_for(Farm { ..example_farm, growth: [150; 5], opening_grass: 895 })
    is some([:heifers(11)])
}

test "a late spring takes the heifers, and as few cows as it can" {
  // The first strip offers 285 kg for three days, which feeds six cows and not seven.
  farm = Farm { ..example_farm, opening_grass: 200 }
  expect changes_for(farm) is some([:heifers(0), :cows(6)])
}

test "three watered paddocks can still make a round" {
  var farm = example_farm
  for at in 0..5 { farm.lands[at].dry_from = 0 }
  expect changes_for(farm) is not none
}

expect changes_for(Farm { ..example_farm, opening_grass: 0 }) is none

fn lists_what_differs(plan: Plan, found: Refit) -> Bool {
  fitted = found.setup.plan
  differences = choices.all_choices().filter(it => fitted.has(it) and not plan.has(it))
  if not found.changes.all(change => differences.has(change)) { return false }
  if found.changes is [:place(moved, _)] {
    differences.all(it => it is :place(_, _))
      and fitted.order.filter(it => it != moved) == plan.order.filter(it => it != moved)
  } else {
    differences.size == found.changes.size and differences.all(it => found.changes.has(it))
  }
}

test "from any plan, what's listed is exactly what differs" (farm: Farm, picks: List<Choice>) {
  var plan = example_plan
  for pick in picks { plan = plan.after(pick) }
  found = refit_for(each(farm, example_farm), plan) else return
  expect lists_what_differs(plan, found)
}

test "a paddock that's too small to graze first gives up its place, and nothing else changes" {
  // Spring Bank's turn needs 1,800 kg. It offers 1,080 on 1 May, and 1,848 five days later.
  var farm = Farm { ..example_farm, growth: [150; 5], opening_grass: 1000 }
  farm.lands[2].area = 18
  plan = after_all(example_plan, [:heifers(0), :cows(30), :place(:spring_bank, 0)])
  found = refit_for(farm, plan) else panic("a move makes it work")
  expect found.changes == [:place(:home_field, 0)] and lists_what_differs(plan, found)
}

test "Far Ley keeps its days when longer turns in Home Field are enough" {
  var farm = example_farm
  farm.lands[Int(Paddock.long_meadow)].dry_from = 123
  for paddock in [Paddock.oak_piece, :mill_close] { farm.lands[Int(paddock)].dry_from = 20 }
  changes = changes_for(farm) else panic("there's a plan")
  expect changes.filter(it => it is :days(_, _)) == [:days(:home_field, 8)]
}

test "a farm with one tiny paddock has a plan" {
  var farm = example_farm
  farm.lands[Int(Paddock.mill_close)].area = 1
  expect changes_for(farm) is some([:share(100), :heifers(0), :cows(3)])

  // Its turn is cut short only once the herd can give no more, and the barn can't help in May.
  farm.cow_appetite = 30
  expect changes_for(farm) is some([:share(100), :heifers(2), :cows(1)])
  farm.lands[Int(Paddock.mill_close)].vigor = 10
  expect changes_for(farm) is some(changes) and changes.any(it => it is :days(:mill_close, 2 | 3))
}

test "whichever paddocks are small, a plan is found if hurrying through them makes one" {
  set_time_limit(120s)
  cows = each(1, 2)
  var workable = 0
  for small in 0..256 {
    var farm = Farm { ..example_farm, cow_appetite: 30 }
    var hurried = after_all(example_plan, [:cows(cows), :heifers(0), :rest(16)])
    for at, paddock in Paddock.all {
      if (small >> at) % 2 == 0 { continue }
      farm.lands[at].area = cows
      hurried = after_all(hurried, [:days(paddock, 2), :strips(paddock, 2)])
    }

    if not works(farm, hurried) { continue }
    workable += 1
    expect (small, changes_for(farm)) is (_, some(_))
  }

  expect workable > 50
}

test "however late the spring, a plan is found if any herd can go round in equal turns" {
  (plans, cow_appetite) = (equal_rounds(), each(8, 15, 40))
  var workable = 0
  for opening_grass in 0..=120 {
    farm = Farm { ..example_farm, opening_grass, cow_appetite }
    if not plans.any(plan => works(farm, plan)) { continue }
    workable += 1
    expect (opening_grass, changes_for(farm)) is (_, some(_))
  }

  expect workable > 50
}

// Each number of cows that she can pick, with each length of turn in every paddock.
fn equal_rounds() -> List<Plan> {
  var plans = List<Plan>()
  for days in 2..=8 {
    var plan = after_all(example_plan, [:heifers(0), :rest(16), :hay(:long_meadow, :no_cut)])
    for paddock in Paddock.all {
      plan = after_all(plan, [:days(paddock, days), :strips(paddock, min(days, 4))])
    }

    plans += Setting.cows.options().map(cows => plan.after(cows))
  }

  plans
}

test "with no grass on 1 May, she's offered the herd that her carried bales can feed" {
  var farm = Farm { ..example_farm, opening_grass: 0, carried_over: 1 }
  plan = example_plan.after(:weeks(4))
  found = refit_for(farm, plan) else panic("one cow can live on hay")
  expect found.changes == [:share(100), :heifers(0), :cows(5)]

  // With no cuts, nothing is left for winter either.
  uncut = plan.after(:hay(:long_meadow, :no_cut))
  expect refit_for(farm, uncut) is some(bare) and bare.changes.has(:weeks(0))
}

test "in a list of several, hay also comes after two heifers and before a third" {
  // The rest is too long, and the first stay is short of one heifer's grass, two, three or more.
  cases: List<(Grass, Choice)> = [
    (895, :heifers(11)), (870, :heifers(10)), (850, :share(25)), (600, :share(50)),
  ]
  for (opening_grass, change) in cases {
    farm = Farm { ..example_farm, growth: [150; 5], opening_grass, carried_over: 9 }
    found = refit_for(farm, example_plan.after(:rest(30))) else panic("there's a plan")
    expect found.changes == [change, :rest(26)]
  }
}

test "in a list of several, either weeks or cows give way, whichever are fewer" {
  // This calls for a shorter rest, and leaves 55 bales, which are 13,750 kg.
  var farm = Farm { ..example_farm, growth: [150; 5] }
  farm.lands[Int(Paddock.far_ley)].dry_from = 100
  many_cows = after_all(example_plan, [:heifers(0), :cows(26), :weeks(6)])
  expect refit_for(farm, many_cows)?.changes is some([:weeks(4), :rest(21)])
  many_weeks = after_all(example_plan, [:heifers(0), :cows(6), :weeks(24)])
  expect refit_for(farm, many_weeks)?.changes is some([:cows(5), :rest(21)])
}

test "a fresh start keeps her figures, and owes nothing to her plan" (
  farm: Farm,
  picks: List<Choice>,
) {
  var setup = refit_for(each(farm, example_farm), example_plan)?.setup else return
  untangled = setup
  for pick in picks { _ = setup.choose(pick) }
  fresh = fresh_start(setup) else panic("a plan was found for these figures")
  expect fresh.setup == untangled and lists_what_differs(example_plan, fresh)
}

test "a farm on which her own plan works may have no fresh start" {
  plan = after_all(example_plan, [:heifers(0), :cows(1), :days(:home_field, 2)])
  setup = Setup.checked(Farm { ..example_farm, opening_grass: 15 }, plan) else panic("it works")
  expect fresh_start(setup) is none
}
