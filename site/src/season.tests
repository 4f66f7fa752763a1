import ./choices { Choice }
import ./farm { example_farm }
import ./plan { example_plan }

test "the example works, and its first stay is as worked out by hand" {
  season = forecast(example_farm, example_plan)
  expect season.fault is none

  // Three fifths of 3.4 ha at 1,400 kg is 2,856 kg, of which 70% is eaten.
  expect season.visits[0].offered == 1999
  expect season.visits[0].needed == 3 * (22 * 15 + 12 * 8)
  expect season.visits[0].left == 504
}

test "a rest of exactly the rest period is enough" {
  // Late on, the round takes 29 days, and Home Field's first strip is grazed for 3 of them.
  expect works(example_farm, example_plan.after(:rest(26)))
  fault = forecast(example_farm, example_plan.after(:rest(27))).fault
  expect fault is some(:unrested(visit)) and visit.days_rested() == 26
}

test "exactly enough grass is enough" {
  var farm = Farm { ..example_farm, growth: [150; 5], opening_grass: 896 }
  expect forecast(farm, example_plan).visits[0].offered == 1278 and works(farm, example_plan)
  farm.opening_grass = 895
  expect forecast(farm, example_plan).fault is some(:hungry(visit)) and visit.stay.from == 0
}

test "a paddock can't have more strips than days" {
  plan = example_plan.after(:days(:river_flat, 2))
  expect forecast(example_farm, plan).fault == some(:too_many_strips(:river_flat))
}

test "a herd with no water on the last day is stranded" {
  var farm = example_farm
  for edit land in farm.lands { land.dry_from = min(land.dry_from, 152) }
  expect forecast(farm, example_plan).fault is some(:stranded(_))
}

// A strip in the slow model. `growth` is what a paddock of 100% has grown since it was cleared.
data Plot { grass: Int, growth: Int = 0, idle_days: Int = 1000 }

// A second opinion, which lives through the season a day at a time, and shares no rule's code.
fn works_day_by_day(farm: Farm, plan: Plan) -> Bool {
  if plan.usages.any(usage => usage.strips > usage.days) { return false }
  var plots = List.filled(8, List.filled(4, Plot { grass: farm.opening_grass }))
  var ahead = List<(Int, Int)>(), next = 0, yesterday = (-1, -1)
  var in_barn: Int = farm.carried_over, drying = 0
  for day in 0..153 {
    if day == 45 or day == 85 { in_barn += replace(edit drying, 0) }
    for _ in 0..8 {
      if not ahead.is_empty() { break }
      ahead = turn_if_open(farm, plan, Int(plan.order[next % 8]), day)
      next += 1
      yesterday = (-1, -1)
    }

    here = ahead.first() else return false
    days = ahead.count(place => place == here)
    if here != yesterday {
      bales = eat(farm, plan, here.0, day, days, edit plots[here.0][here.1]) else return false
      if bales > in_barn { return false }
      in_barn -= bales
    }

    drying += pass_a_day(farm, plan, day, edit plots)
    plots[here.0][here.1] = Plot { grass: plots[here.0][here.1].grass, idle_days: 0 }
    yesterday = ahead.remove(0)
  }

  var uneaten = 250 * in_barn
  for _ in 0..7 * plan.weeks {
    uneaten -= plan.cows * farm.cow_appetite + plan.heifers * farm.heifer_appetite
  }

  uneaten >= 0
}

// The paddock and the strip for each day of a turn.
fn turn_if_open(farm: Farm, plan: Plan, paddock: Int, start: Int) -> List<(Int, Int)> {
  usage = plan.usages[paddock]
  for day in start..min(start + usage.days, 153) {
    if day >= farm.lands[paddock].dry_from { return [] }
    if usage.hay is :june | :both and day < 40 + plan.rest { return [] }
    if usage.hay is :july | :both and 40 <= day < 80 + plan.rest { return [] }
  }

  List.filled_by(usage.days, day => (paddock, day * usage.strips / usage.days))
}

// Returns the bales that the stay calls for, unless it breaks a rule.
fn eat(farm: Farm, plan: Plan, paddock: Int, day: Int, days: Int, edit plot: Plot) -> Int? {
  (land, usage) = (farm.lands[paddock], plan.usages[paddock])
  found = min(3000, plot.grass + plot.growth * land.vigor / 100)
  offered = found * land.area * days / (10 * usage.days) * [60, 70, 76, 80][usage.strips - 1] / 100
  appetite = plan.cows * farm.cow_appetite + plan.heifers * farm.heifer_appetite
  needed = appetite * min(days, 153 - day)
  if plot.idle_days < plan.rest or 100 * offered < (100 - plan.share) * needed { return none }
  plot.grass = if offered < needed { 0 } else { found * (offered - needed) / offered }
  var bales = 0
  while offered + 250 * bales < needed { bales += 1 }
  bales
}

// Returns the bales that are mown overnight.
fn pass_a_day(farm: Farm, plan: Plan, day: Int, edit plots: List<List<Plot>>) -> Int {
  var bales = 0
  month = [31, 61, 92, 123].count(first => first <= day)
  for paddock, usage in plan.usages {
    is_cut =
      (day == 39 and usage.hay is :june | :both) or (day == 79 and usage.hay is :july | :both)
    var mown = 0
    for strip in 0..4 {
      edit plot = plots[paddock][strip]
      plot.growth += farm.growth[month]
      plot.idle_days += 1
      if not is_cut { continue }
      land = farm.lands[paddock]
      days =
        List.filled_by(usage.days, it => it * usage.strips / usage.days).count(it => it == strip)
      standing = min(3000, plot.grass + plot.growth * land.vigor / 100)
      mown += standing * land.area * days / (10 * usage.days)
      plot = Plot { grass: 0, idle_days: 0 }
    }

    bales += mown / 250
  }

  bales
}

test "the slow model agrees along any run of choices" (wishes: List<Choice>, august: farm.Growth) {
  var farm = example_farm, plan = example_plan
  farm.growth[3] = august
  for wish in wishes {
    expect works(farm, plan.after(wish)) == works_day_by_day(farm, plan.after(wish))
    if works(farm, plan.after(wish)) { plan = plan.after(wish) }
  }
}

test "the slow model agrees on each of the example's options" {
  for choice in choices.all_choices() {
    plan = example_plan.after(choice)
    expect works(example_farm, plan) == works_day_by_day(example_farm, plan)
  }
}

test "the slow model agrees on any farm" (farm: Farm, choice: Choice) {
  plan = example_plan.after(:cows(each(1, 2))).after(:heifers(0)).after(choice)
  expect works(farm, plan) == works_day_by_day(farm, plan)
}

test "the slow model agrees on every size of herd" {
  for cows in 1..=40 {
    for heifers in 0..=39 {
      plan = example_plan.after(:cows(cows)).after(:heifers(heifers))
      expect works(example_farm, plan) == works_day_by_day(example_farm, plan)
    }
  }
}

test "the slow model agrees on each option, when hay is fed in a late spring or a dry summer" {
  set_time_limit(120s)
  farm = Farm {
    ..example_farm,
    growth: each([55, 44, 30, 21, 18], [55, 30, 10, 5, 5]),
    opening_grass: each(600, 1400),
    carried_over: each(0, 5),
  }

  plan = example_plan.after(:share(each(50, 100))).after(:hay(:top_moor, each(:no_cut, :july)))
  for choice in choices.all_choices() {
    expect works(farm, plan.after(choice)) == works_day_by_day(farm, plan.after(choice))
  }
}

test "a shortfall of exactly her share is fed, and a kilogram more isn't" {
  // The first stay needs 1,200 kg, of which a quarter is 300.
  plan = example_plan.after(:cows(24)).after(:heifers(5)).after(:share(25))
  var farm = Farm { ..example_farm, growth: [150; 5], opening_grass: 631, carried_over: 9 }
  expect forecast(farm, plan).visits[0].offered == 900 and works(farm, plan)
  farm.opening_grass = 630
  expect forecast(farm, plan).fault is some(:hungry(visit)) and visit.offered == 899
}

test "within a stay, rest comes before her share, and her share before the barn" {
  var farm = Farm { ..example_farm, opening_grass: 600 }
  expect forecast(farm, example_plan.after(:share(25))).fault is some(:hungry(_))
  expect forecast(farm, example_plan.after(:share(50))).fault is some(:out_of_hay(_, 0))

  // With no growth, Home Field is both unrested and short on 2 June.
  farm = Farm { ..example_farm, growth: [0; 5], opening_grass: 1500, carried_over: each(0, 999) }
  fault = forecast(farm, example_plan.after(:rest(30)).after(:share(each(0, 100)))).fault
  expect fault is some(:unrested(visit)) and not visit.has_enough_grass()
}

test "a full barn is no excuse for a lack of water" {
  var farm = Farm { ..example_farm, carried_over: 999 }
  for edit land in farm.lands { land.dry_from = min(land.dry_from, 152) }
  expect forecast(farm, example_plan.after(:share(100))).fault is some(:stranded(_))
}

test "winter's hay is rounded up once, and the bales carried over count toward it" {
  // Six weeks at 426 kg a day are 71.6 bales.
  plan = example_plan.after(:weeks(6))
  expect works(Farm { ..example_farm, carried_over: 17 }, plan)
  expect forecast(Farm { ..example_farm, carried_over: 16 }, plan).fault == some(:short_for_winter)

  // One cow eats less than half a bale a week.
  one_cow = plan.after(:cows(1)).after(:heifers(0)).after(:weeks(24))
  expect barn.bales_for_winter(example_farm, one_cow) == 11
}

test "winter comes last of all" {
  plan = example_plan.after(:weeks(24))
  expect forecast(example_farm, plan.after(:cows(27))).fault is some(:hungry(_))
  var farm = example_farm
  for edit land in farm.lands { land.dry_from = min(land.dry_from, 152) }
  expect forecast(farm, plan).fault is some(:stranded(_))
}
