import random
import ./choices { Choice }
import ./farm { Area, Farm, Land, example_farm }
import ./fixes { fixes_for }
import ./plan { Plan, Usage, example_plan }
import ./season { forecast }
import ./setup { Setup }
import ./refit

fn explained(wanted: Choice, freeing: Setting? = none) -> (Text, List<Setting>) {
  tried = forecast(example_farm, example_plan.after(wanted))
  fault = tried.fault else panic("this choice isn't blocked")
  (
    fault_text(tried, fault),
    blockers(tried, fault, wanted.setting(), freeing).flat_map(it => it.settings),
  )
}

test "a longer rest is blocked by the days in the paddocks that still have water" {
  (text, settings) = explained(:rest(27))
  expect text.starts_with(
    "On 20 Aug the herd would reach strip 1 of Far Ley after 26 days of rest, and it needs 27."
  )
  expect text.ends_with("for want of water in Spring Bank and Top Moor.")
  watered = [Paddock.home_field, :long_meadow, :oak_piece, :far_ley, :river_flat, :mill_close]
  expect settings == watered.map(paddock => Setting.days(paddock))
}

test "hay elsewhere is named when it brings the herd back too soon" {
  (text, settings) = explained(:rest(30))
  expect text
    == "On 2 Jun the herd would reach strip 1 of Home Field after 29 days of rest, and it needs 30."
  expect settings[0] == :hay(:long_meadow) and not settings.has(:days(:long_meadow))
}

test "June's hay is named when grass runs short in September" {
  (text, settings) = explained(:hay(:river_flat, :june))
  expect text.starts_with("On 10 Sep") and text.contains("when it needs 852 kg")
  expect settings
    == [:cows, :heifers, :share, :days(:river_flat), :strips(:river_flat), :hay(:long_meadow)]
}

test "too few days are blocked by the paddock's strips" {
  expect explained(:days(:river_flat, 2)).1 == [:strips(:river_flat)]
}

test "the setting that a fix would change is named once" {
  for freeing in [Setting.heifers, :place(:mill_close)] {
    expect explained(:cows(28), freeing).1.count(setting => setting == freeing) == 1
  }
}

test "every blocked option has some other choice in its way" (wishes: List<Choice>) {
  var setup = Setup.example()
  for wish in wishes {
    tried = forecast(setup.farm, setup.plan.after(wish))
    if tried.fault is some(fault) {
      settings = blockers(tried, fault, wish.setting(), none).flat_map(it => it.settings)
      expect not settings.is_empty() and not settings.has(wish.setting())
    }

    _ = setup.choose(wish)
  }
}

// A working setup on a farm of its own, pushed toward its limits so that many options are blocked.
fn setup_for(seed: Int) -> Setup? {
  var dice = random.new(seed), farm = example_farm
  for edit growth in farm.growth { growth += dice.below(40) }
  for edit land in farm.lands {
    land.area = 15 + dice.below(40)
    land.dry_from = [153, 145 + dice.below(8), dice.below(153)][dice.below(3)]
  }

  var setup = try refit.refit_for(farm, example_plan)?.setup
  options = choices.all_choices()
  for _ in 0..150 { _ = setup.choose(options[dice.below(options.size)]) }
  setup
}

// The checks below work from the herd's stays, and not from the round's record of what it passed.
fn turns_in(season: Season) -> List<(Paddock, Int)> {
  season.round.stays.filter(it => it.strip == 0).map(it => (it.paddock, Int(it.from)))
}

fn cuts_of(plan: Plan, paddock: Paddock) -> List<Int> {
  match plan.usage(paddock).hay {
    :no_cut => []
    :june => [40]
    :july => [80]
    :both => [40, 80]
  }
}

fn is_shut_on(plan: Plan, paddock: Paddock, day: Int) -> Bool {
  cuts_of(plan, paddock).any(cut => cut - 40 <= day < cut + plan.rest)
}

fn is_closed_by_hay_alone(season: Season, paddock: Paddock, arrival: Int) -> Bool {
  days = List.filled_by(season.plan.usage(paddock).days, it => arrival + it).filter(it => it < 153)
  days.all(day => day < season.farm.land(paddock).dry_from)
    and days.any(day => is_shut_on(season.plan, paddock, day))
}

fn days_passed_by(season: Season, paddock: Paddock, from: Int, through: Int) -> List<Int> {
  var due = 0, days = List<Int>()
  for (grazed, day) in turns_in(season) {
    while season.plan.order[due % 8] != grazed {
      if season.plan.order[due % 8] == paddock and from <= day <= through { days.push(day) }
      due += 1
    }

    due += 1
  }

  days
}

fn loses_a_turn_to_hay(season: Season, paddock: Paddock, from: Int, through: Int) -> Bool {
  days_passed_by(season, paddock, from, through)
    .any(day => is_closed_by_hay_alone(season, paddock, day))
}

fn is_grazed(season: Season, paddock: Paddock, from: Int, to: Int) -> Bool {
  season.round.stays.any(stay => stay.paddock == paddock and from < stay.to and stay.from < to)
}

fn last_left(season: Season, stay: round.Stay) -> Int? {
  earlier = season.round.stays.filter(it => it.to <= stay.from)
  earlier
    .last_where(it => it.paddock == stay.paddock and it.strip == stay.strip)
    .map(it => Int(it.to))
}

// What can truly be said of the setting's part in the fault, if anything.
fn true_reason(season: Season, fault: Fault, setting: Setting) -> Text? {
  match (fault, setting) {
    (:too_many_strips(crowded), :strips(paddock) | :days(paddock)) if paddock == crowded =>
      "The herd has just one place each day."
    (:stranded(day), :hay(paddock))
      if is_closed_by_hay_alone(season, paddock, day) and is_shut_on(season.plan, paddock, day) =>
        "The gate is shut that day."
    (:stranded(day), :days(paddock)) if is_grazed(season, paddock, 0, day) =>
      "These set the date of that move."
    (:unrested(visit), _) => true_of_haste(season, visit.stay, setting)
    (:hungry(visit), :share) => "That stay needs {percent_of_hay(visit)}%."
    (:hungry(visit) | :out_of_hay(visit, _), _) => true_of_hunger(season, visit.stay, setting)
    (:short_for_winter, _) => true_of_winter(season, setting)
    else => none
  }
}

fn percent_of_hay(visit: Visit) -> Int { 100 - 100 * visit.offered / visit.needed }

fn true_of_haste(season: Season, stay: round.Stay, setting: Setting) -> Text? {
  left = try last_left(season, stay)
  match setting {
    :rest if stay.from - left < season.plan.rest => "No strip may be grazed again sooner."
    :hay(paddock) if loses_a_turn_to_hay(season, paddock, left, stay.from) =>
      "This brings the herd round sooner."
    :days(paddock) if left == stay.from and is_grazed(season, paddock, 0, left) =>
      "These set the date of that move."
    :days(paddock) if is_grazed(season, paddock, left, stay.from) =>
      "The herd is back only {days_text(stay.from - left)} after it left."
    else => none
  }
}

fn true_of_hunger(season: Season, stay: round.Stay, setting: Setting) -> Text? {
  (farm, plan, here) = (season.farm, season.plan, stay.paddock)
  appetite = plan.cows * farm.cow_appetite + plan.heifers * farm.heifer_appetite
  cut = cuts_of(plan, here).last_where(day => day <= stay.from)
  (_, arrival) = try turns_in(season).last_where(turn => turn.1 <= stay.from)
  match setting {
    :heifers if plan.heifers == 0 => none
    :cows | :heifers => "The herd would eat {appetite.with_commas()} kg a day."
    :days(paddock) if paddock == here and arrival + plan.usage(here).days <= 153 =>
      "Its grass has to last that long."
    :days(paddock) if paddock == here => "Each turn there is that long, until the season ends."
    :strips(paddock) if paddock == here =>
      "{[40, 30, 24, 20][plan.usage(here).strips - 1]}% gets trampled."
    :place(paddock) if paddock == here and cut is none and last_left(season, stay) is none =>
      "It gets {days_text(stay.from)} to grow first."
    :hay(paddock) if paddock == here => "It's mown bare on {date_text(try cut)}."
    :hay(paddock) if loses_a_turn_to_hay(season, paddock, 0, stay.from) =>
      "This brings the herd round sooner."
    else => none
  }
}

fn true_of_winter(season: Season, setting: Setting) -> Text? {
  match setting {
    :weeks => "The barn has to last that long."
    :cows | :heifers => true_of_hunger(season, season.round.stays[0], setting)
    :hay(paddock) if not cuts_of(season.plan, paddock).is_empty() =>
      "Only {bales_text(hay_flows(season).sum(it => max(0, it.1)))} would be made in all."
    else => none
  }
}

// The day and the bales of each cut, and then of each shortfall.
fn hay_flows(season: Season) -> List<(Int, Int)> {
  short = season.visits.filter(it => it.offered < it.needed)
  season.barn.cuts.map(cut => (Int(cut.crop.cut), Int(cut.bales)))
    + short.map(it => (Int(it.stay.from), (it.offered - it.needed).floor_div(250)))
}

// What can truly be said of a fix's setting, which is found by making the fix.
fn true_of_fix(season: Season, fault: Fault, fixed: Season, setting: Setting) -> Text? {
  if fault is :out_of_hay(_, _) | :short_for_winter {
    if hay_flows(fixed) == hay_flows(season) { return none }
    return "This affects how much hay is made or needed, or when."
  }

  if turns_in(fixed) != turns_in(season) { return "This shifts the dates of the herd's turns." }
  if fault is :unrested(visit) | :hungry(visit)
      and setting == :strips(visit.stay.paddock)
      and fixed.round.stays != season.round.stays {
    return "This sets how long each strip is grazed, and how long it rests."
  }

  none
}

// Checks each reason given for a blocked option, with each fix on offer and with none, and returns
// them.
fn checked_reasons(setup: Setup, wanted: Choice, fixes: [Choice]) -> List<Text> {
  tried = forecast(setup.farm, setup.plan.after(wanted))
  fault = tried.fault else return []
  var reasons = List<Text>()
  for at in 0..=fixes.size {
    fix = fixes.get(at)
    found = blockers(tried, fault, wanted.setting(), fix?.setting())
    named = found.flat_map(it => it.settings)
    expect not named.is_empty() and named.size == Set.of(named).size
    for blocker in found {
      reasons.push(blocker.why)
      for setting in blocker.settings {
        var truth = true_reason(tried, fault, setting)
        if truth != blocker.why and fix is some(change) and change.setting() == setting {
          fixed = forecast(setup.farm, setup.plan.after(change).after(wanted))
          truth = true_of_fix(tried, fault, fixed, setting)
        }

        expect (wanted, setting, some(blocker.why)) == (wanted, setting, truth)
      }
    }
  }

  reasons
}

test "every reason is true, for each of the example's blocked options and fixes" {
  setup = Setup.example()
  for wanted in setup.blocked() {
    expect not checked_reasons(setup, wanted, fixes_for(setup, wanted)).is_empty()
  }
}

test "every reason is true on other farms and plans" {
  set_time_limit(120s)
  var reasons = Set<Text>()
  for seed in 0..100 {
    setup = setup_for(seed) else continue
    for at, wanted in setup.blocked() {
      // Fixes are slow to find, so only some options are tried with theirs.
      fixes = if at % 10 == seed % 10 { fixes_for(setup, wanted) } else { [] }
      for reason in checked_reasons(setup, wanted, fixes) { _ = reasons.add(reason) }
    }
  }

  // Each kind has to come up, apart from those for a stranded herd, which has the next test.
  kinds = [
    "one place", "grazed again", "round sooner", "back only", "would eat", "grass has to last",
    "season ends", "trampled", "grow first", "mown bare", "shifts the dates", "each strip",
    "stay needs", "hay is made", "barn has to last", "made in all",
  ]
  expect kinds.filter(kind => not reasons.any(reason => reason.contains(kind))) == []
}

test "no choice with a part in the fault is left out" {
  setup = setup_for(each(0..30)) else Setup.example()
  settings = Set.of(choices.all_choices().map(it => it.setting()))
  for wanted in setup.blocked() {
    tried = forecast(setup.farm, setup.plan.after(wanted))
    fault = tried.fault else panic("it's blocked")
    named = blockers(tried, fault, wanted.setting(), none).flat_map(it => it.settings)
    for setting in settings {
      // Four strips already waste the least, so their trampling isn't blamed.
      is_thriftiest =
        fault is :hungry(_) | :out_of_hay(_, _) and tried.plan.chosen(setting) is :strips(_, 4)
      if setting == wanted.setting() or is_thriftiest { continue }
      expect named.has(setting) == (true_reason(tried, fault, setting) is not none)
    }
  }
}

test "something is named when the herd has to go straight back into the same paddock" {
  var farm = Farm { ..example_farm, growth: [55, 60, 44, 59, 44] }
  var plan = example_plan.after(:cows(2)).after(:heifers(10)).after(:rest(17))

  // Each paddock has its area and its first dry day, in grazing order.
  rows: List<(Paddock, Area, Day, Usage)> = [
    (:oak_piece, 47, 146, Usage { days: 4, hay: :june }),
    (:top_moor, 51, 150, Usage { days: 5, strips: 2, hay: :both }),
    (:far_ley, 54, 147, Usage { days: 8, strips: 3 }),
    (:river_flat, 18, 149, Usage { days: 6, strips: 4 }),
    (:home_field, 33, 153, Usage { days: 5 }),
    (:long_meadow, 18, 146, Usage { days: 5, strips: 3, hay: :both }),
    (:mill_close, 37, 149, Usage { days: 8, strips: 3 }),
    (:spring_bank, 31, 121, Usage { days: 4, strips: 2, hay: :july }),
  ]
  for place, (paddock, area, dry_from, usage) in rows {
    farm.lands[Int(paddock)] = Land { ..farm.land(paddock), area, dry_from }
    plan = plan.after(:place(paddock, place)).after(:days(paddock, usage.days))
    plan = plan.after(:strips(paddock, usage.strips)).after(:hay(paddock, usage.hay))
  }

  // On 27 September, only Home Field has water for a turn, and the herd has just finished one
  // there.
  setup = Setup.checked(farm, plan) else panic("this plan works")
  tried = forecast(setup.farm, setup.plan.after(:rest(19)))
  expect tried.fault is some(:unrested(visit)) and visit.days_rested() == 0
  expect checked_reasons(setup, :rest(19), []) == ["These set the date of that move."]
}

test "a stranded herd is put down to the hay in the paddocks that still have water" {
  // Four paddocks run dry just as the July stubble in the other four has rested.
  var farm = Farm { ..example_farm, growth: [100; 5] }
  var plan = example_plan.after(:cows(2)).after(:heifers(0)).after(:rest(16))
  for at, paddock in Paddock.all {
    farm.lands[at].dry_from = if at < 4 { 96 } else { 153 }
    plan = plan.after(:days(paddock, 8)).after(:hay(paddock, if at < 4 { :no_cut } else { :july }))
  }

  setup = Setup.checked(farm, plan) else panic("this plan just works")
  tried = forecast(farm, plan.after(:rest(17)))
  expect tried.fault == some(:stranded(96))

  // Oak Piece gets one turn, from 2 June, before it's shut up.
  expect blockers(tried, :stranded(96), :rest, none).map(it => it.settings)
    == [Paddock.all[4..].map(it => Setting.hay(it)), Paddock.all[..5].map(it => Setting.days(it))]
  for wanted in setup.blocked() {
    expect not checked_reasons(setup, wanted, fixes_for(setup, wanted)).is_empty()
  }
}

test "a bad stay's sentence has its date, place and needs, and the paddocks missed for water" {
  setup = setup_for(each(0..30)) else Setup.example()
  for wanted in setup.blocked() {
    (farm, plan) = (setup.farm, setup.plan.after(wanted))
    tried = forecast(farm, plan)
    fault = tried.fault else panic("it's blocked")
    :unrested(visit) | :hungry(visit) | :out_of_hay(visit, _) = fault else continue
    (stay, left) = (visit.stay, last_left(tried, visit.stay) else 0)
    (text, note) = fault_text(tried, fault).cut_text(" The round is shorter")
    strip = if plan.usage(stay.paddock).strips > 1 { "strip {stay.strip + 1} of " } else { "" }
    expect text.starts_with(
      "On {date_text(stay.from)} the herd would reach {strip}{stay.paddock.label} "
    )
    needed = (plan.cows * farm.cow_appetite + plan.heifers * farm.heifer_appetite) * stay.days()
    expect text.ends_with(
      if fault is :unrested(_) {
        "after {days_text(stay.from - left)} of rest, and it needs {plan.rest}."
      } else if fault is :out_of_hay(_, _) {
        bales = bales_text((needed - visit.offered + 249) / 250)
        flows = hay_flows(tried)
          .filter(((day, flow)) => day + (if flow > 0 { 5 } else { 1 }) <= stay.from)
        "need {bales}, when the barn has {farm.carried_over + flows.sum(it => it.1)}."
      } else if plan.share > 0 {
        "find {kilograms(visit.offered)} to eat, when it needs {kilograms(needed)}. "
          + "Hay would have to make up {percent_of_hay(visit)}%, and you allow {plan.share}%."
      } else {
        "find {kilograms(visit.offered)} to eat, when it needs {kilograms(needed)}."
      }
    )

    if fault is :out_of_hay(_, _) {
      expect note is none
      continue
    }

    cleared = max(left, cuts_of(plan, stay.paddock).last_where(cut => cut <= stay.from) else 0)
    for paddock in Paddock.all {
      is_missed = days_passed_by(tried, paddock, cleared, stay.from)
        .any(day => farm.land(paddock).dry_from < min(day + plan.usage(paddock).days, 153))
      expect (note else "").contains(paddock.label) == is_missed
    }
  }
}

test "whenever the water gives out, she's told the first day on which the herd has no place" {
  var farm = Farm { ..example_farm, growth: [100; 5] }
  dry_from = each(0..153)
  for edit land in farm.lands { land.dry_from = dry_from }

  // With equal turns, all eight close together, so nothing else goes wrong first.
  var plan = example_plan
  for paddock in Paddock.all { plan = plan.after(:days(paddock, 4)) }
  tried = forecast(farm, plan)
  fault = tried.fault else panic("there's no water on the last day")
  date = date_text(tried.round.stays.sum(stay => stay.days()))
  expect fault_text(tried, fault).starts_with("On {date} the herd would have nowhere to go,")
  expect words.fault_headline(fault) == "The herd has nowhere to go on {date}"
}
