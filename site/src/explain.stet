// Traces what goes wrong in a season back to the choices behind it.
import ./barn
import ./choices { Setting }
import ./dates { Day, date_text, season_days }
import ./farm { Paddock }
import ./grass { Visit }
import ./round { Closure }
import ./season { Fault, Season }
import ./words { bales_text, days_text, kilograms, listed }

// Some choices that are in the way for the same reason.
pub data Blocker { settings: List<Setting>, why: Text }

pub fn fault_text(season: Season, fault: Fault) -> Text {
  match fault {
    :too_many_strips(paddock) => {
      usage = season.plan.usage(paddock)
      "{paddock.label} would have {usage.strips} strips for {usage.days} days, and each needs a whole day."
    }
    :unrested(visit) => {
      rested = days_text(visit.stay.from - visit.sward.since)
      "{arrival(season, visit)} after {rested} of rest, and it needs {season.plan.rest}."
        + dry_note(season, visit.sward.since, visit.stay.from)
    }
    :hungry(visit) => {
      "{arrival(season, visit)} and find {kilograms(visit.offered)} to eat, when it needs {kilograms(visit.needed)}."
        + share_note(season, visit)
        + dry_note(season, visit.sward.since, visit.stay.from)
    }
    :out_of_hay(visit, in_barn) => {
      "{arrival(season, visit)} and need {bales_text(barn.bales_short(visit))}, when the barn has {in_barn}."
    }
    :stranded(day) => {
      "On {date_text(day)} the herd would have nowhere to go, as no open paddock has water for a whole turn."
    }
    :short_for_winter => {
      needed = barn.bales_for_winter(season.farm, season.plan)
      "On {date_text(season_days - 1)} the barn would have {bales_text(season.barn.left())}, "
        + "and {season.plan.weeks} weeks of winter need {needed}."
    }
  }
}

fn arrival(season: Season, visit: Visit) -> Text {
  stay = visit.stay
  strip = if season.plan.usage(stay.paddock).strips > 1 { "strip {stay.strip + 1} of " } else { "" }
  "On {date_text(stay.from)} the herd would reach {strip}{stay.paddock.label}"
}

fn share_note(season: Season, visit: Visit) -> Text {
  if season.plan.share == 0 { return "" }
  " Hay would have to make up {percent_short(visit)}%, and you allow {season.plan.share}%."
}

fn percent_short(visit: Visit) -> Int { (100 * visit.shortfall()).ceil_div(visit.needed) }

// Water isn't a choice, but it's often half of the reason.
fn dry_note(season: Season, from: Day, through: Day) -> Text {
  names = passed(season, :dry, from, through).map(paddock => "{paddock.label}")
  if names.is_empty() { return "" }
  " The round is shorter by then, for want of water in {listed(names)}."
}

fn passed(season: Season, closure: Closure, from: Day, through: Day) -> List<Paddock> {
  passes =
    season.round.passes.filter(pass => pass.closure == closure and from <= pass.day <= through)
  season.plan.order.filter(paddock => passes.any(pass => pass.paddock == paddock))
}

// The earlier choices that block the setting that she `wanted` to change. `freeing` is the setting
// of the fix that's on offer, which is always named, even if it only acts through the dates.
pub fn blockers(season: Season, fault: Fault, wanted: Setting, freeing: Setting?) -> List<Blocker> {
  claim not is_named(result, wanted)
  claim if freeing is some(setting) and setting != wanted { is_named(result, setting) }

  var found = causes(season, fault)
  if freeing is some(setting) and not found.any(blocker => blocker.settings.has(setting)) {
    found.push(Blocker { settings: [setting], why: effect_of(setting, fault) })
  }

  without(found, wanted)
}

fn without(all: [Blocker], wanted: Setting) -> List<Blocker> {
  claim every blocker in result { not blocker.settings.is_empty() }
  claim every setting: Setting {
    is_named(result, setting) == (setting != wanted and is_named(all, setting))
  }

  var kept = List<Blocker>()
  for blocker in all {
    settings = blocker.settings.filter(setting => setting != wanted)
    if not settings.is_empty() { kept.push(Blocker { ..blocker, settings }) }
  }

  kept
}

pub spec fn is_named(found: [Blocker], setting: Setting) -> Bool {
  any blocker in found { blocker.settings.has(setting) }
}

fn effect_of(setting: Setting, fault: Fault) -> Text {
  if fault is :out_of_hay(_, _) | :short_for_winter {
    return "This affects how much hay is made or needed, or when."
  }

  // Strips only divide a turn up, and move no paddock's dates.
  match setting {
    :strips(_) => "This sets how long each strip is grazed, and how long it rests."
    else => "This shifts the dates of the herd's turns."
  }
}

fn causes(season: Season, fault: Fault) -> List<Blocker> {
  match fault {
    :too_many_strips(paddock) => [
      Blocker {
        settings: [:strips(paddock), :days(paddock)],
        why: "The herd has just one place each day.",
      },
    ]
    :unrested(visit) => causes_of_haste(season, visit)
    :hungry(visit) => [
      herd(season),
      Blocker { settings: [:share], why: "That stay needs {percent_short(visit)}%." },
    ] + causes_of_short_grass(season, visit)
    :out_of_hay(visit, _) => [herd(season)] + causes_of_short_grass(season, visit)
    :stranded(day) => [
      Blocker { settings: hay_passed(season, day, day), why: "The gate is shut that day." },
      date_of_move(season, day),
    ]
    :short_for_winter => causes_of_a_short_winter(season)
  }
}

fn causes_of_haste(season: Season, visit: Visit) -> List<Blocker> {
  [
    hay_on_the_way(season, visit, visit.sward.since),
    Blocker { settings: [:rest], why: "No strip may be grazed again sooner." },
    days_away(season, visit.sward.since, visit.stay.from),
  ]
}

fn days_away(season: Season, left: Day, back: Day) -> Blocker {
  // With every other paddock closed, the herd goes straight back in, and no turn lies between.
  if left == back { return date_of_move(season, back) }
  Blocker {
    settings: days_grazed(season, left, back),
    why: "The herd is back only {days_text(back - left)} after it left.",
  }
}

fn date_of_move(season: Season, day: Day) -> Blocker {
  Blocker { settings: days_grazed(season, 0, day), why: "These set the date of that move." }
}

fn herd(season: Season) -> Blocker {
  settings: List<Setting> = if season.plan.heifers > 0 { [:cows, :heifers] } else { [:cows] }
  appetite = kilograms(grass.daily_appetite(season.farm, season.plan))
  Blocker { settings, why: "The herd would eat {appetite} a day." }
}

fn causes_of_short_grass(season: Season, visit: Visit) -> List<Blocker> {
  paddock = visit.stay.paddock
  strips = season.plan.usage(paddock).strips
  var found: List<Blocker> = [length_of_turn(season, visit)]
  if strips < 4 {
    trampled = 100 - grass.percent_eaten(strips)
    found.push(Blocker { settings: [:strips(paddock)], why: "{trampled}% gets trampled." })
  }

  if visit.sward.cleared_by == :winter {
    why = "It gets {days_text(visit.stay.from)} to grow first."
    found.push(Blocker { settings: [:place(paddock)], why })
  }

  // A shortage is handed on from round to round, so hay counts however long ago it was cut.
  if season.plan.usage(paddock).hay.crops().last_where(it => it.cut <= visit.stay.from)
      is some(crop) {
    found.push(Blocker {
      settings: [:hay(paddock)],
      why: "It's mown bare on {date_text(crop.cut)}.",
    })
  }

  found + [hay_on_the_way(season, visit, 0)]
}

fn causes_of_a_short_winter(season: Season) -> List<Blocker> {
  mown = season.plan.order.filter(paddock => season.plan.usage(paddock).hay != :no_cut)
  [
    Blocker { settings: [:weeks], why: "The barn has to last that long." },
    herd(season),
    Blocker {
      settings: mown.map(paddock => Setting.hay(paddock)),
      why: "Only {bales_text(season.barn.made())} would be made in all.",
    },
  ]
}

fn length_of_turn(season: Season, visit: Visit) -> Blocker {
  usage = season.plan.usage(visit.stay.paddock)
  start = visit.stay.from - round.days_on_first(usage, visit.stay.strip)
  why = if start + usage.days <= season_days {
    "Its grass has to last that long."
  } else {
    "Each turn there is that long, until the season ends."
  }

  Blocker { settings: [:days(visit.stay.paddock)], why }
}

fn hay_on_the_way(season: Season, visit: Visit, since: Day) -> Blocker {
  shut = hay_passed(season, since, visit.stay.from)
  Blocker {
    settings: shut.filter(setting => setting != :hay(visit.stay.paddock)),
    why: "This brings the herd round sooner.",
  }
}

fn hay_passed(season: Season, from: Day, through: Day) -> List<Setting> {
  passed(season, :hay, from, through).map(paddock => Setting.hay(paddock))
}

fn days_grazed(season: Season, from: Day, to: Day) -> List<Setting> {
  stays = season.round.stays.filter(stay => from <= stay.from < to)
  grazed = season.plan.order.filter(paddock => stays.any(stay => stay.paddock == paddock))
  grazed.map(paddock => Setting.days(paddock))
}
