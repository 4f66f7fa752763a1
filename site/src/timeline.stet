// A strip's grass from day to day, which is what the calendar and the map draw.
import ./dates { Day, season_days }
import ./farm { Grass, Paddock }
import ./grass { Visit }
import ./round { Strip }
import ./season { Season }
import ./plan
import ./choices

pub type Phase = ready | grazed | resting | hay

// One day on one strip, with its grass as the day begins and as it ends.
pub data StripDay { phase: Phase, morning: Grass, evening: Grass }

// A run of days in one phase. `grass` has each morning's figure, and then the last evening's.
pub data Spell { phase: Phase, from: Day, grass: List<Grass> }

pub fn strip_days(season: Season, paddock: Paddock, strip: Strip) -> List<StripDay> {
  visits = season.visits.filter(visit => visit.stay.is_on(paddock, strip))
  List.filled_by(season_days, day => {
    finished = visits.count(visit => visit.stay.to <= day)
    if visits.get(finished) is some(visit) and visit.stay.covers(day) {
      StripDay { phase: :grazed, morning: uneaten(visit, day), evening: uneaten(visit, day + 1) }
    } else {
      growing_day(season, visits[..finished], paddock, strip, day)
    }
  })
}

fn uneaten(visit: Visit, day: Day) -> Grass {
  visit.found - (visit.found - visit.left) * (day - visit.stay.from) / visit.stay.days()
}

fn growing_day(
  season: Season,
  earlier: [Visit],
  paddock: Paddock,
  strip: Strip,
  day: Day,
) -> StripDay {
  sward = grass.sward_on(season.farm, season.plan, earlier, paddock, strip, day)
  is_hay = season.plan.usage(paddock).hay.crops().any(crop => crop.shut <= day < crop.cut)
  is_resting = sward.cleared_by != :winter and day < sward.since + season.plan.rest
  StripDay {
    phase: if is_hay { :hay } else if is_resting { :resting } else { :ready },
    morning: season.farm.regrown(paddock, sward.grass, sward.since, day),
    evening: season.farm.regrown(paddock, sward.grass, sward.since, day + 1),
  }
}

pub fn spells(days: [StripDay]) -> List<Spell> {
  var found = List<Spell>(), from = 0
  for day, today in days {
    if days.get(day + 1)?.phase == today.phase and days[day + 1].morning == today.evening {
      continue
    }

    mornings = days[from..day + 1].map(it => it.morning)
    found.push(Spell { phase: today.phase, from, grass: mornings + [today.evening] })
    from = day + 1
  }

  found
}

test "a hay paddock grows its crop, rests, waits and is grazed" {
  example = season.forecast(farm.example_farm, plan.example_plan)
  meadow = spells(strip_days(example, :long_meadow, 0))
  expect meadow[..4].map(spell => "{spell.phase.name} {spell.from}")
    == ["hay 0", "resting 40", "ready 62", "grazed 69"]
  expect meadow[0].grass[..2] == [1400, 1455] and meadow[1].grass[..2] == [0, 44]
}

test "the timeline has the same grass as the budget" (choice: choices.Choice) {
  tried = season.forecast(farm.example_farm, plan.example_plan.after(choice))
  for visit in tried.visits.filter(visit => visit.stay.paddock == :long_meadow) {
    days = strip_days(tried, :long_meadow, visit.stay.strip)
    if visit.stay.from > 0 { expect days[visit.stay.from - 1].evening == visit.found }
    expect days[visit.stay.to - 1].evening == visit.left
  }
}
