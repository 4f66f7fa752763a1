// Plays a plan through the whole season, and finds whatever goes wrong.
import ./barn { Barn }
import ./dates { Day, season_days }
import ./farm { Farm, Paddock }
import ./grass { Visit }
import ./hay
import ./ledger
import ./once
import ./plan { Plan }
import ./round { Round }
import ./turns

pub type Fault =
  // With more strips than days, the herd would have two places on one day.
  | too_many_strips(Paddock)
  | unrested(Visit)
  | hungry(Visit)
  // Every paddock is dry or shut up.
  | stranded(Day)

// `fault` is the first thing that goes wrong.
pub data Season {
  farm: Farm,
  plan: Plan,
  round: Round,
  visits: List<Visit>,
  barn: Barn,
  fault: Fault?,
}

// What it means for a season to work, in the brief's terms.
pub spec fn keeps_the_rules(farm: Farm, plan: Plan, season: Season) -> Bool {
  stays = season.round.stays
  (every day in 0..season_days { stays.count(it => it.covers(day)) == 1 })
    and (every stay in stays { round.is_open(farm, plan, stay) })
    and (every paddock in Paddock.all { plan.usage(paddock).strips <= plan.usage(paddock).days })
    and (every at in 0..stays.size { grass.keeps_rest(plan, stays, at) })
    and (every visit in season.visits { visit.offered >= visit.needed })
}

// Whether the fault is one that the season really has, with no bad stay before it.
pub spec fn is_its_first_fault(plan: Plan, visits: [Visit], end: Int, fault: Fault) -> Bool {
  first_bad = visits.first_where(visit => not (visit.is_rested(plan) and visit.is_fed()))
  match fault {
    :too_many_strips(paddock) => plan.usage(paddock).strips > plan.usage(paddock).days
    :unrested(visit) => first_bad == visit and not visit.is_rested(plan)
    :hungry(visit) => first_bad == visit and visit.offered < visit.needed
    :stranded(day) => first_bad is none and day == end and end < season_days
  }
}

pub fn forecast(farm: Farm, plan: Plan) -> Season {
  // Any figures and any plan get a verdict.
  claim never panics
  claim terminates
  claim (result.fault is none) == keeps_the_rules(farm, plan, result)
  claim result.farm == farm and result.plan == plan
  claim if result.fault is some(fault) {
    is_its_first_fault(plan, result.visits, result.round.end, fault)
  }

  // The season that's judged is the one that she planned, and it isn't given up early.
  claim round.is_unbroken(result.round.stays, result.round.end)
  claim turns.follow_the_plan(farm, plan, result.round.stays)
  claim if result.round.end < season_days {
    turns.is_between_turns(plan, result.round.stays.last())
      and every paddock: Paddock { turns.is_closed(farm, plan, paddock, result.round.end) }
  }

  // Cattle never go thirsty, even in a plan that's only being tried.
  claim every stay in result.round.stays {
    every day in stay.from..stay.to { farm.has_water(stay.paddock, day) }
  }

  // Nor are they ever in a standing crop, or on stubble that hasn't had its rest.
  claim every stay in result.round.stays {
    every day in stay.from..stay.to {
      not hay.has_standing_crop(plan, stay.paddock, day)
        and not hay.has_unrested_stubble(plan, stay.paddock, day)
    }
  }

  // No stay escapes the budget, and a working plan never counts on grass that isn't there.
  claim result.visits.map(visit => visit.stay) == result.round.stays
  claim if result.fault is none {
    every visit in result.visits { grass.has_enough_standing(farm, plan, visit) }
  }

  // Each stay finds what was last left on its strip, and what has grown there since.
  claim ledger.balances(farm, plan, result.visits)

  // So a working plan never has the same grass eaten twice.
  claim if result.fault is none { once.eat_only_what_grew(farm, plan, result.round.stays) }

  walked = round.walk(farm, plan)
  visits = grass.budget(farm, plan, walked.stays)
  stored = barn.budget(farm, plan, visits)
  fault = first_fault(plan, visits, walked.end)
  prove if fault is none { once.eat_only_what_grew(farm, plan, walked.stays) } by {
    once.nothing_is_eaten_twice(farm, plan, walked.stays, visits)
  }

  Season { farm, plan, round: walked, visits, barn: stored, fault }
}

pub fn works(farm: Farm, plan: Plan) -> Bool {
  claim never panics
  claim terminates

  // Many claims go by this function, so a shortcut here would otherwise change what they all mean.
  claim result == keeps_the_rules(farm, plan, forecast(farm, plan))

  forecast(farm, plan).fault is none
}

fn first_fault(plan: Plan, visits: [Visit], end: Day) -> Fault? {
  claim if result is some(fault) { is_its_first_fault(plan, visits, end, fault) }
  claim (result is none)
    == (end == season_days
      and (every paddock in Paddock.all { plan.usage(paddock).strips <= plan.usage(paddock).days })
      and every visit in visits { visit.is_rested(plan) and visit.is_fed() })

  for paddock in Paddock.all {
    if plan.usage(paddock).strips > plan.usage(paddock).days { return :too_many_strips(paddock) }
  }

  for visit in visits {
    if not visit.is_rested(plan) { return :unrested(visit) }
    if not visit.is_fed() { return :hungry(visit) }
  }

  if end < season_days { :stranded(end) } else { none }
}
