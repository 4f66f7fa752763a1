// Plays a plan through the whole season, and finds whatever goes wrong.
import ./barn { Barn }
import ./dates { Day, season_days }
import ./farm { Farm, Paddock }
import ./grass { Visit }
import ./hay
import ./ledger
import ./once
import ./plan { Plan }
import ./round { Round }
import ./stock
import ./turns

pub type Fault =
  // With more strips than days, the herd would have two places on one day.
  | too_many_strips(Paddock)
  | unrested(Visit)
  // The grass falls short by more than her share of hay.
  | hungry(Visit)
  | out_of_hay(Visit, in_barn: Int)
  // Every paddock is dry or shut up.
  | stranded(Day)
  | short_for_winter

// `fault` is the first thing that goes wrong.
pub data Season {
  farm: Farm,
  plan: Plan,
  round: Round,
  visits: List<Visit>,
  barn: Barn,
  fault: Fault?,
}

// Whether grass and hay together meet the need of the stay at `at`.
fn is_fed(visits: [Visit], stored: Barn, at: Int) -> Bool {
  stored.rations[at] >= barn.bales_short(visits[at])
}

pub fn Season.is_bad_stay(self, at: Int) -> Bool {
  not (@visits[at].is_rested(@plan) and is_fed(@visits, @barn, at))
}

// What it means for a season to work, in the brief's terms.
pub spec fn keeps_the_rules(farm: Farm, plan: Plan, season: Season) -> Bool {
  has_a_sound_round(farm, plan, season.round.stays)
    and (every at in 0..season.visits.size { eats_its_fill(season.visits, season.barn, at) })
    and stock.lasts_the_winter(farm, plan, season.barn)
}

pub spec fn has_a_sound_round(farm: Farm, plan: Plan, stays: [round.Stay]) -> Bool {
  (every day in 0..season_days { stays.count(it => it.covers(day)) == 1 })
    and (every stay in stays { round.is_open(farm, plan, stay) })
    and (every paddock in Paddock.all { plan.usage(paddock).strips <= plan.usage(paddock).days })
    and (every at in 0..stays.size { grass.keeps_rest(plan, stays, at) })
}

spec fn eats_its_fill(visits: [Visit], stored: Barn, at: Int) -> Bool {
  visits[at].offered + 250 * stored.rations[at] >= visits[at].needed
}

// Whether the fault is one that the season really has, with no bad stay before it.
pub spec fn is_its_first_fault(
  farm: Farm,
  plan: Plan,
  visits: [Visit],
  stored: Barn,
  end: Int,
  fault: Fault,
) -> Bool {
  match fault {
    :too_many_strips(paddock) => plan.usage(paddock).strips > plan.usage(paddock).days
    :stranded(day) =>
      are_good(plan, visits, stored, visits.size) and day == end and end < season_days
    :short_for_winter => are_good(plan, visits, stored, visits.size)
      and end == season_days
      and not stock.lasts_the_winter(farm, plan, stored)
    else => any at in 0..visits.size {
      are_good(plan, visits, stored, at) and is_fault_of_stay(farm, plan, visits, stored, at, fault)
    }
  }
}

// Whether the first `count` stays are all rested and fed.
spec fn are_good(plan: Plan, visits: [Visit], stored: Barn, count: Int) -> Bool {
  every at in 0..count {
    visits[at].is_rested(plan) and eats_its_fill(visits, stored, at)
  }
}

// Within a stay, the order is rest, her share, and then the barn.
spec fn is_fault_of_stay(
  farm: Farm,
  plan: Plan,
  visits: [Visit],
  stored: Barn,
  at: Int,
  fault: Fault,
) -> Bool {
  visit = visits[at]
  is_allowed = 100 * (visit.needed - visit.offered) <= plan.share * visit.needed
  match fault {
    :unrested(named) => named == visit and not visit.is_rested(plan)
    :hungry(named) => named == visit and visit.is_rested(plan) and not is_allowed
    :out_of_hay(named, in_barn) => named == visit
      and visit.is_rested(plan)
      and is_allowed
      and in_barn == stock.on_hand(farm, visits, stored, at)
      and visit.offered + 250 * in_barn < visit.needed
    else => false
  }
}

pub fn forecast(farm: Farm, plan: Plan) -> Season {
  // Any figures and any plan get a verdict.
  claim never panics
  claim terminates
  claim (result.fault is none) == keeps_the_rules(farm, plan, result)
  claim result.farm == farm and result.plan == plan
  claim if result.fault is some(fault) {
    is_its_first_fault(farm, plan, result.visits, result.barn, result.round.end, fault)
  }

  // The season that's judged is the one that she planned, and it isn't given up early.
  claim round.is_unbroken(result.round.stays, result.round.end)
  claim turns.follow_the_plan(farm, plan, result.round.stays)
  claim if result.round.end < season_days {
    turns.is_between_turns(plan, result.round.stays.last())
      and every paddock: Paddock { turns.is_closed(farm, plan, paddock, result.round.end) }
  }

  // Cattle never go thirsty, even in a plan that's only being tried.
  claim every stay in result.round.stays {
    every day in stay.from..stay.to { farm.has_water(stay.paddock, day) }
  }

  // Nor are they ever in a standing crop, or on stubble that hasn't had its rest.
  claim every stay in result.round.stays {
    every day in stay.from..stay.to {
      not hay.has_standing_crop(plan, stay.paddock, day)
        and not hay.has_unrested_stubble(plan, stay.paddock, day)
    }
  }

  // No stay escapes the budget.
  claim result.visits.map(visit => visit.stay) == result.round.stays

  // Each stay finds what was last left on its strip, and what has grown there since. It's offered
  // only part of that, so a working plan never counts on grass that isn't there.
  claim ledger.balances(farm, plan, result.visits)

  // So the same grass is never eaten twice.
  claim once.eat_only_what_grew(farm, plan, result.visits)

  // The barn gets each of her cuts, and each stay gets the hay that the rule gives it.
  claim stock.are_her_cuts(plan, result.barn.cuts)
    and result.barn.rations.size == result.visits.size
  claim stock.follows_the_rule(farm, plan, result.visits, result.barn)

  // No bale is fed twice or too soon, and none goes missing, even in a plan that's only being
  // tried.
  claim stock.is_never_overdrawn(farm, result.visits, result.barn)
  claim result.barn.carried_over == farm.carried_over
  claim stock.left_over(farm, result.barn) == stock.balance(result.barn)

  // In a working plan, grass is never less of a stay's diet than she has asked for.
  claim if result.fault is none {
    every visit in result.visits { 100 * visit.offered >= (100 - plan.share) * visit.needed }
  }

  // With no hay to feed or to keep, a plan is judged by its grass alone.
  claim if plan.share == 0 and plan.weeks == 0 {
    (result.fault is none)
      == (has_a_sound_round(farm, plan, result.round.stays)
        and every visit in result.visits { visit.offered >= visit.needed })
  }

  walked = round.walk(farm, plan)
  visits = grass.budget(farm, plan, walked.stays)
  stored = barn.budget(farm, plan, visits)
  fault = first_fault(farm, plan, visits, stored, walked.end)
  proof once.nothing_is_eaten_twice(farm, plan, walked.stays, visits)
  Season { farm, plan, round: walked, visits, barn: stored, fault }
}

pub fn works(farm: Farm, plan: Plan) -> Bool {
  claim never panics
  claim terminates

  // Many claims go by this function, so a shortcut here would otherwise change what they all mean.
  claim result == keeps_the_rules(farm, plan, forecast(farm, plan))

  forecast(farm, plan).fault is none
}

fn first_fault(farm: Farm, plan: Plan, visits: [Visit], stored: Barn, end: Day) -> Fault? {
  proved require stored.carried_over == farm.carried_over
    and stored.rations.size == visits.size
    and stock.follows_the_rule(farm, plan, visits, stored)
    and stock.is_never_overdrawn(farm, visits, stored)
    and stock.balance(stored) == stock.left_over(farm, stored)
  claim if result is some(fault) { is_its_first_fault(farm, plan, visits, stored, end, fault) }
  claim (result is none)
    == (end == season_days
      and (every paddock in Paddock.all { plan.usage(paddock).strips <= plan.usage(paddock).days })
      and are_good(plan, visits, stored, visits.size)
      and stock.lasts_the_winter(farm, plan, stored))

  for paddock in Paddock.all {
    if plan.usage(paddock).strips > plan.usage(paddock).days { return :too_many_strips(paddock) }
  }

  for at, visit in visits {
    if not visit.is_rested(plan) { return :unrested(visit) }
    if not visit.is_within_share(plan) { return :hungry(visit) }
    if not is_fed(visits, stored, at) {
      return :out_of_hay(visit, stored.holds(visit.stay.from, at))
    }
  }

  if end < season_days { return :stranded(end) }
  if stored.left() < barn.bales_for_winter(farm, plan) { :short_for_winter } else { none }
}
