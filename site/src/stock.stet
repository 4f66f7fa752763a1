// Where the barn's hay comes from and where it goes, for claims about it to be judged by. The
// weight of a bale and the days of drying are written out again here on purpose.
import ./barn { Barn, Cut }
import ./farm { Farm, Paddock }
import ./grass { Visit }
import ./hay
import ./plan { Plan }

// Whether the cuts are those that she planned, once each.
pub spec fn are_her_cuts(plan: Plan, cuts: [Cut]) -> Bool {
  every paddock: Paddock {
    every day: Int {
      times_mown(cuts, paddock, day) == if hay.is_mown_on(plan, paddock, day) { 1 } else { 0 }
    }
  }
}

pub spec fn times_mown(cuts: [Cut], paddock: Paddock, day: Int) -> Int {
  cuts.count(cut => cut.paddock == paddock and cut.crop.cut == day)
}

// All the bales that have reached the barn by `day`.
pub spec fn brought_in(farm: Farm, cuts: [Cut], day: Int) -> Int {
  farm.carried_over + cuts.sum(cut => if cut.crop.cut + 5 <= day { cut.bales } else { 0 })
}

// Whether `bales` is the fewest that make up the shortfall, if her share and the barn allow that,
// and otherwise none.
pub spec fn is_its_ration(plan: Plan, visit: Visit, in_barn: Int, bales: Int) -> Bool {
  short = visit.needed - visit.offered
  if 0 < short <= 250 * in_barn and 100 * short <= plan.share * visit.needed {
    250 * (bales - 1) < short <= 250 * bales
  } else {
    bales == 0
  }
}

// What's in the barn as the stay at `at` begins.
pub spec fn on_hand(farm: Farm, visits: [Visit], stored: Barn, at: Int) -> Int {
  brought_in(farm, stored.cuts, visits[at].stay.from) - stored.rations[..at].sum()
}

pub spec fn follows_the_rule(farm: Farm, plan: Plan, visits: [Visit], stored: Barn) -> Bool {
  every at in 0..stored.rations.size {
    is_its_ration(plan, visits[at], on_hand(farm, visits, stored, at), stored.rations[at])
  }
}

// The harm to prevent is that a bale is fed twice, or before it's there. So at each stay, all that
// has been fed, that stay's included, had come in by its first day.
pub spec fn is_never_overdrawn(farm: Farm, visits: [Visit], stored: Barn) -> Bool {
  every at in 0..stored.rations.size {
    0 <= stored.rations[at] <= on_hand(farm, visits, stored, at)
  }
}

// The bales carried over and made, less those fed.
pub spec fn balance(stored: Barn) -> Int {
  stored.carried_over + stored.cuts.sum(cut => cut.bales) - stored.rations.sum()
}

// What's in the barn once 30 September is over.
pub spec fn left_over(farm: Farm, stored: Barn) -> Int {
  brought_in(farm, stored.cuts, 152) - stored.rations.sum()
}

pub spec fn lasts_the_winter(farm: Farm, plan: Plan, stored: Barn) -> Bool {
  250 * left_over(farm, stored)
    >= (plan.cows * farm.cow_appetite + plan.heifers * farm.heifer_appetite) * 7 * plan.weeks
}
