// The hay budget: what's carried over, what each cut brings in, and what each stay takes out. Hay
// changes neither the dates nor the grass, so it's worked out after them.
import ./choices { Crop }
import ./dates { Day }
import ./farm { Bales, Farm, Paddock, paddock_count }
import ./grass { Visit }
import ./hay
import ./plan { Plan }
import ./stock

pub const kilograms_in_a_bale = 250
const days_to_dry = 5

// That's more than four strips would give, if each were the largest paddock with the tallest grass.
const largest_cut = 4800
pub type Yield = Int where 0 <= it <= largest_cut

pub data Cut { paddock: Paddock, crop: Crop, bales: Yield }

// `rations` has the bales that are fed at each of the season's stays.
pub type Barn {
  pub readonly carried_over: Bales,
  pub readonly cuts: List<Cut>,
  pub readonly rations: List<Int> = [],
}
  // This keeps its sums from overflowing.
  claim @cuts.size <= 2 * paddock_count and @cuts.sum(cut => cut.bales) <= @cuts.size * largest_cut
  // No more is fed than was carried over and made.
  claim every bales in @rations { bales >= 0 }
  claim @rations.sum() <= @carried_over + @cuts.sum(cut => cut.bales)

// The day on which it reaches the barn, and can first be fed.
pub fn Cut.stacked_on(self) -> Int { @crop.cut + days_to_dry }

pub fn Barn.made(self) -> Int { @cuts.sum(cut => cut.bales) }

pub fn Barn.fed(self) -> Int { @rations.sum() }

pub fn Barn.left(self) -> Int {
  claim result == stock.balance(self)

  @carried_over + @made() - @fed()
}

// What it holds on `day`, once the first `stays` stays have been fed.
pub fn Barn.holds(self, day: Day, stays: Int) -> Int {
  proved require 0 <= stays <= @rations.size

  stacked = @cuts.sum(cut => if cut.stacked_on() <= day { cut.bales } else { 0 })
  @carried_over + stacked - @rations[..stays].sum()
}

pub fn bales_short(visit: Visit) -> Int { visit.shortfall().ceil_div(kilograms_in_a_bale) }

pub fn bales_for_winter(farm: Farm, plan: Plan) -> Int {
  (grass.daily_appetite(farm, plan) * 7 * plan.weeks).ceil_div(kilograms_in_a_bale)
}

// A stay gets all the hay that it's short of, or none if her share or the barn won't run to that.
pub fn budget(farm: Farm, plan: Plan, visits: [Visit]) -> Barn {
  proved require every at in 1..visits.size { visits[at - 1].stay.from <= visits[at].stay.from }
  claim result.carried_over == farm.carried_over and stock.are_her_cuts(plan, result.cuts)
  claim result.rations.size == visits.size
  claim stock.follows_the_rule(farm, plan, visits, result)
  claim stock.is_never_overdrawn(farm, visits, result)
  claim stock.balance(result) == stock.left_over(farm, result) and stock.balance(result) >= 0

  var barn = Barn { carried_over: farm.carried_over, cuts: harvest(farm, plan, visits) }
  barn.rations.reserve(visits.size)
  for at, visit in visits {
    bales = bales_short(visit)
    is_fed = bales > 0 and visit.is_within_share(plan) and bales <= barn.holds(visit.stay.from, at)
    barn.rations.push(if is_fed { bales } else { 0 })
  }

  barn
}

fn harvest(farm: Farm, plan: Plan, visits: [Visit]) -> List<Cut> {
  claim stock.are_her_cuts(plan, result)
  claim result.size <= 2 * paddock_count and every cut in result { cut.stacked_on() <= 152 }

  var cuts = List<Cut>()
  for at, paddock in Paddock.all {
    invariant cuts.size <= 2 * at
    invariant every other: Paddock {
      every day: Int {
        stock.times_mown(cuts, other, day)
          == if Int(other) < at and hay.is_mown_on(plan, other, day) { 1 } else { 0 }
      }
    }

    spec before = cuts
    crops = plan.usage(paddock).hay.crops()
    for done, crop in crops {
      invariant cuts.size == before.size + done
      invariant every other: Paddock {
        every day: Int {
          stock.times_mown(cuts, other, day)
            == stock.times_mown(before, other, day)
              + if other == paddock { crops[..done].count(it => it.cut == day) } else { 0 }
        }
      }

      cuts.push(Cut { paddock, crop, bales: bales_from(farm, plan, visits, paddock, crop) })
    }
  }

  cuts
}

// A crop is what each strip had as the gate was shut, and all that it has grown since.
fn bales_from(farm: Farm, plan: Plan, visits: [Visit], paddock: Paddock, crop: Crop) -> Yield {
  earlier = visits[..visits.count(visit => visit.stay.to <= crop.shut)]
  var weight = 0
  for strip in 0..plan.usage(paddock).strips {
    sward = grass.sward_on(farm, plan, earlier, paddock, strip, crop.shut)
    standing = farm.regrown(paddock, sward.grass, sward.since, crop.cut)
    weight += grass.on_strip(farm, plan, paddock, strip, standing)
  }

  weight / kilograms_in_a_bale
}
