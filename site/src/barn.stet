// The hay budget: what's carried over, what each cut brings in, and what each stay takes out. Hay
// changes neither the dates nor the grass, so it's worked out after them.
import ./choices { Crop }
import ./dates { Day }
import ./farm { Bales, Farm, Paddock }
import ./grass { Visit }
import ./plan { Plan }

pub const kilograms_in_a_bale = 250
pub const days_to_dry = 5

pub data Cut { paddock: Paddock, crop: Crop, bales: Int }

// `rations` has the bales that are fed at each of the season's stays.
pub data Barn { carried_over: Bales, cuts: List<Cut>, rations: List<Int> = [] }

// The day on which it reaches the barn, and can first be fed.
pub fn Cut.stacked_on(self) -> Int { @crop.cut + days_to_dry }

pub fn Barn.made(self) -> Int { @cuts.sum(cut => cut.bales) }

pub fn Barn.fed(self) -> Int { @rations.sum() }

pub fn Barn.left(self) -> Int { @carried_over + @made() - @fed() }

// What it holds on `day`, once the first `stays` stays have been fed.
pub fn Barn.holds(self, day: Day, stays: Int) -> Int {
  stacked = @cuts.sum(cut => if cut.stacked_on() <= day { cut.bales } else { 0 })
  @carried_over + stacked - @rations[..stays].sum()
}

pub fn bales_short(visit: Visit) -> Int { visit.shortfall().ceil_div(kilograms_in_a_bale) }

pub fn bales_for_winter(farm: Farm, plan: Plan) -> Int {
  (grass.daily_appetite(farm, plan) * 7 * plan.weeks).ceil_div(kilograms_in_a_bale)
}

// A stay gets all the hay that it's short of, or none if her share or the barn won't run to that.
pub fn budget(farm: Farm, plan: Plan, visits: [Visit]) -> Barn {
  var barn = Barn { carried_over: farm.carried_over, cuts: harvest(farm, plan, visits) }
  for at, visit in visits {
    bales = bales_short(visit)
    is_fed = bales > 0 and visit.is_within_share(plan) and bales <= barn.holds(visit.stay.from, at)
    barn.rations.push(if is_fed { bales } else { 0 })
  }

  barn
}

fn harvest(farm: Farm, plan: Plan, visits: [Visit]) -> List<Cut> {
  var cuts = List<Cut>()
  for paddock in Paddock.all {
    for crop in plan.usage(paddock).hay.crops() {
      cuts.push(Cut { paddock, crop, bales: bales_from(farm, plan, visits, paddock, crop) })
    }
  }

  cuts
}

// A crop is what each strip had as the gate was shut, and all that it has grown since.
fn bales_from(farm: Farm, plan: Plan, visits: [Visit], paddock: Paddock, crop: Crop) -> Int {
  earlier = visits.filter(visit => visit.stay.paddock == paddock and visit.stay.to <= crop.shut)
  var weight = 0
  for strip in 0..plan.usage(paddock).strips {
    sward = grass.sward_on(farm, plan, earlier, paddock, strip, crop.shut)
    standing = farm.regrown(paddock, sward.grass, sward.since, crop.cut)
    weight += grass.on_strip(farm, plan, paddock, strip, standing)
  }

  weight / kilograms_in_a_bale
}
