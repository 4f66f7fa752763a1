// The hay budget: what's carried over, and what each cut brings in.
import ./choices { Crop }
import ./farm { Bales, Farm, Paddock }
import ./grass { Visit }
import ./plan { Plan }

pub const kilograms_in_a_bale = 250
pub const days_to_dry = 5

pub data Cut { paddock: Paddock, crop: Crop, bales: Int }

pub data Barn { carried_over: Bales, cuts: List<Cut> }

// The day on which it reaches the barn, and can first be fed.
pub fn Cut.stacked_on(self) -> Int { @crop.cut + days_to_dry }

pub fn Barn.made(self) -> Int { @cuts.sum(cut => cut.bales) }

pub fn budget(farm: Farm, plan: Plan, visits: [Visit]) -> Barn {
  Barn { carried_over: farm.carried_over, cuts: harvest(farm, plan, visits) }
}

fn harvest(farm: Farm, plan: Plan, visits: [Visit]) -> List<Cut> {
  var cuts = List<Cut>()
  for paddock in Paddock.all {
    for crop in plan.usage(paddock).hay.crops() {
      cuts.push(Cut { paddock, crop, bales: bales_from(farm, plan, visits, paddock, crop) })
    }
  }

  cuts
}

// A crop is what each strip had as the gate was shut, and all that it has grown since.
fn bales_from(farm: Farm, plan: Plan, visits: [Visit], paddock: Paddock, crop: Crop) -> Int {
  earlier = visits.filter(visit => visit.stay.paddock == paddock and visit.stay.to <= crop.shut)
  var weight = 0
  for strip in 0..plan.usage(paddock).strips {
    sward = grass.sward_on(farm, plan, earlier, paddock, strip, crop.shut)
    standing = farm.regrown(paddock, sward.grass, sward.since, crop.cut)
    weight += grass.on_strip(farm, plan, paddock, strip, standing)
  }

  weight / kilograms_in_a_bale
}
