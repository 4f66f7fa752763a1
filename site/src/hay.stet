// What hay does to a paddock on each day, for claims to be judged by. The dates are written out
// again here on purpose, so that a slip in `Hay.crops` or `is_shut` can't change them too.
import ./dates { Month }
import ./farm { Paddock }
import ./plan { Plan }

pub const june_10 = Month.june.from + 9
const july_20 = Month.july.from + 19

pub spec fn has_standing_crop(plan: Plan, paddock: Paddock, day: Int) -> Bool {
  match plan.usage(paddock).hay {
    :no_cut => false
    :june => day < june_10
    :july => june_10 <= day < july_20
    :both => day < july_20
  }
}

pub spec fn is_mown_on(plan: Plan, paddock: Paddock, day: Int) -> Bool {
  match plan.usage(paddock).hay {
    :no_cut => false
    :june => day == june_10
    :july => day == july_20
    :both => day == june_10 or day == july_20
  }
}

pub spec fn has_unrested_stubble(plan: Plan, paddock: Paddock, day: Int) -> Bool {
  (is_mown_on(plan, paddock, june_10) and 0 <= day - june_10 < plan.rest)
    or (is_mown_on(plan, paddock, july_20) and 0 <= day - july_20 < plan.rest)
}

pub spec fn shuts_the_gate(plan: Plan, paddock: Paddock, day: Int) -> Bool {
  has_standing_crop(plan, paddock, day) or has_unrested_stubble(plan, paddock, day)
}
