// Where a strip's grass comes from and where it goes, for claims about the budget to be judged by.
// Growth is added up a day at a time here, and shares no code with `Farm.regrown`.
import ./dates { Day, Month }
import ./farm { Farm, Paddock, tallest_grass }
import ./grass { Sward, Visit }
import ./hay
import ./plan { Plan }
import ./round { Stay }
import ./turns { days_before }

pub spec fn growth_on(farm: Farm, day: Int) -> Int {
  claim 0 <= result <= 150

  match day {
    0..=30 => farm.growth[0]
    31..=60 => farm.growth[1]
    61..=91 => farm.growth[2]
    92..=122 => farm.growth[3]
    else => farm.growth[4]
  }
}

// What a hectare at 100% has grown from 1 May until the morning of `day`.
pub spec fn growth_until(farm: Farm, day: Int) -> Int {
  claim result >= 0

  if day <= 0 { 0 } else { growth_until(farm, day - 1) + growth_on(farm, day - 1) }
}

// What a hectare of the paddock grows in the days `from..to`.
pub spec fn grown(farm: Farm, paddock: Paddock, from: Int, to: Int) -> Int {
  (growth_until(farm, to) - growth_until(farm, from)) * farm.land(paddock).vigor / 100
}

pub proof fn months_add_up(farm: Farm, from: Day, to: Day) {
  claim if from <= to {
    Month.all.sum(month => farm.growth[Int(month)] * month.days_within(from, to))
      == growth_until(farm, to) - growth_until(farm, from)
  }

  if from <= to {
    a_month_adds_up(farm, :may, from, to)
    a_month_adds_up(farm, :june, from, to)
    a_month_adds_up(farm, :july, from, to)
    a_month_adds_up(farm, :august, from, to)
    a_month_adds_up(farm, :september, from, to)
  }
}

proof fn a_month_adds_up(farm: Farm, month: Month, from: Day, to: Day) {
  require from <= to
  claim farm.growth[Int(month)] * month.days_within(from, to)
    == growth_until(farm, max(from, min(to, month.to)))
      - growth_until(farm, max(from, min(to, month.from)))

  if from < to { a_month_adds_up(farm, month, from, to - 1) }
}

// Whether, on `day`, `sward` is what the strip was last left with: by the herd's `earlier` visits,
// by the mower, or if neither has been there, by the winter.
pub spec fn was_last_left(
  farm: Farm,
  plan: Plan,
  earlier: [Visit],
  paddock: Paddock,
  strip: Int,
  day: Int,
  sward: Sward,
) -> Bool {
  last = earlier.last_where(visit => visit.stay.paddock == paddock and visit.stay.strip == strip)
  sward.since <= day
    and (every later in sward.since + 1..day + 1 { not hay.is_mown_on(plan, paddock, later) })
    and match sward.cleared_by {
      :winter => last is none and sward.since == 0 and sward.grass == farm.opening_grass
      :herd => last is some(visit)
        and sward.since == visit.stay.to
        and sward.grass == visit.left
        and not hay.is_mown_on(plan, paddock, sward.since)
      :mower => hay.is_mown_on(plan, paddock, sward.since)
        and sward.grass == 0
        and if last is some(visit) { visit.stay.to <= sward.since }
    }
}

// Whether the herd finds just what was last left on the strip, and what has grown since.
pub spec fn finds_what_grew_back(farm: Farm, plan: Plan, earlier: [Visit], visit: Visit) -> Bool {
  opaque

  (stay, sward) = (visit.stay, visit.sward)
  was_last_left(farm, plan, earlier, stay.paddock, stay.strip, stay.from, sward)
    and visit.found
      == min(tallest_grass, sward.grass + grown(farm, stay.paddock, sward.since, stay.from))
}

// The kilograms on a whole strip, when it has `grass` on each hectare.
pub spec fn weight(farm: Farm, plan: Plan, paddock: Paddock, strip: Int, grass: Int) -> Int {
  usage = plan.usage(paddock)
  days = days_before(usage, strip + 1) - days_before(usage, strip)
  grass * farm.land(paddock).area * days / (10 * usage.days)
}

pub spec fn appetite_for(farm: Farm, plan: Plan, stay: Stay) -> Int {
  (plan.cows * farm.cow_appetite + plan.heifers * farm.heifer_appetite) * (stay.to - stay.from)
}

// Whether the herd is offered all that it finds and doesn't trample, and leaves the part of it
// that it has no need of.
pub spec fn grazes_what_it_needs(farm: Farm, plan: Plan, visit: Visit) -> Bool {
  opaque

  stay = visit.stay
  percent = match plan.usage(stay.paddock).strips {
    1 => 60
    2 => 70
    3 => 76
    else => 80
  }

  spare = visit.offered - visit.needed
  visit.offered == weight(farm, plan, stay.paddock, stay.strip, visit.found) * percent / 100
    and visit.needed == appetite_for(farm, plan, stay)
    and visit.left == if spare > 0 { visit.found * spare / visit.offered } else { 0 }
}

pub spec fn balances(farm: Farm, plan: Plan, visits: [Visit]) -> Bool {
  every at in 0..visits.size {
    finds_what_grew_back(farm, plan, visits[..at], visits[at])
      and grazes_what_it_needs(farm, plan, visits[at])
  }
}
