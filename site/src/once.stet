// The harm that the budget is there to prevent, which is that the same grass is eaten twice.
import ./farm { Farm, Paddock }
import ./grass { Visit }
import ./ledger { appetite_for, grown }
import ./plan { Plan }
import ./round { Stay }
import ./turns { days_before }

// By the end of any stay, the herd has eaten no more from that strip all season than stood there on
// 1 May, and grew there before it came.
pub spec fn eat_only_what_grew(farm: Farm, plan: Plan, visits: [Visit]) -> Bool {
  every at in 0..visits.size {
    (paddock, strip) = (visits[at].stay.paddock, visits[at].stay.strip)
    eaten_from(farm, plan, visits[..at + 1], paddock, strip)
      <= ledger.weight(farm, plan, paddock, strip, ever_grown(farm, paddock, visits[at].stay.from))
  }
}

// The herd grazes its whole appetite, apart from any shortfall that the budget reports.
spec fn eaten_from(farm: Farm, plan: Plan, visits: [Visit], paddock: Paddock, strip: Int) -> Int {
  visits.sum(visit => if visit.stay.paddock == paddock and visit.stay.strip == strip {
    min(appetite_for(farm, plan, visit.stay), visit.offered)
  } else {
    0
  })
}

spec fn ever_grown(farm: Farm, paddock: Paddock, day: Int) -> Int {
  farm.opening_grass + grown(farm, paddock, 0, day)
}

pub proof fn nothing_is_eaten_twice(farm: Farm, plan: Plan, stays: [Stay], visits: [Visit]) {
  require are_budgeted(farm, plan, stays, visits)
  claim eat_only_what_grew(farm, plan, visits)

  prove every at in 0..stays.size {
    eaten_from(farm, plan, visits[..at + 1], stays[at].paddock, stays[at].strip) <= ledger.weight(
      farm,
      plan,
      stays[at].paddock,
      stays[at].strip,
      ever_grown(farm, stays[at].paddock, stays[at].from),
    )
  } by {
    holds_for_the_first(farm, plan, stays, visits, at, stays[at].paddock, stays[at].strip)
    holds_for_one_more(farm, plan, stays, visits, at)
  }
}

pub spec fn are_budgeted(farm: Farm, plan: Plan, stays: [Stay], visits: [Visit]) -> Bool {
  visits.size == stays.size
    and round.are_in_order(stays)
    and ledger.balances(farm, plan, visits)
    and every at in 0..stays.size { visits[at].stay == stays[at] }
}

// Whether `kilograms` can be had from a strip that has `grass` on each hectare, with no rounding.
spec fn fits(
  farm: Farm,
  plan: Plan,
  paddock: Paddock,
  strip: Int,
  kilograms: Int,
  grass: Int,
) -> Bool {
  kilograms * (10 * plan.usage(paddock).days) <= grass * extent(farm, plan, paddock, strip)
}

// The strip's hectares, times ten and times the days of a turn, which makes it a whole number.
spec fn extent(farm: Farm, plan: Plan, paddock: Paddock, strip: Int) -> Int {
  claim result >= 0

  usage = plan.usage(paddock)
  farm.land(paddock).area * (days_before(usage, strip + 1) - days_before(usage, strip))
}

// Whether, after `count` stays, what has been eaten from a strip and what was left there had both
// grown.
spec fn is_accounted_for(
  farm: Farm,
  plan: Plan,
  stays: [Stay],
  visits: [Visit],
  count: Int,
  paddock: Paddock,
  strip: Int,
) -> Bool {
  require 0 <= count <= stays.size and count <= visits.size

  eaten = eaten_from(farm, plan, visits[..count], paddock, strip)
  last = visits[..count].last_where(
    visit => visit.stay.paddock == paddock and visit.stay.strip == strip
  ) else return eaten == 0
  fits(farm, plan, paddock, strip, eaten, ever_grown(farm, paddock, last.stay.from) - last.left)
}

// This goes by induction on the stays. One on another strip changes nothing here.
proof fn holds_for_the_first(
  farm: Farm,
  plan: Plan,
  stays: [Stay],
  visits: [Visit],
  count: Int,
  paddock: Paddock,
  strip: Int,
) {
  require are_budgeted(farm, plan, stays, visits) and 0 <= count <= stays.size
  claim is_accounted_for(farm, plan, stays, visits, count, paddock, strip)

  if count > 0 {
    holds_for_the_first(farm, plan, stays, visits, count - 1, paddock, strip)
    if stays[count - 1].paddock == paddock and stays[count - 1].strip == strip {
      holds_for_one_more(farm, plan, stays, visits, count - 1)
    }
  }
}

proof fn holds_for_one_more(farm: Farm, plan: Plan, stays: [Stay], visits: [Visit], at: Int) {
  require are_budgeted(farm, plan, stays, visits) and 0 <= at < stays.size

  spec paddock = stays[at].paddock
  spec strip = stays[at].strip

  require is_accounted_for(farm, plan, stays, visits, at, paddock, strip)

  claim is_accounted_for(farm, plan, stays, visits, at + 1, paddock, strip)
  claim eaten_from(farm, plan, visits[..at + 1], paddock, strip)
    <= ledger.weight(farm, plan, paddock, strip, ever_grown(farm, paddock, stays[at].from))

  visit = visits[at]
  eaten = eaten_from(farm, plan, visits[..at], paddock, strip)
  supply = ever_grown(farm, paddock, visit.stay.from)
  (size, whole) = (extent(farm, plan, paddock, strip), 10 * plan.usage(paddock).days)
  prove ledger.finds_what_grew_back(farm, plan, visits[..at], visit)
    and ledger.grazes_what_it_needs(farm, plan, visit)
  last = visits[..at].last_where(it => it.stay.paddock == paddock and it.stay.strip == strip)
  growth_is_counted_once(farm, paddock, last?.stay.from else 0, visit.sward.since, visit.stay.from)
  gone = if last is some(before) {
    ever_grown(farm, paddock, before.stay.from) - before.left
  } else {
    0
  }

  // What's found is none of the grass that had already gone, and the meal comes out of that.
  prove gone + visit.found <= supply
  prove ledger.weight(farm, plan, paddock, strip, visit.found) == visit.found * size / whole
  prove visit.found * size / whole >= 0
  prove visit.offered <= visit.found * size / whole
  meal = min(visit.needed, visit.offered)
  a_meal_comes_off_the_sward(visit.found, visit.offered, meal, visit.left, size, whole)
  meals_add_up(eaten, gone, meal, visit.found, visit.left, supply, size, whole)
  prove eaten_from(farm, plan, visits[..at + 1], paddock, strip) == eaten + meal
}

proof fn growth_is_counted_once(farm: Farm, paddock: Paddock, until: Int, from: Int, to: Int) {
  require 0 <= until <= from <= to
  claim grown(farm, paddock, 0, until) + grown(farm, paddock, from, to)
    <= grown(farm, paddock, 0, to)
}

proof fn a_meal_comes_off_the_sward(
  found: Int,
  offered: Int,
  meal: Int,
  left: Int,
  size: Int,
  whole: Int,
) {
  require found >= 0 and size >= 0 and whole > 0 and 0 <= meal <= offered <= found * size / whole
  require left == if offered > meal { found * (offered - meal) / offered } else { 0 }
  claim meal * whole <= (found - left) * size

  prove offered * whole <= found * size
  prove found * meal * size <= (found - left) * offered * size
}

proof fn meals_add_up(
  eaten: Int,
  gone: Int,
  meal: Int,
  found: Int,
  left: Int,
  supply: Int,
  size: Int,
  whole: Int,
) {
  require size >= 0 and whole > 0 and left >= 0 and gone + found <= supply and supply >= 0
  require eaten * whole <= gone * size and meal * whole <= (found - left) * size
  claim (eaten + meal) * whole <= (supply - left) * size
  claim eaten + meal <= supply * size / whole
}
