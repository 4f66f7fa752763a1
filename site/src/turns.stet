// Whose turn it is, and when a paddock has to be passed by, for claims about the round to be judged
// by. None of this trusts the round's own record of what it passed.
import ./dates { season_days }
import ./farm { Farm, Paddock, paddock_count }
import ./hay
import ./plan { Plan, Usage }
import ./round { Pass, Round, Stay, is_open }

pub spec fn turn_end(plan: Plan, paddock: Paddock, arrival: Int) -> Int {
  min(arrival + plan.usage(paddock).days, season_days)
}

pub spec fn runs_dry(farm: Farm, plan: Plan, paddock: Paddock, arrival: Int) -> Bool {
  farm.land(paddock).dry_from < turn_end(plan, paddock, arrival)
}

pub spec fn meets_hay(plan: Plan, paddock: Paddock, arrival: Int) -> Bool {
  any day in arrival..turn_end(plan, paddock, arrival) { hay.shuts_the_gate(plan, paddock, day) }
}

// Whether the paddock would be dry or shut up on some day of a turn that began on `arrival`.
pub spec fn is_closed(farm: Farm, plan: Plan, paddock: Paddock, arrival: Int) -> Bool {
  opaque

  runs_dry(farm, plan, paddock, arrival) or meets_hay(plan, paddock, arrival)
}

// Hay is only blamed for a pass if there's water.
pub spec fn gives_its_reason(farm: Farm, plan: Plan, pass: Pass) -> Bool {
  opaque

  is_dry = runs_dry(farm, plan, pass.paddock, pass.day)
  match pass.closure {
    :dry => is_dry
    :hay => not is_dry and meets_hay(plan, pass.paddock, pass.day)
  }
}

// Whether `paddock` is the first that's open on `day`, going round the order from the `last` stay.
pub spec fn is_next_open(farm: Farm, plan: Plan, last: Stay?, paddock: Paddock, day: Int) -> Bool {
  due = place_due(plan, last)
  not is_closed(farm, plan, paddock, day) and every place in 0..paddock_count {
    if steps_round(due, place) < steps_round(due, plan.place(paddock)) {
      is_closed(farm, plan, plan.order[place], day)
    }
  }
}

pub spec fn steps_round(from: Int, to: Int) -> Int {
  if from <= to { to - from } else { to - from + paddock_count }
}

// The place in the order whose turn comes after the `last` stay's.
pub spec fn place_due(plan: Plan, last: Stay?) -> Int {
  if last is some(stay) { (plan.place(stay.paddock) + 1) % paddock_count } else { 0 }
}

// The days of a turn that go by before the herd reaches `strip`. They're divided evenly.
pub spec fn days_before(usage: Usage, strip: Int) -> Int {
  (strip * usage.days + usage.strips - 1) / usage.strips
}

pub proof fn strips_fill_the_turn(usage: Usage, strip: Int) {
  require 0 <= strip < usage.strips
  claim days_before(usage, 0) == 0 and days_before(usage, usage.strips) == usage.days
  claim 0 <= days_before(usage, strip) <= days_before(usage, strip + 1) <= usage.days
  claim if strip == 0 or usage.strips <= usage.days {
    days_before(usage, strip) < days_before(usage, strip + 1)
  }
}

pub spec fn is_between_turns(plan: Plan, last: Stay?) -> Bool {
  stay = last else return true
  days_before(plan.usage(stay.paddock), stay.strip + 1) == plan.usage(stay.paddock).days
}

// Whether `stay` is the one that the plan calls for after `last`. That's on the next strip until
// the turn has had all its days, and then on the first strip of the next paddock that's open.
pub spec fn comes_next(farm: Farm, plan: Plan, last: Stay?, stay: Stay) -> Bool {
  opaque

  usage = plan.usage(stay.paddock)
  days = days_before(usage, stay.strip + 1) - days_before(usage, stay.strip)
  stay.to == min(stay.from + days, season_days)
    and if last is some(before) and not is_between_turns(plan, last) {
      stay.paddock == before.paddock
        and days_before(usage, stay.strip) == days_before(usage, before.strip + 1)
    } else {
      stay.strip == 0 and is_next_open(farm, plan, last, stay.paddock, stay.from)
    }
}

pub spec fn follow_the_plan(farm: Farm, plan: Plan, stays: [Stay]) -> Bool {
  every at in 0..stays.size {
    stays[at].strip < plan.usage(stays[at].paddock).strips
      and comes_next(farm, plan, stays.get(at - 1), stays[at])
  }
}

// Whether `after` is `before` and then one turn, from its `arrival` as far as `end`.
pub spec fn adds_a_turn(
  before: [Stay],
  after: [Stay],
  paddock: Paddock,
  usage: Usage,
  arrival: Int,
  end: Int,
) -> Bool {
  before.size < after.size
    and (every at in 0..before.size { after[at] == before[at] })
    and after[after.size - 1].to == end
    and every at in before.size..after.size {
      stay = after[at]
      stay.paddock == paddock
        and stay.strip < usage.strips
        and arrival <= stay.from
        and stay.to <= end
        and stay.from == arrival + days_before(usage, stay.strip)
        and stay.to == min(arrival + days_before(usage, stay.strip + 1), season_days)
        and if at == before.size { stay.strip == 0 } else { stay.from == after[at - 1].to }
    }
}

pub proof fn a_turn_follows_the_plan(
  farm: Farm,
  plan: Plan,
  paddock: Paddock,
  before: Round,
  after: Round,
) {
  spec usage = plan.usage(paddock)

  require follow_the_plan(farm, plan, before.stays) and is_between_turns(plan, before.stays.last())
  require every stay in before.stays { is_open(farm, plan, stay) }
  require is_next_open(farm, plan, before.stays.last(), paddock, before.end)
  require after.end == turn_end(plan, paddock, before.end)
  require adds_a_turn(before.stays, after.stays, paddock, usage, before.end, after.end)

  claim follow_the_plan(farm, plan, after.stays)
  claim every stay in after.stays { is_open(farm, plan, stay) }
  claim after.end == season_days or is_between_turns(plan, after.stays.last())
  claim after.stays.last()?.paddock == paddock

  strips_fill_the_turn(usage, 0)
  prove not runs_dry(farm, plan, paddock, before.end) and not meets_hay(plan, paddock, before.end)
  prove comes_next(farm, plan, before.stays.last(), after.stays[before.stays.size])
  prove every at in before.stays.size + 1..after.stays.size {
    comes_next(farm, plan, after.stays[at - 1], after.stays[at])
  } by {
    strips_fill_the_turn(usage, after.stays[at].strip)
  }
}
