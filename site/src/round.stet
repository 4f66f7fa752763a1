// Where the herd is on each day. It goes round the paddocks in the plan's order, and passes by any
// that won't have water, or will be shut up for hay, on some day of its turn.
import ./dates { Day, season_days }
import ./farm { Farm, Paddock, paddock_count }
import ./hay
import ./plan { Plan, Usage }

pub type Strip = Int where 0 <= it < 4

// The herd's days on one strip.
pub data Stay { paddock: Paddock, strip: Strip, from: Day, to: Day } where from < to

pub type Closure = dry | hay

// A turn that a paddock missed.
pub data Pass { paddock: Paddock, day: Day, closure: Closure }

// `end` is the end of the season, unless the herd was left with nowhere to go before then.
pub data Round { stays: List<Stay> = [], passes: List<Pass> = [], end: Day = 0 }

pub fn Stay.days(self) -> Int { @to - @from }

pub fn Stay.covers(self, day: Int) -> Bool { @from <= day < @to }

pub fn Stay.is_on(self, paddock: Paddock, strip: Strip) -> Bool {
  @paddock == paddock and @strip == strip
}

// Whether the stays follow one another from the first day until `end`, with no gap or overlap.
pub spec fn is_unbroken(stays: [Stay], end: Int) -> Bool {
  (every day in 0..season_days {
    stays.count(it => it.covers(day)) == if day < end { 1 } else { 0 }
  })
    and (every stay in stays { stay.to <= end })
    and are_in_order(stays)
}

pub spec fn are_in_order(stays: [Stay]) -> Bool {
  every later in 0..stays.size {
    every earlier in 0..later { stays[earlier].to <= stays[later].from }
  }
}

pub spec fn is_open(farm: Farm, plan: Plan, stay: Stay) -> Bool {
  stay.to <= farm.land(stay.paddock).dry_from
    and not is_shut(plan, stay.paddock, stay.from, stay.to)
}

// Whether the paddock is shut up on any of the days `from..to`. It stays shut after a cut until the
// stubble has had its rest.
pub fn is_shut(plan: Plan, paddock: Paddock, from: Int, to: Int) -> Bool {
  claim if 0 <= from < to {
    result == any day in from..to { hay.shuts_the_gate(plan, paddock, day) }
  }

  // If any day is shut, then so is the first of them all, or the day that the July crop begins.
  spec first_shut = if hay.shuts_the_gate(plan, paddock, from) { from } else { hay.june_10 }
  prove if from <= first_shut < to and hay.shuts_the_gate(plan, paddock, first_shut) {
    any day in from..to { hay.shuts_the_gate(plan, paddock, day) }
  }

  plan.usage(paddock).hay.crops().any(crop => crop.shut < to and from < crop.cut + plan.rest)
}

// How many days of a turn are spent on the first `strips` strips. The fences are placed so that a
// strip's share of the paddock is its share of the days.
pub fn days_on_first(usage: Usage, strips: Int) -> Int {
  require 0 <= strips <= usage.strips
  claim 0 <= result <= usage.days

  (strips * usage.days).ceil_div(usage.strips)
}

pub fn walk(farm: Farm, plan: Plan) -> Round {
  claim is_unbroken(result.stays, result.end)
  claim every stay in result.stays { is_open(farm, plan, stay) }

  var round = Round {}, place = 0, passed_in_a_row = 0
  while round.end < season_days and passed_in_a_row < paddock_count {
    paddock = plan.order[place]
    to = min(round.end + plan.usage(paddock).days, season_days)
    if closure_of(farm, plan, paddock, round.end, to) is some(closure) {
      round.passes.push(Pass { paddock, day: round.end, closure })
      passed_in_a_row += 1
    } else {
      round.graze(paddock, plan.usage(paddock))
      passed_in_a_row = 0
    }

    place = (place + 1) % paddock_count
  }

  round
}

fn closure_of(farm: Farm, plan: Plan, paddock: Paddock, from: Day, to: Day) -> Closure? {
  if not farm.has_water(paddock, to - 1) { return :dry }
  if is_shut(plan, paddock, from, to) { return :hay }
  none
}

fn Round.graze(edit self, paddock: Paddock, usage: Usage) {
  arrival = @end
  for strip in 0..usage.strips {
    to = min(arrival + days_on_first(usage, strip + 1), season_days)
    if to > @end {
      @stays.push(Stay { paddock, strip, from: @end, to })
      @end = to
    }
  }
}
