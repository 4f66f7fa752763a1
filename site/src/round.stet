// Where the herd is on each day. It goes round the paddocks in the plan's order, and passes by any
// that won't have water, or will be shut up for hay, on some day of its turn.
import ./dates { Day, season_days }
import ./farm { Farm, Paddock, paddock_count }
import ./hay
import ./plan { Plan, Usage, holds_its_place }
import ./turns

pub type Strip = Int where 0 <= it < 4

// The herd's days on one strip.
pub data Stay { paddock: Paddock, strip: Strip, from: Day, to: Day } where from < to

pub type Closure = dry | hay

// A turn that a paddock missed.
pub data Pass { paddock: Paddock, day: Day, closure: Closure }

// `end` is the end of the season, unless the herd was left with nowhere to go before then.
pub data Round { stays: List<Stay> = [], passes: List<Pass> = [], end: Day = 0 }

pub fn Stay.days(self) -> Int { @to - @from }

pub fn Stay.covers(self, day: Int) -> Bool { @from <= day < @to }

pub fn Stay.is_on(self, paddock: Paddock, strip: Strip) -> Bool {
  @paddock == paddock and @strip == strip
}

// Whether the stays follow one another from the first day until `end`, with no gap or overlap.
pub spec fn is_unbroken(stays: [Stay], end: Int) -> Bool {
  (every day in 0..season_days {
    stays.count(it => it.covers(day)) == if day < end { 1 } else { 0 }
  })
    and (every stay in stays { stay.to <= end })
    and are_in_order(stays)
}

pub spec fn are_in_order(stays: [Stay]) -> Bool {
  every later in 0..stays.size {
    every earlier in 0..later { stays[earlier].to <= stays[later].from }
  }
}

pub spec fn is_open(farm: Farm, plan: Plan, stay: Stay) -> Bool {
  stay.to <= farm.land(stay.paddock).dry_from
    and not is_shut(plan, stay.paddock, stay.from, stay.to)
}

// Whether the paddock is shut up on any of the days `from..to`. It stays shut after a cut until the
// stubble has had its rest.
pub fn is_shut(plan: Plan, paddock: Paddock, from: Int, to: Int) -> Bool {
  claim if 0 <= from < to {
    result == any day in from..to { hay.shuts_the_gate(plan, paddock, day) }
  }

  // If any day is shut, then so is the first of them all, or the day that the July crop begins.
  spec first_shut = if hay.shuts_the_gate(plan, paddock, from) { from } else { hay.june_10 }
  prove if from <= first_shut < to and hay.shuts_the_gate(plan, paddock, first_shut) {
    any day in from..to { hay.shuts_the_gate(plan, paddock, day) }
  }

  plan.usage(paddock).hay.crops().any(crop => crop.shut < to and from < crop.cut + plan.rest)
}

// How many days of a turn are spent on the first `strips` strips. The fences are placed so that a
// strip's share of the paddock is its share of the days.
pub fn days_on_first(usage: Usage, strips: Int) -> Int {
  require 0 <= strips <= usage.strips
  claim 0 <= result <= usage.days
  claim result == turns.days_before(usage, strips)

  (strips * usage.days).ceil_div(usage.strips)
}

pub fn walk(farm: Farm, plan: Plan) -> Round {
  claim is_unbroken(result.stays, result.end)
  claim every stay in result.stays { is_open(farm, plan, stay) }

  // The herd keeps to her order, days and strips, and passes by only what's dry or shut up.
  claim turns.follow_the_plan(farm, plan, result.stays)
  claim every pass in result.passes { turns.gives_its_reason(farm, plan, pass) }

  // It's stranded only when a turn is over, and all eight are.
  claim if result.end < season_days {
    turns.is_between_turns(plan, result.stays.last())
      and every paddock: Paddock { turns.is_closed(farm, plan, paddock, result.end) }
  }

  var round = Round {}, place = 0, passed_in_a_row = 0
  while round.end < season_days and passed_in_a_row < paddock_count {
    decreases (season_days - round.end, paddock_count - passed_in_a_row)
    invariant 0 <= place < paddock_count and 0 <= passed_in_a_row <= paddock_count
    invariant round.end == season_days or turns.is_between_turns(plan, round.stays.last())
    invariant place == (turns.place_due(plan, round.stays.last()) + passed_in_a_row) % paddock_count
    invariant every other in 0..paddock_count {
      if turns.steps_round(turns.place_due(plan, round.stays.last()), other) < passed_in_a_row {
        turns.is_closed(farm, plan, plan.order[other], round.end)
      }
    }

    paddock = plan.order[place]
    proof holds_its_place(plan, place)
    to = min(round.end + plan.usage(paddock).days, season_days)
    if closure_of(farm, plan, paddock, round.end, to) is some(closure) {
      round.passes.push(Pass { paddock, day: round.end, closure })
      passed_in_a_row += 1
    } else {
      spec before = round
      round.graze(paddock, plan.usage(paddock))
      proof turns.a_turn_follows_the_plan(farm, plan, paddock, before, round)
      passed_in_a_row = 0
    }

    place = (place + 1) % paddock_count
  }

  prove every paddock: Paddock { plan.order[plan.place(paddock)] == paddock }
  round
}

fn closure_of(farm: Farm, plan: Plan, paddock: Paddock, from: Day, to: Day) -> Closure? {
  proved require from < to and to == turns.turn_end(plan, paddock, from)
  claim (result is not none) == turns.is_closed(farm, plan, paddock, from)
  claim if result is some(closure) {
    turns.gives_its_reason(farm, plan, Pass { paddock, day: from, closure })
  }

  if not farm.has_water(paddock, to - 1) { return :dry }
  if is_shut(plan, paddock, from, to) { return :hay }
  none
}

fn Round.graze(edit self, paddock: Paddock, usage: Usage) {
  proved require is_unbroken(@stays, @end) and @end < season_days
  claim is_unbroken(@stays, @end) and @passes == old @passes
  claim @end == min(old @end + usage.days, season_days)
  claim turns.adds_a_turn(old @stays, @stays, paddock, usage, old @end, @end)

  arrival = @end
  for strip in 0..usage.strips {
    invariant @end == min(arrival + turns.days_before(usage, strip), season_days)
    invariant if strip == 0 {
      @stays == old @stays
    } else {
      turns.adds_a_turn(old @stays, @stays, paddock, usage, arrival, @end)
    }

    to = min(arrival + days_on_first(usage, strip + 1), season_days)
    if to > @end {
      @stays.push(Stay { paddock, strip, from: @end, to })
      @end = to
    }
  }
}
