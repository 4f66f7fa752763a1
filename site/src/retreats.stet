// The search's guesswork. A retreat is a list of changes that goes as far as it can in some
// direction, in the hope of reaching a plan that works. The search then takes back what it can.
import ./changes { are_separate }
import ./choices { Choice, Days, longest_turn, most_strips, shortest_rest, shortest_turn }
import ./farm { Farm, Land, Paddock }
import ./plan { Plan }

// Every retreat starts with a concession, which asks less of the grass by way of the herd and its
// hay. The earlier a change comes in one, the more that setting gives way.
pub const herd_alone: List<Choice> = [:heifers(0), :cows(1)]
pub const hay_then_herd: List<Choice> = [:share(100), :heifers(0), :cows(1), :weeks(0)]
const weeks_before_cows: List<Choice> = [:heifers(0), :weeks(0), :cows(1)]
const weeks_before_herd: List<Choice> = [:share(100), :weeks(0), :heifers(0), :cows(1)]

pub spec fn is_a_concession(changes: [Choice]) -> Bool {
  are_separate(changes)
    and every change in changes { change is :cows(_) | :heifers(_) | :share(_) | :weeks(_) }
}

// No one concession is always the gentlest: two heifers go sooner than more hay is fed, and weeks
// may cost more than cattle or less.
pub fn concessions_for(plan: Plan) -> List<List<Choice>> {
  claim every concession in result { is_a_concession(concession) }
  claim result.has(herd_alone) and result.has(hay_then_herd)

  if plan.weeks == 0 { return [herd_alone, hay_then_herd] }
  [herd_alone, hay_then_herd, weeks_before_cows, weeks_before_herd]
}

// The retreats that start with this concession, in the order in which to try them.
pub fn retreats_from(farm: Farm, plan: Plan, concession: List<Choice>) -> List<List<Choice>> {
  proved require is_a_concession(concession)
  claim every retreat in result { are_separate(retreat) }
  claim result.size > 0 and identical(result[0], concession)

  short_rest = concession + [Choice.rest(shortest_rest)]
  no_cuts = short_rest + Paddock.all.map(paddock => Choice.hay(paddock, :no_cut))
  [concession, short_rest, no_cuts]
    + equal_turns(no_cuts)
    + shorter_turns_in_small_paddocks(farm, plan, concession)
    + turns_by_area(farm, no_cuts)
}

// The same turn in every paddock, from the longest to the shortest.
fn equal_turns(start: List<Choice>) -> List<List<Choice>> {
  proved require leaves_turns_alone(start)
  claim every retreat in result { are_separate(retreat) }

  var found = List<List<Choice>>()
  for days in reverse shortest_turn..=longest_turn { found.push(with_turns(start, _ => days)) }
  found
}

// No turn gets longer. Each paddock is tried as the measure of what's small.
fn shorter_turns_in_small_paddocks(
  farm: Farm,
  plan: Plan,
  start: List<Choice>,
) -> List<List<Choice>> {
  proved require leaves_turns_alone(start)
  claim every retreat in result { are_separate(retreat) }

  farm.lands.map(ample => {
    with_turns(start, it => min(plan.usage(it).days, days_by_area(farm.land(it), ample)))
  })
}

// Small paddocks need short turns, and to get their rest, they may need long ones elsewhere.
fn turns_by_area(farm: Farm, start: List<Choice>) -> List<List<Choice>> {
  proved require leaves_turns_alone(start)
  claim every retreat in result { are_separate(retreat) }

  farm.lands.map(ample => with_turns(start, it => days_by_area(farm.land(it), ample)))
}

// The days that `land` gets, if one the size of `ample` gets the longest turn.
fn days_by_area(land: Land, ample: Land) -> Days {
  (longest_turn * land.area / ample.area).clamp(shortest_turn, longest_turn)
}

// Adds each paddock's days, in as many strips as those allow.
fn with_turns(start: List<Choice>, days: fn(Paddock) -> Days) -> List<Choice> {
  proved require leaves_turns_alone(start)
  claim are_separate(result)

  turns = Paddock.all.map(paddock => Choice.days(paddock, days(paddock)))
  strips = Paddock.all.map(paddock => Choice.strips(paddock, min(days(paddock), most_strips)))
  start + turns + strips
}

spec fn leaves_turns_alone(changes: [Choice]) -> Bool {
  are_separate(changes) and every change in changes { change is not :days(_, _) | :strips(_, _) }
}
