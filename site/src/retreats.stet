// The search's guesses at what might make a plan work.
import ./changes { are_separate }
import ./choices { Choice, Days }
import ./farm { Farm, Land, Paddock }
import ./plan { Plan }

pub spec fn are_about_feed(changes: [Choice]) -> Bool {
  are_separate(changes)
    and every change in changes { change is :cows(_) | :heifers(_) | :share(_) | :weeks(_) }
}

// The earlier a change comes, the more that setting gives way. No one order is always the gentlest:
// two heifers go sooner than more hay is fed, and weeks may cost more than cattle or less.
pub fn orders_of_giving_way(plan: Plan) -> List<List<Choice>> {
  var orders: List<List<Choice>> = [
    [:heifers(0), :cows(1)],
    [:share(100), :heifers(0), :cows(1), :weeks(0)],
  ]
  if plan.weeks > 0 {
    orders.push([:heifers(0), :weeks(0), :cows(1)])
    orders.push([:share(100), :weeks(0), :heifers(0), :cows(1)])
  }

  orders
}

// Ever more drastic ways to ask less of the farm.
pub fn retreats(farm: Farm, plan: Plan, small_herd: List<Choice>) -> List<List<Choice>> {
  proved require are_about_feed(small_herd)
  claim every changes in result { are_separate(changes) }
  claim result.size > 0 and identical(result[0], small_herd)

  short_rest = small_herd + [Choice.rest(16)]
  no_hay = short_rest + Paddock.all.map(paddock => Choice.hay(paddock, :no_cut))
  var found: List<List<Choice>> = [small_herd, short_rest, no_hay]
  for days in reverse 2..9 { found.push(with_turns(no_hay, _ => days)) }

  // Small paddocks need short turns, and to get their rest, they may need long ones elsewhere.
  for ample in farm.lands {
    shortened =
      with_turns(small_herd, it => min(plan.usage(it).days, days_by_area(farm.land(it), ample)))
    found.push(shortened)
  }

  for ample in farm.lands {
    found.push(with_turns(no_hay, it => days_by_area(farm.land(it), ample)))
  }

  found
}

// Adds each paddock's days, in as many strips as those allow.
fn with_turns(changes: List<Choice>, days: fn(Paddock) -> Days) -> List<Choice> {
  proved require are_separate(changes)
    and every change in changes { change is not :days(_, _) | :strips(_, _) }
  claim are_separate(result)

  turns = Paddock.all.map(paddock => Choice.days(paddock, days(paddock)))
  strips = Paddock.all.map(paddock => Choice.strips(paddock, min(days(paddock), 4)))
  changes + turns + strips
}

// The days that `land` gets, if one the size of `ample` gets the longest turn.
fn days_by_area(land: Land, ample: Land) -> Days { (8 * land.area / ample.area).clamp(2, 8) }
