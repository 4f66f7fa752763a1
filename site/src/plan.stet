// A plan has one choice for every setting. It needn't work, since plans are also made just to see
// what would happen.
import json { Json }
import ./choices { Choice, Cows, Days, Hay, Heifers, Place, Rest, Setting, Share, Strips, Weeks }
import ./farm { Paddock, paddock_count }

// How one paddock is managed. `days` is the length of each of the herd's turns there.
pub data Usage { days: Days, strips: Strips = 1, hay: Hay = :no_cut }

pub type Plan {
  pub readonly cows: Cows,
  pub readonly heifers: Heifers,
  // The fewest days for which grass is left alone after it's grazed or cut.
  pub readonly rest: Rest,
  pub readonly share: Share = 0,
  // The weeks of winter that the barn has to hold hay for, once the season is over.
  pub readonly weeks: Weeks = 0,
  pub readonly order: List<Paddock>,
  pub readonly usages: [Usage; paddock_count],
}
  claim is_permutation(@order, Paddock.all)
  // This says the same, in a way that can be tested as a saved plan is read.
  claim @order.sorted_by(paddock => Int(paddock)) == Paddock.all

pub Plan is Json

pub const example_plan = Plan {
  cows: 22,
  heifers: 12,
  rest: 22,
  order: Paddock.all,
  usages: [
    Usage { days: 5, strips: 2 },
    Usage { days: 5, strips: 3, hay: :june },
    Usage { days: 4 },
    Usage { days: 4 },
    Usage { days: 4, strips: 2 },
    Usage { days: 5, strips: 2 },
    Usage { days: 6, strips: 3 },
    Usage { days: 4, strips: 2 },
  ],
}

pub fn Plan.usage(self, paddock: Paddock) -> Usage { @usages[Int(paddock)] }

pub fn Plan.place(self, paddock: Paddock) -> Place {
  @order.find(paddock) else panic("every paddock is in the order")
}

pub proof fn holds_its_place(plan: Plan, place: Int) {
  require 0 <= place < paddock_count
  claim plan.place(plan.order[place]) == place

  occurs_once(plan.order, place, plan.order[place], plan.order[..place] + plan.order[place + 1..])
}

pub fn Plan.chosen(self, setting: Setting) -> Choice {
  match setting {
    :cows => :cows(@cows)
    :heifers => :heifers(@heifers)
    :rest => :rest(@rest)
    :share => :share(@share)
    :weeks => :weeks(@weeks)
    :place(paddock) => :place(paddock, @place(paddock))
    :strips(paddock) => :strips(paddock, @usage(paddock).strips)
    :days(paddock) => :days(paddock, @usage(paddock).days)
    :hay(paddock) => :hay(paddock, @usage(paddock).hay)
  }
}

pub fn Plan.has(self, choice: Choice) -> Bool { @chosen(choice.setting()) == choice }

pub proof fn same_choices_make_the_same_plan(one: Plan, other: Plan) {
  require one.order == other.order
  require every setting: Setting { one.chosen(setting) == other.chosen(setting) }
  claim identical(one, other)

  prove one.chosen(:cows) == other.chosen(:cows) and one.chosen(:rest) == other.chosen(:rest)
  prove one.chosen(:heifers) == other.chosen(:heifers)
  prove one.chosen(:share) == other.chosen(:share) and one.chosen(:weeks) == other.chosen(:weeks)
  prove every paddock: Paddock { one.usage(paddock) == other.usage(paddock) } by {
    prove one.chosen(:days(paddock)) == other.chosen(:days(paddock))
    prove one.chosen(:strips(paddock)) == other.chosen(:strips(paddock))
    prove one.chosen(:hay(paddock)) == other.chosen(:hay(paddock))
  }
}

// This plan with one choice made, and nothing else changed. Moving a paddock renumbers those that
// it passes, but they keep their order.
pub fn Plan.after(self, choice: Choice) -> Plan {
  claim result.has(choice)
  claim if @has(choice) { result == self }
  claim every setting: Setting {
    if setting != choice.setting() and setting is not :place(_) {
      result.chosen(setting) == @chosen(setting)
    }
  }

  claim match choice {
    :place(moved, _) => result.order.filter(it => it != moved) == @order.filter(it => it != moved)
    else => result.order == @order
  }

  var plan = copy self
  match choice {
    :cows(cows) => plan.cows = cows
    :heifers(heifers) => plan.heifers = heifers
    :rest(rest) => plan.rest = rest
    :share(share) => plan.share = share
    :weeks(weeks) => plan.weeks = weeks
    :place(paddock, place) => plan.order = reordered(@order, @place(paddock), place)
    :strips(paddock, strips) => plan.usages[Int(paddock)].strips = strips
    :days(paddock, days) => plan.usages[Int(paddock)].days = days
    :hay(paddock, hay) => plan.usages[Int(paddock)].hay = hay
  }

  plan
}

// Two moves are left out, since both are choices about the same thing, which is the order.
pub proof fn either_order_gives_the_same_plan(plan: Plan, first: Choice, second: Choice) {
  require first.setting() != second.setting()
  require not (first is :place(_, _) and second is :place(_, _))
  claim plan.after(first).after(second) == plan.after(second).after(first)

  (one, other) = (plan.after(first).after(second), plan.after(second).after(first))
  same_choices_make_the_same_plan(one, other)
}

fn reordered(order: [Paddock], from: Place, to: Place) -> List<Paddock> {
  proved require is_permutation(order, Paddock.all)
  claim is_permutation(result, order)
  claim result.sorted_by(paddock => Int(paddock)) == Paddock.all
  claim result.find(order[from]) == to
  claim if from == to { result == order }
  claim result.filter(it => it != order[from]) == order.filter(it => it != order[from])

  var paddocks: List<Paddock> = order
  moved = paddocks.remove(from)
  spec others = paddocks
  paddocks.insert(to, moved)
  proof occurs_once(order, from, moved, others)
  proof occurs_once(paddocks, to, moved, others)
  paddocks
}

proof fn occurs_once(order: [Paddock], at: Int, paddock: Paddock, others: [Paddock]) {
  require is_permutation(order, Paddock.all) and 0 <= at < order.size and order[at] == paddock
  require others == order[..at] + order[at + 1..]
  claim order.find(paddock) == at
  claim order.filter(it => it != paddock) == others

  proof permutation_count_of(order, Paddock.all, paddock)
  prove Paddock.all.count_of(paddock) == 1
  prove order[..at].count_of(paddock) == 0 and order[at + 1..].count_of(paddock) == 0
  prove not order[..at].has(paddock) and not order[at + 1..].has(paddock)
}

test "a paddock moves to its new place, and the others close up" {
  order = example_plan.after(:place(:home_field, 2)).order
  expect order[..4] == [:long_meadow, :spring_bank, :home_field, :top_moor]
}

test "choices give the same plan in either order" (first: Choice, second: Choice) {
  // Two moves are both choices about the same thing, which is the order.
  are_both_moves = first is :place(_, _) and second is :place(_, _)
  if first.setting() != second.setting() and not are_both_moves {
    expect example_plan.after(first).after(second) == example_plan.after(second).after(first)
  }
}
