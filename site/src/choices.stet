// The things that the farmer can set, and the options that she has for each.
import ./dates { Day }
import ./farm { Paddock, paddock_count }

pub const shortest_rest = 16
pub const most_strips = 4
pub const shortest_turn = 2
pub const longest_turn = 8

pub type Cows = Int where 1 <= it <= 40
pub type Heifers = Int where 0 <= it <= 39
pub type Rest = Int where shortest_rest <= it <= 35

// The most that hay may make up of a stay's need, as a percentage.
pub type Share = Int where 0 <= it <= 100 and it % 25 == 0
pub type Weeks = Int where 0 <= it <= 24 and it % 2 == 0
pub type Place = Int where 0 <= it < paddock_count
pub type Strips = Int where 1 <= it <= most_strips
pub type Days = Int where shortest_turn <= it <= longest_turn

pub table Hay | label: Str | phrase: Str {
  no_cut      | "No"       | "No hay"
  june        | "Jun"      | "June hay"
  july        | "Jul"      | "July hay"
  both        | "Both"     | "2 hay cuts"
}

// A crop of hay grows from the day that its paddock is shut up until it's cut.
pub data Crop { shut: Day, cut: Day }

const june_crop = Crop { shut: 0, cut: 40 }
const july_crop = Crop { shut: 40, cut: 80 }

pub fn Hay.crops(self) -> List<Crop> {
  match self {
    :no_cut => []
    :june => [june_crop]
    :july => [july_crop]
    :both => [june_crop, july_crop]
  }
}

pub type Setting =
  | cows
  | heifers
  | rest
  | share
  | weeks
  | place(Paddock)
  | strips(Paddock)
  | days(Paddock)
  | hay(Paddock)

// One option for one setting.
pub type Choice =
  | cows(Cows)
  | heifers(Heifers)
  | rest(Rest)
  | share(Share)
  | weeks(Weeks)
  | place(Paddock, Place)
  | strips(Paddock, Strips)
  | days(Paddock, Days)
  | hay(Paddock, Hay)

pub fn Choice.setting(self) -> Setting {
  match self {
    :cows(_) => :cows
    :heifers(_) => :heifers
    :rest(_) => :rest
    :share(_) => :share
    :weeks(_) => :weeks
    :place(paddock, _) => :place(paddock)
    :strips(paddock, _) => :strips(paddock)
    :days(paddock, _) => :days(paddock)
    :hay(paddock, _) => :hay(paddock)
  }
}

pub fn all_choices() -> List<Choice> {
  claim every choice: Choice { result.has(choice) }

  var choices = List<Choice>()
  for cows in 1..41 { choices.push(:cows(cows)) }
  for weeks in [0, 2, 4, 6, 8, 10, 12, 14, 16, 18, 20, 22, 24] { choices.push(:weeks(weeks)) }
  prove every weeks: Weeks { choices.has(:weeks(weeks)) }
  for heifers in 0..40 { choices.push(:heifers(heifers)) }
  for days in shortest_rest..36 { choices.push(:rest(days)) }
  for share in [0, 25, 50, 75, 100] { choices.push(:share(share)) }
  prove every share: Share { choices.has(:share(share)) }
  choices + paddock_choices()
}

fn paddock_choices() -> List<Choice> {
  claim every choice: Choice {
    if choice is :place(_, _) | :strips(_, _) | :days(_, _) | :hay(_, _) { result.has(choice) }
  }

  var choices = List<Choice>()
  for paddock in Paddock.all {
    for place in 0..paddock_count { choices.push(:place(paddock, place)) }
    for strips in 1..most_strips + 1 { choices.push(:strips(paddock, strips)) }
    for days in shortest_turn..longest_turn + 1 { choices.push(:days(paddock, days)) }
    for hay in Hay.all { choices.push(:hay(paddock, hay)) }
  }

  choices
}

pub fn Setting.options(self) -> List<Choice> {
  all_choices().filter(choice => choice.setting() == self)
}

expect all_choices().size == 40 + 13 + 40 + 20 + 5 + 8 * (8 + 4 + 7 + 4)

test "each choice is among its setting's options, once" (choice: Choice) {
  expect choice.setting().options().count(option => option == choice) == 1
}
