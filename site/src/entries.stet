// The farm's figures as she has typed them. Each is none while its field is blank or mistyped, so
// that no verdict is given on a figure that she can't see.
import fields
import ./dates { Day, Month }
import ./farm { Appetite, Area, Bales, Farm, Grass, Growth, Land, Paddock, Vigor, paddock_count }

// An Area, as she types it.
pub type Hectares = Decimal(1) where 0.1 <= it <= 99.9

claim every hectares: Hectares { Area.of(hectares.units) is not none }

// One of the fields that she types in.
pub type Figure =
  | cow_appetite
  | heifer_appetite
  | opening_grass
  | growth(Month)
  | carried_over
  | hectares(Paddock)
  | vigor(Paddock)

pub fn Figure.label(self) -> Text {
  match self {
    :cow_appetite => "Cow and calf"
    :heifer_appetite => "Heifer"
    :opening_grass => "On 1 May"
    :growth(month) => month.label
    :carried_over => "Bales carried over"
    :hectares(paddock) => "Hectares of {paddock.label}"
    :vigor(paddock) => "Growth in {paddock.label}"
  }
}

fn Figure.needs(self) -> Text {
  match self {
    :cow_appetite | :heifer_appetite => "a whole number from {range_of<Appetite>}"
    :opening_grass => "a whole number from {range_of<Grass>}"
    :growth(_) => "a whole number from {range_of<Growth>}"
    :carried_over => "a whole number from {range_of<Bales>}"
    :hectares(_) => "from {range_of<Hectares>}, to one decimal place"
    :vigor(_) => "a whole number from {range_of<Vigor>}"
  }
}

// What the type's `where` allows, such as "1 to 40".
const range_of<T: fields.Fields>: Text = match fields.shape<T>() {
  :checked(_, some(rule)) if rule.bounds != "" => rule.bounds
  else => panic("a figure's type has to be a plain range, with no message")
}

pub data LandEntries { hectares: Hectares? = none, vigor: Vigor? = none, dry_from: Day = 0 }

pub data Entries {
  lands: [LandEntries; paddock_count] = [LandEntries {}; paddock_count],
  growth: [Growth?; 5] = [none; 5],
  opening_grass: Grass? = none,
  cow_appetite: Appetite? = none,
  heifer_appetite: Appetite? = none,
  carried_over: Bales? = none,
}

pub fn Entries.of(farm: Farm) -> Entries {
  var entries = Entries {
    opening_grass: farm.opening_grass,
    cow_appetite: farm.cow_appetite,
    heifer_appetite: farm.heifer_appetite,
    carried_over: farm.carried_over,
  }

  for at, growth in farm.growth { entries.growth[at] = growth }
  for at, land in farm.lands {
    entries.lands[at] = LandEntries {
      hectares: Hectares.units(land.area),
      vigor: land.vigor,
      dry_from: land.dry_from,
    }
  }

  entries
}

// Takes up figures that have changed since these were copied from `before`, but keeps her typing.
pub fn Entries.follow(edit self, before: Farm, after: Farm) {
  (was, now) = (Entries.of(before), Entries.of(after))
  follow_figure(edit @opening_grass, was.opening_grass, now.opening_grass)
  follow_figure(edit @cow_appetite, was.cow_appetite, now.cow_appetite)
  follow_figure(edit @heifer_appetite, was.heifer_appetite, now.heifer_appetite)
  follow_figure(edit @carried_over, was.carried_over, now.carried_over)
  for at, growth in now.growth { follow_figure(edit @growth[at], was.growth[at], growth) }
  for at, land in now.lands {
    follow_figure(edit @lands[at].hectares, was.lands[at].hectares, land.hectares)
    follow_figure(edit @lands[at].vigor, was.lands[at].vigor, land.vigor)
    follow_figure(edit @lands[at].dry_from, was.lands[at].dry_from, land.dry_from)
  }
}

fn follow_figure<T: Equal + Copy + Owned>(edit entry: T, was: T, now: T) {
  if entry == was { entry = now }
}

// It's none until every figure can be read.
pub fn Entries.farm(self) -> Farm? {
  var farm = Farm {
    lands: [Land { area: 1 }; paddock_count],
    growth: [0; 5],
    opening_grass: try @opening_grass,
    cow_appetite: try @cow_appetite,
    heifer_appetite: try @heifer_appetite,
    carried_over: try @carried_over,
  }

  for at, growth in @growth { farm.growth[at] = try growth }
  for at, land in @lands {
    farm.lands[at] = Land {
      area: (try land.hectares).units,
      vigor: try land.vigor,
      dry_from: land.dry_from,
    }
  }

  farm
}

// What each unreadable field needs, in the sheet's order.
pub fn Entries.mistakes(self) -> List<Text> {
  var unreadable = List<Figure>()
  if @cow_appetite is none { unreadable.push(:cow_appetite) }
  if @heifer_appetite is none { unreadable.push(:heifer_appetite) }
  if @opening_grass is none { unreadable.push(:opening_grass) }
  for at, month in Month.all {
    if @growth[at] is none { unreadable.push(:growth(month)) }
  }

  if @carried_over is none { unreadable.push(:carried_over) }
  for at, paddock in Paddock.all {
    if @lands[at].hectares is none { unreadable.push(:hectares(paddock)) }
    if @lands[at].vigor is none { unreadable.push(:vigor(paddock)) }
  }

  unreadable.map(figure => "{figure.label()}: {figure.needs()}")
}

test "any farm's figures read back as they were" (farm: Farm) {
  expect Entries.of(farm).farm() == farm and Entries.of(farm).mistakes() == []
}

test "a blank sheet has no farm, and a mistake for each field" {
  blank = Entries {}
  expect blank.farm() is none and blank.mistakes().size == 4 + 5 + 2 * 8
}
