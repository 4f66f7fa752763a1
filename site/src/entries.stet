// The farm's figures as she has typed them. Each is none while its field is blank or mistyped, so
// that no verdict is given on a figure that she can't see.
import ./dates { Day, Month }
import ./farm { Appetite, Bales, Farm, Grass, Growth, Land, Paddock, Vigor, paddock_count }

pub type Hectares = Decimal(1) where 0.1 <= it <= 99.9, "Enter an area from 0.1 to 99.9."

pub data LandEntries { hectares: Hectares? = none, vigor: Vigor? = none, dry_from: Day = 0 }

pub data Entries {
  lands: [LandEntries; paddock_count] = [LandEntries {}; paddock_count],
  growth: [Growth?; 5] = [none; 5],
  opening_grass: Grass? = none,
  cow_appetite: Appetite? = none,
  heifer_appetite: Appetite? = none,
  carried_over: Bales? = none,
}

pub fn Entries.of(farm: Farm) -> Entries {
  var entries = Entries {
    opening_grass: farm.opening_grass,
    cow_appetite: farm.cow_appetite,
    heifer_appetite: farm.heifer_appetite,
    carried_over: farm.carried_over,
  }

  for at, growth in farm.growth { entries.growth[at] = growth }
  for at, land in farm.lands {
    entries.lands[at] = LandEntries {
      hectares: Hectares.units(land.area),
      vigor: land.vigor,
      dry_from: land.dry_from,
    }
  }

  entries
}

// Takes up figures that have changed since these were copied from `before`, but keeps her typing.
pub fn Entries.follow(edit self, before: Farm, after: Farm) {
  (was, now) = (Entries.of(before), Entries.of(after))
  follow_figure(edit @opening_grass, was.opening_grass, now.opening_grass)
  follow_figure(edit @cow_appetite, was.cow_appetite, now.cow_appetite)
  follow_figure(edit @heifer_appetite, was.heifer_appetite, now.heifer_appetite)
  follow_figure(edit @carried_over, was.carried_over, now.carried_over)
  for at, growth in now.growth { follow_figure(edit @growth[at], was.growth[at], growth) }
  for at, land in now.lands {
    follow_figure(edit @lands[at].hectares, was.lands[at].hectares, land.hectares)
    follow_figure(edit @lands[at].vigor, was.lands[at].vigor, land.vigor)
    follow_figure(edit @lands[at].dry_from, was.lands[at].dry_from, land.dry_from)
  }
}

fn follow_figure<T: Equal + Copy + Owned>(edit entry: T, was: T, now: T) {
  if entry == was { entry = now }
}

// It's none until every figure can be read.
pub fn Entries.farm(self) -> Farm? {
  var farm = Farm {
    lands: [Land { area: 1 }; paddock_count],
    growth: [0; 5],
    opening_grass: try @opening_grass,
    cow_appetite: try @cow_appetite,
    heifer_appetite: try @heifer_appetite,
    carried_over: try @carried_over,
  }

  for at, growth in @growth { farm.growth[at] = try growth }
  for at, land in @lands {
    farm.lands[at] = Land {
      area: (try land.hectares).units,
      vigor: try land.vigor,
      dry_from: land.dry_from,
    }
  }

  farm
}

// What each unreadable field needs, in the sheet's order.
pub fn Entries.mistakes(self) -> List<Text> {
  var found = List<Text>()
  if @cow_appetite is none { found.push("Cow and calf: a whole number from 1 to 40") }
  if @heifer_appetite is none { found.push("Heifer: a whole number from 1 to 40") }
  if @opening_grass is none { found.push("On 1 May: a whole number from 0 to 3000") }
  for at, month in Month.all {
    if @growth[at] is none { found.push("{month.label}: a whole number from 0 to 150") }
  }

  if @carried_over is none {
    found.push("Bales carried over: a whole number from 0 to 999")
  }

  for at, paddock in Paddock.all {
    if @lands[at].hectares is none {
      found.push("Hectares of {paddock.label}: from 0.1 to 99.9, to one decimal place")
    }

    if @lands[at].vigor is none {
      found.push("Growth in {paddock.label}: a whole number from 10 to 200")
    }
  }

  found
}

test "any farm's figures read back as they were" (farm: Farm) {
  expect Entries.of(farm).farm() == farm and Entries.of(farm).mistakes() == []
}

test "a blank sheet has no farm, and a mistake for each field" {
  blank = Entries {}
  expect blank.farm() is none and blank.mistakes().size == 4 + 5 + 2 * 8
}
