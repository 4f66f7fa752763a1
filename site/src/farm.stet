// The facts that a plan has to fit: the land, its water, how grass grows and what cattle eat. Grass
// is counted in kilograms of dry matter, above the stubble that's always left behind.
import ./dates { Day, Month, season_days }
import ./ledger

pub const paddock_count = 8

// Grass stops gaining at this many kilograms a hectare, as old leaves die as fast as new ones grow.
pub const tallest_grass = 3000

pub table Paddock | label: Str {
  home_field      | "Home Field"
  long_meadow     | "Long Meadow"
  spring_bank     | "Spring Bank"
  top_moor        | "Top Moor"
  oak_piece       | "Oak Piece"
  far_ley         | "Far Ley"
  river_flat      | "River Flat"
  mill_close      | "Mill Close"
}

// The sheet takes the range of each figure from its type.
pub type Grass = Int where 0 <= it <= tallest_grass
pub type Growth = Int where 0 <= it <= 150
pub type Appetite = Int where 1 <= it <= 40
pub type Vigor = Int where 10 <= it <= 200
pub type Bales = Int where 0 <= it <= 999

// An area in tenths of a hectare.
pub type Area = Int where 1 <= it <= 999

pub data Land {
  area: Area,
  // How fast its grass grows, as a percentage of the farm's monthly figures.
  vigor: Vigor = 100,
  // The first day on which it has no water.
  dry_from: Day = season_days,
}

pub data Farm {
  lands: [Land; paddock_count],
  // Kilograms a hectare a day, for each month.
  growth: [Growth; 5],
  // Kilograms a hectare on 1 May.
  opening_grass: Grass,
  // Kilograms a day. A cow's includes her calf's.
  cow_appetite: Appetite,
  heifer_appetite: Appetite,
  // What's in the barn on 1 May.
  carried_over: Bales = 0,
}

pub const example_farm = Farm {
  lands: [
    Land { area: 34, vigor: 105 },
    Land { area: 46 },
    Land { area: 28, vigor: 95, dry_from: 92 },
    Land { area: 35, vigor: 75, dry_from: 71 },
    Land { area: 29, vigor: 90 },
    Land { area: 33 },
    Land { area: 31, vigor: 120 },
    Land { area: 22, vigor: 110 },
  ],
  growth: [55, 44, 30, 21, 18],
  opening_grass: 1400,
  cow_appetite: 15,
  heifer_appetite: 8,
}

pub fn Farm.land(self, paddock: Paddock) -> Land { @lands[Int(paddock)] }

pub fn Farm.has_water(self, paddock: Paddock, day: Int) -> Bool { day < @land(paddock).dry_from }

// What `grass` grows to, if it's left alone for the days `from..to`.
pub fn Farm.regrown(self, paddock: Paddock, grass: Grass, from: Day, to: Day) -> Grass {
  claim result >= grass
  claim if from <= to {
    result == min(tallest_grass, grass + ledger.grown(self, paddock, from, to))
  }

  var growth = 0
  for month in Month.all { growth += @growth[Int(month)] * month.days_within(from, to) }
  proof ledger.months_add_up(self, from, to)
  min(tallest_grass, grass + growth * @land(paddock).vigor / 100)
}

test "regrowth follows the month and the paddock, up to a limit" {
  expect example_farm.regrown(:long_meadow, 100, 29, 34) == 100 + 2 * 55 + 3 * 44
  expect example_farm.regrown(:long_meadow, 100, 123, 128) == 100 + 5 * 18
  expect example_farm.regrown(:top_moor, 0, 0, 10) == 412
  expect example_farm.regrown(:river_flat, 2900, 0, 10) == 3000
}

test "Top Moor's last day of water is 10 July" {
  expect example_farm.has_water(:top_moor, 70) and not example_farm.has_water(:top_moor, 71)
}
