// The figures that sum a season up.
import ./dates { Day, Month }
import ./farm { Paddock }
import ./grass { Visit }
import ./round
import ./season { Season }
import ./plan

pub fn shortest_rest(visits: [Visit]) -> Int? { visits.filter_map(it => it.days_rested()).min() }

// The grass to spare, as a percentage of what the herd needs. It's rounded down, so that any
// shortage is below zero.
pub fn percent_spare(visit: Visit) -> Int { 100 * visit.offered / visit.needed - 100 }

pub fn least_spare(visits: [Visit]) -> Int? { visits.map(percent_spare).min() }

pub fn moves(season: Season) -> Int { max(0, season.visits.size - 1) }

// The feed that grows in a day where the herd could go, less what would be trampled.
pub fn feed_grown(season: Season, day: Day) -> Int {
  growth = Month.all.sum(month => season.farm.growth[Int(month)] * month.days_within(day, day + 1))
  var weight = 0
  for paddock in Paddock.all {
    if season.farm.has_water(paddock, day)
        and not round.is_shut(season.plan, paddock, day, day + 1) {
      land = season.farm.land(paddock)
      eaten = grass.percent_eaten(season.plan.usage(paddock).strips)
      weight += growth * land.area * land.vigor * eaten
    }
  }

  // That's in tenths of a hectare and two percentages, so that it's rounded only once.
  weight / (10 * 100 * 100)
}

test "feed grows only where the herd could go" {
  example = season.forecast(farm.example_farm, plan.example_plan)

  // Long Meadow is shut up in May, and Spring Bank and Top Moor are dry in September. Each
  // paddock's feed is in tenths of a kilogram.
  expect feed_grown(example, 0) == (1374 + 878 + 866 + 1005 + 1271 + 1555 + 932) / 10
  expect feed_grown(example, 152) == (450 + 629 + 329 + 416 + 509 + 305) / 10
}

test "slow grass still counts as feed" {
  var drought = farm.Farm { ..farm.example_farm, growth: [2; 5] }
  for edit land in drought.lands { land = farm.Land { area: 100, vigor: 95 } }

  // Each paddock grows 19 kg a day, and the eight shares that are eaten add up to 552%.
  expect feed_grown(season.forecast(drought, plan.example_plan), 152) == 104
}

test "ten days of the chart's feed are what the budget grows in ten days" (
  figures: farm.Farm,
  month: Month,
) {
  var watered = copy figures
  for edit land in watered.lands { land.dry_from = dates.season_days }
  no_hay = plan.example_plan.after(:hay(:long_meadow, :no_cut))
  budgeted = Paddock.all.sum(paddock => {
    standing = watered.regrown(paddock, 0, month.from, month.from + 10) * watered.land(paddock).area
    standing * grass.percent_eaten(no_hay.usage(paddock).strips)
  }) / 1000

  // The chart may round off a kilogram a day, and the budget a kilogram a hectare.
  charted = 10 * feed_grown(season.forecast(watered, no_hay), month.from)
  expect budgeted - 10 <= charted <= budgeted + watered.lands.sum(land => land.area) / 10 + 1
}
