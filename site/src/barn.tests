import ./choices { Choice }
import ./farm { example_farm }
import ./plan { example_plan }
import ./season { forecast }
import ./timeline

test "each cut is the crop that the calendar draws" (farm: Farm, picks: List<Choice>) {
  var plan = example_plan.after(:hay(:far_ley, :july)).after(:hay(:river_flat, :both))
  for pick in picks { plan = plan.after(pick) }
  tried = forecast(farm, plan)
  for cut in tried.barn.cuts {
    var weight = 0
    for strip in 0..plan.usage(cut.paddock).strips {
      standing = timeline.strip_days(tried, cut.paddock, strip)[cut.crop.cut - 1].evening
      weight += grass.on_strip(farm, plan, cut.paddock, strip, standing)
    }

    expect cut.bales == weight / 250
  }
}

test "a second cut has only what grew since the first" {
  twice = forecast(example_farm, example_plan.after(:hay(:long_meadow, :both)))

  // On 4.6 ha, that's 3,000 kg, and then 21 days at 44 kg and 19 at 30.
  expect twice.barn.made() == 55 + 27
}

test "the cuts come in on 15 June and 25 July" {
  barn = forecast(example_farm, example_plan.after(:hay(:long_meadow, :both))).barn
  days: List<Day> = [44, 45, 84, 85]
  expect days.map(day => "{dates.date_text(day)}: {barn.holds(day, 0)}")
    == ["14 Jun: 0", "15 Jun: 55", "24 Jul: 55", "25 Jul: 82"]
}

test "a cut can be fed on the day that it comes in, and the strip is grazed bare" {
  var farm = example_farm
  farm.lands[Int(Paddock.oak_piece)].vigor = 10
  tried = forecast(farm, example_plan.after(:share(100)))
  first = tried.visits[tried.barn.rations.find_where(bales => bales > 0) else panic("hay is fed")]
  expect tried.fault is none and tried.barn.fed() == 24
  expect dates.date_text(first.stay.from) == "15 Jun" and first.left == 0
}
