import ./choices { Choice }
import ./plan { example_plan }
import ./season { forecast }
import ./timeline

test "each cut is the crop that the calendar draws" (farm: Farm, picks: List<Choice>) {
  var plan = example_plan.after(:hay(:far_ley, :july)).after(:hay(:river_flat, :both))
  for pick in picks { plan = plan.after(pick) }
  tried = forecast(farm, plan)
  for cut in tried.barn.cuts {
    var weight = 0
    for strip in 0..plan.usage(cut.paddock).strips {
      standing = timeline.strip_days(tried, cut.paddock, strip)[cut.crop.cut - 1].evening
      weight += grass.on_strip(farm, plan, cut.paddock, strip, standing)
    }

    expect cut.bales == weight / 250
  }
}
