import ./choices { Choice }
import ./farm { example_farm }
import ./plan { example_plan }
import ./season { forecast }
import ./setup { Setup }

fn explained(wanted: Choice, freeing: Setting? = none) -> (Text, List<Setting>) {
  tried = forecast(example_farm, example_plan.after(wanted))
  fault = tried.fault else panic("this choice isn't blocked")
  (
    fault_text(tried, fault),
    blockers(tried, fault, wanted.setting(), freeing).flat_map(it => it.settings),
  )
}

test "a longer rest is blocked by the days in the paddocks that still have water" {
  (text, settings) = explained(:rest(27))
  expect text.starts_with(
    "On 20 Aug the herd would reach strip 1 of Far Ley after 26 days of rest, and it needs 27."
  )
  expect text.ends_with("for want of water in Spring Bank and Top Moor.")
  watered = [Paddock.home_field, :long_meadow, :oak_piece, :far_ley, :river_flat, :mill_close]
  expect settings == watered.map(paddock => Setting.days(paddock))
}

test "hay elsewhere is named when it brings the herd back too soon" {
  (text, settings) = explained(:rest(30))
  expect text
    == "On 2 Jun the herd would reach strip 1 of Home Field after 29 days of rest, and it needs 30."
  expect settings[0] == :hay(:long_meadow) and not settings.has(:days(:long_meadow))
}

test "June's hay is named when grass runs short in September" {
  (text, settings) = explained(:hay(:river_flat, :june))
  expect text.starts_with("On 10 Sep") and text.contains("when it needs 852 kg")
  expect settings == [:cows, :heifers, :days(:river_flat), :strips(:river_flat), :hay(:long_meadow)]
}

test "too few days are blocked by the paddock's strips" {
  expect explained(:days(:river_flat, 2)).1 == [:strips(:river_flat)]
}

test "the setting that a fix would change is named once" {
  for freeing in [Setting.heifers, :place(:mill_close)] {
    expect explained(:cows(28), freeing).1.count(setting => setting == freeing) == 1
  }
}

test "every blocked option has some other choice in its way" (wishes: List<Choice>) {
  var setup = Setup.example()
  for wish in wishes {
    tried = forecast(setup.farm, setup.plan.after(wish))
    if tried.fault is some(fault) {
      settings = blockers(tried, fault, wish.setting(), none).flat_map(it => it.settings)
      expect not settings.is_empty() and not settings.has(wish.setting())
    }

    _ = setup.choose(wish)
  }
}
