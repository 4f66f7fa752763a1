import test_tabs { css, open_tab, role }
import ./helpers { dry_summer, try_figures }

with test_tabs

const home_field = ".lane[data-paddock=home_field]"

test "the calendar shows the herd coming back later once no paddock is shut up" {
  tab = open_tab("/")
  expect tab.is_visible(
    role(:img, "Home Field is grazed from 1 May, 2 Jun, 4 Jul, 6 Aug and 4 Sep")
  )
  tab.click("No hay from Long Meadow")
  expect tab.is_visible(
    role(:img, "Home Field is grazed from 1 May, 7 Jun, 14 Jul, 16 Aug and 14 Sep")
  )
}

test "a stay's tip has its dates, its rest and its grass" {
  tab = open_tab("/")

  // The 504 kg that were left grow by 105% of 28 days at 55 and one at 44, to 2,167 kg a hectare.
  expect tab.attribute(css("{home_field} .stay:nth-of-type(3)"), "data-tip")
    == "Home Field, strip 1 of 2, 2 Jun to 4 Jun. Rested 29 days. Offers 3,094 kg, and the herd needs 1,278 kg."
}

test "grass is drawn at its height, in its strip's band" {
  tab = open_tab("/")

  // Far Ley's first strip has the top 60% of the lane, and starts with 1,400 kg of a possible
  // 3,000.
  points = tab.attribute(css("[data-paddock=far_ley] polygon:first-of-type"), "points") else ""
  expect points.starts_with("0,60 0,32.0 1,30.9 ") and points.ends_with(" 17,13.3 17,60")
}

test "stays and dry spells are drawn on their dates" {
  tab = open_tab("/")
  lane = tab.bounding_box(css(home_field))
  stay = tab.bounding_box(css("{home_field} .stay:nth-of-type(3)"))
  dry = tab.bounding_box(css("[data-paddock=top_moor] .dry"))
  lengths = [stay.x - lane.x, stay.width, dry.x - lane.x]
  expect lengths.map(pixels => (pixels * 153.0 / lane.width).round()) == [32.0, 3.0, 71.0]
  expect tab.count(css(".lane .dry")) == 2
}

test "a stay fills its own strip's band, and the dashed line is on the map's day" {
  tab = open_tab("/")
  tab.type("Day", "100")
  lane = tab.bounding_box(css(home_field))
  second_strip = tab.bounding_box(css("{home_field} .stay:nth-of-type(2)"))
  heights = [second_strip.y - lane.y, second_strip.height]
  expect heights.map(pixels => (pixels * 100.0 / lane.height).round()) == [60.0, 40.0]
  line = tab.bounding_box(css("{home_field} .playhead"))
  expect ((line.x - lane.x) * 153.0 / lane.width).floor() == 100.0
}

test "just the unrested stays are marked" {
  tab = open_tab("/")
  tab.click("27 days of rest")

  // A round of 29 days is too short only for the strips that are grazed for three of them.
  expect tab.count(css("[data-paddock=far_ley] .faulty")) == 2
  expect tab.count(css("{home_field} .faulty")) == 1 and tab.count(css(".faulty")) == 3
}

test "just the stays that get hay have a bale, and those that can't get it are bad" {
  tab = open_tab("/")
  tab.click("100% hay")
  expect tab.count(css(".hay-fed")) == 0 and tab.texts(css(".key-fed")) == ["Herd fed hay"]
  try_figures(tab, dry_summer)
  expect tab.count(css(".hay-fed")) == 16 and tab.count(css(".faulty")) == 0

  // The barn runs out at the very last stay.
  for step in ["Cancel", "36 cows"] { tab.click(step) }
  expect tab.count(css(".faulty")) == 1 and tab.count(css(".faulty.hay-fed")) == 0
  expect (tab.attribute(css(".faulty"), "data-tip") else "").contains("29 Sep")
}
