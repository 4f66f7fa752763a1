import json
import test_tabs { BrowserTab, css, open_tab }
import ./choices { Choice }
import ./farm { Farm, Land, Paddock }
import ./helpers {
  Grid, Totals, grid, is_chosen, is_struck, summary, try_figures, use_figures, water_in,
}
import ./setup { Setup }
import ./words

with test_tabs

fn start_over(tab: BrowserTab) {
  tab.click("Start over")
  tab.click("Use the example plan")
}

fn with_thirty_light_cows() -> BrowserTab {
  tab = open_tab("/")
  use_figures(tab, [("Cow and calf", "10"), ("Hectares of Long Meadow", "5.5")])
  for option in ["30 cows", "20 days of rest"] { tab.click(option) }
  tab
}

test "she's asked first, and Cancel, Escape or a stray Enter changes nothing" {
  tab = open_tab("/")
  tab.click("6 cows")
  tab.click("Start over")
  expect tab.texts(css("dialog h2, dialog p, dialog button")) == [
    "Start over?",
    "This replaces your plan with the example's, and keeps your farm figures.",
    "Cancel",
    "Use the example plan",
  ]
  key = each("", "escape", "enter")
  if key == "" { tab.click("Cancel") } else { tab.press(key) }
  expect tab.count(css("dialog")) == 0 and is_chosen(tab, "6 cows") and tab.is_focused("Start over")
}

test "starting over keeps her appetites and areas, and is saved" {
  tab = with_thirty_light_cows()
  expect summary(tab).least_spare == "68%"
  start_over(tab)
  if each(false, true) { tab.reload() }
  expect grid(tab) is Grid { cows: "22", heifers: "12", rest: "22", .. }
  expect tab.is_visible("Herd eats 316 kg")
  expect summary(tab) is Totals { least_spare: "110%", hay_made: "66 bales", .. }
  expect tab.is_visible("40 cows") and not is_struck(tab, "40 cows")
}

test "one Undo brings back her plan, and Redo starts over again" {
  tab = with_thirty_light_cows()
  before = tab.stored(:local, "setup")
  start_over(tab)
  tab.click("Undo")
  expect grid(tab) is Grid { cows: "30", heifers: "12", rest: "20", .. }
  expect summary(tab).least_spare == "68%"
  expect tab.texts(css(".name small"))[1] == "5.5 ha" and tab.stored(:local, "setup") == before
  tab.click("Redo")
  expect grid(tab).cows == "22" and summary(tab).least_spare == "110%"
}

test "the bales carried over are a figure, and the hay that's fed or kept is her plan" {
  tab = open_tab("/")
  use_figures(tab, [("Bales carried over", "120")])
  for option in ["50% hay", "29 cows", "10 weeks of winter hay"] { tab.click(option) }
  expect summary(tab) is Totals { hay_fed: "3 bales", hay_left: "172 bales", .. }
  start_over(tab)
  expect grid(tab) is Grid { cows: "22", heifers: "12", rest: "22", share: "0%", weeks: "0", .. }
  expect summary(tab) is Totals { hay_fed: "0 bales", hay_left: "175 bales", .. }
  for weeks in 0..=24 by 2 {
    expect (weeks, is_struck(tab, "{weeks} weeks of winter hay")) == (weeks, weeks >= 16)
  }
}

test "starting over puts back the order, and keeps her water dates" {
  tab = open_tab("/")
  use_figures(tab, [("Water in Top Moor", "153")])
  tab.click("Mill Close 1st in the round")
  before = (grid(tab), tab.stored(:local, "setup"))
  for step in ["Start over", "Cancel"] { tab.click(step) }
  expect (grid(tab), tab.stored(:local, "setup")) == before and summary(tab).least_spare == "26%"
  start_over(tab)
  expect is_chosen(tab, "Mill Close 8th in the round")
  expect summary(tab) is Totals { shortest_rest: "28 days", least_spare: "56%", moves: "65", .. }
  tab.click("Farm figures")
  expect water_in(tab, "Top Moor") == "All season"
}

test "all 33 figures are kept, the whole grid is put back, and one Undo restores it" {
  var farm = Farm {
    lands: [Land { area: 999, vigor: 200, dry_from: 152 }; 8],
    growth: [150; 5],
    opening_grass: 3000,
    cow_appetite: 40,
    heifer_appetite: 40,
    carried_over: 999,
  }

  for paddock in [Paddock.spring_bank, :top_moor] { farm.lands[Int(paddock)].dry_from = 153 }
  fresh = Setup.checked(farm, example_plan) else panic("the example's plan works")
  var tangled = copy fresh
  picks: List<Choice> = [
    :cows(40), :heifers(39), :rest(16), :share(100), :weeks(4), :place(:mill_close, 0),
    :strips(:top_moor, 4), :days(:far_ley, 8), :hay(:oak_piece, :june),
  ]
  for choice in picks { expect tangled.choose(choice) }
  tab = open_tab("/")
  tab.store(:local, "setup", json.encode(tangled))
  tab.reload()
  start_over(tab)
  expect tab.stored(:local, "setup") == json.encode(fresh)
  tab.click("Undo")
  expect tab.stored(:local, "setup") == json.encode(tangled)
}

test "Undo brings back her plan even if it was the example's already" {
  tab = open_tab("/")
  if each(true, false) {
    use_figures(tab, [("Cow and calf", "10")])
  } else {
    for option in ["6 cows", "22 cows"] { tab.click(option) }
  }

  before = tab.stored(:local, "setup")
  start_over(tab)
  tab.click("Undo")
  expect tab.stored(:local, "setup") == before
}

test "starting over withdraws an offer" {
  tab = open_tab("/")
  tab.click("28 cows")
  expect tab.count(css(".explanation")) == 1
  start_over(tab)
  expect tab.count(css("dialog, .explanation")) == 0
}

test "if the example's plan doesn't suit her figures, she gets it with just the listed changes" {
  tab = open_tab("/")
  example = grid(tab)
  for option in ["2 cows", "1 heifer", "20 days of rest"] { tab.click(option) }
  use_figures(tab, [("On 1 May", "200")])
  before = tab.stored(:local, "setup")
  tab.click("Start over")
  expect tab.texts(css(".trouble p, .trouble li")) == [
    "The example's plan wouldn't work with your figures. On 1 May the herd would reach strip 1 of Home Field and find 285 kg to eat, when it needs 1,278 kg.",
    "If you use it, it's changed to make it work:",
    "Carry 0 heifers instead of 12",
    "Carry 6 cows instead of 22",
    "Other turns, strips or hay may carry more cattle. You can try them in the grid afterward.",
  ]
  expect tab.stored(:local, "setup") == before
  tab.click("Use the example plan")
  expect grid(tab) == Grid { ..example, cows: "6", heifers: "0" }
  tab.click("Farm figures")
  expect tab.value("On 1 May") == "200"
  for step in ["Cancel", "Undo"] { tab.click(step) }
  expect tab.stored(:local, "setup") == before
}

test "starting over lists the same changes that her figures came with, in the same words" {
  set_time_limit(120s)
  tab = open_tab("/")
  try_figures(tab, [
    ("Water in Long Meadow", "Until 31 Aug"),
    ("Water in Mill Close", "Until 31 Aug"),
    ("Water in Oak Piece", "Until 14 Sep"),
  ])
  listed = tab.texts(css(".outcome li"))
  expect listed == [
    "Allow 75% hay instead of 0%",
    "Carry 10 heifers instead of 12",
    "Rest the grass for 16 days instead of 22",
    "Graze Home Field for 8 days instead of 5",
  ]
  for step in ["Use them and change my plan", "Start over"] { tab.click(step) }
  expect tab.texts(css(".trouble li")) == listed
  expect tab.has_text(css(".trouble"), "Other turns, strips or hay may carry more cattle.")
}

test "if no way is found to make the example's plan work, she's told, and keeps her own" {
  tab = open_tab("/")
  for option in ["1 cow", "0 heifers", "2 days in Home Field"] { tab.click(option) }
  use_figures(tab, [("On 1 May", "15")])
  before = tab.stored(:local, "setup")
  tab.click("Start over")
  expect tab.is_visible(
    "No changes were found that would make it work, so your plan stays as it is."
  )
  expect tab.is_disabled("Use the example plan")
  tab.click("Cancel")
  expect tab.stored(:local, "setup") == before
}

test "figures that another tab saves while she's being asked are kept, and their changes listed" {
  (tab, other) = (open_tab("/"), open_tab("/"))
  for step in ["20 days of rest", "Start over"] { tab.click(step) }
  expect tab.count(css(".trouble")) == 0
  use_figures(other, [("Water in Far Ley", "100")])
  expect tab.texts(css(".trouble li")) == ["Rest the grass for 21 days instead of 22"]
  expect not tab.is_visible(words.may_carry_more)
  tab.click("Use the example plan")
  other.click("Farm figures")
  expect is_chosen(other, "21 days of rest") and other.value("Water in Far Ley") == "100"
}

test "in a small window, she passes the whole list on her way to the button" {
  set_time_limit(120s)
  tab = open_tab("/")
  try_figures(tab, [("On 1 May", "200")])
  for paddock in Paddock.all[..5] { tab.type("Water in {paddock.label}", "0") }
  tab.click("Use them and change my plan")
  for (width, height) in [(320, 480), (740, 340)] {
    tab.resize(width, height)
    tab.click("Start over")
    last = tab.bounding_box(css(".trouble li:last-child"))
    expect tab.bounding_box(css("dialog h2")).y >= 0.0
    expect last.y + last.height <= tab.bounding_box("Use the example plan").y
    expect not tab.overflows_horizontally(css("dialog"))
    tab.click("Cancel")
  }
}
