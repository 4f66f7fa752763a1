// The changes that new figures come with, as the sheet lists them.
import test_tabs { BrowserTab, css, open_tab }
import ./farm { Paddock }
import ./helpers { Grid, Totals, dry_summer, grid, is_struck, open_figures, summary, try_figures }

with test_tabs

test "figures that break the plan change it only when she accepts what's listed" {
  tab = open_figures()
  tab.type("On 1 May", "200")
  tab.press("enter")
  expect tab.texts(css(".outcome li"))
    == ["Carry 0 heifers instead of 12", "Carry 6 cows instead of 22"]
  expect tab.stored(:local, "setup") is none
  tab.click("Use them and change my plan")
  expect grid(tab) is Grid { cows: "6", heifers: "0", .. }
  tab.click("Undo")
  tab.click("Farm figures")
  expect tab.value("On 1 May") == "1400"
}

test "with very little grass on 1 May, she's offered a plan for one cow" {
  tab = open_figures()
  tab.type("On 1 May", "20")
  expect tab.texts(css(".outcome li")).has("Carry 1 cow instead of 22")
  tab.click("Use them and change my plan")
  tab.reload()
  expect grid(tab) is Grid { cows: "1", heifers: "0", .. } and tab.is_visible("Your plan works")
  tab.click("Farm figures")
  expect tab.value("On 1 May") == "20"
}

test "in a dry summer, she keeps her herd by feeding hay" {
  set_time_limit(120s)
  tab = open_tab("/")
  try_figures(tab, dry_summer)
  expect tab.texts(css(".outcome li")) == ["Allow 100% hay instead of 0%"]
  expect not tab.is_visible(more_cattle)
  tab.click("Use them and change my plan")
  expect grid(tab) is Grid { cows: "22", heifers: "12", rest: "22", share: "100%", weeks: "0", .. }
  expect is_struck(tab, "27 days of rest")
  tab.click("75% hay")
  fault = tab.texts(css(".fault"))[0]
  expect fault.starts_with("On 9 Sep") and fault.contains("make up 78%, and you allow 75%.")
}

test "five carried bales see the herd through a late spring, and four don't" {
  tab = open_figures()
  tab.type("On 1 May", "600")
  tab.type("Bales carried over", "5")
  expect tab.texts(css(".outcome li")) == ["Allow 50% hay instead of 0%"]
  tab.type("Bales carried over", "4")
  expect tab.texts(css(".outcome li")) == ["Carry 12 cows instead of 22"]
}

test "hay that's mown but not yet in the barn can't be fed" {
  tab = open_tab("/")
  tab.click("100% hay")
  try_figures(tab, [("Growth in Top Moor", "10")])
  expect tab.texts(css(".outcome p"))[0]
    == "Your plan wouldn't work. On 11 Jun the herd would reach Top Moor and need 1 bale, when the barn has 0."
  tab.type("Bales carried over", "1")
  expect tab.is_visible("Your plan works with these figures.")
}

test "with water in only three paddocks, six changes are listed in order, and all are made" {
  set_time_limit(120s)
  tab = open_figures()
  for paddock in Paddock.all[..5] { tab.type("Water in {paddock.label}", "Never") }
  expect tab.texts(css(".outcome li")) == [
    "Allow 75% hay instead of 0%",
    "Carry 1 heifer instead of 12",
    "Carry 19 cows instead of 22",
    "Rest the grass for 16 days instead of 22",
    "Graze Far Ley for 8 days instead of 5",
    "Graze River Flat for 8 days instead of 6",
  ]
  tab.click("Use them and change my plan")
  expect summary(tab) is Totals { hay_fed: "45 bales", hay_left: "10 bales", moves: "52", .. }
}

test "a tiny, poor paddock gets a shorter turn, once the herd can give no more" {
  set_time_limit(120s)
  tab = open_tab("/")
  try_figures(tab, [
    ("Cow and calf", "30"),
    ("Hectares of Mill Close", "0.1"),
    ("Growth in Mill Close", "10"),
  ])
  expect tab.texts(css(".outcome li")) == [
    "Allow 100% hay instead of 0%",
    "Carry 0 heifers instead of 12",
    "Carry 1 cow instead of 22",
    "Graze Mill Close for 3 days instead of 4",
  ]
  tab.click("Use them and change my plan")
  expect summary(tab) is Totals { shortest_rest: "25 days", hay_fed: "8 bales", moves: "69", .. }
}

test "figures with no working plan can't be used" {
  tab = open_figures()
  for paddock in Paddock.all { tab.type("Water in {paddock.label}", "0") }
  expect tab.has_text(css(".outcome"), "On 1 May the herd would have nowhere to go")
  expect tab.is_disabled("Use these figures")
}

test "with no grass on 1 May, she's told that even one cow has no plan" {
  tab = open_figures()
  tab.type("On 1 May", "0")
  expect tab.has_text(
    css(".outcome"),
    "No working plan was found for these figures, even with one cow.",
  )
  tab.press("enter")
  expect tab.is_disabled("Use these figures") and tab.stored(:local, "setup") is none
}

const more_cattle =
  "Other turns, strips or hay may carry more cattle. You can try them in the grid afterward."

test "a list that lowers her cows or her heifers says that the farm may carry more" {
  tab = open_figures()
  cases: List<(Text, List<Text>)> = [
    ("250", ["Carry 1 cow instead of 22"]),
    ("200", ["Carry 0 heifers instead of 12", "Carry 6 cows instead of 22"]),
    ("895", ["Carry 11 heifers instead of 12"]),
  ]
  for (grass, changes) in cases {
    tab.type("On 1 May", grass)
    expect tab.texts(css(".outcome li")) == changes and tab.is_visible(more_cattle)
  }

  // Her plan works with the first, none is found for the second, and the third can't be read.
  for grass in ["1500", "0", "lots"] {
    tab.type("On 1 May", grass)
    expect not tab.is_visible(more_cattle)
    expect tab.is_visible("Your plan works with these figures.") == (grass == "1500")
  }
}

test "a list that leaves her herd alone says nothing of more cattle" {
  tab = open_figures()
  tab.type("Water in Far Ley", "100")
  expect tab.texts(css(".outcome li")) == ["Rest the grass for 21 days instead of 22"]
  expect not tab.is_visible(more_cattle)
}

// A list that scrolls by itself can end out of sight, behind the button that accepts it.
fn lists_it_all_above_the_button(tab: BrowserTab) -> Bool {
  last = tab.bounding_box(css(".outcome li:last-child"))
  last.y + last.height <= tab.bounding_box("Use them and change my plan").y
}

test "on a phone, no change is hidden behind the button that accepts it" {
  tab = open_figures()
  tab.resize(375, 630)
  for paddock in ["Oak Piece", "Far Ley", "River Flat"] { tab.type("Water in {paddock}", "60") }
  expect lists_it_all_above_the_button(tab)
}

test "in any window, she passes the whole list on her way to the button" {
  set_time_limit(120s)
  tab = open_figures()
  tab.type("On 1 May", "200")
  for paddock in Paddock.all[..5] {
    tab.type("Water in {paddock.label}", "0")
    for (width, height) in [(1366, 660), (320, 480), (740, 340)] {
      tab.resize(width, height)
      expect (paddock, width, lists_it_all_above_the_button(tab)) == (paddock, width, true)
    }
  }

  tab.click("Use them and change my plan")
  expect tab.stored(:local, "setup") is not none
}
