import test_tabs { BrowserTab, css, open_tab, wait }
import ./helpers { Totals, dry_summer, summary, try_figures }

with test_tabs

fn hay(tab: BrowserTab) -> Text {
  shown = summary(tab)
  "{shown.hay_made} made, {shown.hay_fed} fed, {shown.hay_left} left"
}

test "each total has its label" {
  expect open_tab("/").texts(css(".summary dt")) == [
    "Shortest rest",
    "Least grass to spare",
    "Hay made",
    "Hay fed",
    "Left for winter",
    "Herd moves",
  ]
}

test "the totals follow the plan" {
  tab = open_tab("/")

  // The rounds have 13, 13, 15, 14 and 13 stays, and there's a move between each two.
  expect summary(tab) is Totals { shortest_rest: "26 days", moves: "67", .. }
  expect hay(tab) == "55 bales made, 0 bales fed, 55 bales left"

  // With ten cows, the tightest stay is the first, which offers 1,999 kg for 738.
  tab.click("10 cows")
  expect summary(tab).least_spare == "170%"
  tab.click("No hay from Long Meadow")
  expect summary(tab).hay_made == "0 bales"
}

test "the chart sets the herd's appetite against the feed that grows" {
  tab = open_tab("/")
  expect tab.is_visible("Herd eats 426 kg") and tab.attribute(css(".appetite"), "y1") == "-426"
  points = tab.attribute(css(".feed polygon"), "points") else ""
  expect points.starts_with("0,0 0,-788 1,-788 ") and points.ends_with(" 153,-263 153,0")
  expect tab.texts(css("[data-paddock=long_meadow] .crop")) == ["55 bales"]
}

test "a preview's totals stand beside her own" {
  tab = open_tab("/")
  tab.click("2 days in River Flat")

  // The round loses four days.
  expect summary(tab).shortest_rest == "22 days"
  expect tab.texts(css(".summary small"))[0] == "from 26"
}

test "a total of one is singular" {
  tab = open_tab("/")
  try_figures(tab, [("Hectares of Long Meadow", "0.1")])
  expect summary(tab).hay_made == "1 bale"
}

test "when hay is fed, the spare grass is below zero, and isn't called enough" {
  tab = open_tab("/")
  tab.click("25% hay")
  expect tab.texts(css(".verdict span")) == ["Water and enough rested grass on all 153 days"]
  tab.click("27 cows")
  expect tab.texts(css(".verdict strong, .verdict span"))
    == ["Your plan works", "Water and rest on all 153 days, with hay fed"]
  expect summary(tab).least_spare == "-3%"
  expect hay(tab) == "55 bales made, 1 bale fed, 54 bales left"
}

test "the hay that's fed and left is previewed beside her own" {
  tab = open_tab("/")
  tab.click("100% hay")
  expect hay(tab) == "55 bales made, 0 bales fed, 55 bales left"
  tab.hover("35 cows")
  wait(200ms)
  labeled = tab.texts(css(".summary dl > div"))
  expect labeled.has("Hay fed 43 balesfrom 0") and labeled.has("Left for winter 12 balesfrom 55")
}

test "what winter needs follows the herd and the weeks on show" {
  tab = open_tab("/")
  tab.click("4 weeks of winter hay")
  expect tab.is_visible("Left for winter (needs 48)")
  tab.click("6 weeks of winter hay")
  expect tab.is_visible("Left for winter (needs 72)")
  tab.click("26 cows")
  expect tab.is_visible("Left for winter (needs 55)")
  expect hay(tab) == "55 bales made, 0 bales fed, 55 bales left"
  for step in ["Undo", "July hay from Top Moor"] { tab.click(step) }
  expect hay(tab) == "97 bales made, 0 bales fed, 97 bales left"
}

test "the hay adds up in a dry summer, and with bales carried over" {
  tab = open_tab("/")
  tab.click("100% hay")
  try_figures(tab, dry_summer)
  expect hay(tab) == "55 bales made, 29 bales fed, 26 bales left"
  tab.click("Cancel")
  try_figures(tab, [("Bales carried over", "5")])
  expect hay(tab) == "55 bales made, 0 bales fed, 60 bales left"
  tab.type("On 1 May", "600")
  expect hay(tab) == "49 bales made, 5 bales fed, 49 bales left"
}

test "on a laptop, the sheet of figures covers none of the totals" {
  tab = open_tab("/")
  tab.resize(1366, 768)
  tab.click("Farm figures")
  expect tab.bounding_box(css(".summary dl")).x >= tab.bounding_box(css("dialog")).width
}
