// When the figures in the sheet are kept or thrown away, and how they follow another tab.
import test_tabs { BrowserTab, css, open_tab }
import ./dates { Month }
import ./farm { Paddock }
import ./helpers {
  Grid, Totals, fill_in, grid, is_struck, open_figures, summary, try_figures, use_a_real_browser,
  use_figures, wait_between_clicks, water_in,
}

with test_tabs

test "figures that suit the plan are kept, and change what's struck" {
  tab = open_figures()
  tab.type("Cow and calf", "10")
  tab.type("Hectares of Long Meadow", "5.5")
  tab.type("Water in Top Moor", "72")
  expect water_in(tab, "Top Moor") == "Until 11 Jul"
  tab.click("Use these figures")
  tab.reload()
  expect tab.is_visible("Herd eats 316 kg") and not is_struck(tab, "28 cows")
  expect tab.texts(css(".crop")) == ["66 bales"]
  expect grid(tab) is Grid { cows: "22", heifers: "12", .. }
  expect tab.texts(css(".name small"))[3] == "3.5 ha · dry 12 Jul"
}

test "a canceled draft is forgotten" {
  tab = open_figures()
  tab.type("Heifer", "30")
  tab.click("Cancel")
  expect tab.is_visible("Herd eats 426 kg") and tab.is_visible("Your plan works")
  tab.click("Farm figures")
  expect tab.value("Heifer") == "8"
}

test "Escape asks before it throws typing away" {
  tab = open_figures()
  tab.type("Heifer", "9")
  tab.press("escape")
  tab.click("Keep editing")
  expect tab.value("Heifer") == "9"
  tab.press("escape")
  tab.click("Discard")
  expect tab.count(css("dialog")) == 0 and tab.is_visible("Herd eats 426 kg")
}

test "Escape asks about a mistyped figure too, which is then forgotten" {
  tab = open_figures()
  tab.type("Heifer", "80")
  tab.press("escape")
  tab.click("Discard")
  tab.click("Farm figures")
  expect tab.value("Heifer") == "8" and tab.is_visible("Your plan works with these figures.")
}

// The calendar is out of reach while the sheet is open, so this goes by where it's drawn.
fn click_the_calendar(tab: BrowserTab) {
  (lane, sheet) = (tab.bounding_boxes(css(".lane"))[0], tab.bounding_box(css("dialog")))
  tab.point_at(css("dialog"), lane.x + lane.width - 20.0 - sheet.x, lane.y + 5.0 - sheet.y)
  tab.pointer_down()
  tab.pointer_up()
  wait_between_clicks()
}

test "a click on the calendar closes the sheet, but asks before it throws typing away" {
  set_time_limit(120s)
  tab = open_figures()
  tab.resize(1366, 768)
  click_the_calendar(tab)
  expect tab.count(css("dialog")) == 0
  try_figures(tab, [("Heifer", "9")])
  click_the_calendar(tab)
  expect tab.is_visible("Discard these figures?")
  tab.click("Keep editing")
  expect tab.value("Heifer") == "9"
}

test "the browser asks before a reload exactly when the sheet has typing to lose" {
  tab = open_figures()
  (typed, button, asks) = each(
    ("7", "", true),
    ("lots", "", true),
    ("8", "", false),
    ("7", "Cancel", false),
    ("7", "Use these figures", false),
  )
  tab.type("Heifer", typed)
  if button != "" { tab.click(button) }
  tab.reload()
  expect tab.browser_messages().has("Leave site?") == asks
}

test "Enter in any field, with any key held, keeps figures only if her plan needs no change" {
  set_time_limit(120s)
  tab = open_figures()
  use_a_real_browser(tab)
  before = grid(tab)
  tab.type("On 1 May", "200")
  for field in ["On 1 May", "Hectares of Far Ley", "Water in Top Moor"] {
    for held in ["", "ctrl+", "alt+", "meta+", "ctrl+shift+", "shift+"] {
      tab.press_in(field, "{held}enter")
      expect (field, held, tab.stored(:local, "setup")) is (_, _, none)
    }
  }

  tab.type("On 1 May", "1200")
  tab.press("enter")
  expect tab.stored(:local, "setup") is not none and grid(tab) == before
}

test "the made-up figures are a draft until she uses them, and leave her plan alone" {
  tab = open_tab("/")
  use_figures(tab, [("Cow and calf", "10"), ("Hectares of Long Meadow", "5.5")])
  tab.click("24 cows")
  try_figures(tab, [("May", "")])
  tab.click(fill_in)
  expect ["Cow and calf", "Hectares of Long Meadow", "May"].map(field => tab.value(field))
    == ["15", "4.6", "55"]
  expect tab.is_visible("Your plan works with these figures.")
  tab.click("Cancel")
  expect summary(tab).hay_made == "66 bales"
  for step in ["Farm figures", fill_in, "Use these figures"] { tab.click(step) }
  expect grid(tab).cows == "24"
  expect summary(tab) is Totals { least_spare: "36%", hay_made: "55 bales", .. }
}

test "the made-up figures fill all 33 fields, whatever was in them" {
  set_time_limit(120s)
  tab = open_figures()
  var labels: List<Text> = ["Cow and calf", "Heifer", "On 1 May", "Bales carried over"]
  for month in Month.all { labels.push(month.label) }
  for paddock in Paddock.all {
    labels += ["Hectares of {paddock.label}", "Growth in {paddock.label}"]
  }

  waters = Paddock.all.map(paddock => "Water in {paddock.label}")
  made_up = (labels + waters).map(field => tab.value(field))
  typed = each("", "lots", "12")
  for field in labels { tab.type(field, typed) }
  for field in waters { tab.type(field, "12") }
  tab.click(fill_in)
  expect made_up.size == 33 and (labels + waters).map(field => tab.value(field)) == made_up
  tab.click("Use these figures")
  expect tab.count(css("dialog")) == 0
}

test "the made-up figures are guarded like her typing, and list any changes that her plan needs" {
  tab = open_tab("/")
  use_figures(tab, [("Cow and calf", "10")])
  for step in ["28 cows", "Farm figures", fill_in] { tab.click(step) }
  before = tab.stored(:local, "setup")
  expect tab.texts(css(".outcome li")) == ["Allow 25% hay instead of 0%"]
  tab.press_in("Heifer", "enter")
  tab.press("escape")
  tab.click("Keep editing")
  expect tab.stored(:local, "setup") == before
  tab.click("Use them and change my plan")
  expect grid(tab) is Grid { cows: "28", heifers: "12", rest: "22", share: "25%", .. }
  expect tab.is_visible("Herd eats 516 kg")
}

test "what's listed follows another tab's change, which accepting doesn't undo" {
  (tab, other) = (open_figures(), open_tab("/"))
  tab.type("On 1 May", "200")
  other.click("4 heifers")
  other.click("20 days of rest")
  before = grid(other)

  // The first strip offers 95 kg a day, which is enough for four heifers with four cows.
  expect tab.texts(css(".outcome li")) == ["Carry 4 cows instead of 22"]
  tab.click("Use them and change my plan")
  expect grid(other) == Grid { ..before, cows: "4", heifers: "4" }
}

test "every field follows another tab's figures, unless she has changed it here" {
  set_time_limit(120s)

  // Each has its label, what's typed here, and what's saved there.
  var typings: List<(Text, Text, Text)> = [
    ("Cow and calf", "14", "13"), ("Heifer", "7", "6"), ("On 1 May", "1500", "1600"),
    ("Bales carried over", "10", "20"),
  ]
  for month in Month.all { typings.push((month.label, "60", "70")) }
  for paddock in Paddock.all {
    typings.push(("Hectares of {paddock.label}", "5.5", "6.5"))
    typings.push(("Growth in {paddock.label}", "130", "140"))
    typings.push(("Water in {paddock.label}", "151", if Int(paddock) < 4 { "150" } else { "153" }))
  }

  (tab, other, half) = (open_figures(), open_figures(), each(0, 1))
  for at, (field, here, there) in typings {
    if at % 2 == half { tab.type(field, here) }
    other.type(field, there)
  }

  other.click("Use these figures")
  tab.click("Use these figures")
  other.click("Farm figures")
  for at, (field, here, there) in typings {
    expect (field, other.value(field)) == (field, if at % 2 == half { here } else { there })
  }
}

test "another tab's figures neither count as her typing nor mend it" {
  set_time_limit(120s)
  (untouched, mistyped, other) = (open_figures(), open_figures(), open_tab("/"))
  mistyped.type("Heifer", "lots")
  for appetite in ["7", "6"] {
    use_figures(other, [("Heifer", appetite)])
    expect untouched.value("Heifer") == appetite and mistyped.value("Heifer") == "lots"
  }

  untouched.press("escape")
  expect untouched.count(css("dialog")) == 0
}
