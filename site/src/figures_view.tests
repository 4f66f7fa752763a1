import test_tabs { BrowserTab, css, open_tab }
import ./helpers {
  Grid, Totals, dry_summer, grid, is_struck, open_figures, open_on_a_phone, scroll_from_each,
  summary, swipe, try_figures, use_a_real_browser, use_figures, wait_between_clicks, water_in,
}

with test_tabs

test "figures that suit the plan are kept, and change what's struck" {
  tab = open_figures()
  tab.type("Cow and calf", "10")
  tab.type("Hectares of Long Meadow", "5.5")
  tab.type("Water in Top Moor", "72")
  expect water_in(tab, "Top Moor") == "Until 11 Jul"
  tab.click("Use these figures")
  tab.reload()
  expect tab.is_visible("Herd eats 316 kg") and not is_struck(tab, "28 cows")
  expect tab.texts(css(".crop")) == ["66 bales"]
  expect grid(tab) is Grid { cows: "22", heifers: "12", .. }
  expect tab.texts(css(".name small"))[3] == "3.5 ha · dry 12 Jul"
}

test "each growth figure goes to its own month or paddock" {
  tab = open_figures()
  tab.type("May", "100")
  tab.type("September", "50")
  tab.type("Growth in Home Field", "200")
  tab.click("Use these figures")

  // Each paddock's feed is in tenths of a kilogram.
  may = (4760 + 1596 + 1575 + 1827 + 2310 + 2827 + 1694) / 10
  september = (2380 + 1748 + 914 + 1155 + 1414 + 847) / 10
  expect tab.has_text(css(".feed"), "{may.with_commas()} kg → {september} kg")
}

test "figures that break the plan change it only when she accepts what's listed" {
  tab = open_figures()
  tab.type("On 1 May", "200")
  tab.press("enter")
  expect tab.texts(css(".outcome li"))
    == ["Carry 0 heifers instead of 12", "Carry 6 cows instead of 22"]
  expect tab.stored(:local, "setup") is none
  tab.click("Use them and change my plan")
  expect grid(tab) is Grid { cows: "6", heifers: "0", .. }
  tab.click("Undo")
  tab.click("Farm figures")
  expect tab.value("On 1 May") == "1400"
}

test "a canceled draft is forgotten" {
  tab = open_figures()
  tab.type("Heifer", "30")
  tab.click("Cancel")
  expect tab.is_visible("Herd eats 426 kg") and tab.is_visible("Your plan works")
  tab.click("Farm figures")
  expect tab.value("Heifer") == "8"
}

test "Escape asks before it throws typing away" {
  tab = open_figures()
  tab.type("Heifer", "9")
  tab.press("escape")
  tab.click("Keep editing")
  expect tab.value("Heifer") == "9"
  tab.press("escape")
  tab.click("Discard")
  expect tab.count(css("dialog")) == 0 and tab.is_visible("Herd eats 426 kg")
}

test "figures with no working plan can't be used" {
  tab = open_figures()
  for paddock in Paddock.all { tab.type("Water in {paddock.label}", "0") }
  expect tab.has_text(css(".outcome"), "On 1 May the herd would have nowhere to go")
  expect tab.is_disabled("Use these figures")
}

test "with very little grass on 1 May, she's offered a plan for one cow" {
  tab = open_figures()
  tab.type("On 1 May", "20")
  expect tab.texts(css(".outcome li")).has("Carry 1 cow instead of 22")
  tab.click("Use them and change my plan")
  tab.reload()
  expect grid(tab) is Grid { cows: "1", heifers: "0", .. } and tab.is_visible("Your plan works")
  tab.click("Farm figures")
  expect tab.value("On 1 May") == "20"
}

test "with no grass on 1 May, she's told that even one cow has no plan" {
  tab = open_figures()
  tab.type("On 1 May", "0")
  expect tab.has_text(
    css(".outcome"),
    "No working plan was found for these figures, even with one cow.",
  )
  tab.press("enter")
  expect tab.is_disabled("Use these figures") and tab.stored(:local, "setup") is none
}

test "a blank or mistyped figure stops the form" {
  tab = open_figures()
  tab.type(each("Heifer", "Hectares of Far Ley"), each("", "lots", "0", "500"))
  tab.click("Use these figures")
  expect tab.is_visible("Use these figures") and tab.stored(:local, "setup") is none
}

test "a mistyped figure is named, and there's no verdict until it's mended" {
  tab = open_figures()
  tab.type("Cow and calf", each("45", "12.5", "0", "lots", ""))
  expect tab.texts(css(".outcome p, .outcome li")) == [
    "These figures can't be tried yet. Please enter:",
    "Cow and calf: a whole number from 1 to 40",
  ]
  expect tab.texts(css(".verdict strong")) == ["With your earlier figures"]
  tab.type("Cow and calf", "12")
  expect tab.texts(css(".outcome p, .outcome li")) == ["Your plan works with these figures."]
  expect tab.texts(css(".verdict strong")) == ["Preview: these figures"]
}

test "each field takes just the range that she's told" {
  tab = open_figures()
  (field, low, high) = each(
    ("Cow and calf", 1, 40),
    ("Heifer", 1, 40),
    ("On 1 May", 0, 3000),
    ("August", 0, 150),
    ("Bales carried over", 0, 999),
    ("Growth in Top Moor", 10, 200),
  )
  for outside in [low - 1, high + 1] {
    tab.type(field, "{outside}")
    expect tab.texts(css(".outcome li")) == ["{field}: a whole number from {low} to {high}"]
  }

  for inside in [low, high] {
    tab.type(field, "{inside}")
    expect tab.texts(css(".outcome strong"))[0].starts_with("Your plan")
  }
}

test "mistyped figures withdraw an offer, and stay listed while she types in other fields" {
  tab = open_figures()
  tab.type("On 1 May", "200")
  expect tab.is_visible("Use them and change my plan")
  tab.type("Hectares of Far Ley", each("3.25", "100", "0"))
  tab.type("June", "4o")
  tab.type("Heifer", "9")
  tab.press("enter")
  expect tab.texts(css(".outcome li")) == [
    "June: a whole number from 0 to 150",
    "Hectares of Far Ley: from 0.1 to 99.9, to one decimal place",
  ]
  expect tab.value("June") == "4o" and not tab.is_visible("Use them and change my plan")
  expect tab.stored(:local, "setup") is none
}

test "Escape asks about a mistyped figure too, which is then forgotten" {
  tab = open_figures()
  tab.type("Heifer", "80")
  tab.press("escape")
  tab.click("Discard")
  tab.click("Farm figures")
  expect tab.value("Heifer") == "8" and tab.is_visible("Your plan works with these figures.")
}

test "what's listed follows another tab's change, which accepting doesn't undo" {
  (tab, other) = (open_figures(), open_tab("/"))
  tab.type("On 1 May", "200")
  other.click("4 heifers")
  other.click("20 days of rest")
  before = grid(other)

  // The first strip offers 95 kg a day, which is enough for four heifers with four cows.
  expect tab.texts(css(".outcome li")) == ["Carry 4 cows instead of 22"]
  tab.click("Use them and change my plan")
  expect grid(other) == Grid { ..before, cows: "4", heifers: "4" }
}

test "Enter in any field, with any key held, keeps figures only if her plan needs no change" {
  set_time_limit(120s)
  tab = open_figures()
  use_a_real_browser(tab)
  before = grid(tab)
  tab.type("On 1 May", "200")
  for field in ["On 1 May", "Hectares of Far Ley", "Water in Top Moor"] {
    for held in ["", "ctrl+", "alt+", "meta+", "ctrl+shift+", "shift+"] {
      tab.press_in(field, "{held}enter")
      expect (field, held, tab.stored(:local, "setup")) is (_, _, none)
    }
  }

  tab.type("On 1 May", "1200")
  tab.press("enter")
  expect tab.stored(:local, "setup") is not none and grid(tab) == before
}

// A list that scrolls by itself can end out of sight, behind the button that accepts it.
fn lists_it_all_above_the_button(tab: BrowserTab) -> Bool {
  last = tab.bounding_box(css(".outcome li:last-child"))
  last.y + last.height <= tab.bounding_box("Use them and change my plan").y
}

test "on a phone, no change is hidden behind the button that accepts it" {
  tab = open_figures()
  tab.resize(375, 630)
  for paddock in ["Oak Piece", "Far Ley", "River Flat"] { tab.type("Water in {paddock}", "60") }
  expect lists_it_all_above_the_button(tab)
}

test "in any window, she passes the whole list on her way to the button" {
  set_time_limit(120s)
  tab = open_figures()
  tab.type("On 1 May", "200")
  for paddock in Paddock.all[..5] {
    tab.type("Water in {paddock.label}", "0")
    for (width, height) in [(1366, 660), (320, 480), (740, 340)] {
      tab.resize(width, height)
      expect (paddock, width, lists_it_all_above_the_button(tab)) == (paddock, width, true)
    }
  }

  tab.click("Use them and change my plan")
  expect tab.stored(:local, "setup") is not none
}

test "every field follows another tab's figures, unless she has changed it here" {
  set_time_limit(120s)

  // Each has its label, what's typed here, and what's saved there.
  var typings: List<(Text, Text, Text)> = [
    ("Cow and calf", "14", "13"), ("Heifer", "7", "6"), ("On 1 May", "1500", "1600"),
    ("Bales carried over", "10", "20"),
  ]
  for month in Month.all { typings.push((month.label, "60", "70")) }
  for paddock in Paddock.all {
    typings.push(("Hectares of {paddock.label}", "5.5", "6.5"))
    typings.push(("Growth in {paddock.label}", "130", "140"))
    typings.push(("Water in {paddock.label}", "151", if Int(paddock) < 4 { "150" } else { "153" }))
  }

  (tab, other, half) = (open_figures(), open_figures(), each(0, 1))
  for at, (field, here, there) in typings {
    if at % 2 == half { tab.type(field, here) }
    other.type(field, there)
  }

  other.click("Use these figures")
  tab.click("Use these figures")
  other.click("Farm figures")
  for at, (field, here, there) in typings {
    expect (field, other.value(field)) == (field, if at % 2 == half { here } else { there })
  }
}

test "another tab's figures neither count as her typing nor mend it" {
  set_time_limit(120s)
  (untouched, mistyped, other) = (open_figures(), open_figures(), open_tab("/"))
  mistyped.type("Heifer", "lots")
  for appetite in ["7", "6"] {
    use_figures(other, [("Heifer", appetite)])
    expect untouched.value("Heifer") == appetite and mistyped.value("Heifer") == "lots"
  }

  untouched.press("escape")
  expect untouched.count(css("dialog")) == 0
}

test "the browser asks before a reload exactly when the sheet has typing to lose" {
  tab = open_figures()
  (typed, button, asks) = each(
    ("7", "", true),
    ("lots", "", true),
    ("8", "", false),
    ("7", "Cancel", false),
    ("7", "Use these figures", false),
  )
  tab.type("Heifer", typed)
  if button != "" { tab.click(button) }
  tab.reload()
  expect tab.browser_messages().has("Leave site?") == asks
}

test "the sheet says that the grass she enters leaves out the stubble" {
  expect open_figures().has_text(css(".entries"), "above the stubble")
}

const more_cattle =
  "Other turns, strips or hay may carry more cattle. You can try them in the grid afterward."

test "a list that lowers her cows or her heifers says that the farm may carry more" {
  tab = open_figures()
  cases: List<(Text, List<Text>)> = [
    ("250", ["Carry 1 cow instead of 22"]),
    ("200", ["Carry 0 heifers instead of 12", "Carry 6 cows instead of 22"]),
    ("895", ["Carry 11 heifers instead of 12"]),
  ]
  for (grass, changes) in cases {
    tab.type("On 1 May", grass)
    expect tab.texts(css(".outcome li")) == changes and tab.is_visible(more_cattle)
  }

  // Her plan works with the first, none is found for the second, and the third can't be read.
  for grass in ["1500", "0", "lots"] {
    tab.type("On 1 May", grass)
    expect not tab.is_visible(more_cattle)
    expect tab.is_visible("Your plan works with these figures.") == (grass == "1500")
  }
}

test "a list that leaves her herd alone says nothing of more cattle" {
  tab = open_figures()
  tab.type("Water in Far Ley", "100")
  expect tab.texts(css(".outcome li")) == ["Rest the grass for 21 days instead of 22"]
  expect not tab.is_visible(more_cattle)
}

test "the sheet says, beside the appetites, to round them up" {
  expect open_figures().has_text(css("fieldset:first-of-type"), "Round up to whole kilograms.")
}

test "the bales carried over are checked and kept like any figure" {
  tab = open_figures()
  expect tab.value("Bales carried over") == "0"
  for mistyped in ["1000", "-1", "2.5", ""] {
    tab.type("Bales carried over", mistyped)
    expect tab.texts(css(".outcome p, .outcome li")) == [
      "These figures can't be tried yet. Please enter:",
      "Bales carried over: a whole number from 0 to 999",
    ]
  }

  tab.type("Bales carried over", "17")
  tab.click("Use these figures")
  tab.reload()
  tab.click("Farm figures")
  expect tab.value("Bales carried over") == "17"
}

test "in a dry summer, she keeps her herd by feeding hay" {
  set_time_limit(120s)
  tab = open_tab("/")
  try_figures(tab, dry_summer)
  expect tab.texts(css(".outcome li")) == ["Allow 100% hay instead of 0%"]
  expect not tab.is_visible(more_cattle)
  tab.click("Use them and change my plan")
  expect grid(tab) is Grid { cows: "22", heifers: "12", rest: "22", share: "100%", weeks: "0", .. }
  expect is_struck(tab, "27 days of rest")
  tab.click("75% hay")
  fault = tab.texts(css(".fault"))[0]
  expect fault.starts_with("On 9 Sep") and fault.contains("make up 78%, and you allow 75%.")
}

test "five carried bales see the herd through a late spring, and four don't" {
  tab = open_figures()
  tab.type("On 1 May", "600")
  tab.type("Bales carried over", "5")
  expect tab.texts(css(".outcome li")) == ["Allow 50% hay instead of 0%"]
  tab.type("Bales carried over", "4")
  expect tab.texts(css(".outcome li")) == ["Carry 12 cows instead of 22"]
}

test "hay that's mown but not yet in the barn can't be fed" {
  tab = open_tab("/")
  tab.click("100% hay")
  try_figures(tab, [("Growth in Top Moor", "10")])
  expect tab.texts(css(".outcome p"))[0]
    == "Your plan wouldn't work. On 11 Jun the herd would reach Top Moor and need 1 bale, when the barn has 0."
  tab.type("Bales carried over", "1")
  expect tab.is_visible("Your plan works with these figures.")
}

const fill_in = "Fill in the made-up figures"

test "the made-up figures are a draft until she uses them, and leave her plan alone" {
  tab = open_tab("/")
  use_figures(tab, [("Cow and calf", "10"), ("Hectares of Long Meadow", "5.5")])
  tab.click("24 cows")
  try_figures(tab, [("May", "")])
  tab.click(fill_in)
  expect ["Cow and calf", "Hectares of Long Meadow", "May"].map(field => tab.value(field))
    == ["15", "4.6", "55"]
  expect tab.is_visible("Your plan works with these figures.")
  tab.click("Cancel")
  expect summary(tab).hay_made == "66 bales"
  for step in ["Farm figures", fill_in, "Use these figures"] { tab.click(step) }
  expect grid(tab).cows == "24"
  expect summary(tab) is Totals { least_spare: "36%", hay_made: "55 bales", .. }
}

test "the made-up figures fill all 33 fields, whatever was in them" {
  set_time_limit(120s)
  tab = open_figures()
  var labels: List<Text> = ["Cow and calf", "Heifer", "On 1 May", "Bales carried over"]
  for month in Month.all { labels.push(month.label) }
  for paddock in Paddock.all {
    labels += ["Hectares of {paddock.label}", "Growth in {paddock.label}"]
  }

  waters = Paddock.all.map(paddock => "Water in {paddock.label}")
  made_up = (labels + waters).map(field => tab.value(field))
  typed = each("", "lots", "12")
  for field in labels { tab.type(field, typed) }
  for field in waters { tab.type(field, "12") }
  tab.click(fill_in)
  expect made_up.size == 33 and (labels + waters).map(field => tab.value(field)) == made_up
  tab.click("Use these figures")
  expect tab.count(css("dialog")) == 0
}

test "the made-up figures are guarded like her typing, and list any changes that her plan needs" {
  tab = open_tab("/")
  use_figures(tab, [("Cow and calf", "10")])
  for step in ["28 cows", "Farm figures", fill_in] { tab.click(step) }
  before = tab.stored(:local, "setup")
  expect tab.texts(css(".outcome li")) == ["Allow 25% hay instead of 0%"]
  tab.press_in("Heifer", "enter")
  tab.press("escape")
  tab.click("Keep editing")
  expect tab.stored(:local, "setup") == before
  tab.click("Use them and change my plan")
  expect grid(tab) is Grid { cows: "28", heifers: "12", rest: "22", share: "25%", .. }
  expect tab.is_visible("Herd eats 516 kg")
}

test "at 390 wide, nothing in the sheet scrolls sideways, whatever it says" {
  set_time_limit(120s)
  tab = open_figures()
  tab.resize(390, 800)
  for grass in ["1500", "200", "0", "lots"] {
    tab.type("On 1 May", grass)
    for part in ["html", "dialog", "dialog form", ".entries", ".lands", ".outcome"] {
      expect (grass, part, tab.overflows_horizontally(css(part))) == (grass, part, false)
    }
  }

  // A real browser also refuses to submit a field that's still marked as mistyped.
  for step in [fill_in, "Use these figures"] { tab.click(step) }
  expect tab.count(css("dialog")) == 0
}

fn visits_to_top_moor(tab: BrowserTab) -> Text { tab.name_of(css(".lane[data-paddock=top_moor]")) }

test "a swipe that starts on a paddock's water scrolls the sheet, and leaves the date alone" {
  set_time_limit(120s)
  tab = open_on_a_phone()
  tab.tap("Farm figures")
  tab.type("Cow and calf", "14")
  expect swipe(tab, "Water in Top Moor", -400.0) and swipe(tab, "Water in Home Field", 400.0)
  tab.tap("Use these figures")
  expect tab.texts(css(".name small"))[..4]
    == ["3.4 ha", "4.6 ha", "2.8 ha · dry 1 Aug", "3.5 ha · dry 11 Jul"]
  expect visits_to_top_moor(tab) == "Top Moor is grazed from 10 May and 11 Jun"
  expect summary(tab) is Totals { least_spare: "64%", moves: "67", .. }
}

test "scrolling the sheet changes no figure, whichever control it starts on" {
  set_time_limit(240s)
  tab = open_on_a_phone()
  tab.tap("Farm figures")
  before = tab.screen()
  controls = css(".entries :is(input, select, button, [tabindex]):not(.lands)")
  expect tab.count(controls) == 33
  scroll_from_each(tab, css(".entries"), controls, () => tab.screen() == before)
}

// A test can't reach into the browser's own list, so `type` stands for a click or a tap in it.
test "Top Moor can be given water until exactly 31 Jul, by mouse, by touch or by keys" {
  set_time_limit(120s)
  means = each("mouse", "touch", "keys")
  tab = if means == "touch" { open_on_a_phone() } else { open_tab("/") }
  if means != "touch" { tab.resize(1366, 768) }
  tab.click("Farm figures")
  expect not tab.overflows_horizontally(css("dialog, .entries, .lands"))
  if means == "keys" {
    for _ in 0..21 { tab.press_in("Water in Top Moor", "down") }
  } else {
    tab.type("Water in Top Moor", "Until 31 Jul")
  }

  tab.press_in("Use these figures", "enter")
  expect visits_to_top_moor(tab) == "Top Moor is grazed from 10 May, 11 Jun and 18 Jul"
  expect summary(tab).moves == "66"
  tab.reload()
  tab.click("Farm figures")
  expect water_in(tab, "Top Moor") == "Until 31 Jul"
}

// Each answer's position is the number of days with water, which is what's saved.
fn water_answers() -> List<Text> {
  var answers: List<Text> = ["Never"]
  for (month, days) in [("May", 31), ("Jun", 30), ("Jul", 31), ("Aug", 31), ("Sep", 29)] {
    for day in 1..=days { answers.push("Until {day} {month}") }
  }

  answers + ["All season"]
}

test "each paddock's water has an option of its own for every date" {
  tab = open_figures()
  for paddock in Paddock.all {
    expect tab.texts(css("[aria-label='Water in {paddock.label}'] option")) == water_answers()
  }
}

test "each date that she picks is the one that's tried" {
  set_time_limit(240s)
  tab = open_figures()
  for days, answer in water_answers() {
    tab.type("Water in Top Moor", answer)
    expect (tab.value("Water in Top Moor"), water_in(tab, "Top Moor")) == ("{days}", answer)
  }
}

test "the first and last answers for water are saved as they always were" {
  set_time_limit(120s)
  days = each(0, 1, 152, 153)
  tab = open_figures()
  tab.type("Water in Top Moor", water_answers()[days])
  tab.click(css(".outcome .primary"))
  expect (tab.stored(:local, "setup") else "").contains(`"vigor":75,"dry_from":` + "{days}}")
  tab.reload()
  tab.click("Farm figures")
  expect water_in(tab, "Top Moor") == water_answers()[days]
}

test "with water in only three paddocks, six changes are listed in order, and all are made" {
  set_time_limit(120s)
  tab = open_figures()
  for paddock in Paddock.all[..5] { tab.type("Water in {paddock.label}", "Never") }
  expect tab.texts(css(".outcome li")) == [
    "Allow 75% hay instead of 0%",
    "Carry 1 heifer instead of 12",
    "Carry 19 cows instead of 22",
    "Rest the grass for 16 days instead of 22",
    "Graze Far Ley for 8 days instead of 5",
    "Graze River Flat for 8 days instead of 6",
  ]
  tab.click("Use them and change my plan")
  expect summary(tab) is Totals { hay_fed: "45 bales", hay_left: "10 bales", moves: "52", .. }
}

test "a tiny, poor paddock gets a shorter turn, once the herd can give no more" {
  set_time_limit(120s)
  tab = open_tab("/")
  try_figures(tab, [
    ("Cow and calf", "30"),
    ("Hectares of Mill Close", "0.1"),
    ("Growth in Mill Close", "10"),
  ])
  expect tab.texts(css(".outcome li")) == [
    "Allow 100% hay instead of 0%",
    "Carry 0 heifers instead of 12",
    "Carry 1 cow instead of 22",
    "Graze Mill Close for 3 days instead of 4",
  ]
  tab.click("Use them and change my plan")
  expect summary(tab) is Totals { shortest_rest: "25 days", hay_fed: "8 bales", moves: "69", .. }
}

test "several mistakes are listed in the sheet's order, and not in the order that she made them" {
  tab = open_tab("/")
  try_figures(tab, [
    ("Growth in Home Field", "201"),
    ("Bales carried over", ""),
    ("Hectares of Long Meadow", "100"),
    ("September", "151"),
    ("Heifer", "41"),
  ])
  expect tab.texts(css(".outcome li")) == [
    "Heifer: a whole number from 1 to 40",
    "September: a whole number from 0 to 150",
    "Bales carried over: a whole number from 0 to 999",
    "Growth in Home Field: a whole number from 10 to 200",
    "Hectares of Long Meadow: from 0.1 to 99.9, to one decimal place",
  ]
}

// The calendar is out of reach while the sheet is open, so this goes by where it's drawn.
fn click_the_calendar(tab: BrowserTab) {
  (lane, sheet) = (tab.bounding_boxes(css(".lane"))[0], tab.bounding_box(css("dialog")))
  tab.point_at(css("dialog"), lane.x + lane.width - 20.0 - sheet.x, lane.y + 5.0 - sheet.y)
  tab.pointer_down()
  tab.pointer_up()
  wait_between_clicks()
}

test "a click on the calendar closes the sheet, but asks before it throws typing away" {
  set_time_limit(120s)
  tab = open_figures()
  tab.resize(1366, 768)
  click_the_calendar(tab)
  expect tab.count(css("dialog")) == 0
  try_figures(tab, [("Heifer", "9")])
  click_the_calendar(tab)
  expect tab.is_visible("Discard these figures?")
  tab.click("Keep editing")
  expect tab.value("Heifer") == "9"
}
