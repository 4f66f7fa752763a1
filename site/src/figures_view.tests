// The sheet's fields, its lists of water dates, and how it scrolls.
import test_tabs { BrowserTab, css, open_tab }
import ./helpers {
  Totals, fill_in, open_figures, open_on_a_phone, scroll_from_each, summary, swipe, water_in,
}

with test_tabs

test "each growth figure goes to its own month or paddock" {
  tab = open_figures()
  tab.type("May", "100")
  tab.type("September", "50")
  tab.type("Growth in Home Field", "200")
  tab.click("Use these figures")

  // Each paddock's feed is in tenths of a kilogram.
  may = (4760 + 1596 + 1575 + 1827 + 2310 + 2827 + 1694) / 10
  september = (2380 + 1748 + 914 + 1155 + 1414 + 847) / 10
  expect tab.has_text(css(".feed"), "{may.with_commas()} kg → {september} kg")
}

test "the sheet says that the grass she enters leaves out the stubble" {
  expect open_figures().has_text(css(".entries"), "above the stubble")
}

test "the sheet says, beside the appetites, to round them up" {
  expect open_figures().has_text(css("fieldset:first-of-type"), "Round up to whole kilograms.")
}

// Each answer's position is the number of days with water, which is what's saved.
fn water_answers() -> List<Text> {
  var answers: List<Text> = ["Never"]
  for (month, days) in [("May", 31), ("Jun", 30), ("Jul", 31), ("Aug", 31), ("Sep", 29)] {
    for day in 1..=days { answers.push("Until {day} {month}") }
  }

  answers + ["All season"]
}

test "each paddock's water has an option of its own for every date" {
  tab = open_figures()
  for paddock in Paddock.all {
    expect tab.texts(css("[aria-label='Water in {paddock.label}'] option")) == water_answers()
  }
}

test "each date that she picks is the one that's tried" {
  set_time_limit(240s)
  tab = open_figures()
  for days, answer in water_answers() {
    tab.type("Water in Top Moor", answer)
    expect (tab.value("Water in Top Moor"), water_in(tab, "Top Moor")) == ("{days}", answer)
  }
}

test "the first and last answers for water are saved as they always were" {
  set_time_limit(120s)
  days = each(0, 1, 152, 153)
  tab = open_figures()
  tab.type("Water in Top Moor", water_answers()[days])
  tab.click(css(".outcome .primary"))
  expect (tab.stored(:local, "setup") else "").contains(`"vigor":75,"dry_from":` + "{days}}")
  tab.reload()
  tab.click("Farm figures")
  expect water_in(tab, "Top Moor") == water_answers()[days]
}

fn visits_to_top_moor(tab: BrowserTab) -> Text { tab.name_of(css(".lane[data-paddock=top_moor]")) }

// A test can't reach into the browser's own list, so `type` stands for a click or a tap in it.
test "Top Moor can be given water until exactly 31 Jul, by mouse, by touch or by keys" {
  set_time_limit(120s)
  means = each("mouse", "touch", "keys")
  tab = if means == "touch" { open_on_a_phone() } else { open_tab("/") }
  if means != "touch" { tab.resize(1366, 768) }
  tab.click("Farm figures")
  expect not tab.overflows_horizontally(css("dialog, .entries, .lands"))
  if means == "keys" {
    for _ in 0..21 { tab.press_in("Water in Top Moor", "down") }
  } else {
    tab.type("Water in Top Moor", "Until 31 Jul")
  }

  tab.press_in("Use these figures", "enter")
  expect visits_to_top_moor(tab) == "Top Moor is grazed from 10 May, 11 Jun and 18 Jul"
  expect summary(tab).moves == "66"
  tab.reload()
  tab.click("Farm figures")
  expect water_in(tab, "Top Moor") == "Until 31 Jul"
}

test "a swipe that starts on a paddock's water scrolls the sheet, and leaves the date alone" {
  set_time_limit(120s)
  tab = open_on_a_phone()
  tab.tap("Farm figures")
  tab.type("Cow and calf", "14")
  expect swipe(tab, "Water in Top Moor", -400.0) and swipe(tab, "Water in Home Field", 400.0)
  tab.tap("Use these figures")
  expect tab.texts(css(".name small"))[..4]
    == ["3.4 ha", "4.6 ha", "2.8 ha · dry 1 Aug", "3.5 ha · dry 11 Jul"]
  expect visits_to_top_moor(tab) == "Top Moor is grazed from 10 May and 11 Jun"
  expect summary(tab) is Totals { least_spare: "64%", moves: "67", .. }
}

test "scrolling the sheet changes no figure, whichever control it starts on" {
  set_time_limit(240s)
  tab = open_on_a_phone()
  tab.tap("Farm figures")
  before = tab.screen()
  controls = css(".entries :is(input, select, button, [tabindex]):not(.lands)")
  expect tab.count(controls) == 33
  scroll_from_each(tab, css(".entries"), controls, () => tab.screen() == before)
}

test "at 390 wide, nothing in the sheet scrolls sideways, whatever it says" {
  set_time_limit(120s)
  tab = open_figures()
  tab.resize(390, 800)
  for grass in ["1500", "200", "0", "lots"] {
    tab.type("On 1 May", grass)
    for part in ["html", "dialog", "dialog form", ".entries", ".lands", ".outcome"] {
      expect (grass, part, tab.overflows_horizontally(css(part))) == (grass, part, false)
    }
  }

  // A real browser also refuses to submit a field that's still marked as mistyped.
  for step in [fill_in, "Use these figures"] { tab.click(step) }
  expect tab.count(css("dialog")) == 0
}
