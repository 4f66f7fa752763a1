import test_tabs { BrowserTab, css, open_tab }
import ./dates { Month }
import ./farm { Paddock }
import ./helpers {
  Grid, Totals, grid, is_chosen, is_struck, summary, use_a_real_browser, wait_between_clicks,
  water_in,
}

with test_tabs

test "a struck option names the choices in its way, and marks them in the grid" {
  tab = open_tab("/")
  expect tab.count(css(".stay.faulty")) == 0
  tab.click("2 days in River Flat")
  expect tab.is_visible("River Flat would have 3 strips for 2 days, and each needs a whole day.")
  expect tab.texts(css(".blockers strong")) == ["3 strips in River Flat."]
  expect tab.attribute(css(".in-the-way"), "aria-label") == "3 strips in River Flat"
  tab.click("28 cows")
  expect tab.texts(css(".blockers li"))[0] == "12 heifers. The herd would eat 516 kg a day."
  expect tab.count(css(".stay.faulty")) > 0
}

test "strips are blamed for a strip's rest, and not for the dates of the turns" {
  tab = open_tab("/")
  tab.click("July hay from Far Ley")
  expect tab.texts(css(".blockers li")) == [
    "22 days of rest. No strip may be grazed again sooner.",
    "5 days in Home Field, 5 days in Long Meadow, 4 days in Oak Piece, 6 days in River Flat and "
      + "4 days in Mill Close. The herd is back only 21 days after it left.",
    "2 strips in Home Field. This sets how long each strip is grazed, and how long it rests.",
  ]
}

test "accepting a fix makes those two changes and no others" {
  tab = open_tab("/")
  before = grid(tab)
  tab.click("28 cows")
  tab.click("Suggest another")
  expect tab.texts(css(".fix")) == ["Carry 9 heifers instead of 12"] and grid(tab) == before
  tab.click("Make both changes")
  expect grid(tab) == Grid { ..before, cows: "28", heifers: "9" }
  expect tab.count(css(".explanation, .faulty")) == 0 and tab.is_focused("28 cows")
}

test "turning a fix down, by its button or by Escape, changes nothing" {
  tab = open_tab("/")
  before = grid(tab)
  tab.click("28 cows")
  tab.click("Keep my plan")
  expect tab.count(css(".explanation")) == 0
  tab.click("30 cows")
  tab.press("escape")
  expect tab.count(css(".explanation, .faulty")) == 0 and tab.is_focused("30 cows")
  expect grid(tab) == before
}

test "the fix that's made is the one on show, and each question starts at its first" {
  tab = open_tab("/")
  tab.click("28 cows")
  tab.click("Suggest another")
  tab.click("27 days of rest")
  expect tab.texts(css(".fix")) == ["Graze Home Field for 6 days instead of 5"]
  tab.click("Suggest another")
  expect tab.texts(css(".fix")) == ["Graze Long Meadow for 6 days instead of 5"]
  tab.click("Make both changes")
  expect is_chosen(tab, "6 days in Long Meadow") and is_chosen(tab, "5 days in Home Field")
}

test "the page says so when no single change would do" {
  tab = open_tab("/")
  tab.click("40 cows")
  expect tab.is_visible("No single change would free it")
  expect tab.texts(css(".offer button")) == ["Keep my plan"]
}

test "another choice withdraws an offer" {
  tab = open_tab("/")
  tab.click("28 cows")
  tab.click("14 heifers")
  expect tab.count(css(".explanation")) == 0 and grid(tab) is Grid { cows: "22", heifers: "14", .. }
}

test "she isn't told to move a paddock to where it already is" {
  tab = open_tab("/")
  for pick in ["26 cows", "26 days of rest", "Home Field 2nd in the round"] { tab.click(pick) }
  for _ in 0..2 { tab.click("Suggest another") }
  expect tab.texts(css(".fix")) == ["Move Long Meadow to just before Top Moor"]
}

test "the explanation and the banner both give the day on which the herd would be stranded" {
  set_time_limit(120s)
  tab = open_tab("/")
  for pick in ["2 cows", "0 heifers", "16 days of rest"] { tab.click(pick) }
  for paddock in Paddock.all { tab.click("8 days in {paddock.label}") }
  tab.click("No hay from Long Meadow")
  tab.click("Farm figures")
  for month in Month.all { tab.type(month.label, "100") }
  for paddock in Paddock.all[..4] { tab.type("Water in {paddock.label}", "96") }
  expect (water_in(tab, "Top Moor"), water_in(tab, "Oak Piece")) == ("Until 4 Aug", "All season")
  tab.click("Use these figures")
  for paddock in Paddock.all[4..] {
    tab.click("July hay from {paddock.label}")
    expect is_chosen(tab, "July hay from {paddock.label}")
  }

  tab.click("17 days of rest")
  expect tab.texts(css(".fault")) == [
    "On 5 Aug the herd would have nowhere to go, as no open paddock has water for a whole turn.",
  ]
  expect tab.texts(css(".verdict span")) == ["The herd has nowhere to go on 5 Aug"]
}

test "one cow too many is explained, and freed by one heifer fewer" {
  tab = open_tab("/")
  tab.click("27 cows")
  expect tab.texts(css(".fault"))[0].starts_with(
    "On 29 Sep the herd would reach strip 1 of Mill Close and find 973 kg to eat, when it needs 1,002 kg."
  )
  expect tab.texts(css(".fix")) == ["Carry 11 heifers instead of 12"]
  expect grid(tab) is Grid { cows: "22", heifers: "12", .. }
  tab.click("Make both changes")
  expect grid(tab) is Grid { cows: "27", heifers: "11", .. }
  tab.click("Undo")
  expect grid(tab) is Grid { cows: "22", heifers: "12", .. }
}

test "hay is the second offer for 27 cows, and then her share is what's too small for 29" {
  tab = open_tab("/")
  tab.click("27 cows")
  expect tab.texts(css(".blockers li"))[1] == "0% hay. That stay needs 3%."
  tab.click("Suggest another")
  expect tab.texts(css(".fix")) == ["Allow 25% hay instead of 0%"]
  tab.click("Make both changes")
  expect grid(tab) is Grid { cows: "27", heifers: "12", rest: "22", share: "25%", .. }
  expect is_struck(tab, "0% hay")
  expect is_struck(tab, "4 weeks of winter hay") and not is_struck(tab, "2 weeks of winter hay")
  tab.click("29 cows")
  expect tab.texts(css(".fault")) == [
    "On 29 Sep the herd would reach strip 1 of Mill Close and find 793 kg to eat, when it needs "
      + "1,062 kg. Hay would have to make up 26%, and you allow 25%. The round is shorter by then, "
      + "for want of water in Spring Bank and Top Moor.",
  ]
  tab.click("Undo")
  expect grid(tab) is Grid { cows: "22", heifers: "12", rest: "22", share: "0%", .. }
}

test "with any amount of hay allowed, the barn limits the herd" {
  tab = open_tab("/")
  tab.click("100% hay")
  expect tab.texts(css("[aria-label='Cows with calves'] .blocked"))[0] == "36"
  tab.click("35 cows")
  tab.click("36 cows")
  expect tab.texts(css(".fault")) == [
    "On 29 Sep the herd would reach strip 1 of Mill Close and need 4 bales, when the barn has 2.",
  ]
  named = tab.texts(css(".blockers strong"))
  expect named[0] == "12 heifers." and not named.has("100% hay.")
  tab.reload()
  expect is_chosen(tab, "35 cows") and is_chosen(tab, "100% hay")
}

// Goes once round the offers.
fn offers(tab: BrowserTab) -> List<Text> {
  var seen = List<Text>()
  while not seen.has(tab.texts(css(".fix"))[0]) {
    seen += tab.texts(css(".fix"))
    tab.click("Suggest another")
  }

  seen
}

test "six weeks of winter need another cut, or fewer cows" {
  tab = open_tab("/")
  tab.click("6 weeks of winter hay")
  expect tab.texts(css(".fault"))
    == ["On 30 Sep the barn would have 55 bales, and 6 weeks of winter need 72."]
  expect tab.texts(css(".verdict span")) == ["The barn is short of hay for winter"]
  expect tab.texts(css(".blockers li"))[..2] == [
    "22 cows and 12 heifers. The herd would eat 426 kg a day.",
    "June hay from Long Meadow. Only 55 bales would be made in all.",
  ]
  offered = offers(tab)
  expect offered.has("Shut Top Moor up for July hay") and offered.has("Carry 15 cows instead of 22")
}

test "her weeks of winter hold on to a cut, and limit the herd" {
  tab = open_tab("/")
  for pick in ["4 weeks of winter hay", "No hay from Long Meadow"] { tab.click(pick) }
  expect tab.texts(css(".blockers li"))[0]
    == "4 weeks of winter hay. The barn has to last that long."
  expect tab.texts(css(".fix")) == ["Keep 0 weeks of winter hay instead of 4"]
  for pick in ["26 cows", "13 heifers"] { tab.click(pick) }
  expect tab.texts(css(".fault"))
    == ["On 30 Sep the barn would have 55 bales, and 4 weeks of winter need 56."]
  expect tab.texts(css(".fix")) == ["Carry 25 cows instead of 26"]
  tab.reload()
  expect grid(tab) is Grid { cows: "26", heifers: "12", rest: "22", share: "0%", weeks: "4", .. }
}

// Clicks wherever the pointer is.
fn click_in_place(tab: BrowserTab) {
  tab.pointer_down()
  tab.pointer_up()
  wait_between_clicks()
}

fn point_at_another_for_28_cows(width: Int, height: Int) -> BrowserTab {
  tab = open_tab("/")
  tab.resize(width, height)
  use_a_real_browser(tab)
  tab.click("28 cows")
  wait_between_clicks()
  tab.hover("Suggest another")
  tab
}

test "six clicks in one place go round the offers for 28 cows, and change nothing" {
  set_time_limit(120s)
  (width, height) = each((1366, 768), (1280, 720), (1024, 768), (820, 1180))
  tab = point_at_another_for_28_cows(width, height)
  var seen = tab.texts(css(".fix"))
  for _ in 0..6 {
    click_in_place(tab)
    seen += tab.texts(css(".fix"))
  }

  expect seen == [
    "Allow 25% hay instead of 0%",
    "Carry 9 heifers instead of 12",
    "Graze Top Moor for 5 days instead of 4",
    "Graze Mill Close in 3 strips instead of 2",
    "Give up the hay from Long Meadow",
    "Move Top Moor to the start of the round",
    "Allow 25% hay instead of 0%",
  ]
  expect is_chosen(tab, "22 cows") and tab.is_disabled("Undo")
}

test "after four clicks in one place, it's the fifth offer that she accepts" {
  set_time_limit(120s)
  tab = point_at_another_for_28_cows(1366, 768)
  for _ in 0..4 { click_in_place(tab) }
  tab.click("Make both changes")
  expect is_chosen(tab, "28 cows") and is_chosen(tab, "No hay from Long Meadow")
  expect summary(tab) is Totals { least_spare: "29%", moves: "68", .. }
}

// The explanation scrolls in the small windows, sticks to the foot of a laptop's, and sits under
// the grid in the largest.
test "in any window, no button of an explanation moves from one offer to the next" {
  set_time_limit(240s)
  tab = open_tab("/")
  (width, height) = each((320, 480), (390, 844), (740, 340), (1024, 768), (1366, 768), (1920, 1080))
  tab.resize(width, height)
  buttons = css(".explanation button")
  for option in ["28 cows", "6 weeks of winter hay", "27 days of rest"] {
    tab.click(option)
    tab.hover("Suggest another")
    (first, places) = (tab.texts(css(".fix")), tab.bounding_boxes(buttons))
    loop {
      click_in_place(tab)
      expect (option, tab.bounding_boxes(buttons)) == (option, places)
      if tab.texts(css(".fix")) == first { break }
    }

    expect tab.stored(:local, "setup") is none
    tab.click("Keep my plan")
    wait_between_clicks()
  }
}

test "however she asks for an explanation, it takes the focus, and Escape closes it" {
  set_time_limit(120s)
  tab = open_tab("/")
  use_a_real_browser(tab)
  for already_open in ["", "28 cows", "30 cows"] {
    for means in ["click", "double click", "tap", "enter", "space"] {
      if already_open != "" { tab.click(already_open) }
      wait_between_clicks()
      match means {
        "click" => tab.click("28 cows")
        "double click" => tab.double_click("28 cows")
        "tap" => tab.tap("28 cows")
        else => tab.press_in("28 cows", means)
      }

      expect (already_open, means, tab.is_focused(css(".explanation"))) is (_, _, true)
      tab.press("escape")
      expect tab.count(css(".explanation")) == 0 and tab.is_focused("28 cows")
      wait_between_clicks()
    }
  }
}
