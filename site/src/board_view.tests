import test_tabs { css, open_tab }
import ./helpers { grid, is_chosen, is_struck }

with test_tabs

test "the grid opens on the example plan" {
  tab = open_tab("/")
  expect grid(tab)[..13].join(" ") == "22 12 22 Home Field 1 2 5 No Long Meadow 2 3 5 Jun"
}

test "fewer heifers make room for more cows, and the reverse" {
  tab = open_tab("/")
  expect is_struck(tab, "28 cows") and not is_struck(tab, "26 cows")
  tab.click("6 heifers")
  expect not is_struck(tab, "28 cows")
  tab.click("28 cows")
  expect is_chosen(tab, "28 cows") and is_struck(tab, "12 heifers")
}

test "selecting a struck option changes nothing" {
  tab = open_tab("/")
  before = grid(tab)
  tab.click("40 cows")
  expect grid(tab) == before
}

test "the same options are struck, whatever order the choices were made in" {
  picks = ["4 heifers", "July hay from Top Moor", "3 strips in Far Ley", "20 days of rest"]
  (first, second) = (open_tab("/"), open_tab("/", browser: "another"))
  for pick in picks { first.click(pick) }
  for pick in picks.reversed() { second.click(pick) }
  expect picks.all(pick => is_chosen(first, pick)) and grid(first) == grid(second)
  for name in choices.all_choices().map(words.choice_name) {
    expect is_struck(first, name) == is_struck(second, name)
  }
}

test "a paddock's row moves to its new place" {
  tab = open_tab("/")
  tab.click("Top Moor 1st in the round")
  expect tab.texts(css(".name strong"))[..3] == ["Top Moor", "Home Field", "Long Meadow"]
}

test "the arrows move among options without choosing one" {
  tab = open_tab("/")
  tab.press_in("22 cows", "left")
  expect tab.is_focused("20 cows") and is_chosen(tab, "22 cows")
  tab.press("enter")
  expect is_chosen(tab, "20 cows")
}

test "dragging a row moves it, unless that's blocked" {
  tab = open_tab("/")
  tab.drag("Move Spring Bank", "Move Home Field")
  expect tab.texts(css(".name strong"))[..2] == ["Spring Bank", "Home Field"]

  // With this little grass, Spring Bank can't feed the herd on 1 May.
  tab.click("Undo")
  tab.click("Farm figures")
  tab.type("On 1 May", "1000")
  tab.click("Use these figures")
  tab.drag("Move Spring Bank", "Move Home Field")
  expect tab.texts(css(".name strong"))[0] == "Home Field"
  expect tab.is_visible("Blocked: Spring Bank 1st in the round")
}

test "a double click doesn't also choose for the row that slides under it" {
  tab = open_tab("/")
  tab.resize(1400, 900)
  _ = tab.bounding_box(css("main"))  // This needs a browser with a real layout.
  tab.double_click("Home Field 3rd in the round")
  expect tab.texts(css(".name strong"))[..3] == ["Long Meadow", "Spring Bank", "Home Field"]
}
