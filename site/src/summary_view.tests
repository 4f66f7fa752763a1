import test_tabs { css, open_tab }

with test_tabs

test "the totals follow the plan" {
  tab = open_tab("/")

  // The rounds have 13, 13, 15, 14 and 13 stays, and there's a move between each two.
  expect tab.texts(css(".summary b")) is ["26 days", _, "55 bales", "67"]

  // With ten cows, the tightest stay is the first, which offers 1,999 kg for 738.
  tab.click("10 cows")
  expect tab.texts(css(".summary b"))[1] == "170%"
  tab.click("No hay from Long Meadow")
  expect tab.texts(css(".summary b"))[2] == "0 bales"
}

test "the chart sets the herd's appetite against the feed that grows" {
  tab = open_tab("/")
  expect tab.is_visible("Herd eats 426 kg") and tab.attribute(css(".appetite"), "y1") == "-426"
  points = tab.attribute(css(".feed polygon"), "points") else ""
  expect points.starts_with("0,0 0,-788 1,-788 ") and points.ends_with(" 153,-263 153,0")
  expect tab.texts(css("[data-paddock=long_meadow] .crop")) == ["55 bales"]
}

test "a preview's totals stand beside her own" {
  tab = open_tab("/")
  tab.click("2 days in River Flat")

  // The round loses four days.
  expect tab.texts(css(".summary b"))[0] == "22 days"
  expect tab.texts(css(".summary small"))[0] == "from 26"
}

test "a total of one is singular" {
  tab = open_tab("/")
  tab.click("Farm figures")
  tab.type("Hectares of Long Meadow", "0.1")
  expect tab.texts(css(".summary b"))[2] == "1 bale"
}
