// What the sheet does with a blank or mistyped figure.
import test_tabs { css, open_tab }
import ./helpers { open_figures, try_figures }

with test_tabs

test "a blank or mistyped figure stops the form" {
  tab = open_figures()
  tab.type(each("Heifer", "Hectares of Far Ley"), each("", "lots", "0", "500"))
  tab.click("Use these figures")
  expect tab.is_visible("Use these figures") and tab.stored(:local, "setup") is none
}

test "a mistyped figure is named, and there's no verdict until it's mended" {
  tab = open_figures()
  tab.type("Cow and calf", each("45", "12.5", "0", "lots", ""))
  expect tab.texts(css(".outcome p, .outcome li")) == [
    "These figures can't be tried yet. Please enter:",
    "Cow and calf: a whole number from 1 to 40",
  ]
  expect tab.texts(css(".verdict strong")) == ["With your earlier figures"]
  tab.type("Cow and calf", "12")
  expect tab.texts(css(".outcome p, .outcome li")) == ["Your plan works with these figures."]
  expect tab.texts(css(".verdict strong")) == ["Preview: these figures"]
}

test "several mistakes are listed in the sheet's order, and not in the order that she made them" {
  tab = open_tab("/")
  try_figures(tab, [
    ("Growth in Home Field", "201"),
    ("Bales carried over", ""),
    ("Hectares of Long Meadow", "100"),
    ("September", "151"),
    ("Heifer", "41"),
  ])
  expect tab.texts(css(".outcome li")) == [
    "Heifer: a whole number from 1 to 40",
    "September: a whole number from 0 to 150",
    "Bales carried over: a whole number from 0 to 999",
    "Growth in Home Field: a whole number from 10 to 200",
    "Hectares of Long Meadow: from 0.1 to 99.9, to one decimal place",
  ]
}

test "each field takes just the range that she's told" {
  tab = open_figures()
  (field, low, high) = each(
    ("Cow and calf", 1, 40),
    ("Heifer", 1, 40),
    ("On 1 May", 0, 3000),
    ("August", 0, 150),
    ("Bales carried over", 0, 999),
    ("Growth in Top Moor", 10, 200),
  )
  for outside in [low - 1, high + 1] {
    tab.type(field, "{outside}")
    expect tab.texts(css(".outcome li")) == ["{field}: a whole number from {low} to {high}"]
  }

  for inside in [low, high] {
    tab.type(field, "{inside}")
    expect tab.texts(css(".outcome strong"))[0].starts_with("Your plan")
  }
}

test "the bales carried over are checked and kept like any figure" {
  tab = open_figures()
  expect tab.value("Bales carried over") == "0"
  for mistyped in ["1000", "-1", "2.5", ""] {
    tab.type("Bales carried over", mistyped)
    expect tab.texts(css(".outcome p, .outcome li")) == [
      "These figures can't be tried yet. Please enter:",
      "Bales carried over: a whole number from 0 to 999",
    ]
  }

  tab.type("Bales carried over", "17")
  tab.click("Use these figures")
  tab.reload()
  tab.click("Farm figures")
  expect tab.value("Bales carried over") == "17"
}

test "mistyped figures withdraw an offer, and stay listed while she types in other fields" {
  tab = open_figures()
  tab.type("On 1 May", "200")
  expect tab.is_visible("Use them and change my plan")
  tab.type("Hectares of Far Ley", each("3.25", "100", "0"))
  tab.type("June", "4o")
  tab.type("Heifer", "9")
  tab.press("enter")
  expect tab.texts(css(".outcome li")) == [
    "June: a whole number from 0 to 150",
    "Hectares of Far Ley: from 0.1 to 99.9, to one decimal place",
  ]
  expect tab.value("June") == "4o" and not tab.is_visible("Use them and change my plan")
  expect tab.stored(:local, "setup") is none
}
