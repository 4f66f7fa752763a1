import test_tabs { css, open_tab }

test "the guide says where the fences have to go" with test_tabs {
  expect open_tab("/").has_text(css(".guide"), "for 5 days on 2 strips, the first has three fifths")
}

test "the guide gives the rules for feeding, the barn and winter" with test_tabs {
  tab = open_tab("/")
  for rule in ["eats the grass first", "on 15 June or 25 July", "for your weeks of winter"] {
    expect tab.has_text(css(".guide"), rule)
  }
}
