import test_tabs { css, open_tab }

test "the guide says where the fences have to go" with test_tabs {
  expect open_tab("/").has_text(css(".guide"), "for 5 days on 2 strips, the first has three fifths")
}
