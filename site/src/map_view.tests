import test_tabs { css, open_tab, wait }

with test_tabs

test "the map follows the day and the plan" {
  tab = open_tab("/")
  tab.type("Day", "5")
  expect tab.is_visible("6 May: Spring Bank") and tab.count(css(".no-water")) == 0
  expect (tab.attribute(css(".cow"), "style") else "").contains("translate(427px, 89px)")
  tab.click("No hay from Long Meadow")
  expect tab.is_visible("6 May: Long Meadow, strip 1 of 3")
  tab.click("2 strips in Long Meadow")
  expect tab.count(css("[data-field=long_meadow] .ground")) == 2
  tab.type("Day", "71")
  expect tab.count(css(".no-water")) == 1 and tab.count(css("[data-field=top_moor] .no-water")) == 1
}

test "a field is paler after the herd has been" {
  tab = open_tab("/")

  // Spring Bank has 1,661 kg a hectare when the herd comes, and 646 kg when it goes.
  tab.type("Day", "5")
  expect tab.attribute(css("[data-field=spring_bank] .ground"), "fill") == "hsl(89 42% 60%)"
  tab.type("Day", "9")
  expect tab.attribute(css("[data-field=spring_bank] .ground"), "fill") == "hsl(72 42% 74%)"
}

test "playing stops at the end, starts again from May, and gives way to the slider" {
  tab = open_tab("/")
  tab.type("Day", "149")
  tab.click("Play")
  wait(2s)
  expect tab.is_visible("30 Sep: Mill Close, strip 1 of 2")
  tab.click("Play")
  wait(200ms)
  expect tab.is_visible("2 May: Home Field, strip 1 of 2") and tab.is_visible("Pause")
  tab.type("Day", "5")
  wait(1s)
  expect tab.is_visible("6 May: Spring Bank")
}

test "a click in the middle of the calendar goes to the middle of the season" {
  tab = open_tab("/")
  lane = css("[data-paddock=home_field]")
  tab.point_at(lane, tab.bounding_box(lane).width / 2.0, 5.0)
  tab.pointer_down()
  tab.pointer_up()
  expect tab.is_visible("16 Jul: Spring Bank")
}

test "a stay's grass can be read without a mouse" {
  tab = open_tab("/")
  tab.type("Day", "32")
  expect tab.has_text(css(".map"), "Offers 3,094 kg, and the herd needs 1,278 kg.")
}

test "the slider's keys reach every stay's tip, in her plan or a blocked one" {
  set_time_limit(120s)
  tab = open_tab("/")
  tab.click(each("22 cows", "July hay from Far Ley"))
  tab.type("Day", "0")
  var tips = Set<Text>()
  for _ in 0..153 {
    for tip in tab.texts(css(".day-tip span")) { _ = tips.add(tip) }
    tab.press_in("Day", "right")
  }

  expect tips.size == tab.count(css(".stay"))
  for tip in tips { expect tab.count(css(".stay[data-tip='{tip}']")) == 1 }
}

test "the caption gives the bales of a stay that's fed hay" {
  tab = open_tab("/")
  for pick in ["25% hay", "27 cows"] { tab.click(pick) }
  expect not tab.has_text(css(".day-tip"), "bale")
  tab.type("Day", "152")
  expect tab.has_text(css(".day-tip"), "the herd needs 1,002 kg. It's fed 1 bale of hay.")
}
