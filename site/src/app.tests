import test_tabs { css, open_tab }
import ./helpers {
  Grid, Totals, grid, is_chosen, is_struck, miss_a_change, open_on_a_phone, scroll_from_each,
  summary,
}

with test_tabs

test "the summer in README.md goes as it's shown there" {
  tab = open_tab("/")
  expect grid(tab) is Grid { cows: "22", heifers: "12", .. } and is_struck(tab, "27 cows")
  tab.click("27 cows")
  expect tab.has_text(
    css(".fault"),
    "On 29 Sep the herd would reach strip 1 of Mill Close and find 973 kg to eat, when it needs 1,002 kg.",
  )
  expect tab.texts(css(".fix")) == ["Carry 11 heifers instead of 12"]
  tab.click("Suggest another")
  expect tab.texts(css(".fix")) == ["Allow 25% hay instead of 0%"]
  tab.click("Make both changes")
  expect grid(tab).cows == "27"
  expect summary(tab) is Totals { hay_fed: "1 bale", hay_left: "54 bales", .. }
  expect tab.texts(css(".diary tbody tr:last-child"))
    == ["29 Sep Feed 1 bale in Mill Close, strip 1 of 2"]
  tab.click("Download")
  expect tab.downloads().size == 1
}

test "the plan outlasts a reload" {
  tab = open_tab("/")
  tab.click("Top Moor 1st in the round")
  tab.click("6 heifers")
  before = grid(tab)
  tab.reload()
  expect grid(tab) == before and is_chosen(tab, "6 heifers")
}

const example_order = `"home_field","long_meadow","spring_bank","top_moor","oak_piece","far_ley",`
  + `"river_flat","mill_close"`

const top_moor_first = `"top_moor","home_field","long_meadow","spring_bank","oak_piece","far_ley",`
  + `"river_flat","mill_close"`

// The very bytes that the versions without a barn wrote, for the example with this herd and order.
// They're spelled out, since today's types would write today's format.
fn old_save(cows: Int, heifers: Int, order: Str = example_order) -> Text {
  `{"farm":{"lands":[{"area":34,"vigor":105,"dry_from":153},`
    + `{"area":46,"vigor":100,"dry_from":153},{"area":28,"vigor":95,"dry_from":92},`
    + `{"area":35,"vigor":75,"dry_from":71},{"area":29,"vigor":90,"dry_from":153},`
    + `{"area":33,"vigor":100,"dry_from":153},{"area":31,"vigor":120,"dry_from":153},`
    + `{"area":22,"vigor":110,"dry_from":153}],"growth":[55,44,30,21,18],"opening_grass":1400,`
    + `"cow_appetite":15,"heifer_appetite":8},"plan":{`
    + "\"cows\":{cows},\"heifers\":{heifers},\"rest\":22,\"order\":[{order}],"
    + `"usages":[{"days":5,"strips":2,"hay":"no_cut"},`
    + `{"days":5,"strips":3,"hay":"june"},{"days":4,"strips":1,"hay":"no_cut"},`
    + `{"days":4,"strips":1,"hay":"no_cut"},{"days":4,"strips":2,"hay":"no_cut"},`
    + `{"days":5,"strips":2,"hay":"no_cut"},{"days":6,"strips":3,"hay":"no_cut"},`
    + `{"days":4,"strips":2,"hay":"no_cut"}]}}`
}

test "a plan that was saved by the first version still loads" {
  saved = old_save(cows: 22, heifers: 6, order: top_moor_first)
  tab = open_tab("/")
  tab.store(:local, "setup", saved)
  tab.reload()
  expect grid(tab) is Grid { cows: "22", heifers: "6", rest: "22", share: "0%", weeks: "0", .. }
  expect grid(tab).paddocks[0] == "Top Moor"
}

test "a plan that was saved when cattle came in twos opens as it was" {
  saved = old_save(cows: 26, heifers: 12)
  tab = open_tab("/")
  example = grid(tab)
  tab.store(:local, "setup", saved)
  tab.reload()
  expect grid(tab) == Grid { ..example, cows: "26" }
  expect summary(tab).least_spare == "9%"
  expect not is_struck(tab, "13 heifers") and is_struck(tab, "14 heifers")

  // Every other choice and figure is saved again just as it was read, beside the newer ones.
  tab.click("13 heifers")
  expect tab.stored(:local, "setup")
    == saved
      .replace(`"heifers":12`, `"heifers":13`)
      .replace(`"heifer_appetite":8`, `"heifer_appetite":8,"carried_over":0`)
      .replace(`"rest":22`, `"rest":22,"share":0,"weeks":0`)
}

test "a plan that was saved before there was a barn opens with no hay to feed or keep" {
  saved = old_save(cows: 27, heifers: 11)
  tab = open_tab("/")
  tab.store(:local, "setup", saved)
  tab.reload()
  expect grid(tab) is Grid { cows: "27", heifers: "11", rest: "22", share: "0%", weeks: "0", .. }
  expect summary(tab).least_spare == "3%"
  expect is_struck(tab, "28 cows") and is_struck(tab, "12 heifers")
  tab.click("Farm figures")
  expect tab.value("Bales carried over") == "0"
}

test "a save that doesn't work, or repeats or omits a paddock, isn't loaded" {
  tab = open_tab("/")
  tab.click("6 cows")
  saved = tab.stored(:local, "setup") else ""
  (good, bad) = each((`"cows":6`, `"cows":40`), ("top_moor", "far_ley"), (`"top_moor",`, ""))
  tab.store(:local, "setup", saved.replace(good, bad))
  tab.reload()
  expect is_chosen(tab, "22 cows")
  expect tab.is_visible("Your saved plan couldn't be used, so this is the example.")
}

test "a fix is one step to undo, and choosing what's chosen is none" {
  tab = open_tab("/")
  tab.click("28 cows")
  expect tab.is_disabled("Undo")
  tab.click("Make both changes")
  tab.click("28 cows")
  tab.press("ctrl+z")
  expect grid(tab) is Grid { cows: "22", heifers: "12", rest: "22", share: "0%", .. }
  expect tab.is_disabled("Undo")
  tab.click("Redo")
  expect grid(tab) is Grid { cows: "28", heifers: "12", rest: "22", share: "25%", .. }
}

test "the keys undo and redo one step at a time, and a new choice leaves nothing to redo" {
  tab = open_tab("/")
  for option in ["24 cows", "10 heifers"] { tab.click(option) }
  for keys in ["ctrl+z", "ctrl+z", "ctrl+shift+z"] { tab.press(keys) }
  expect grid(tab) is Grid { cows: "24", heifers: "12", .. } and tab.is_enabled("Redo")
  tab.click("20 days of rest")
  expect tab.is_disabled("Redo")
}

test "Undo withdraws an offer" {
  tab = open_tab("/")
  tab.click("20 heifers")
  tab.click("26 cows")
  expect tab.count(css(".explanation")) == 1
  tab.click("Undo")
  expect tab.count(css(".explanation")) == 0 and grid(tab) is Grid { cows: "22", heifers: "12", .. }
}

test "a change in another tab withdraws an offer, and can't be undone from here" {
  (first, second) = (open_tab("/"), open_tab("/"))
  first.click("20 days of rest")
  first.click("30 cows")
  second.click("14 heifers")
  expect grid(first) is Grid { cows: "22", heifers: "14", rest: "20", .. }
  expect grid(second) == grid(first)
  expect first.count(css(".explanation")) == 0 and first.is_disabled("Undo")
}

test "the page fits the window, even with an explanation open" {
  tab = open_tab("/")
  tab.resize(each(360, 390, 800, 1180), 800)
  tab.click("28 cows")
  expect not tab.overflows_horizontally(css("html"))
}

test "on a laptop, the herd, all eight paddocks and an explanation are in view together" {
  tab = open_tab("/")
  tab.resize(1366, 768)
  tab.click("27 cows")
  last_paddock = tab.bounding_box(css(".paddocks > li:nth-child(8)"))
  explanation = tab.bounding_box(css(".explanation"))
  expect tab.bounding_box(css(".herd")).y >= 0.0 and tab.bounding_box(css(".barn")).y >= 0.0
  expect last_paddock.y + last_paddock.height <= explanation.y
  expect explanation.y + explanation.height <= 768.0

  // The room isn't found by making the herd's buttons too small to hit.
  button = tab.bounding_box("27 cows")
  expect button.width >= 24.0 and button.height >= 24.0
}

test "clicking and typing at random breaks nothing" {
  set_time_limit(120s)
  open_tab("/").run_random_steps(80)
}

test "whatever she does in a tab that has missed a change, it catches up and saves nothing" {
  set_time_limit(120s)
  tab = open_tab("/")
  tab.click("20 days of rest")
  (first, second) = each(
    ("20 cows", "18 cows"),
    ("20 cows", "Undo"),
    ("Undo", "Redo"),
    ("28 cows", "Make both changes"),
    ("Farm figures", "Use these figures"),
    ("Start over", "Use the example plan"),
  )
  tab.click(first)
  newer = miss_a_change(tab)
  tab.click(second)
  expect tab.stored(:local, "setup") == newer and is_chosen(tab, "4 heifers")
  expect tab.count(css(".tools button.icon[disabled]")) == 2
  expect tab.is_visible("Another tab has changed your plan or figures. Have a look, and try again.")

  // Only the sheet stays open, since it may hold her typing.
  expect tab.count(css("dialog, .explanation")) == if first == "Farm figures" { 1 } else { 0 }
}

test "a save that fails is reported, and isn't taken for another tab's change" {
  tab = open_tab("/")
  tab.click("20 cows")
  tab.set_storage_full(true)
  for step in ["4 heifers", "20 days of rest", "6 heifers", "Undo"] { tab.click(step) }
  expect grid(tab) is Grid { cows: "20", heifers: "4", rest: "20", .. }
  expect tab.has_text(css("[role=alert]"), "couldn't be saved")
}

// A row's handle is left out, since a finger on it drags the row and doesn't scroll.
test "scrolling the page changes nothing, whichever kind of control it starts on" {
  set_time_limit(240s)
  tab = open_on_a_phone()
  before = grid(tab)
  controls = css(
    ":is(.herd, .barn, .paddocks > li:nth-child(4)) :is(.option:first-child, .lane), "
      + ".panels :is(input, button)"
  )
  scroll_from_each(tab, css("main"), controls, () => {
    grid(tab) == before and tab.stored(:local, "setup") is none
  })
}
