import test_tabs { BrowserTab, css, open_tab, role }
import ./helpers {
  Grid, grid, is_chosen, is_struck, little_grass, miss_a_change, summary, use_a_real_browser,
  use_figures, wait_between_clicks,
}

with test_tabs

test "the grid opens on the example plan" {
  tab = open_tab("/")
  expect grid(tab) is Grid { cows: "22", heifers: "12", rest: "22", share: "0%", weeks: "0", .. }
  expect grid(tab).paddocks.join(" ").starts_with("Home Field 1 2 5 No Long Meadow 2 3 5 Jun ")
}

test "fewer heifers make room for more cows, and the reverse" {
  tab = open_tab("/")
  expect is_struck(tab, "28 cows") and not is_struck(tab, "26 cows")
  tab.click("6 heifers")
  expect not is_struck(tab, "28 cows")
  tab.click("28 cows")
  expect is_chosen(tab, "28 cows") and is_struck(tab, "12 heifers")
}

test "selecting a struck option changes nothing" {
  tab = open_tab("/")
  before = grid(tab)
  tab.click("40 cows")
  expect grid(tab) == before
}

test "the same options are struck, whatever order the choices were made in" {
  set_time_limit(120s)
  picks = ["4 heifers", "July hay from Top Moor", "3 strips in Far Ley", "20 days of rest"]
  (first, second) = (open_tab("/"), open_tab("/", browser: "another"))
  for pick in picks { first.click(pick) }
  for pick in picks.reversed() { second.click(pick) }
  expect picks.all(pick => is_chosen(first, pick)) and grid(first) == grid(second)
  for name in choices.all_choices().map(words.choice_name) {
    expect is_struck(first, name) == is_struck(second, name)
  }
}

test "a paddock's row moves to its new place" {
  tab = open_tab("/")
  tab.click("Top Moor 1st in the round")
  expect tab.texts(css(".name strong"))[..3] == ["Top Moor", "Home Field", "Long Meadow"]
}

test "the arrows move among options without choosing one" {
  tab = open_tab("/")
  tab.press_in("22 cows", "left")
  expect tab.is_focused("21 cows") and is_chosen(tab, "22 cows")
  tab.press("enter")
  expect is_chosen(tab, "21 cows")
}

test "dragging a row moves it, unless that's blocked" {
  tab = open_tab("/")
  tab.drag("Move Spring Bank", "Move Home Field")
  expect tab.texts(css(".name strong"))[..2] == ["Spring Bank", "Home Field"]
  tab.click("Undo")
  use_figures(tab, little_grass)
  tab.drag("Move Spring Bank", "Move Home Field")
  expect tab.texts(css(".name strong"))[0] == "Home Field"
  expect tab.is_visible("Blocked: Spring Bank 1st in the round")
}

test "a double click doesn't also choose for the row that slides under it" {
  tab = open_tab("/")
  tab.resize(1400, 900)
  use_a_real_browser(tab)
  tab.double_click("Home Field 3rd in the round")
  expect tab.texts(css(".name strong"))[..3] == ["Long Meadow", "Spring Bank", "Home Field"]
}

// The numbers in one of the herd's rows: those that are open, and those that are struck.
fn herd_row(tab: BrowserTab, name: Str) -> (List<Text>, List<Text>) {
  row = ".options[aria-label='{name}']"
  (tab.texts(css("{row} .option:not(.blocked)")), tab.texts(css("{row} .blocked")))
}

fn numbers(first: Int, last: Int) -> List<Text> {
  List.filled_by(last - first + 1, at => "{first + at}")
}

test "every size of herd is an option, and is struck from the first animal too many" {
  tab = open_tab("/")
  expect herd_row(tab, "Cows with calves") == (numbers(1, 26), numbers(27, 40))
  expect herd_row(tab, "Heifers") == (numbers(0, 20), numbers(21, 39))
}

test "an odd herd is fed, judged and saved as it is" {
  tab = open_tab("/")
  tab.click("23 cows")
  expect tab.is_visible("Herd eats 441 kg") and summary(tab).least_spare == "51%"
  expect is_struck(tab, "20 heifers") and is_struck(tab, "27 cows")
  tab.click("11 heifers")
  expect tab.is_visible("Herd eats 433 kg") and not is_struck(tab, "27 cows")
  tab.reload()
  expect grid(tab) is Grid { cows: "23", heifers: "11", .. }
}

test "the largest herd of cows leaves no room for one heifer" {
  tab = open_tab("/")
  for pick in ["0 heifers", "33 cows"] { tab.click(pick) }
  expect grid(tab) is Grid { cows: "33", heifers: "0", .. } and summary(tab).least_spare == "1%"
  expect is_struck(tab, "34 cows") and is_struck(tab, "1 heifer")
  tab.click("1 heifer")
  expect tab.is_visible("Blocked: 1 heifer") and tab.is_visible("Preview: 1 heifer")
  expect tab.texts(css(".fix")) == ["Allow 25% hay instead of 0%"]
  tab.click("Suggest another")
  expect tab.texts(css(".fix")) == ["Carry 32 cows instead of 33"]
}

test "every share of hay is open, and winter is struck from six weeks" {
  tab = open_tab("/")
  expect herd_row(tab, "Hay in the diet").0 == ["0%", "25%", "50%", "75%", "100%"]
  (open, struck) = herd_row(tab, "Winter hay")
  expect open.join(" ") == "0 2 4" and struck.join(" ") == "6 8 10 12 14 16 18 20 22 24"
}

// All that a screen reader is told as it changes.
fn announced(tab: BrowserTab) -> Text { tab.texts(css("[aria-live], [role=status]")).join(" ") }

fn order(tab: BrowserTab) -> List<Text> { tab.texts(css(".name strong")) }

// Spring Bank is 3rd, and with these cows it may go 4th but not 7th.
fn open_with_26_cows() -> BrowserTab {
  tab = open_tab("/")
  tab.click("26 cows")
  tab
}

fn move_down_by_keys(tab: BrowserTab, places: Int) {
  tab.press_in("Move Spring Bank", "space")
  for _ in 0..places { tab.press("down") }
  tab.press("space")
}

test "a move by keys that's refused is announced as blocked, and explained" {
  tab = open_with_26_cows()
  move_down_by_keys(tab, 4)
  expect order(tab)[2] == "Spring Bank"
  expect not announced(tab).contains("7 of 8")
  expect announced(tab).contains("Moving Spring Bank to 7th is blocked. It stays 3rd of 8.")
  expect tab.is_focused(role(:region, "Blocked: Spring Bank 7th in the round"))
  tab.press("escape")
  expect tab.count(css(".explanation")) == 0 and not announced(tab).contains("blocked")
}

test "a move by keys that's made is announced as made, and keeps the focus on its handle" {
  tab = open_with_26_cows()
  move_down_by_keys(tab, 1)
  expect order(tab)[3] == "Spring Bank" and announced(tab).contains("Dropped Spring Bank, 4 of 8")
  expect tab.is_focused("Move Spring Bank")
}

type Means = keys | mouse | finger | taps

// Takes Spring Bank from 3rd to a later place, counting from 1.
fn move_spring_bank(tab: BrowserTab, means: Means, place: Int) {
  (handle, other) = ("Move Spring Bank", "Move {order(tab)[place - 1]}")
  match means {
    :keys => move_down_by_keys(tab, place - 3)
    :mouse => tab.drag(handle, other)
    :finger => {
      tab.finger_down(handle, 14.0, 17.0)
      tab.finger_move(css(".paddocks"), 14.0, 39.6 * (F64(place) - 0.4))
      tab.finger_up()
    }
    :taps => {
      tab.tap(handle)
      wait_between_clicks()
      tab.tap(other)
    }
  }

  wait_between_clicks()
}

fn announces_a_wrong_place(tab: BrowserTab) -> Bool {
  is_at = order(tab).find("Spring Bank")
  List.filled_by(8, at => at).any(at => {
    at != is_at and announced(tab).contains("Spring Bank, {at + 1} of 8")
  })
}

test "however a row is moved, and whatever comes of it, she's told only where it really is" {
  set_time_limit(120s)
  means = each(Means.all)
  tab = open_with_26_cows()
  tab.resize(1366, 768)

  // The second try finds the explanation already open.
  for _ in 0..2 {
    move_spring_bank(tab, means, 7)
    expect order(tab)[2] == "Spring Bank" and not announces_a_wrong_place(tab)
    expect announced(tab).contains("blocked") and tab.is_focused(css(".explanation"))
  }

  tab.press("escape")
  expect tab.count(css(".explanation")) == 0
  move_spring_bank(tab, means, 4)
  expect order(tab)[3] == "Spring Bank" and announced(tab).contains("Spring Bank, 4 of 8")
  expect not announced(tab).contains("blocked")

  tab.click("Undo")
  _ = miss_a_change(tab)
  move_spring_bank(tab, means, 4)
  expect order(tab)[2] == "Spring Bank" and not announces_a_wrong_place(tab)
  expect announced(tab).contains("Another tab has changed your plan")
}

test "whatever changes the order, the new one is announced" {
  set_time_limit(120s)
  tab = open_with_26_cows()
  steps = [
    "Spring Bank 7th in the round", "Make both changes", "Undo", "Redo", "Start over",
    "Use the example plan", "Top Moor 1st in the round",
  ]
  for step in steps {
    before = order(tab)
    tab.click(step)
    if order(tab) != before { expect announced(tab).contains(words.listed(order(tab))) }
  }

  open_tab("/").click("Top Moor 2nd in the round")
  expect announced(tab).contains("The round is Home Field, Top Moor, Long Meadow, Spring Bank,")
}
