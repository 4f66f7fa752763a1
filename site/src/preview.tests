import test_tabs { BrowserTab, css, open_tab, wait }
import ./farm { Paddock }
import ./helpers { grid, little_grass, summary, try_figures, use_figures }

with test_tabs

test "resting on an option previews it, until the pointer leaves" {
  tab = open_tab("/")
  before = grid(tab)
  tab.hover("No hay from Long Meadow")
  wait(200ms)
  expect tab.is_visible("Preview: No hay from Long Meadow") and grid(tab) == before
  expect tab.is_visible("0 bales") and tab.is_visible("from 55") and tab.count(css(".crop")) == 0
  tab.hover(css("h1"))
  wait(200ms)
  expect tab.is_visible("Your plan works") and tab.count(css(".crop")) == 1
}

test "the arrow keys preview too" {
  tab = open_tab("/")
  tab.click("26 days of rest")
  tab.press("right")
  wait(200ms)
  expect tab.is_visible("Far Ley is unrested on 20 Aug")
  tab.press("tab")
  wait(200ms)
  expect tab.is_visible("Your plan works")
}

test "End and Home preview a row's last and first options, and save nothing" {
  tab = open_tab("/")
  tab.press_in("22 cows", "end")
  wait(200ms)
  expect tab.is_focused("40 cows")
  expect tab.texts(css(".verdict strong, .verdict span"))
    == ["Preview: 40 cows", "Home Field is short of grass on 1 May"]
  tab.press("right")
  expect tab.is_focused("40 cows")
  tab.press("home")
  wait(200ms)
  expect tab.is_focused("1 cow")
  expect tab.texts(css(".day-tip")) == [
    "In the preview: Oak Piece, strip 1 of 2, 15 Jun to 16 Jun. Rested 30 days. "
      + "Offers 3,045 kg, and the herd needs 222 kg.",
  ]
  expect tab.stored(:local, "setup") is none
}

test "an explanation holds the calendar, except to preview its own offer" {
  tab = open_tab("/")
  tab.click("28 cows")
  tab.hover("2 cows")
  wait(200ms)
  expect tab.is_visible("Preview: 28 cows")
  tab.hover("Make both changes")
  wait(200ms)
  expect tab.is_visible("Preview: both changes") and tab.count(css(".faulty")) == 0
  tab.click("Keep my plan")
  expect tab.is_visible("Your plan works")
}

test "a blocked drag isn't shown as working, after an earlier offer was accepted" {
  tab = open_tab("/")
  use_figures(tab, little_grass)
  tab.click("26 cows")
  tab.click("Make both changes")
  tab.drag("Move Spring Bank", "Move Home Field")
  wait(200ms)
  expect tab.texts(css(".verdict strong")) == ["Preview: Spring Bank 1st in the round"]
}

test "however an explanation ends, its offer isn't previewed in the next" {
  set_time_limit(120s)
  tab = open_tab("/")
  use_figures(tab, little_grass)
  tab.click("20 days of rest")
  tab.click("26 cows")
  tab.hover("Make both changes")
  wait(200ms)
  match each(0..5) {
    0 => tab.click("Keep my plan")
    1 => tab.press("escape")
    2 => tab.press("ctrl+z")
    3 => open_tab("/").click("21 days of rest")
    else => tab.click("Make both changes")
  }

  tab.drag("Move Spring Bank", "Move Home Field")
  wait(200ms)
  expect tab.texts(css(".verdict strong")) == ["Preview: Spring Bank 1st in the round"]
}

test "an offer is previewed while its button has the focus" {
  tab = open_tab("/")
  tab.click("28 cows")
  tab.press("tab")
  wait(200ms)
  expect tab.is_focused("Make both changes")
  expect tab.texts(css(".verdict strong")) == ["Preview: both changes"]
  tab.press("tab")
  wait(200ms)
  expect tab.texts(css(".verdict strong")) == ["Preview: 28 cows"]
}

test "printing while a struck option is explained gives her own herd's totals" {
  tab = open_tab("/")
  tab.click("28 cows")
  tab.set_printing(true)
  expect tab.texts(css(".verdict strong")) == ["Your plan works"]
  expect summary(tab).least_spare == "56%" and tab.is_visible("Herd eats 426 kg")
}

// The page's words, and the dates that the calendar draws.
fn page_and_calendar(tab: BrowserTab) -> List<Text> {
  tab.texts(css("main")) + Paddock.all.map(it => tab.name_of(css(".lane[data-paddock={it.name}]")))
}

fn printed(tab: BrowserTab) -> List<Text> {
  tab.set_printing(true)
  copied = page_and_calendar(tab)
  tab.set_printing(false)
  copied
}

test "whatever she's looking at, it's her own plan that's printed, and she can then go on" {
  set_time_limit(120s)
  tab = open_tab("/")
  tab.click("20 days of rest")
  her_plan = printed(tab)
  match each("option", "explanation", "offer", "figures", "mistyped", "start over") {
    "option" => tab.hover("No hay from Long Meadow")
    "explanation" => tab.click("June hay from Far Ley")
    "offer" => {
      tab.click("30 cows")
      tab.hover("Make both changes")
    }
    "figures" => try_figures(tab, [("Water in Far Ley", "Never")])
    "mistyped" => try_figures(tab, [("Heifer", "lots")])
    else => tab.click("Start over")
  }

  wait(200ms)
  looking_at = page_and_calendar(tab)
  expect printed(tab) == her_plan
  expect page_and_calendar(tab) == looking_at
}
