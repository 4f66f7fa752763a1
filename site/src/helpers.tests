import test_tabs { BrowserTab, css, open_blank_tab, open_tab, wait }

pub fn is_chosen(tab: BrowserTab, option: Str) -> Bool {
  tab.count(css(".option[aria-pressed=true][aria-label='{option}']")) == 1
}

pub fn is_struck(tab: BrowserTab, option: Str) -> Bool {
  tab.count(css(".option.blocked[aria-label='{option}']")) == 1
}

// Every choice that the grid shows. `paddocks` has each row's name and then its four choices.
pub data Grid {
  cows: Text,
  heifers: Text,
  rest: Text,
  share: Text,
  weeks: Text,
  paddocks: List<Text>,
}

pub fn grid(tab: BrowserTab) -> Grid {
  chosen = tab.texts(css(".option[aria-pressed=true], .name strong"))
  [cows, heifers, rest, share, weeks, ..] = chosen else panic("the grid is missing")
  Grid { cows, heifers, rest, share, weeks, paddocks: chosen[5..] }
}

// The totals of the season that's on show.
pub data Totals {
  shortest_rest: Text,
  least_spare: Text,
  hay_made: Text,
  hay_fed: Text,
  hay_left: Text,
  moves: Text,
}

pub fn summary(tab: BrowserTab) -> Totals {
  shown = tab.texts(css(".summary b"))
  [shortest_rest, least_spare, hay_made, hay_fed, hay_left, moves] =
    shown else panic("there should be six totals")
  Totals { shortest_rest, least_spare, hay_made, hay_fed, hay_left, moves }
}

// Opens the sheet, types each field's figure, and leaves it open.
pub fn try_figures(tab: BrowserTab, figures: [(Str, Str)]) {
  tab.click("Farm figures")
  for (field, figure) in figures { tab.type(field, figure) }
}

// Tries the figures, and keeps them. Her plan has to work with them.
pub fn use_figures(tab: BrowserTab, figures: [(Str, Str)]) {
  try_figures(tab, figures)
  tab.click("Use these figures")
}

// A new tab, in which the sheet is open and untouched.
pub fn open_figures() -> BrowserTab {
  tab = open_tab("/")
  try_figures(tab, [])
  tab
}

pub const fill_in = "Fill in the made-up figures"

pub const dry_summer: List<(Str, Str)> = [
  ("May", "55"), ("June", "30"), ("July", "10"), ("August", "5"), ("September", "5"),
]

// The example's plan works with this, but Spring Bank couldn't feed the herd on 1 May.
pub const little_grass: List<(Str, Str)> = [("On 1 May", "1000")]

// A press that comes any sooner after the last may be taken for half of a double click.
pub fn wait_between_clicks() { wait(600ms) }

// The simulated browser has no layout, and its own ways with forms and the focus. A test moves to
// Chromium once it measures anything.
pub fn use_a_real_browser(tab: BrowserTab) { _ = tab.bounding_box(css("main")) }

// A tab that's frozen, or in the back/forward cache, isn't told what other tabs save.
pub fn miss_a_change(tab: BrowserTab) -> Text {
  saved = tab.stored(:local, "setup") else panic("she has made a choice")
  newer = saved.replace(`"heifers":12`, `"heifers":4`).replace(`"growth":[55`, `"growth":[70`)
  tab.store(:local, "setup", newer, is_heard: false)
  newer
}

// What the sheet shows for a paddock's water.
pub fn water_in(tab: BrowserTab, paddock: Str) -> Text {
  tab.texts(css("[aria-label='Water in {paddock}'] option:checked")).join("")
}

pub fn open_on_a_phone() -> BrowserTab {
  tab = open_blank_tab()
  tab.add_touch_screen()
  tab.resize(390, 844)
  tab.visit("/")
  tab
}

// Whether every match is inside the box, from top to bottom and from side to side.
pub fn all_fit_in(tab: BrowserTab, parts: Str, whole: Str) -> Bool {
  room = tab.bounding_box(css(whole))
  tab.bounding_boxes(css(parts)).all(box => {
    room.y <= box.y
      and box.y + box.height <= room.y + room.height + 1.0
      and room.x <= box.x
      and box.x + box.width <= room.x + room.width + 1.0
  })
}

// Slides a finger `down` the screen, from three quarters of the way across the target. Returns
// whether that scrolled.
pub fn swipe(tab: BrowserTab, target: Str, down: F64) -> Bool {
  box = tab.bounding_box(target)
  (x, y) = (0.75 * box.width, box.height / 2.0)
  tab.finger_down(target, x, y)
  top = tab.bounding_box(target).y
  tab.finger_move(target, x, y + down)
  tab.finger_up()
  (tab.bounding_box(target).y - top) * down > 0.0
}

// Turns the wheel until each target is mid-screen, and swipes from it, up and down by turns. After
// each, `is_unchanged` has to hold.
pub fn scroll_from_each(tab: BrowserTab, area: Str, targets: Str, is_unchanged: fn() -> Bool) {
  count = tab.bounding_boxes(targets).size
  var scrolls = 0
  for at in 0..count {
    tab.scroll_by(area, 0.0, tab.bounding_boxes(targets)[at].y - 300.0)
    (box, origin) = (tab.bounding_boxes(targets)[at], tab.bounding_box(area))
    (x, y) = (box.x + 0.75 * box.width - origin.x, box.y + box.height / 2.0 - origin.y)
    tab.finger_down(area, x, y)
    tab.finger_move(area, x, y + if at % 2 == 0 { -120.0 } else { 120.0 })
    tab.finger_up()
    if not is_unchanged() {
      panic("scrolling from target {at + 1} of {count} changed something")
    }

    if tab.bounding_boxes(targets)[at].y != box.y { scrolls += 1 }
  }

  // Those at the very ends may have nowhere to go.
  expect scrolls > count / 2
}
