import test_tabs { BrowserTab, css, open_blank_tab }
import ./dates { Month }

pub fn is_chosen(tab: BrowserTab, option: Str) -> Bool {
  tab.count(css(".option[aria-pressed=true][aria-label='{option}']")) == 1
}

pub fn is_struck(tab: BrowserTab, option: Str) -> Bool {
  tab.count(css(".option.blocked[aria-label='{option}']")) == 1
}

// Every choice that the grid shows, and the order of its rows.
pub fn grid(tab: BrowserTab) -> List<Text> {
  tab.texts(css(".option[aria-pressed=true], .name strong"))
}

pub fn type_a_dry_summer(tab: BrowserTab) {
  for at, growth in [55, 30, 10, 5, 5] { tab.type(Month.all[at].label, "{growth}") }
}

// Opens the sheet, types each field's figure, and keeps them. Her plan has to work with them.
pub fn use_figures(tab: BrowserTab, figures: [(Str, Str)]) {
  tab.click("Farm figures")
  for (field, figure) in figures { tab.type(field, figure) }
  tab.click("Use these figures")
}

pub fn open_on_a_phone() -> BrowserTab {
  tab = open_blank_tab()
  tab.add_touch_screen()
  tab.resize(390, 844)
  tab.visit("/")
  tab
}

// Slides a finger `down` the screen, from three quarters of the way across the target. Returns
// whether that scrolled.
pub fn swipe(tab: BrowserTab, target: Str, down: F64) -> Bool {
  box = tab.bounding_box(target)
  (x, y) = (0.75 * box.width, box.height / 2.0)
  tab.finger_down(target, x, y)
  top = tab.bounding_box(target).y
  tab.finger_move(target, x, y + down)
  tab.finger_up()
  (tab.bounding_box(target).y - top) * down > 0.0
}
