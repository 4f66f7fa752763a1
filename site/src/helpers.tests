import test_tabs { BrowserTab, css }

pub fn is_chosen(tab: BrowserTab, option: Str) -> Bool {
  tab.count(css(".option[aria-pressed=true][aria-label='{option}']")) == 1
}

pub fn is_struck(tab: BrowserTab, option: Str) -> Bool {
  tab.count(css(".option.blocked[aria-label='{option}']")) == 1
}

// Every choice that the grid shows, and the order of its rows.
pub fn grid(tab: BrowserTab) -> List<Text> {
  tab.texts(css(".option[aria-pressed=true], .name strong"))
}
