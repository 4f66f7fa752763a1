import json
import test_tabs { BrowserTab, css, open_tab }
import ./farm { Farm, Land, Paddock, example_farm }
import ./helpers { all_fit_in, dry_summer, use_figures, wait_between_clicks }
import ./plan { example_plan }
import ./setup { Setup }

with test_tabs

test "the diary lists the plan's jobs by date" {
  tab = open_tab("/")
  expect tab.texts(css(".diary td"))[..8].join("|")
    == "1 May|Shut Long Meadow up for hay|||1 May|Herd to Home Field, strip 1 of 2||56"
  expect tab.count(css(".diary tbody tr")) == 68 + 3
  tab.click("No hay from Long Meadow")
  expect tab.texts(css(".diary td"))[8..10] == ["6 May", "Herd to Long Meadow, strip 1 of 3"]
}

test "the download has every job" {
  tab = open_tab("/")
  tab.click("Download")
  lines = tab.downloads()[0].text().lines()
  expect lines.size == 1 + 68 + 3
  expect lines.has(`2 Jun,"Herd to Home Field, strip 1 of 2",29,142`)
  expect lines.has(`10 Jun,"Cut Long Meadow, for 55 bales",,`)
  expect lines.filter(line => line.starts_with("15 Jun")).map(line => line.cut_text(", strip").0)
    == ["15 Jun,Stack 55 bales from Long Meadow,,", `15 Jun,"Herd to Oak Piece`]
}

test "the diary sorts by spare grass, either way, and the download stays in order of date" {
  set_time_limit(120s)
  tab = open_tab("/")
  tab.resize(1366, 768)
  tab.click("Download")
  heading = css(".diary th button", showing: "Spare grass, %")
  tab.click(heading)
  rows = tab.texts(css(".diary tbody tr"))
  expect rows[..3] == [
    "1 May Herd to Home Field, strip 1 of 2 56",
    "6 May Herd to Spring Bank 63",
    "29 Sep Herd to Mill Close, strip 1 of 2 27 66",
  ]
  expect rows[rows.size - 3..] == [
    "1 May Shut Long Meadow up for hay",
    "10 Jun Cut Long Meadow, for 55 bales",
    "15 Jun Stack 55 bales from Long Meadow",
  ]
  wait_between_clicks()
  tab.click(heading)
  first = tab.texts(css(".diary tbody tr"))[0]
  expect first.starts_with("20 Jul ") and first.ends_with(" 230")
  tab.click("Download")
  [by_date, after_sorting] = tab.downloads() else panic("she downloaded it twice")
  expect after_sorting.text() == by_date.text()
  expect after_sorting.text().lines()[1] == "1 May,Shut Long Meadow up for hay,,"
}

test "on a phone, the diary has just its dates and jobs, and the download has all four columns" {
  tab = open_tab("/")
  tab.resize(390, 800)
  expect tab.texts(css(".diary th")) == ["Date", "Job"]
  job = tab.bounding_box(css(".diary tr:first-child td:nth-child(2)"))
  expect job.width > tab.bounding_box(css(".diary")).width / 2.0
  expect not tab.overflows_horizontally(css(".jobs"))
  tab.click("Download")
  lines = tab.downloads()[0].text().lines()
  expect lines[0].ends_with(`Date,Job,Days rested,"Spare grass, %"`)
  expect lines.has(`2 Jun,"Herd to Home Field, strip 1 of 2",29,142`)
}

test "at any width, each heading has its cells, and together they fill the diary" {
  set_time_limit(120s)
  tab = open_tab("/")
  row = ".diary tbody tr:last-child"
  for width in [320, 390, 600, 760, 768, 769, 1100, 1366] {
    tab.resize(width, 800)
    room = tab.bounding_box(css(row)).width
    columns = tab.texts(css("{row} td")).size
    expect (width, tab.texts(css(".diary th")).size) == (width, columns)
    expect (width, columns) == (width, if width <= 768 { 2 } else { 4 })
    cells = List.filled_by(columns, at => tab.bounding_box(css("{row} td:nth-child({at + 1})")))
    expect (room - cells.sum(cell => cell.width)).abs() < 1.0
    expect (width, tab.overflows_horizontally(css(".jobs"))) == (width, false)
  }
}

fn entries(tab: BrowserTab) -> List<Text> {
  (days, jobs) =
    (tab.texts(css(".diary td:nth-child(1)")), tab.texts(css(".diary td:nth-child(2)")))
  List.filled_by(days.size, at => "{days[at]}: {jobs[at]}")
}

test "each feeding comes just after its move" {
  tab = open_tab("/")
  tab.click("100% hay")
  use_figures(tab, [("On 1 May", "600"), ("Bales carried over", "5")])
  expect entries(tab)[1..7] == [
    "1 May: Herd to Home Field, strip 1 of 2",
    "1 May: Feed 2 bales in Home Field, strip 1 of 2",
    "4 May: Herd to Home Field, strip 2 of 2",
    "4 May: Feed 1 bale in Home Field, strip 2 of 2",
    "6 May: Herd to Spring Bank",
    "6 May: Feed 2 bales in Spring Bank",
  ]
  expect entries(tab).count(it => it.contains("Feed")) == 3
}

test "a cut is stacked before that day's move, and can be fed after it" {
  tab = open_tab("/")
  tab.click("100% hay")
  use_figures(tab, [("Growth in Oak Piece", "10")])
  expect entries(tab).filter(it => it.starts_with("15 Jun")) == [
    "15 Jun: Stack 55 bales from Long Meadow",
    "15 Jun: Herd to Oak Piece, strip 1 of 2",
    "15 Jun: Feed 1 bale in Oak Piece, strip 1 of 2",
  ]
}

test "the download has a dry summer's feedings" {
  tab = open_tab("/")
  tab.click("100% hay")
  use_figures(tab, dry_summer)
  tab.click("Download")
  text = tab.downloads()[0].text()
  feedings = text.lines().filter(line => line.contains("Feed"))
  expect feedings.size == 16
    and feedings[0] == `11 Aug,"Feed 2 bales in Long Meadow, strip 1 of 3",,`
}

// It has a move and a feeding every day.
fn open_a_busy_season() -> BrowserTab {
  lands = [Land { area: 30 }; 8]
  bare = Farm { ..example_farm, lands, growth: [0; 5], opening_grass: 0, carried_over: 999 }
  var plan = example_plan.after(:share(100))
  for paddock in Paddock.all {
    plan = plan.after(:days(paddock, 4)).after(:strips(paddock, 4))
  }

  tab = open_tab("/")
  tab.store(:local, "setup", json.encode(Setup.checked(bare, plan) else panic("hay is enough")))
  tab.reload()
  tab
}

test "a season with a move and a feeding every day is all on one page" {
  expect open_a_busy_season().count(css(".diary tbody tr")) == 2 * 153 + 3
}

test "on upright A4, the diary has all 71 jobs in four columns, however it was scrolled" {
  set_time_limit(120s)
  tab = open_tab("/")
  tab.scroll_by(css(".jobs"), 0.0, each(0.0, 900.0))
  tab.resize(718, 1047)
  tab.set_printing(true)
  expect all_fit_in(tab, ".jobs tr", ".jobs")
  expect tab.texts(css(".diary th")) == ["Date", "Job", "Days rested", "Spare grass, %"]
  rows = tab.texts(css(".diary tbody tr"))
  expect rows.size == 71 and rows[0] == "1 May Shut Long Meadow up for hay"
  expect rows[70] == "29 Sep Herd to Mill Close, strip 1 of 2 27 66"
  expect rows.has("10 Jun Cut Long Meadow, for 55 bales")
  expect rows.has("15 Jun Stack 55 bales from Long Meadow")

  // On screen, it still scrolls in its own box.
  tab.set_printing(false)
  expect tab.bounding_box(css(".jobs")).height == 360.0
}

test "on any paper, nothing is cut off by the box that it's in, even in a busy season" {
  set_time_limit(120s)
  tab = open_a_busy_season()
  tab.set_printing(true)
  expect tab.bounding_boxes(css(".jobs td")).size == 4 * (2 * 153 + 3)

  // These are A5, A4 and A3, upright and on their sides, less the margins.
  for (width, height) in [
    (484, 718), (718, 484), (718, 1047), (1047, 718), (1047, 1512), (1512, 1047),
  ] {
    tab.resize(width, height)
    for box in [".jobs", ".diary", ".map", ".board", ".summary", ".guide", "main"] {
      expect (width, box, all_fit_in(tab, "{box} :is(td, p, dd, .option, .lane)", box))
        == (width, box, true)
    }
  }
}
