import test_tabs { css, open_tab }

with test_tabs

test "the diary lists the plan's jobs by date" {
  tab = open_tab("/")
  expect tab.texts(css(".diary td"))[..8].join("|")
    == "1 May|Shut Long Meadow up for hay|||1 May|Herd to Home Field, strip 1 of 2||56"
  expect tab.count(css(".diary tbody tr")) == 68 + 3
  tab.click("No hay from Long Meadow")
  expect tab.texts(css(".diary td"))[8..10] == ["6 May", "Herd to Long Meadow, strip 1 of 3"]
}

test "the download has every job" {
  tab = open_tab("/")
  tab.click("Download")
  lines = tab.downloads()[0].text().lines()
  expect lines.size == 1 + 68 + 3
  expect lines.has(`2 Jun,"Herd to Home Field, strip 1 of 2",29,142`)
  expect lines.has(`10 Jun,"Cut Long Meadow, for 55 bales",,`)
  expect lines.filter(line => line.starts_with("15 Jun")).map(line => line.cut_text(", strip").0)
    == ["15 Jun,Stack 55 bales from Long Meadow,,", `15 Jun,"Herd to Oak Piece`]
}

test "on a phone, the diary has just its dates and jobs, and the download has all four columns" {
  tab = open_tab("/")
  tab.resize(390, 800)
  expect tab.texts(css(".diary th")) == ["Date", "Job"]
  job = tab.bounding_box(css(".diary tr:first-child td:nth-child(2)"))
  expect job.width > tab.bounding_box(css(".diary")).width / 2.0
  expect not tab.overflows_horizontally(css(".jobs"))
  tab.click("Download")
  lines = tab.downloads()[0].text().lines()
  expect lines[0].ends_with(`Date,Job,Days rested,"Spare grass, %"`)
  expect lines.has(`2 Jun,"Herd to Home Field, strip 1 of 2",29,142`)
}

test "at any width, each heading has its cells, and together they fill the diary" {
  set_time_limit(120s)
  tab = open_tab("/")
  row = ".diary tbody tr:last-child"
  for width in [320, 390, 600, 760, 768, 769, 1100, 1366] {
    tab.resize(width, 800)
    room = tab.bounding_box(css(row)).width
    columns = tab.texts(css("{row} td")).size
    expect (width, tab.texts(css(".diary th")).size) == (width, columns)
    expect (width, columns) == (width, if width <= 768 { 2 } else { 4 })
    cells = List.filled_by(columns, at => tab.bounding_box(css("{row} td:nth-child({at + 1})")))
    expect (room - cells.sum(cell => cell.width)).abs() < 1.0
    expect (width, tab.overflows_horizontally(css(".jobs"))) == (width, false)
  }
}
