// Her plan's moves, hay cuts and feedings, as a table.
import browser
import csv
import icons { Icon }
import extra/data_table
import ./dates { date_text, season_days }
import ./diary { Job }
import ./planner

pub view Diary() {
  // One page holds the busiest season, which has a move and a feeding every day, and three jobs for
  // each of sixteen crops.
  var query = data_table.Query { page_size: 2 * season_days + 3 * 16 }

  live jobs = diary.jobs(planner.current)
  live columns = [
    data_table.column("day", "Date"),
    data_table.column("what", "Job", cell_class: "wrap"),
    data_table.column("rested", "Days rested"),
    data_table.column("spare", "Spare grass, %"),
  ]
  live table = data_table.table(
    @jobs,
    job => "{job.day} {job.what}",
    @columns,
    @query,
    on.query: @query = value,
  )

  fn text_of(job: Job, field: Str) -> Text {
    if field == "day" { date_text(job.day) } else { @table.cell_text(job, field) }
  }

  fn download() {
    var sheet = csv.Writer.for_people(',')
    sheet.write_row(@columns.map(column => column.label))
    for job in @jobs {
      sheet.write_row(@columns.map(column => text_of(job, column.field)))
    }

    Files.download(File([sheet.take_text()], "grazing-diary.csv"))
  }

  <section class="panel diary">
    <header>
      <h2>"Diary of moves"</h2>
      <button class="ghost small" on.click={download()}>
        <Icon name={icons.download}/>"Download"
      </button>
    </header>
    <data_table.Table table={@table} label="Diary of moves" class="jobs" cards={false}>
      view cell(job, field) { {text_of(job, field)} }
    </data_table.Table>
  </section>
}
