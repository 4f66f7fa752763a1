// What goes above and below the calendar's lanes.
import ./dates { Month, season_days }
import ./grass
import ./lane_view { percent_of_season }
import ./season { Season }
import ./totals
import ./words { kilograms }

// The feed that grows each day, against what the herd eats. Its units are days and kilograms, and
// since an SVG's y runs downward, the kilograms are negative.
pub view FeedChart(season: Season) {
  live grown = List.filled_by(season_days, day => totals.feed_grown(season, day))
  live appetite = grass.daily_appetite(season.farm, season.plan)

  // This leaves room for the label above the herd's line.
  live top = max((@grown.max() else 0) + 10, @appetite * 5 / 4)

  <figure class="feed">
    <svg viewBox="0 {-@top} {season_days} {@top}" preserveAspectRatio="none" aria-hidden="true">
      <polygon points={steps(@grown)}/>
      <line class="appetite" x1="0" x2={season_days} y1={-@appetite} y2={-@appetite}/>
    </svg>
    <span style.bottom="{100 * @appetite / @top}%">"Herd eats {kilograms(@appetite)}"</span>
    <figcaption>
      "Feed grown daily in open paddocks: {kilograms(@grown[0])} → {kilograms(@grown[season_days - 1])}"
    </figcaption>
  </figure>
}

fn steps(weights: [Int]) -> Text {
  var points = "0,0"
  for day, weight in weights { points.add(" {day},{-weight} {day + 1},{-weight}") }
  "{points} {weights.size},0"
}

pub view Months() {
  <div class="months">
    for month in Month.all key month {
      <span style.width="{percent_of_season(month.to - month.from)}%">{month.short}</span>
    }
  </div>
}

pub view Legend() {
  <ul class="legend" aria-label="Key to the calendar">
    <li class="key-herd">"Herd"</li>
    <li class="key-fed">"Herd fed hay"</li>
    <li class="key-resting">"Resting grass"</li>
    <li class="key-ready">"Rested"</li>
    <li class="key-hay">"Hay"</li>
    <li class="key-fault">"Unrested or short"</li>
    <li>"┆ Day on the map"</li>
  </ul>
}
