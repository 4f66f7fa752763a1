// What goes above and below the calendar's lanes.
import ./dates { Month }
import ./lane_view { percent_of_season }

pub view Months() {
  <div class="months">
    for month in Month.all key month {
      <span style.width="{percent_of_season(month.to - month.from)}%">{month.label}</span>
    }
  </div>
}

pub view Legend() {
  <ul class="legend" aria-label="Key to the calendar">
    <li class="key-herd">"Herd"</li>
    <li class="key-resting">"Resting"</li>
    <li class="key-ready">"Rested"</li>
    <li class="key-hay">"Hay"</li>
    <li class="key-fault">"Unrested or short"</li>
    <li>"Taller means more grass"</li>
  </ul>
}
