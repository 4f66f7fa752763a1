// The farm from above, on one day of her plan.
import icons { Icon }
import ./dates { date_text }
import ./farm { Paddock, tallest_grass }
import ./planner
import ./playhead
import ./preview
import ./season { Season }
import ./sketch { Point, points_text }
import ./timeline
import ./words

pub view FarmMap() {
  live stay = planner.current.round.stays.first_where(it => it.covers(playhead.day))
    else panic("a working season has a stay on every day")
  live usage = planner.accepted.plan.usage(@stay.paddock)
  live whereabouts = "{date_text(playhead.day)}: {words.place_name(@stay, @usage.strips)}"

  <section class="panel map">
    <header>
      <h2>"Where's the herd?"</h2>
      <strong class="whereabouts">{@whereabouts}</strong>
    </header>
    <svg viewBox="0 0 640 360" role="img" aria-label="A sketch of the farm">
      <Scenery/>
      for paddock in Paddock.all key paddock { <Field paddock={paddock}/> }
      <Herd place={sketch.middle(sketch.strip_of(@stay.paddock, @usage, @stay.strip))}/>
    </svg>
    <div class="player">
      <button on.click={playhead.toggle()}>
        if playhead.is_playing {
          <Icon name={icons.pause}/>"Pause"
        } else {
          <Icon name={icons.play}/>"Play"
        }
      </button>
      <input
        type="range"
        aria-label="Day"
        aria-valuetext={@whereabouts}
        min="0"
        max={playhead.last_day}
        value={playhead.day}
        on.input={playhead.go_to(value)}
      />
    </div>
    <DayTip season={preview.shown}/>
  </section>
}

// The calendar's tip for the slider's day, which is how a keyboard reaches it.
view DayTip(season: Season) {
  <p class="day-tip">
    if season.visits.find_where(it => it.stay.covers(playhead.day)) is some(at) {
      visit = season.visits[at]
      strips = season.plan.usage(visit.stay.paddock).strips
      if season != planner.current { <strong>"In the preview: "</strong> }
      <span>{words.visit_summary(visit, strips, season.barn.rations[at])}</span>
    }
  </p>
}

view Field(paddock: Paddock) {
  live corners = sketch.field(paddock)
  live middle = sketch.middle(@corners)

  <g data-field={paddock.name}>
    for strip in 0..planner.accepted.plan.usage(paddock).strips {
      <FieldStrip paddock={paddock} strip={strip}/>
    }
    <polygon class="hedge" points={points_text(@corners)}/>
    <polygon class="hedge bushes" points={points_text(@corners)}/>
    <g transform="translate({@middle.x} {@middle.y})">
      <text y="-36">{paddock.label}</text>
      if planner.accepted.farm.has_water(paddock, playhead.day) {
        <path class="drop" d="M0 34 C8 44 8 52 0 52 C-8 52 -8 44 0 34Z"/>
      } else {
        <text class="no-water" y="48">"No water"</text>
      }
    </g>
  </g>
}

// Its color deepens as the grass grows, from straw to green, or to gold if it's shut up for hay.
view FieldStrip(paddock: Paddock, strip: Int) {
  live days = timeline.strip_days(planner.current, paddock, strip)
  live today = @days[playhead.day]
  live percent = 100 * @today.morning / tallest_grass
  live points = points_text(sketch.strip_of(paddock, planner.accepted.plan.usage(paddock), strip))

  if @today.phase == :hay {
    <polygon class="ground" points={@points} fill="hsl(45 76% {85 - @percent / 5}%)"/>
  } else {
    <polygon
      class="ground"
      points={@points}
      fill="hsl({62 + @percent / 2} 42% {82 - @percent * 2 / 5}%)"
    />
  }
}

view Herd(place: Point) {
  <g class="cow" style.transform="translate({place.x}px, {place.y}px)">
    <path class="horns" d="M-8 -12 Q-15 -13 -14 -20 M8 -12 Q15 -13 14 -20"/>
    <path class="coat" d="M-9 -10 Q-22 -13 -21 -5 Q-14 0 -9 -4 M9 -10 Q22 -13 21 -5 Q14 0 9 -4"/>
    <rect class="coat" x="-11" y="-15" width="22" height="30" rx="9"/>
    <path fill="#fffaf0" d="M-6 -15 H6 Q1 -5 5 6 H-5 Q-1 -5 -6 -15Z"/>
    <ellipse fill="#f0b9a6" cy="10" rx="11" ry="7"/>
    <path class="spots" d="M-6.5 -4 v0.5 M6.5 -4 v0.5 M-4 10 v0.5 M4 10 v0.5"/>
  </g>
}

view Scenery() {
  <path class="river" d="M-10 296 C60 304 120 342 200 334 S320 312 380 328 S440 360 470 372"/>
  <path class="track" d="M-10 180 L74 174 L200 166 L356 159 L486 168 L650 181"/>
  <path fill="#efe6d2" d="M14 164 V142 H54 V164Z M22 286 V266 H48 V286Z"/>
  <path
    fill="#a4553a"
    d="M9 143 L20 128 H48 L59 143Z M18 267 L35 252 L52 267Z M30 164 V151 H38 V164Z"
  />
  <path
    class="trees"
    d="M26 60 v1 M42 84 v1 M20 94 v1 M36 216 v1 M546 342 v1 M574 340 v1 M610 340 v1"
  />
}
