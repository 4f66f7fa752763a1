// The grid of choices, with a row for each paddock in the order that it's grazed.
import extra/sortable { Sortable }
import ./calendar_view { FeedChart, Legend, Months }
import ./choices { Setting }
import ./dates { date_text, season_days }
import ./explanation
import ./farm { Paddock }
import ./lane_view { Lane }
import ./options_view { Options }
import ./planner
import ./preview
import ./words

pub view Board() {
  <section class="board" aria-label="The plan">
    <div class="band">
      <div class="herd">
        for setting in [Setting.cows, :heifers, :rest] key setting {
          <span>{words.setting_name(setting)}</span>
          <Options setting={setting}/>
        }
      </div>
      <div class="fodder">
        <div class="barn">
          <span>{words.setting_name(:share)}<small>", up to"</small></span>
          <Options setting={:share}/>
          <span>{words.setting_name(:weeks)}<small>", in weeks"</small></span>
          <Options setting={:weeks}/>
        </div>
        <FeedChart season={preview.shown}/>
      </div>
    </div>
    <div class="band headings">
      <div class="controls" aria-hidden="true">
        for heading in ["Paddock", "Place in the round", "Strips", "Days of grazing", "Hay cut"] {
          <span>{heading}</span>
        }
      </div>
      <Months/>
    </div>
    <Paddocks/>
    <div class="band footnotes">
      <p>"Point at an option to preview it. Select a struck one to see what would free it."</p>
      <Legend/>
    </div>
  </section>
}

// The list takes every drop for granted: it announces it, and takes the focus back to the handle.
// So after one that her plan didn't follow, it's replaced by a new list, which does neither.
view Paddocks() {
  var drops_refused = 0

  <Sortable
    key={@drops_refused}
    class="paddocks"
    items={planner.accepted.plan.order}
    id={paddock => paddock}
    name={paddock => paddock.label}
    label="Paddocks, in grazing order"
    by_handle_only
    on.move={
      if not explanation.choose_or_explain(:place(value.id, value.to.index)) { @drops_refused += 1 }
    }
  >
    view row(paddock) { <PaddockRow paddock={paddock}/> }
  </Sortable>
  <p class="sr-only" role="status">{words.order_news(planner.accepted.plan, explanation.wanted)}</p>
}

view PaddockRow(paddock: Paddock) {
  live land = planner.accepted.farm.land(paddock)

  <div class="band paddock">
    <div class="controls">
      <div class="name">
        <strong>{paddock.label}</strong>
        <small>
          {words.hectares(@land.area)}
          if @land.dry_from < season_days { <span>" · dry {date_text(@land.dry_from)}"</span> }
        </small>
      </div>
      <div data-heading="Place in the round"><Options setting={:place(paddock)}/></div>
      <div data-heading="Strips"><Options setting={:strips(paddock)}/></div>
      <div data-heading="Days of grazing"><Options setting={:days(paddock)}/></div>
      <div data-heading="Hay cut"><Options setting={:hay(paddock)}/></div>
    </div>
    <Lane season={preview.shown} paddock={paddock}/>
  </div>
}
