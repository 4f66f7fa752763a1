// Says which season is on show, and sums it up.
import icons { Icon }
import ./barn
import ./draft
import ./planner
import ./preview
import ./totals
import ./words

pub view Summary() {
  live shown = preview.shown
  live current = planner.current
  live works = @shown.fault is none
  live for_winter = barn.bales_for_winter(@shown.farm, @shown.plan)

  <section class="summary" class.beside-sheet={draft.is_open} aria-label="The season">
    <div class="verdict" class.broken={not @works} class.preview={@shown != @current}>
      <Icon name={if @works { icons.circle_check } else { icons.circle_x }}/>
      <strong>{preview.title}</strong>
      <span>
        match @shown.fault {
          none if @shown.barn.fed() > 0 => "Water and rest on all 153 days, with hay fed"
          none => "Water and enough rested grass on all 153 days"
          some(fault) => "{words.fault_headline(fault)}"
        }
      </span>
    </div>
    <dl>
      <Total
        label="Shortest rest"
        text={days => words.days_text(days)}
        shown={totals.shortest_rest(@shown.visits)}
        current={totals.shortest_rest(@current.visits)}
      />
      <Total
        label="Least grass to spare"
        text={percent => "{percent}%"}
        shown={totals.least_spare(@shown.visits)}
        current={totals.least_spare(@current.visits)}
      />
      <Total
        label="Hay made"
        text={bales => words.bales_text(bales)}
        shown={@shown.barn.made()}
        current={@current.barn.made()}
      />
      <Total
        label="Hay fed"
        text={bales => words.bales_text(bales)}
        shown={@shown.barn.fed()}
        current={@current.barn.fed()}
      />
      <Total
        label={
          if @for_winter > 0 { "Left for winter (needs {@for_winter})" } else { "Left for winter" }
        }
        text={bales => words.bales_text(bales)}
        shown={@shown.barn.left()}
        current={@current.barn.left()}
      />
      <Total
        label="Herd moves"
        text={moves => "{moves}"}
        shown={totals.moves(@shown)}
        current={totals.moves(@current)}
      />
    </dl>
  </section>
}

view Total(label: Str, text: fn(Int) -> Text, shown: Int?, current: Int?) {
  <div>
    <dt>{label}</dt>
    <dd>
      <b>
        if shown is some(number) { "{text(number)}" } else { "None" }
      </b>
      if shown != current and current is some(was) { <small>"from {was}"</small> }
    </dd>
  </div>
}
