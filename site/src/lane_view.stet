// One paddock's row of the calendar. Each strip has its own band, in which grass climbs as it
// grows.
import ./dates { Month, season_days }
import ./farm { Paddock, tallest_grass }
import ./grass { Visit }
import ./plan { Usage }
import ./playhead
import ./season { Season }
import ./timeline { Spell }
import ./words
import ./round

pub fn percent_of_season(days: Int) -> F64 { 100.0 * F64(days) / F64(season_days) }

fn percent_above(usage: Usage, strip: Int) -> Int {
  100 * round.days_on_first(usage, strip) / usage.days
}

// The spell's outline, in a band that runs from `top` down to `bottom`.
fn outline(spell: Spell, top: Int, bottom: Int) -> Text {
  var points = "{spell.from},{bottom}"
  for at, grass in spell.grass {
    y = F64(bottom) - F64((bottom - top) * grass) / F64(tallest_grass)
    points.add(" {spell.from + at},{y.to_fixed(1)}")
  }

  "{points} {spell.from + spell.grass.size - 1},{bottom}"
}

pub view Lane(season: Season, paddock: Paddock) {
  live usage = season.plan.usage(paddock)
  live visits = season.visits.filter(visit => visit.stay.paddock == paddock)
  live dry_from = season.farm.land(paddock).dry_from

  // allow(a11y): the slider under the map picks a day from the keyboard.
  <div
    class="lane"
    data-paddock={paddock.name}
    role="img"
    on.click={playhead.go_to(day_under(event))}
    aria-label={words.arrivals(paddock, @visits)}
  >
    <Regrowth season={season} paddock={paddock}/>
    if @dry_from < season_days {
      <div class="dry" style.left="{percent_of_season(@dry_from)}%"><span>"No water"</span></div>
    }
    for cut in season.barn.cuts.filter(it => it.paddock == paddock) key cut.crop.cut {
      <span class="crop" style.right="{percent_of_season(season_days - cut.crop.cut)}%">
        {words.bales_text(cut.bales)}
      </span>
    }
    if season.round.end < season_days {
      <span class="stranded" style.left="{percent_of_season(season.round.end)}%"></span>
    }
    for at, visit in season.visits key at {
      if visit.stay.paddock != paddock { continue }
      <StayBlock
        visit={visit}
        usage={@usage}
        bales={season.barn.rations[at]}
        is_bad={season.is_bad_stay(at)}
      />
    }
    <span class="playhead" style.left="{percent_of_season(2 * playhead.day + 1) / 2.0}%"></span>
  </div>
}

fn day_under(pointer: PointerEvent) -> Int {
  (pointer.x / pointer.width * F64(season_days)).to_int_clamped(0, playhead.last_day)
}

view Regrowth(season: Season, paddock: Paddock) {
  live usage = season.plan.usage(paddock)

  <svg viewBox="0 0 {season_days} 100" preserveAspectRatio="none">
    for strip in 0..@usage.strips {
      top = percent_above(@usage, strip)
      bottom = percent_above(@usage, strip + 1)
      for at, spell in timeline.spells(timeline.strip_days(season, paddock, strip)) key at {
        <polygon class="spell-{spell.phase.name}" points={outline(spell, top, bottom)}/>
      }
    }
    for month in Month.all[1..] key month {
      <line x1={month.from} x2={month.from} y1="0" y2="100"/>
    }
  </svg>
}

view StayBlock(visit: Visit, usage: Usage, bales: Int, is_bad: Bool) {
  <div
    class="stay"
    class.faulty={is_bad}
    class.hay-fed={bales > 0 and not is_bad}
    style.left="{percent_of_season(visit.stay.from)}%"
    style.width="{percent_of_season(visit.stay.days())}%"
    style.top="{percent_above(usage, visit.stay.strip)}%"
    style.bottom="{100 - percent_above(usage, visit.stay.strip + 1)}%"
    data-tip={words.visit_summary(visit, usage.strips, bales)}
  ></div>
}
