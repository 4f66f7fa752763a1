// The day that the map shows.
import ./dates { season_days }

pub const last_day = season_days - 1

pub var day = 45
pub var is_playing = false

task play {
  run while @is_playing

  if @day == last_day { @day = 0 }
  while @day < last_day {
    await sleep(180ms)
    @day += 1
  }

  @is_playing = false
}

pub fn go_to(chosen: Int) {
  @is_playing = false
  @day = chosen.clamp(0, last_day)
}

pub fn toggle() { @is_playing = not @is_playing }
