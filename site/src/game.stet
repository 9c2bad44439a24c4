// The game in progress, and everything that changes it.
import ./rules/colony { Colony }
import ./rules/seasons
import ./rules/waves

pub var colony = Colony(Random.below(1_000_000))
pub var is_playing = false
pub var paused_at: waves.Tick = 0

// The part of a tick that the last frame left over.
var spare_ticks = 0.0

pub fn toggle_play() {
  @is_playing = not @is_playing
  @paused_at = @colony.now
}

pub fn advance(seconds: F64) {
  if not @is_playing { return }
  @spare_ticks += seconds * F64(waves.second)
  while @spare_ticks >= 1.0 {
    @spare_ticks -= 1.0
    seasons.tick(edit @colony)
  }
}
