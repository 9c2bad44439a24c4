// The game in progress, and everything that changes it.
import ./aiming { Target }
import ./announcer
import ./rules/sanctuary
import ./rules/waves { Tick, second }
import ./rules/world { World }
import ./saving
import ./sound

const ticks_between_saves = 4 * second
const fast_forward = 3.0

live saver = saving.saver(on.other_tab: follow_other_tab())

var world = saved_world() else new_world()
pub var is_playing = false
pub var is_fast = false
pub var paused_at: Tick = @world.colony.now

// The part of a tick that the last frame left over.
var spare_ticks = 0.0

pub live colony = @world.colony
pub live toss = @world.toss
pub live is_save_unreadable = @saver.is_unreadable
pub live save_failure = @saver.failure
pub live year = waves.year(@colony.now)
pub live is_year_over = waves.is_year_over(@colony.now)
pub live progress = sanctuary.progress(@colony)
pub live is_celebrating = @is_year_over and @progress.won_in == @year

fn new_world() -> World { World(Random.below(1_000_000)) }

fn saved_world() -> World? { World.resume(try @saver.saved) }

fn save() { @saver.save(() => @colony) }

pub fn has_other_saves() -> Bool { @saver.has_other_saves() }

// The player may be going to another tab, which can only carry on from what's saved.
task pause_on_leaving {
  loop {
    await Window.wait_for(["pagehide", "blur", "visibilitychange"])
    pause()
  }
}

// Only one tab plays at a time, so that a pebble can't lead two lives.
fn follow_other_tab() {
  @world = saved_world() else return
  stop()
}

fn stop() {
  @is_playing = false
  @paused_at = @colony.now
  @spare_ticks = 0.0
}

pub fn pause() {
  if not @is_playing { return }
  stop()
  save()
}

// After a year's end, this begins the next.
pub fn play() {
  @world.begin_year()
  @is_playing = true
  save()
}

pub fn toggle_play() {
  if @is_playing { pause() } else { play() }
}

pub fn toggle_speed() { @is_fast = not @is_fast }

pub fn start_over() {
  @world = new_world()
  stop()
  @saver.erase_all_and_save(@colony)
}

pub fn act_on(target: Target) {
  match target {
    :nest(home) => @world.toss_pebble(:nest(home))
    :ground(spot) => @world.toss_pebble(:ground(spot))
    :penguin(bird) => @world.give_fish(bird)
    :pebble(id) => @world.prize(id)
    :valve => @world.turn_valve()
  }

  save()
}

pub fn take_back() {
  @world.take_back()
  save()
}

pub fn advance(seconds: F64) {
  if not @is_playing { return }
  @spare_ticks += seconds * F64(second) * if @is_fast { fast_forward } else { 1.0 }
  while @spare_ticks >= 1.0 and not @is_year_over {
    @spare_ticks -= 1.0
    @world.tick()
    announcer.announce(@colony)
    if @colony.now % ticks_between_saves == 0 { save() }
  }

  if @is_year_over { pause() }
  if @is_celebrating { sound.fanfare() }
}
