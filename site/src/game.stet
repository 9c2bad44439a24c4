// The game in progress, and everything that changes it.
import json { Json }
import storage
import ./aiming { Target }
import ./announcer
import ./rules/colony { Colony }
import ./rules/sanctuary
import ./rules/soundness
import ./rules/waves { Tick, second }
import ./rules/world { World }
import ./sound

const ticks_between_saves = 4 * second
const fast_forward = 3.0

const save_key = "colony"

data Save is Json { colony: Colony? = none }
type Overtaken {}

// A save is crowded out if old ones are taking up room, which starting over would erase.
pub type SaveFailure = refused | crowded_out

live save_slot = storage.slot(
  save_key,
  Save {},
  from_text: read_save,
  shows_notice: false,
  on.outside_change: follow_other_tab(),
)

var world = saved_world() else new_world()
pub var is_playing = false
pub var is_fast = false
pub var paused_at: Tick = @world.colony.now

// Why the latest save failed, if it did.
pub var save_failure: SaveFailure? = none

// The part of a tick that the last frame left over.
var spare_ticks = 0.0

pub live colony = @world.colony
pub live toss = @world.toss
pub live is_save_unreadable = @save_slot.is_unreadable
pub live year = waves.year(@colony.now)
pub live is_year_over = waves.is_year_over(@colony.now)
pub live progress = sanctuary.progress(@colony)
pub live is_celebrating = @is_year_over and @progress.won_in == @year

fn new_world() -> World { World(Random.below(1_000_000)) }

fn saved_world() -> World? { World.resume(try @save_slot.value.colony) }

// A save whose parts disagree is treated as one that can't be read.
fn read_save(text: Str) -> Save? {
  found = try json.try_decode<Save>(text)
  if soundness.can_resume(try found.colony) { found } else { none }
}

fn save() {
  // Another tab may have replaced it.
  if @is_save_unreadable { @save_slot.read_again() }
  if not @is_save_unreadable {
    update_save()
  } else if move_save_aside() {
    @save_slot.set(Save { colony: @colony })
  }

  note_outcome()
}

fn note_outcome() {
  is_saved = not @save_slot.has_failed and not @is_save_unreadable
  @save_failure = if is_saved { none } else if has_old_saves() { :crowded_out } else { :refused }
}

// If the save holds something that this tab hasn't heard of, this tab gives way.
fn update_save() {
  mine = @colony
  @save_slot.change(it => {
    if it.colony is some(saved) and not mine.carries_on(saved) { fail Overtaken {} }
    it.colony = mine
  }) catch Overtaken(_) {
    @save_slot.read_again()
  }
}

// The slot would set an unreadable save aside by copying it, which needs room for two. This moves
// it, if it fits beside the new colony, and otherwise changes nothing.
fn move_save_aside() -> Bool {
  unread = Storage.get(:local, save_key) else return false
  aside_key = free_aside_key()

  // Storing the new colony under the other key takes just the room that the two will need.
  if not Storage.set(:local, aside_key, json.encode(Save { colony: @colony })) { return false }
  _ = Storage.set(:local, save_key, none)
  if Storage.set(:local, aside_key, unread) { return true }
  _ = Storage.set(:local, save_key, unread)
  false
}

// These are named as the slot names them, so an earlier one is never replaced.
fn free_aside_key() -> Text {
  var key = "{save_key}.unread", number = 1
  while copy_keys().has(key) {
    number += 1
    key = "{save_key}.unread.{number}"
  }

  key
}

// Where the saves that were set aside are, and any that the slot has kept after a rollback.
fn copy_keys() -> List<Text> {
  Storage.keys(:local).filter(key => key.starts_with("{save_key}."))
}

// Whether the storage has any save that isn't the colony in play.
pub fn has_old_saves() -> Bool { @is_save_unreadable or not copy_keys().is_empty() }

// The player may be going to another tab, which can only carry on from what's saved.
task pause_on_leaving {
  loop {
    await Window.wait_for(["pagehide", "blur", "visibilitychange"])
    pause()
  }
}

// Only one tab plays at a time, so that a pebble can't lead two lives.
fn follow_other_tab() {
  @world = saved_world() else return
  @save_failure = none
  stop()
}

fn stop() {
  @is_playing = false
  @paused_at = @colony.now
  @spare_ticks = 0.0
}

pub fn pause() {
  if not @is_playing { return }
  stop()
  save()
}

// After a year's end, this begins the next.
pub fn play() {
  @world.begin_year()
  @is_playing = true
  save()
}

pub fn toggle_play() {
  if @is_playing { pause() } else { play() }
}

pub fn toggle_speed() { @is_fast = not @is_fast }

// Nothing is set aside here, since it could stop the new colony from being saved as it grows.
pub fn start_over() {
  for key in copy_keys() + [save_key] { _ = Storage.set(:local, key, none) }
  @world = new_world()
  stop()
  @save_slot.set(Save { colony: @colony })
  note_outcome()
}

pub fn act_on(target: Target) {
  match target {
    :nest(home) => @world.give_pebble(home)
    :ground(spot) => @world.scatter_pebble(spot)
    :penguin(bird) => @world.give_fish(bird)
    :pebble(id) => @world.prize(id)
    :valve => @world.turn_valve()
  }

  save()
}

pub fn take_back() {
  @world.take_back()
  save()
}

pub fn advance(seconds: F64) {
  if not @is_playing { return }
  @spare_ticks += seconds * F64(second) * if @is_fast { fast_forward } else { 1.0 }
  while @spare_ticks >= 1.0 and not @is_year_over {
    @spare_ticks -= 1.0
    @world.tick()
    announcer.announce(@colony)
    if @colony.now % ticks_between_saves == 0 { save() }
  }

  if @is_year_over { pause() }
  if @is_celebrating { sound.fanfare() }
}
