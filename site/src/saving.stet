// Keeps the colony in the browser's storage. A save that can't be read is never written over, but
// is set aside under another key, where it stays until the player starts over.
import json { Json }
import storage
import ./rules/colony { Colony }
import ./rules/soundness

const save_key = "colony"

data Save is Json { colony: Colony? = none }
type Overtaken {}

// A save is crowded out if other saves are taking up room, which starting over would erase.
pub type Failure = refused | crowded_out

// `on.other_tab` runs when another tab turns out to have saved a colony, even in the middle of
// `save`. The owner then takes up `saved`.
pub helper saver(on.other_tab) {
  live slot = storage.slot(
    save_key,
    Save {},
    from_text: read_save,
    shows_notice: false,
    on.outside_change: hear_other_tab(),
  )

  // Why the latest save failed, if it did.
  pub var failure: Failure? = none

  pub live saved = @slot.value.colony
  pub live is_unreadable = @slot.is_unreadable

  // What's written depends on what the storage holds:
  // - an unreadable save: that's set aside and the colony is written, or if both don't fit, nothing
  // - a colony that has something this tab hasn't heard of: nothing, and this tab gives way
  // - anything else: the colony is written over it
  pub fn save(colony_in_play: fn() -> Colony) {
    // Another tab may have replaced an unreadable save, which changes the colony in play.
    if @is_unreadable { @slot.read_again() }
    mine = colony_in_play()

    if @is_unreadable {
      if set_aside_for(mine) { @slot.set(Save { colony: mine }) }
    } else {
      @slot.change(it => {
        if it.colony is some(theirs) and not mine.carries_on(theirs) { fail Overtaken {} }
        it.colony = mine
      }) catch Overtaken(_) {
        @slot.read_again()
      }
    }

    @failure = latest_failure()
  }

  // Nothing is set aside here, since it could stop the new colony from being saved as it grows.
  pub fn erase_all_and_save(colony: Colony) {
    for key in set_aside_keys() + [save_key] { _ = Storage.set(:local, key, none) }
    @slot.set(Save { colony })
    @failure = latest_failure()
  }

  // Whether the storage has an unreadable save, or any that has been set aside.
  pub fn has_other_saves() -> Bool { @is_unreadable or not set_aside_keys().is_empty() }

  fn latest_failure() -> Failure? {
    if not @slot.has_failed and not @is_unreadable { return none }
    if has_other_saves() { :crowded_out } else { :refused }
  }

  fn hear_other_tab() {
    if @saved is none { return }
    @failure = none
    on.other_tab()
  }
}

// A save whose parts disagree is treated as one that can't be read.
fn read_save(text: Str) -> Save? {
  found = try json.try_decode<Save>(text)
  if soundness.can_resume(try found.colony) { found } else { none }
}

// Sets the unreadable save aside if it fits beside this colony, and otherwise changes nothing. The
// slot would do that by itself, but in a way that needs room for the unreadable save twice.
fn set_aside_for(colony: Colony) -> Bool {
  unreadable = Storage.get(:local, save_key) else return false
  key = free_set_aside_key()

  // Storing the colony under the other key takes just the room that the two will need.
  if not Storage.set(:local, key, json.encode(Save { colony })) { return false }
  _ = Storage.set(:local, save_key, none)
  if Storage.set(:local, key, unreadable) { return true }
  _ = Storage.set(:local, save_key, unreadable)
  false
}

// These are named as the slot names them, so an earlier one is never replaced.
fn free_set_aside_key() -> Text {
  var key = "{save_key}.unread", number = 1
  while set_aside_keys().has(key) {
    number += 1
    key = "{save_key}.unread.{number}"
  }

  key
}

// These include any save that the slot has set aside by itself, after a rollback.
fn set_aside_keys() -> List<Text> {
  Storage.keys(:local).filter(key => key.starts_with("{save_key}."))
}
