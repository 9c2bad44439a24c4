// Draws the player's attention to what has just happened.
import widgets/toasts
import ./rules/colony { Colony, Happening }
import ./rules/pebbles { PebbleId }
import ./sound
import ./wording

pub fn announce(colony: Colony) {
  for news in colony.diary {
    if news.when != colony.now { continue }
    if is_notable(news.happening, colony.prized) { toasts.show(wording.headline(news.happening)) }
    match news.happening {
      :theft(_, [_, ..]) => sound.squawk()
      :wave(_, _) => sound.wash()
      :hatched(count) if count > 0 => sound.peep()
      else => {}
    }
  }
}

fn is_notable(happening: Happening, prized: PebbleId) -> Bool {
  match happening {
    :theft(theft, _) => theft.pebble == prized
    :dropped(_, _, pebble) => pebble == prized
    :wave(_, _) | :turned(_) => false
    :lost_egg(_) | :lost_chick(_) | :hatched(_) => true
  }
}
