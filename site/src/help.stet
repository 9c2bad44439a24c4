// The keyboard's shortcuts, and the dialog that explains the game.
import browser
import widgets/dialog
import widgets/shortcuts { Command }
import ./aiming { Tool }
import ./game
import ./rules/brood { cm_per_pebble }
import ./rules/sanctuary { chicks_per_letter, goal }
import ./rules/surf { fish_per_wave, pebbles_per_wave }
import ./rules/valve { cm_per_turn, fish_per_turn }
import ./toolbelt

pub type Shortcut = pick_up(Tool) | take_back | turn_valve | toggle_play | toggle_speed | explain

pub const commands: List<Command<Shortcut>> = [
  Command { id: :pick_up(:pebble), label: Tool.pebble.title, keys: "1" },
  Command { id: :pick_up(:fish), label: Tool.fish.title, keys: "2" },
  Command { id: :pick_up(:follow), label: Tool.follow.title, keys: "3" },
  Command { id: :take_back, label: "Take back your last toss", keys: "z" },
  Command { id: :turn_valve, label: "Turn the valve", keys: "v" },
  Command { id: :toggle_play, label: "Play or pause", keys: "p" },
  Command { id: :toggle_speed, label: "Fast forward", keys: "f" },
  Command { id: :explain, label: "How to play", keys: "?" },
]

var is_open = false

pub fn run(shortcut: Shortcut, is_repeat: Bool) {
  match shortcut {
    :pick_up(tool) => toolbelt.pick_up(tool)
    :take_back => if not is_repeat and not is_dialog_open() { toolbelt.take_back() }
    // A turn can't be taken back, so it isn't made by a key that's held down, or behind a dialog.
    :turn_valve => if not is_repeat and not is_dialog_open() { toolbelt.use_on(:valve) }
    :toggle_play => game.toggle_play()
    :toggle_speed => game.toggle_speed()
    :explain => open()
  }
}

fn is_dialog_open() -> Bool { document.query_selector("dialog[open]") is not none }

pub fn open() {
  game.pause()
  @is_open = true
}

pub view HelpDialog() {
  if not @is_open { return }
  <dialog.Dialog aria-label="How to play" on.close={@is_open = false}>
    <div class="stack">
      <header class="row">
        <h2>"How to play"</h2>
        <button class="end" on.click={@is_open = false}>"Close"</button>
      </header>
      <p>
        <strong>"Keep each rim above the wave. "</strong>
        "A pebble tossed at a nest, or at its label, warning or name, adds {cm_per_pebble} cm. A wave that reaches the rim chills the nest and drags a pebble out. A deep soaking, or a second before the nest has warmed up, costs an egg or a chick."
      </p>
      <p>
        <strong>"Missed? "</strong>
        "Take back, or Z, returns the pebble of your latest toss to the bucket, for free. It's too late once a wave has crested, the year has ended or a penguin has got to the pebble. Nor can you take one back if that would give its nest a warning."
      </p>
      <p>
        <strong>"Heed the warnings. "</strong>
        "A triangle on a nest's label means that the next wave would cost an egg or a chick, and its card says what would prevent that. A fish for the penguin that's sitting brings its young to full warmth at once, even if it isn't hungry."
      </p>
      <p>
        <strong>"Plan for the big one. "</strong>
        "Each year has eight waves, shown along the top. Every wave brings you up to {pebbles_per_wave} pebbles and {fish_per_wave} fish, and you can deliver them while paused."
      </p>
      <p>
        <strong>"Work the valve. "</strong>
        "Click the machine or the sea lion, or press Turn valve. For {fish_per_turn} fish, the next wave rises {cm_per_turn} cm, and the highest of the year's later waves falls as much. A turn can't be taken back, or leave the next wave higher than the one that it lowers. It's too late once the wave has left the machine, five seconds before its crest."
      </p>
      <p>
        <strong>"Win a sanctuary. "</strong>
        "Every {chicks_per_letter} chicks raised in finished years light a letter of the sign. At {goal} the park becomes a sanctuary, and you can play on."
      </p>
      <p>
        <strong>"Mind the neighbors. "</strong>
        "The pale wedge is what a guard can see. Thieves whistle and wait for it to swing away, or for a starving guard to doze off. An owner who turns in time gives chase, and bears a grudge until the end of the next year. Press Grudges on its card for the names."
      </p>
      <p>
        <strong>"No mouse? "</strong>
        "Tab to the picture, aim with the arrow keys and press Enter. Hold Shift to aim faster."
      </p>
      <shortcuts.Sheet commands={commands}/>
    </div>
  </dialog.Dialog>
}
