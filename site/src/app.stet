import widgets/dialog
import widgets/shortcuts
import widgets/toasts
import widgets/tooltips
import ./almanac { AlmanacDialog }
import ./game
import ./help
import ./masthead { Masthead }
import ./notebook { Notebook }
import ./rules/brood { Brood }
import ./rules/keeper
import ./rules/mind { Mind }
import ./rules/pebbles { Pebbles }
import ./rules/surf
import ./rules/theft
import ./rules/world { World }
import ./stage { Stage }
import ./toolbelt { Toolbelt }

// Nothing on the page can go around the functions whose claims state the colony's rules.
claim never uses Pebbles.snatch except [theft.steal]
claim never uses Pebbles.retrieve except [keeper.take_back]
claim never uses Mind.witness except [theft.steal]
claim never uses Mind.look except [theft.glance]
claim never uses Brood.meet_wave except [surf.break_wave]

// Nor can it swap the colony for another, except as the page opens, when another tab saves, or once
// the player has agreed to start over.
claim never uses World.new except [game.start_over, game.world]
claim never uses World.resume except [game.world, game.saver]
claim before game.start_over() { dialog.confirm returned true }

// Only starting over writes the save without checking what it would replace.
claim never uses Storage.set except [game.save, game.start_over]

view Page() {
  var keys = shortcuts.Listener()

  <main
    class="game dark"
    on.keydown={
      if @keys.press(event, help.commands) is some(command) { help.run(command, event.repeat) }
    }
  >
    <Masthead/>
    <Stage/>
    <Toolbelt/>
    <Notebook/>
    <AlmanacDialog/>
    <help.HelpDialog/>
    <dialog.ConfirmDialog/>
    <toasts.ToastList/>
    <tooltips.Tooltips/>
  </main>
}
