import widgets/dialog
import widgets/shortcuts
import widgets/toasts
import widgets/tooltips
import ./almanac { AlmanacDialog }
import ./game
import ./help
import ./masthead { Masthead }
import ./notebook { Notebook }
import ./stage { Stage }
import ./toolbelt { Toolbelt }

claim before game.start_over() { dialog.confirm returned true }

view Page() {
  var keys = shortcuts.Listener()

  <main
    class="game dark"
    on.keydown={if @keys.press(event, help.commands) is some(command) { help.run(command) }}
  >
    <Masthead/>
    <Stage/>
    <Toolbelt/>
    <Notebook/>
    <AlmanacDialog/>
    <help.HelpDialog/>
    <dialog.ConfirmDialog/>
    <toasts.ToastList/>
    <tooltips.Tooltips/>
  </main>
}
