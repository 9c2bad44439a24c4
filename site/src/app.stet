import widgets/dialog
import widgets/tooltips
import ./game
import ./masthead { Masthead }
import ./stage { Stage }

claim before game.start_over() { dialog.confirm returned true }

view Page() {
  <main class="game dark">
    <Masthead/>
    <Stage/>
    <dialog.ConfirmDialog/>
    <tooltips.Tooltips/>
  </main>
}
