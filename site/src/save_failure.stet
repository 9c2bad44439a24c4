// Tells the player that the game isn't being saved.
import ./game

var is_dismissed = false

task bring_back {
  restart on game.save_failure

  @is_dismissed = false
}

// It's drawn inside the welcome or the review, where it can't cover their buttons. The rest of the
// time it floats at the foot of the window.
pub view SaveFailure(is_floating: Bool = false) {
  if game.save_failure is none or @is_dismissed { return }
  <div class="save-failure" class.floating={is_floating}>
    <p role="alert">
      "Your changes couldn't be saved on this device."
      if game.save_failure == :crowded_out {
        " An old save is taking up room. Starting over will let the game save again."
      }
    </p>
    <button on.click={@is_dismissed = true}>"Dismiss"</button>
  </div>
}
