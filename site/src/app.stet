import ./game
import ./stage { Stage }

view Page() {
  <main>
    <h1>"Penguins Below the Splashdown"</h1>
    <button on.click={game.toggle_play()}>
      if game.is_playing { "Pause" } else { "Play" }
    </button>
    <Stage/>
  </main>
}
