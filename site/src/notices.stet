// What lies over the picture while the game is stopped: the welcome, the year's review or "Paused".
import ./almanac
import ./game
import ./rules/colony { nest_base }
import ./save_failure { SaveFailure }

pub view Notices() {
  live is_new = game.colony.now == 0

  if not game.is_playing and @is_new {
    <Welcome/>
  } else if not game.is_playing and game.is_year_over {
    <YearEnd/>
  } else {
    if not game.is_playing { <p class="paused">"Paused"</p> }
    <SaveFailure is_floating/>
  }
}

view Welcome() {
  <section class="notice">
    <div>
      <h2>"The ride closed. The wave machine didn't."</h2>
      <p>
        "Twelve eggs need keeping dry. Toss pebbles onto the nests to lift each rim above the next wave, and feed the guards, because every neighbor is a thief."
      </p>
      if game.is_save_unreadable {
        <p role="alert">"Your saved colony couldn't be read, so this is a new one."</p>
      }
      <SaveFailure/>
    </div>
    <button class="primary" on.click={game.play()}>"Start the season"</button>
  </section>
}

view YearEnd() {
  <section class="notice year-end" role="status">
    <almanac.YearInReview/>
    <SaveFailure/>
    <button class="primary" on.click={game.play()}>"Begin year {game.year + 1}"</button>
    <small>"Winter will knock each nest down to {nest_base} pebbles at most."</small>
  </section>
}
