// The canvas, and the loop that keeps it moving.
import browser
import ./aiming { Target }
import ./almanac
import ./art/frame { Frame }
import ./art/markings
import ./art/scene
import ./game
import ./notebook
import ./rules/colony { nest_base }
import ./rules/shore { Point }
import ./toolbelt

// A hidden tab gets no frames, and the colony mustn't leap ahead when it's shown again.
const longest_frame_ms = 250.0

// Where the mouse is resting, in the picture's units.
var hovered: Point? = none

fn place_of(event: PointerEvent) -> Point {
  Point(event.x * shore.width / event.width, event.y * shore.depth / event.height)
}

fn target_at(place: Point) -> Target? { aiming.aim(game.colony, toolbelt.in_hand, place) }

pub view Stage() {
  live is_new = game.colony.now == 0

  <div class="stage">
    // Without a pointer, the notebook's buttons make the deliveries.
    <div role="img" aria-label="Six penguin nests on the shore of a closed water ride">
      <canvas
        role="presentation"
        on.pointermove={@hovered = place_of(event)}
        on.pointerleave={@hovered = none}
        on.click={toolbelt.use_on(target_at(place_of(event)) else return)}
        on.mount={await animate(element)}
      ></canvas>
    </div>
    if not game.is_playing {
      if @is_new {
        <Welcome/>
      } else if game.is_year_over {
        <YearEnd/>
      } else {
        <p class="paused">"Paused"</p>
      }
    }
  </div>
}

view Welcome() {
  <section class="notice">
    <div>
      <h2>"The ride closed. The wave machine didn't."</h2>
      <p>
        "Twelve eggs need keeping dry. Toss pebbles onto the nests to lift each rim above the next wave, and feed the guards, because every neighbor is a thief."
      </p>
      if game.is_save_unreadable {
        <p role="alert">"Your saved colony couldn't be read, so this is a new one."</p>
      }
    </div>
    <button class="primary" on.click={game.play()}>"Start the season"</button>
  </section>
}

view YearEnd() {
  <section class="notice year-end" role="status">
    <almanac.YearInReview/>
    <button class="primary" on.click={game.play()}>"Begin year {game.year + 1}"</button>
    <small>"Winter will knock each nest down to {nest_base} pebbles at most."</small>
  </section>
}

fn animate(canvas: HTMLCanvasElement) {
  pen = canvas.get_context("2d") else return
  stillness = window.match_media("(prefers-reduced-motion: reduce)")
  var last_frame = await Window.next_frame()
  loop {
    now = await Window.next_frame()
    game.advance(min(now - last_frame, longest_frame_ms) / 1000.0)
    last_frame = now
    draw(canvas, pen, if stillness.matches { 0.0 } else { now / 1000.0 })
  }
}

fn draw(canvas: HTMLCanvasElement, pen: CanvasRenderingContext2D, time: F64) {
  scale = fit(canvas)
  pen.set_transform(scale, 0, 0, scale, 0, 0)
  scene.draw(pen, Frame { colony: game.colony, time, settled: game.paused_at })

  lettering = if canvas.client_width < 600 { 27.0 } else { 16.0 }
  if notebook.section == :prize { markings.draw_trail(pen, game.colony, lettering) }
  markings.draw_labels(pen, game.colony, lettering)
  if @hovered is some(place) and target_at(place) is some(target) {
    markings.draw_aim(pen, game.colony, target, lettering)
  }
}

// Gives the canvas a pixel for each of the screen's, and returns how many make a picture unit.
fn fit(canvas: HTMLCanvasElement) -> F64 {
  pixels = (F64(canvas.client_width) * window.device_pixel_ratio).to_int_clamped(300, 2400)
  scale = F64(pixels) / shore.width
  height = (shore.depth * scale).to_int_clamped(1, 2400)
  if canvas.width != pixels or canvas.height != height {
    canvas.width = pixels
    canvas.height = height
  }

  scale
}
