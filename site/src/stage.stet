// The canvas, and the loop that keeps it moving.
import browser
import ./art/confetti
import ./art/frame { Frame }
import ./art/markings
import ./art/scene
import ./game
import ./notebook
import ./notices { Notices }
import ./pointing
import ./rules/shore

// A hidden tab gets no frames, and the colony mustn't leap ahead when it's shown again.
const longest_frame_ms = 250.0

// The wheel takes a second over each turn of the valve, even in a pause, and may be this many
// behind.
const longest_lag = 3.0

pub view Stage() {
  var canvas: HTMLCanvasElement? = none

  <div class="stage">
    <div
      class="picture"
      role="application"
      tabindex="0"
      aria-label="Six penguin nests by a closed water ride. Arrow keys aim, and Enter uses your tool."
      on.keyup={if event.key == "Tab" { pointing.show_crosshair() }}
      on.blur={pointing.hide_crosshair()}
      on.keydown={pointing.press(event)}
    >
      <canvas
        role="presentation"
        on.pointermove={pointing.move_mouse(event)}
        on.pointerleave={pointing.forget_mouse()}
        on.click={if @canvas is some(canvas) { pointing.click(canvas, event) }}
        on.mount={
          @canvas = element
          await animate(element)
        }
      ></canvas>
    </div>
    <Notices/>
  </div>
}

fn turns_made() -> F64 { F64(game.colony.valve.turned_at.size) }

fn animate(canvas: HTMLCanvasElement) {
  pen = canvas.get_context("2d") else return
  stillness = window.match_media("(prefers-reduced-motion: reduce)")
  var last_frame = await Window.next_frame()
  var turns = turns_made()
  loop {
    now = await Window.next_frame()
    seconds = min(now - last_frame, longest_frame_ms) / 1000.0
    game.advance(seconds)
    last_frame = now
    lag = if stillness.matches { 0.0 } else { longest_lag }
    turns = (turns + seconds).clamp(turns_made() - lag, turns_made())
    draw(canvas, pen, if stillness.matches { 0.0 } else { now / 1000.0 }, turns)
  }
}

fn draw(canvas: HTMLCanvasElement, pen: CanvasRenderingContext2D, time: F64, turns: F64) {
  scale = fit(canvas)
  pen.set_transform(scale, 0, 0, scale, 0, 0)
  frame = Frame {
    colony: game.colony,
    time,
    paused_at: game.paused_at,
    turns,
    progress: game.progress,
  }

  scene.draw(pen, frame)
  if game.is_celebrating { confetti.draw(pen, time) }

  lettering = if canvas.client_width < 600 { 27.0 } else { 16.0 }
  if notebook.section == :prize { markings.draw_trail(pen, game.colony, lettering) }
  pointing.note_captions(markings.draw_labels(pen, frame, lettering))
  pointing.draw(canvas, pen, frame, lettering)
}

// Gives the canvas a pixel for each of the screen's, and returns how many make a picture unit.
fn fit(canvas: HTMLCanvasElement) -> F64 {
  pixels = (F64(canvas.client_width) * window.device_pixel_ratio).to_int_clamped(300, 2400)
  scale = F64(pixels) / shore.width
  height = (shore.depth * scale).to_int_clamped(1, 2400)
  if canvas.width != pixels or canvas.height != height {
    canvas.width = pixels
    canvas.height = height
  }

  scale
}
