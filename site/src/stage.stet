// The canvas, and the loop that keeps it moving.
import browser
import ./aiming { Caption, Target }
import ./art/confetti
import ./art/frame { Frame }
import ./art/layout
import ./art/markings
import ./art/scene
import ./game
import ./notebook
import ./notices { Notices }
import ./rules/shore { Point }
import ./toolbelt

// A hidden tab gets no frames, and the colony mustn't leap ahead when it's shown again.
const longest_frame_ms = 250.0

// The wheel takes a second over each turn of the valve, even in a pause, and may be this many
// behind.
const longest_lag = 3.0

// An arrow's step is short enough to stop on each of a nest's pebbles. Shift takes the long one.
const short_step = 10.0
const long_step = 50.0

// Where the mouse is resting in the window. The page can scroll under it.
data Mouse { x: F64, y: F64 }

var hovered: Mouse? = none

// Where the arrow keys have left the crosshair, which shows in place of the mouse's aim.
var crosshair = Point(600.0, 560.0)
var is_aiming_by_keys = false

// The nests' labels, marks and names, as the player last saw them.
var captions: List<Caption> = []

fn place_of(event: PointerEvent) -> Point {
  Point(event.x * shore.width / event.width, event.y * shore.depth / event.height)
}

// Where a click would be, if it came now. A click is only reported to the pixel.
fn place_under(canvas: HTMLCanvasElement, mouse: Mouse) -> Point {
  box = canvas.get_bounding_client_rect()
  (x, y) = (mouse.x.floor() - box.x, mouse.y.floor() - box.y)
  Point(x * shore.width / box.width, y * shore.depth / box.height)
}

fn target_at(place: Point) -> Target? {
  figures = layout.figures(game.colony, game.paused_at)
  aiming.aim(game.colony, figures, @captions, toolbelt.in_hand, place)
}

fn use_tool_at(place: Point) { toolbelt.use_on(target_at(place) else return) }

fn press(event: KeyEvent) {
  if event.ctrl or event.alt or event.meta { return }
  step = if event.shift { long_step } else { short_step }
  match event.key {
    "ArrowLeft" => move_crosshair(-step, 0.0)
    "ArrowRight" => move_crosshair(step, 0.0)
    "ArrowUp" => move_crosshair(0.0, -step)
    "ArrowDown" => move_crosshair(0.0, step)
    "Enter" | " " if @is_aiming_by_keys => if not event.repeat { use_tool_at(@crosshair) }
    else => return
  }

  event.prevent_default()
}

fn move_crosshair(across: F64, down: F64) {
  moved = @crosshair.plus(across, down)
  @crosshair = Point(moved.x.clamp(0.0, shore.width), moved.y.clamp(0.0, shore.depth))
  @is_aiming_by_keys = true
}

pub view Stage() {
  <div class="stage">
    <div
      class="picture"
      role="application"
      tabindex="0"
      aria-label="Six penguin nests by a closed water ride. Arrow keys aim, and Enter uses your tool."
      on.keyup={if event.key == "Tab" { @is_aiming_by_keys = true }}
      on.blur={@is_aiming_by_keys = false}
      on.keydown={press(event)}
    >
      <canvas
        role="presentation"
        on.pointermove={
          @hovered = Mouse { x: event.client_x, y: event.client_y }
          @is_aiming_by_keys = false
        }
        on.pointerleave={@hovered = none}
        on.click={use_tool_at(place_of(event))}
        on.mount={await animate(element)}
      ></canvas>
    </div>
    <Notices/>
  </div>
}

fn turns_made() -> F64 { F64(game.colony.valve.turned_at.size) }

fn animate(canvas: HTMLCanvasElement) {
  pen = canvas.get_context("2d") else return
  stillness = window.match_media("(prefers-reduced-motion: reduce)")
  var last_frame = await Window.next_frame()
  var turns = turns_made()
  loop {
    now = await Window.next_frame()
    seconds = min(now - last_frame, longest_frame_ms) / 1000.0
    game.advance(seconds)
    last_frame = now
    lag = if stillness.matches { 0.0 } else { longest_lag }
    turns = (turns + seconds).clamp(turns_made() - lag, turns_made())
    draw(canvas, pen, if stillness.matches { 0.0 } else { now / 1000.0 }, turns)
  }
}

fn draw(canvas: HTMLCanvasElement, pen: CanvasRenderingContext2D, time: F64, turns: F64) {
  scale = fit(canvas)
  pen.set_transform(scale, 0, 0, scale, 0, 0)
  frame = Frame {
    colony: game.colony,
    time,
    settled: game.paused_at,
    turns,
    progress: game.progress,
  }

  scene.draw(pen, frame)
  if game.is_celebrating { confetti.draw(pen, time) }

  lettering = if canvas.client_width < 600 { 27.0 } else { 16.0 }
  if notebook.section == :prize { markings.draw_trail(pen, game.colony, lettering) }
  @captions = markings.draw_labels(pen, frame, lettering)
  aim = if @is_aiming_by_keys {
    some(@crosshair)
  } else {
    @hovered.map(mouse => place_under(canvas, mouse))
  }

  if aim is some(place) and target_at(place) is some(target) {
    markings.draw_aim(pen, frame, target, lettering)
  }

  if @is_aiming_by_keys { markings.draw_crosshair(pen, @crosshair) }
}

// Gives the canvas a pixel for each of the screen's, and returns how many make a picture unit.
fn fit(canvas: HTMLCanvasElement) -> F64 {
  pixels = (F64(canvas.client_width) * window.device_pixel_ratio).to_int_clamped(300, 2400)
  scale = F64(pixels) / shore.width
  height = (shore.depth * scale).to_int_clamped(1, 2400)
  if canvas.width != pixels or canvas.height != height {
    canvas.width = pixels
    canvas.height = height
  }

  scale
}
