// Where the player is pointing in the picture: with the mouse, a finger or the keys' crosshair.
import browser
import ./aiming { Caption, Target }
import ./art/frame { Frame }
import ./art/layout
import ./art/markings
import ./art/paint { Pen }
import ./game
import ./rules/shore { Point }
import ./toolbelt

// An arrow's step is short enough to stop on each of a nest's pebbles. Shift takes the long one.
const short_step = 10.0
const long_step = 50.0

// A place in the window, in pixels.
data Pixel { x: F64, y: F64 }

// Where the mouse is resting. The page can scroll under it.
var mouse: Pixel? = none

// Where the arrow keys have left the crosshair, which shows in place of the mouse's aim.
var crosshair = Point(600.0, 560.0)
var is_aiming_by_keys = false

// The nests' labels, warnings and names, as the player last saw them.
var captions: List<Caption> = []

fn place_under(canvas: HTMLCanvasElement, pixel: Pixel) -> Point {
  box = canvas.get_bounding_client_rect()
  Point((pixel.x - box.x) * shore.width / box.width, (pixel.y - box.y) * shore.depth / box.height)
}

fn target_at(place: Point) -> Target? {
  figures = layout.figures(game.colony, game.paused_at)
  aiming.aim(game.colony, figures, @captions, toolbelt.in_hand, place)
}

fn use_tool_at(place: Point) { toolbelt.use_on(target_at(place) else return) }

pub fn click(canvas: HTMLCanvasElement, event: PointerEvent) {
  use_tool_at(place_under(canvas, Pixel { x: event.client_x, y: event.client_y }))
}

// A click is only reported to the whole pixel, and the ring has to be where a click would be.
pub fn move_mouse(event: PointerEvent) {
  @mouse = Pixel { x: event.client_x.floor(), y: event.client_y.floor() }
  @is_aiming_by_keys = false
}

pub fn forget_mouse() { @mouse = none }

pub fn show_crosshair() { @is_aiming_by_keys = true }

pub fn hide_crosshair() { @is_aiming_by_keys = false }

pub fn press(event: KeyEvent) {
  if event.ctrl or event.alt or event.meta { return }
  step = if event.shift { long_step } else { short_step }
  match event.key {
    "ArrowLeft" => move_crosshair(-step, 0.0)
    "ArrowRight" => move_crosshair(step, 0.0)
    "ArrowUp" => move_crosshair(0.0, -step)
    "ArrowDown" => move_crosshair(0.0, step)
    "Enter" | " " if @is_aiming_by_keys => if not event.repeat { use_tool_at(@crosshair) }
    else => return
  }

  event.prevent_default()
}

fn move_crosshair(across: F64, down: F64) {
  moved = @crosshair.plus(across, down)
  @crosshair = Point(moved.x.clamp(0.0, shore.width), moved.y.clamp(0.0, shore.depth))
  @is_aiming_by_keys = true
}

pub fn note_captions(take drawn: List<Caption>) { @captions = drawn }

// Rings whatever a click or Enter would act on.
pub fn draw(canvas: HTMLCanvasElement, pen: Pen, frame: Frame, lettering: F64) {
  aim = if @is_aiming_by_keys {
    some(@crosshair)
  } else {
    @mouse.map(pixel => place_under(canvas, pixel))
  }

  if aim is some(place) and target_at(place) is some(target) {
    markings.draw_aim(pen, frame, target, lettering)
  }

  if @is_aiming_by_keys { markings.draw_crosshair(pen, @crosshair) }
}
