// The canvas, and the loop that keeps it moving.
import browser
import ./art/frame { Frame }
import ./art/scene
import ./game
import ./rules/shore

// A hidden tab gets no frames, and the colony mustn't leap ahead when it's shown again.
const longest_frame_ms = 250.0

pub view Stage() {
  <canvas role="img" aria-label="The colony" on.mount={await animate(element)}></canvas>
}

fn animate(canvas: HTMLCanvasElement) {
  pen = canvas.get_context("2d") else return
  var last_frame = await Window.next_frame()
  loop {
    now = await Window.next_frame()
    game.advance(min(now - last_frame, longest_frame_ms) / 1000.0)
    last_frame = now
    scale = fit(canvas)
    pen.set_transform(scale, 0, 0, scale, 0, 0)
    scene.draw(pen, Frame { colony: game.colony, time: now / 1000.0, settled: game.paused_at })
  }
}

// Gives the canvas a pixel for each of the screen's, and returns how many make a picture unit.
fn fit(canvas: HTMLCanvasElement) -> F64 {
  pixels = (F64(canvas.client_width) * window.device_pixel_ratio).to_int_clamped(300, 2400)
  scale = F64(pixels) / shore.width
  height = (shore.depth * scale).to_int_clamped(1, 2400)
  if canvas.width != pixels or canvas.height != height {
    canvas.width = pixels
    canvas.height = height
  }

  scale
}
