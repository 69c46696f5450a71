// What every canvas here needs.
import browser
import math { tau }

pub type Pen = CanvasRenderingContext2D

pub const serif = `Didot, "Bodoni MT", Georgia, "Liberation Serif", serif`
pub const gold = "#ecca7a"
pub const faint = "#b3a9d2"

// Bubbles are slow, so about thirty frames a second will do, and that spares the battery.
const least_frame_ms = 28.0

pub data Point { x: F64, y: F64 }

pub fn Point.toward(self, to: Point, part: F64) -> Point {
  Point { x: @x + (to.x - @x) * part, y: @y + (to.y - @y) * part }
}

// Paints a canvas afresh on each frame, in units of which `width` go across it. `paint` is given
// the time in seconds, which stands still for someone who has asked for less motion.
pub fn animate(canvas: HTMLCanvasElement, width: F64, height: F64, paint: fn(Pen, F64)) {
  pen = canvas.get_context("2d") else return
  var painted_at = -least_frame_ms
  loop {
    now = await Window.next_frame()
    if now - painted_at < least_frame_ms { continue }
    painted_at = now
    wipe(pen, width, height)
    paint(pen, if prefers_stillness() { 0.0 } else { now / 1000.0 })
  }
}

pub fn prefers_stillness() -> Bool { Window.matches_media("(prefers-reduced-motion: reduce)") }

// Clears the canvas, and gives it one pixel for each of the screen's.
pub fn wipe(pen: Pen, width: F64, height: F64) {
  canvas = pen.canvas
  pixels =
    (canvas.get_bounding_client_rect().width * window.device_pixel_ratio).to_int_clamped(1, 2700)
  scale = F64(pixels) / width
  rows = (height * scale).round().to_int_clamped(1, 2700)
  if canvas.width != pixels or canvas.height != rows {
    canvas.width = pixels
    canvas.height = rows
  }

  pen.set_transform(scale, 0, 0, scale, 0, 0)
  pen.clear_rect(0, 0, width + 1.0, height + 1.0)
}

pub fn fill_circle(pen: Pen, x: F64, y: F64, radius: F64) {
  pen.begin_path()
  pen.arc(x, y, radius, 0, tau)
  pen.fill()
}

pub fn stroke_line(pen: Pen, from_x: F64, from_y: F64, to_x: F64, to_y: F64) {
  pen.begin_path()
  pen.move_to(from_x, from_y)
  pen.line_to(to_x, to_y)
  pen.stroke()
}

// A number from 0 to 1 that looks random, but is the same on every frame.
pub fn scatter(index: Int) -> F64 { ((F64(index) * 12.9898).sin() * 43758.5453).floor_mod(1.0) }
