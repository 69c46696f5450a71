// One soap bubble, of which gowns and everything else are made.
import browser
import math { pi, tau }
import ../rules/looks { Sheen }
import ./pen { Pen, scatter }

pub table hue_of(sheen: Sheen) -> F64 {
  :rose     => 335.0
  :azure    => 198.0
  :absinthe => 135.0
  :violet   => 268.0
  :ember    => 14.0
  :gilt     => 47.0
}

pub data Bubble { x: F64, y: F64, across: F64, down: F64, tilt: F64 = 0.0 }

pub fn Bubble.round(x: F64, y: F64, radius: F64) -> Bubble {
  Bubble { x, y, across: radius, down: radius }
}

// `body` is how opaque the middle is. A bubble that's drawn small needs more, to show its colour.
pub fn Bubble.paint(self, pen: Pen, hue: F64, seconds: F64 = 0.0, body: F64 = 0.2) {
  phase = seconds + @x * 0.21 + @y * 0.13
  wobble = 0.02 * (phase * 2.0).sin()
  pen.save()
  pen.translate(@x, @y)
  pen.rotate(@tilt)
  pen.scale(@across * (1.0 + wobble), @down * (1.0 - wobble))
  paint_film(pen, hue, body)
  paint_swirls(pen, hue, phase)
  stroke_arc(pen, "rgb(255 255 255 / 0.85)", 0.76, 0.09, pi * 1.12, 0.7)
  pen.restore()
}

fn paint_film(pen: Pen, hue: F64, body: F64) {
  film = pen.create_radial_gradient(-0.2, -0.25, 0.1, 0, 0, 1)
  film.add_color_stop(0, "hsl({hue} 95% 74% / {body})")
  film.add_color_stop(0.7, "hsl({hue} 95% 62% / {body + 0.14})")
  film.add_color_stop(0.93, "hsl({hue} 100% 70% / {body + 0.45})")
  film.add_color_stop(1, "hsl({hue} 100% 92% / 0.95)")
  pen.fill_style = film
  pen.begin_path()
  pen.arc(0, 0, 1, 0, tau)
  pen.fill()
}

// The neighbouring colours slide round the rim, as they do on a real film.
fn paint_swirls(pen: Pen, hue: F64, phase: F64) {
  stroke_arc(pen, "hsl({hue + 55.0} 100% 75% / 0.28)", 0.86, 0.14, phase * 0.6, 1.7)
  stroke_arc(pen, "hsl({hue - 60.0} 100% 75% / 0.26)", 0.88, 0.12, pi - phase * 0.4, 1.4)
}

fn stroke_arc(pen: Pen, color: Str, radius: F64, width: F64, start: F64, sweep: F64) {
  pen.stroke_style = color
  pen.line_width = width
  pen.line_cap = :round
  pen.begin_path()
  pen.arc(0, 0, radius, start, start + sweep)
  pen.stroke()
}

// Stray bubbles, rising through a scene.
pub fn paint_drift(pen: Pen, width: F64, height: F64, count: Int, seconds: F64) {
  pen.save()
  pen.global_alpha = 0.3
  for i in 0..count {
    risen = (scatter(i + 50) + seconds * (0.012 + 0.02 * scatter(i + 90))).floor_mod(1.0)
    x = width * scatter(i + 1) + 8.0 * (seconds * 0.5 + F64(i)).sin()
    stray = Bubble.round(x, (height + 40.0) * (1.0 - risen) - 20.0, 3.0 + 8.0 * scatter(i + 20))
    stray.paint(pen, 360.0 * scatter(i + 70), seconds: seconds, body: 0.0)
  }

  pen.restore()
}
