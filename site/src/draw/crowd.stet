// The two hundred, with what they wore and what they feel.
import browser
import ./bubble { Bubble, hue_of }
import ./pen { Pen, fill_circle, stroke_line }
import ./scene { Feeling, Figure }
import ./seating { Spot, back_to_front, spots }
import ./sprites { complexions, stamp }

const heart = "M 0 4.6 C -8 -1 -3.5 -7 0 -2.6 C 3.5 -7 8 -1 0 4.6"
const star = "M 0 -5 Q 1 -1 5 0 Q 1 1 0 5 Q -1 1 -5 0 Q -1 -1 0 -5"

const cross =
  "M -3.6 -2.4 L 2.4 3.6 L 3.6 2.4 L -2.4 -3.6 Z M 2.4 -3.6 L -3.6 2.4 L -2.4 3.6 L 3.6 -2.4 Z"

pub fn paint_crowd(pen: Pen, figures: [Figure], seconds: F64) {
  for id, figure in figures {
    if figure.feeling is some(feeling) and feeling.mood == :craves {
      stamp(pen, :glow(feeling.look.sheen), spots[id])
    }
  }

  for id in back_to_front {
    figure = figures[id]
    swayed = Spot { ..spots[id], x: spots[id].x + 0.9 * (seconds * 1.4 + F64(id)).sin() }
    opacity = if figure.feeling?.mood == :disdains { 0.3 } else { 1.0 }
    stamp(pen, :woman(id % complexions.size), swayed, opacity: opacity)
    if figure.wears is some(look) {
      stamp(pen, :gown(look), swayed, opacity: if figure.is_gown_faint { 0.22 } else { 1.0 })
    }

    if figure.is_gift { paint_wrapping(pen, swayed, seconds) }
  }

  for id, figure in figures {
    if figure.feeling is some(feeling) { paint_feeling(pen, feeling, spots[id]) }
  }
}

// A sealed letter floats over her head. It may be level with the row behind, so she's framed too.
pub fn mark_patron(pen: Pen, spot: Spot) {
  pen.save()
  pen.stroke_style = "#fbf5e6"
  pen.line_width = 2
  pen.begin_path()
  pen.round_rect(
    spot.x - 0.4 * spot.stature,
    spot.y - spot.stature - 6.0,
    0.8 * spot.stature,
    spot.stature + 10.0,
    9,
  )
  pen.stroke()

  pen.translate(spot.x, spot.y - spot.stature - 11.0)
  pen.fill_style = "#fbf5e6"
  pen.shadow_color = "#ffd666"
  pen.shadow_blur = 12
  pen.fill_rect(-15, -10, 30, 20)
  pen.shadow_blur = 0
  pen.stroke_style = "#65563f"
  pen.line_width = 1
  for side in [-15.0, 15.0] { stroke_line(pen, side, -10.0, 0.0, 1.0) }
  pen.fill_style = "#b3182f"
  fill_circle(pen, 0.0, 1.0, 4.5)
  pen.restore()
}

fn paint_wrapping(pen: Pen, spot: Spot, seconds: F64) {
  Bubble.round(spot.middle().x, spot.middle().y, spot.stature * 0.6)
    .paint(pen, 47.0, seconds: seconds, body: -0.12)
}

// The sign floats over her raised hand.
fn paint_feeling(pen: Pen, feeling: Feeling, spot: Spot) {
  (sign, color) = match feeling.mood {
    :craves => (heart, "hsl({hue_of(feeling.look.sheen)} 100% 70%)")
    :nostalgic => (star, "#fff3cf")
    :off_it => (cross, "#c4bbe0")
    :open | :disdains => return
  }

  pen.save()
  pen.translate(spot.x + 0.26 * spot.stature, spot.y - 0.9 * spot.stature)
  outline = Path2D(sign)
  pen.stroke_style = if feeling.mood == :craves { "white" } else { "#120e24" }
  pen.line_width = 1.8
  pen.line_join = :round
  pen.stroke(outline)
  pen.fill_style = color
  pen.fill(outline)
  pen.restore()
}
