// A ball, played out: gowns float to their buyers, some burst, the rest are seen, and minds change.
import browser
import math { pi, tau }
import ../rules/ball { Ball, Outfit }
import ../rules/city { population }
import ../rules/soap { hours_until_ball }
import ./bubble { Bubble, hue_of }
import ./pen { Pen, Point, fill_circle, scatter, stroke_line }
import ./scene { Figure }
import ./seating { height, spots, width }

// Times are in seconds from the start.
pub table Act | starts: F64 | ends: F64 | caption: Str {
  shopping    | 0.0         | 1.6       | "Noon. The gowns float off to their buyers."
  waiting     | 1.6         | 3.2       | "The long afternoon. Will they last until eight?"
  dancing     | 3.2         | 6.0       | "The ball! Gold is admiration for an idol, and red is horror at an inferior."
}

pub fn act_at(seconds: F64) -> Act { Act.all.first_where(act => seconds < act.ends) else :dancing }

const flight_seconds = 0.9
const splash_seconds = 0.5
const minds_change_at = 5.1

// How far through something is, from 0 to 1, or none if it isn't happening.
fn progress(seconds: F64, start: F64, length: F64) -> F64? {
  if start <= seconds < start + length { (seconds - start) / length } else { none }
}

// The shops serve people in order of precedence.
fn sent_at(id: Int) -> F64 {
  (Act.shopping.ends - flight_seconds) * F64(id) / F64(population)
}

fn bursts_at(outfit: Outfit, id: Int) -> F64 {
  hour = F64(outfit.lifetime) + scatter(id)
  Act.waiting.starts + (Act.waiting.ends - Act.waiting.starts - 0.3) * hour / F64(hours_until_ball)
}

fn is_on(outfit: Outfit, id: Int, seconds: F64) -> Bool {
  has_come = outfit.gown.paid == 0 or seconds >= sent_at(id) + flight_seconds
  has_come and (outfit.has_lasted() or seconds < bursts_at(outfit, id))
}

// The crowd at one moment, given how it looks before the ball and after it.
pub fn figures_at(ball: Ball, before: [Figure], after: [Figure], seconds: F64) -> List<Figure> {
  List.filled_by(population, id => Figure {
    wears: if ball.outfits[id] is some(outfit) and is_on(outfit, id, seconds) {
      outfit.look
    } else {
      none
    },
    feeling: if seconds < minds_change_at + 0.7 * scatter(id) {
      before[id].feeling
    } else {
      after[id].feeling
    },
  })
}

pub fn paint_pageant(pen: Pen, ball: Ball, seconds: F64) {
  for id, slot in ball.outfits {
    outfit = slot else continue
    hue = hue_of(outfit.look.sheen)
    if outfit.gown.paid > 0 and progress(seconds, sent_at(id), flight_seconds) is some(part) {
      paint_flight(pen, id, hue, part)
    }

    if not outfit.has_lasted()
        and progress(seconds, bursts_at(outfit, id), splash_seconds) is some(part) {
      paint_splash(pen, spots[id].middle(), hue, part)
    }
  }

  if act_at(seconds) == :dancing { paint_glances(pen, ball, seconds) }
}

fn paint_flight(pen: Pen, id: Int, hue: F64, part: F64) {
  shop = Point { x: width / 2.0, y: height + 20.0 }
  at = shop.toward(spots[id].middle(), 1.0 - (1.0 - part).powi(2))
  drift = 90.0 * (scatter(id) - 0.5) * (pi * part).sin()
  Bubble.round(at.x + drift, at.y, 7.0 + 9.0 * part).paint(pen, hue)
}

fn paint_splash(pen: Pen, at: Point, hue: F64, part: F64) {
  pen.fill_style = "hsl({hue} 100% 86% / {1.0 - part * part})"
  reach = 9.0 + 24.0 * part.sqrt()
  for drop in 0..12 {
    angle = tau * F64(drop) / 12.0
    fill_circle(
      pen,
      at.x + reach * angle.cos(),
      at.y + reach * angle.sin() + 12.0 * part * part,
      2.8 - 1.6 * part,
    )
  }
}

// Each spark is one sighting, and flies from the gown to the person who saw it.
fn paint_glances(pen: Pen, ball: Ball, seconds: F64) {
  pen.line_width = 1.4
  pen.line_cap = :round
  for id, seen in ball.sightings {
    for sighting in seen {
      if sighting.regard is :superior | :equal { continue }
      part = progress(seconds, Act.dancing.starts + 1.2 * scatter(id * 7 + sighting.wearer), 1.0)
        else continue
      color = if sighting.regard == :idol { "#ffe7a3" } else { "#ff5468" }
      paint_spark(pen, spots[sighting.wearer].middle(), spots[id].middle(), color, part)
    }
  }
}

fn paint_spark(pen: Pen, from: Point, to: Point, color: Str, part: F64) {
  head = from.toward(to, min(part * 1.2, 1.0))
  tail = from.toward(to, max(part * 1.2 - 0.2, 0.0))
  pen.stroke_style = "{color}80"
  pen.fill_style = color
  stroke_line(pen, tail.x, tail.y, head.x, head.y)
  fill_circle(pen, head.x, head.y, 2.4)
}
