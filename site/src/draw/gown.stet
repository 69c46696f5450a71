// A woman and her gown. She's 100 units tall, with her feet at the origin.
import browser
import math { tau }
import ../rules/looks { Look, Shape }
import ./bubble { Bubble, hue_of }
import ./pen { Pen, fill_circle, scatter }

pub fn paint_woman(pen: Pen, skin: Str, hair: Str) {
  pen.stroke_style = skin
  pen.line_cap = :round
  pen.line_join = :round
  pen.line_width = 2.6
  pen.stroke(Path2D("M 0 -86 V -78 M -5 -59 L -15 -66 L -7 -78 H 7 L 14 -67 L 21 -75"))

  // This is the slip that's all she has on when her gown bursts.
  pen.fill_style = "#554b80"
  pen.fill(
    Path2D(
      "M -7 -77 H 7 Q 7 -68 4 -61 Q 10 -52 8 -36 L 7 0 H -7 L -8 -36 Q -10 -52 -4 -61 Q -7 -68 -7 -77"
    )
  )

  pen.fill_style = hair
  fill_circle(pen, -0.6, -90.5, 6.2)
  fill_circle(pen, -2.5, -98.0, 3.8)
  pen.fill_style = skin
  pen.begin_path()
  pen.ellipse(0.7, -88.3, 4.4, 5.3, 0, 0, tau)
  pen.fill()
}

pub fn paint_gown(pen: Pen, look: Look, seconds: F64 = 0.0, body: F64 = 0.2) {
  pen.save()

  // A bubble that meets the floor becomes a dome.
  pen.begin_path()
  pen.rect(-60, -110, 120, 111)
  pen.clip()
  for bubble in skirt(look.shape, seconds) + bodice {
    bubble.paint(pen, hue_of(look.sheen), seconds: seconds, body: body)
  }

  pen.restore()
}

const bodice: List<Bubble> = [
  oval(0.0, -68.5, 7.5, 9.5), Bubble.round(-9.0, -77.0, 4.2), Bubble.round(9.0, -77.0, 4.2),
]

fn oval(x: F64, y: F64, across: F64, down: F64, tilt: F64 = 0.0) -> Bubble {
  Bubble { x, y, across, down, tilt }
}

fn mirrored(bubble: Bubble) -> List<Bubble> {
  [bubble, Bubble { ..bubble, x: -bubble.x, tilt: -bubble.tilt }]
}

fn skirt(shape: Shape, seconds: F64) -> List<Bubble> {
  match shape {
    :bell => [oval(0.0, -10.0, 34.0, 52.0), oval(0.0, -4.0, 22.0, 54.0)]
    :tulip => mirrored(oval(19.0, -44.0, 9.0, 24.0, tilt: -0.8))
      + mirrored(oval(11.0, -37.0, 11.0, 26.0, tilt: -0.38))
      + [oval(0.0, -34.0, 11.0, 28.0)]
    :mermaid => mirrored(oval(15.0, -7.0, 18.0, 6.5, tilt: 0.4))
      + [oval(0.0, -25.0, 8.5, 15.0), oval(0.0, -46.0, 12.0, 17.0)]
    :froth => froth()
    :pagoda =>
      List.filled_by(5, tier => oval(0.0, -8.0 - 12.0 * F64(tier), 37.0 - 6.0 * F64(tier), 6.5))
    :orrery => orrery(seconds)
  }
}

fn froth() -> List<Bubble> {
  var bubbles = List<Bubble>()
  for row in reverse 0..5 {
    for column in 0..row + 2 {
      jitter = scatter(row * 7 + column + 1)
      x = (F64(column) - F64(row + 1) / 2.0) * 11.0
      bubbles.push(Bubble.round(x, -56.0 + 11.5 * F64(row) + 4.0 * jitter, 6.0 + 3.0 * jitter))
    }
  }

  bubbles
}

fn orrery(seconds: F64) -> List<Bubble> {
  moons = List.filled_by(5, moon => {
    angle = seconds * 0.5 + tau * F64(moon) / 5.0
    Bubble.round(
      37.0 * angle.cos(),
      -34.0 + 8.0 * angle.sin() - 11.0 * angle.cos(),
      4.5 + 1.5 * angle.sin(),
    )
  })

  [Bubble.round(0.0, -34.0, 27.0), oval(0.0, -34.0, 39.0, 8.0, tilt: -0.29)] + moons
}
