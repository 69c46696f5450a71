// Two hundred gowns are too many to paint afresh on each frame, so each picture is painted once and
// kept.
import browser
import ../rules/looks { Look, Sheen }
import ./bubble { hue_of }
import ./gown { paint_gown, paint_woman }
import ./pen { Pen, fill_circle }
import ./seating { Spot }

pub type Sprite = woman(complexion: Int) | gown(Look) | glow(Sheen)

// Skin and hair.
pub const complexions: List<(Text, Text)> = [
  ("#e2c4b0", "#7c4633"), ("#c2946f", "#4a3440"), ("#91664c", "#3f3048"), ("#e6cdbd", "#b8975c"),
  ("#d4ad8a", "#a9a2bd"), ("#ab7b58", "#5a3a34"), ("#dfbfa0", "#42365a"),
]

// A sprite is a square of this many of a figure's units, with her feet near its bottom.
const side = 140.0
const floor = 120.0
const pixels = 140

var painted = Map<Sprite, HTMLCanvasElement>()

pub fn stamp(pen: Pen, sprite: Sprite, spot: Spot, opacity: F64 = 1.0) {
  if not @painted.has(sprite) { @painted[sprite] = paint(sprite) else return }
  picture = @painted.get(sprite) else return
  scale = spot.stature / 100.0
  pen.global_alpha = opacity
  pen.draw_image(
    picture,
    spot.x - scale * side / 2.0,
    spot.y - scale * floor,
    scale * side,
    scale * side,
  )
  pen.global_alpha = 1
}

fn paint(sprite: Sprite) -> HTMLCanvasElement? {
  canvas = document.create_element("canvas")
  canvas.width = pixels
  canvas.height = pixels
  pen = try canvas.get_context("2d")
  pen.scale(F64(pixels) / side, F64(pixels) / side)
  pen.translate(side / 2.0, floor)
  match sprite {
    :woman(complexion) => paint_woman(pen, complexions[complexion].0, complexions[complexion].1)
    :gown(look) => paint_gown(pen, look, body: 0.55)
    :glow(sheen) => paint_glow(pen, hue_of(sheen))
  }

  canvas
}

fn paint_glow(pen: Pen, hue: F64) {
  glow = pen.create_radial_gradient(0, -50, 0, 0, -50, side / 2.0)
  glow.add_color_stop(0, "hsl({hue} 100% 62% / 0.36)")
  glow.add_color_stop(1, "hsl({hue} 100% 62% / 0)")
  pen.fill_style = glow
  fill_circle(pen, 0.0, -50.0, side / 2.0)
}
