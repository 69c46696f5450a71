// The model in the atelier, under her spotlight.
import browser
import math { tau }
import ../rules/looks { Look }
import ./bubble { hue_of, paint_drift }
import ./gown { paint_gown, paint_woman }
import ./pen { Pen }

pub const width = 280.0
pub const height = 190.0

pub fn paint(pen: Pen, look: Look, seconds: F64) {
  light = pen.create_radial_gradient(width / 2.0, 110, 10, width / 2.0, 110, 170)
  light.add_color_stop(0, "hsl({hue_of(look.sheen)} 35% 22%)")
  light.add_color_stop(1, "#120e24")
  pen.fill_style = light
  pen.fill_rect(0, 0, width, height)
  paint_drift(pen, width, height, 9, seconds)

  pen.translate(width / 2.0, height - 15.0)
  pen.scale(1.62, 1.62)
  pen.fill_style = "rgb(255 255 255 / 0.1)"
  pen.begin_path()
  pen.ellipse(0, 0, 50, 5, 0, 0, tau)
  pen.fill()
  paint_woman(pen, "#f0d2bd", "#8a4a35")
  paint_gown(pen, look, seconds: seconds)
}
