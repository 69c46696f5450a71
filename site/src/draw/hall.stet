// The empty ballroom.
import browser
import ../rules/city { Rank }
import ./bubble { Bubble, paint_drift }
import ./pen { Pen, gold, serif, stroke_line }
import ./seating { Tier, height, tier_of, width }

pub fn paint_hall(pen: Pen, seconds: F64) {
  light = pen.create_radial_gradient(width / 2.0, 20, 20, width / 2.0, 120, 560)
  light.add_color_stop(0, "#35245c")
  light.add_color_stop(1, "#110d23")
  pen.fill_style = light
  pen.fill_rect(0, 0, width, height + 1.0)
  paint_drift(pen, width, height, 16, seconds)
  for x in [105.0, width - 105.0] { paint_chandelier(pen, x, seconds) }
  for rank in reverse Rank.all { paint_tier(pen, rank) }
}

fn paint_chandelier(pen: Pen, x: F64, seconds: F64) {
  for strand in -3..=3 {
    top = x + 15.0 * F64(strand)
    sway = 2.0 * (seconds * 0.7 + F64(strand)).sin()
    drop = 100.0 - 21.0 * F64(strand.abs())
    radius = 12.0 - 1.8 * F64(strand.abs())
    pen.stroke_style = "rgb(236 202 122 / 0.3)"
    pen.line_width = 1
    stroke_line(pen, top, 0.0, top + sway, drop - radius)
    Bubble.round(top + sway, drop, radius).paint(pen, 45.0, seconds: seconds, body: 0.08)
  }
}

fn paint_tier(pen: Pen, rank: Rank) {
  tier = tier_of(rank)
  edge = tier.front() + 5.0
  trace_band(pen, tier, tier.back - 16.0, edge)
  pen.fill_style = "rgb(150 125 230 / 0.09)"
  pen.fill()

  trace_band(pen, tier, edge, edge + 17.0)
  pen.fill_style = "#301a45"
  pen.fill()
  pen.stroke_style = "rgb(236 202 122 / 0.5)"
  pen.line_width = 1
  pen.stroke()

  pen.save()
  pen.fill_style = gold
  pen.font = "12px {serif}"
  pen.letter_spacing = "3px"
  pen.text_align = :center
  pen.fill_text(rank.label.upper_ascii(), width / 2.0, edge + 13.0 + tier.sag() / 2.0)
  pen.restore()
}

// A strip that follows a tier's curve.
fn trace_band(pen: Pen, tier: Tier, top: F64, bottom: F64) {
  (middle, reach, sag) = (width / 2.0, tier.reach + 14.0, tier.sag())
  pen.begin_path()
  pen.move_to(middle - reach, top - sag / 2.0)
  pen.quadratic_curve_to(middle, top + sag * 1.5, middle + reach, top - sag / 2.0)
  pen.line_to(middle + reach, bottom - sag / 2.0)
  pen.quadratic_curve_to(middle, bottom + sag * 1.5, middle - reach, bottom - sag / 2.0)
  pen.close_path()
}
