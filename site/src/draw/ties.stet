// The lines from one person to those she admires, and to those who admire her.
import browser
import math { tau }
import ../rules/city { Person, admirers_of }
import ./pen { Pen, fill_circle, gold, serif, stroke_line }
import ./seating { Spot, spots, width }

const admirer_blue = "#8fe3ff"

pub fn paint_ties(pen: Pen, person: Person, people: [Person], seconds: F64) {
  spot = spots[person.id]
  pen.save()
  pen.line_width = 1.6
  pen.set_line_dash([6.0, 4.0])
  pen.line_dash_offset = -18.0 * seconds
  for idol in person.idols { paint_tie(pen, spots[idol], spot, gold) }
  for admirer in admirers_of(people, person.id) {
    paint_tie(pen, spot, spots[admirer], admirer_blue)
  }

  pen.restore()

  pen.stroke_style = "white"
  pen.line_width = 1.5
  pen.begin_path()
  pen.arc(spot.middle().x, spot.middle().y, spot.stature * 0.6, 0, tau)
  pen.stroke()
  paint_name(pen, "{person.name} · £{person.means}", spot)
}

// The dashes run the way that fashion does, from the idol to her admirer.
fn paint_tie(pen: Pen, idol: Spot, admirer: Spot, color: Str) {
  (from, to) = (idol.middle(), admirer.middle())
  pen.stroke_style = color
  pen.fill_style = color
  stroke_line(pen, from.x, from.y, to.x, to.y)
  for end in [from, to] { fill_circle(pen, end.x, end.y, 3.0) }
}

fn paint_name(pen: Pen, name: Str, spot: Spot) {
  pen.font = "15px {serif}"
  reach = pen.measure_text(name).width / 2.0 + 9.0
  x = spot.x.clamp(reach, width - reach)
  top = max(spot.y - spot.stature - 29.0, 0.0)
  pen.fill_style = "#f7efdc"
  pen.begin_path()
  pen.round_rect(x - reach, top, 2.0 * reach, 22, 11)
  pen.fill()
  pen.fill_style = "#241a38"
  pen.text_align = :center
  pen.fill_text(name, x, top + 16.0)
}
