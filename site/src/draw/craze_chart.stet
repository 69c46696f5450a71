// How many people craved each look, ball by ball.
import browser
import ../rules/game { balls_before_opening }
import ../rules/looks { Look }
import ../rules/trends { Craze }
import ./bubble { hue_of }
import ./pen { Pen, Point, faint, fill_circle, serif, stroke_line }

pub const height = 190.0

const left = 34.0
const right = 30.0
const top = 22.0
const floor = 168.0

// A wave leaves one ball level, and reaches the next level, by this part of the way between them.
const easing = 0.35

// A pointer that's this near to a wave's line is on it.
const reach = 8.0

// `most` is the count at the top of the chart.
pub data Axes { width: F64, balls: Int, most: Int }

pub fn Axes.fitting(width: F64, crazes: [Craze]) -> Axes {
  greatest: read Craze? = crazes.first()
  Axes {
    width,
    balls: max(greatest?.counts.size else 0, 10),
    most: if (greatest?.peak() else 0) > 150 { 200 } else { 150 },
  }
}

fn Axes.point(self, ball: Int, count: Int) -> Point {
  Point {
    x: left + (@width - left - right) * F64(ball) / F64(@balls - 1),
    y: floor - (floor - top) * F64(count) / F64(@most),
  }
}

// Of the waves that a point is on or under, the one whose line is nearest.
pub fn look_at(at: Point, axes: Axes, crazes: [Craze]) -> Look? {
  var nearest: (F64, Look)? = none
  for craze in crazes {
    line = line_of(craze, axes)
    distance = line.map(piece => piece.distance_to(at)).min() else continue
    if distance > reach and not line.any(piece => piece.is_over(at)) { continue }
    if nearest is some((least, _)) and least <= distance { continue }
    nearest = (distance, craze.look)
  }

  nearest?.1
}

// A straight stretch of a wave's line, from left to right.
data Piece { from: Point, to: Point }

fn Piece.distance_to(self, at: Point) -> F64 {
  (run, rise) = (@to.x - @from.x, @to.y - @from.y)
  along = ((at.x - @from.x) * run + (at.y - @from.y) * rise) / (run * run + rise * rise)
  nearest = @from.toward(@to, along.clamp(0.0, 1.0))
  (at.x - nearest.x).hypot(at.y - nearest.y)
}

fn Piece.is_over(self, at: Point) -> Bool {
  along = (at.x - @from.x) / (@to.x - @from.x)
  0.0 <= along <= 1.0 and @from.toward(@to, along).y <= at.y <= floor
}

// It leaves out the balls at which nobody craved the look, since every dead wave lies there.
fn line_of(craze: Craze, axes: Axes) -> List<Piece> {
  var line = List<Piece>()
  for ball in 1..craze.counts.size {
    (before, now) = (craze.counts[ball - 1], craze.counts[ball])
    if before == 0 and now == 0 { continue }
    (from, to) = (axes.point(ball - 1, before), axes.point(ball, now))
    points = List.filled_by(9, step => along_curve(from, to, F64(step) / 8.0))
    for step in 1..points.size {
      line.push(Piece { from: points[step - 1], to: points[step] })
    }
  }

  line
}

// A point on the Bézier curve that `paint_wave` draws from one ball to the next.
fn along_curve(from: Point, to: Point, part: F64) -> Point {
  ease = (to.x - from.x) * easing
  (leaving, arriving) = (Point { ..from, x: from.x + ease }, Point { ..to, x: to.x - ease })
  middle = leaving.toward(arriving, part)
  early = from.toward(leaving, part).toward(middle, part)
  late = middle.toward(arriving.toward(to, part), part)
  early.toward(late, part)
}

pub fn paint(pen: Pen, axes: Axes, crazes: [Craze], traced: Look?, pointed: Look?) {
  paint_axes(pen, axes)
  for craze in crazes {
    pen.global_alpha = if traced is none or traced == craze.look { 1.0 } else { 0.16 }
    paint_wave(pen, axes, craze, 1.5)
  }

  // Six looks share each colour, so the wave that's pointed at is drawn again, boldly and on top.
  pen.global_alpha = 1
  if crazes.first_where(craze => craze.look == pointed) is some(craze) {
    paint_wave(pen, axes, craze, 3.5)
  }

  paint_names(pen, axes, crazes.filter(craze => traced is none or traced == craze.look))
}

fn paint_axes(pen: Pen, axes: Axes) {
  pen.font = "11px sans-serif"
  pen.fill_style = faint
  pen.stroke_style = "rgb(255 255 255 / 0.08)"
  pen.line_width = 1
  pen.text_align = :right
  for count in 0..=axes.most by 50 {
    y = axes.point(0, count).y
    stroke_line(pen, left, y, axes.width - right, y)
    pen.fill_text("{count}", left - 6.0, y + 4.0)
  }

  pen.text_align = :center
  pen.fill_text("before you", axes.point(2, 0).x, floor + 16.0)
  step = if axes.point(1, 0).x - left < 18.0 { 3 } else { 1 }
  for ball in balls_before_opening..axes.balls by step {
    pen.fill_text("{ball - balls_before_opening + 1}", axes.point(ball, 0).x, floor + 16.0)
  }
}

fn paint_wave(pen: Pen, axes: Axes, craze: Craze, line_width: F64) {
  hue = hue_of(craze.look.sheen)
  start = max((craze.counts.find_where(count => count > 0) else 0) - 1, 0)
  var last = axes.point(start, craze.counts[start])
  pen.begin_path()
  pen.move_to(last.x, last.y)
  for ball in start + 1..craze.counts.size {
    next = axes.point(ball, craze.counts[ball])
    ease = (next.x - last.x) * easing
    pen.bezier_curve_to(last.x + ease, last.y, next.x - ease, next.y, next.x, next.y)
    last = next
  }

  pen.stroke_style = "hsl({hue} 95% 72%)"
  pen.line_width = line_width
  pen.stroke()

  pen.line_to(last.x, floor)
  pen.line_to(axes.point(start, 0).x, floor)
  wash = pen.create_linear_gradient(0, axes.point(0, craze.peak()).y, 0, floor)
  wash.add_color_stop(0, "hsl({hue} 95% 62% / 0.5)")
  wash.add_color_stop(1, "hsl({hue} 95% 62% / 0.02)")
  pen.fill_style = wash
  pen.fill()
  pen.fill_style = "hsl({hue} 95% 72%)"
  fill_circle(pen, last.x, last.y, 3.5)
}

// Each name goes over its craze's peak, unless a greater craze's name is in the way.
fn paint_names(pen: Pen, axes: Axes, crazes: [Craze]) {
  pen.font = "italic 13px {serif}"
  pen.text_align = :center
  pen.stroke_style = "#1c1735"
  pen.line_width = 3
  pen.line_join = :round
  var taken = List<Point>()
  for craze in crazes[..min(crazes.size, 8)] {
    peak = axes.point(craze.counts.find(craze.peak()) else 0, craze.peak())
    at = Point { x: min(peak.x, axes.width - 50.0), y: peak.y - 8.0 }
    if taken.any(other => (other.x - at.x).abs() < 84.0 and (other.y - at.y).abs() < 14.0) {
      continue
    }

    taken.push(at)
    pen.fill_style = "hsl({hue_of(craze.look.sheen)} 95% 82%)"
    pen.stroke_text(craze.look.label(), at.x, at.y)
    pen.fill_text(craze.look.label(), at.x, at.y)
  }
}
