// What a finger on a slider means. The browser moves the knob as soon as one lands, although it may
// only be there to scroll the page.
import browser
import ../draw/pen { Point }
import ../presses

// A finger that stays within this many pixels of where it landed is tapping.
const tap_radius = 10.0

pub type Finger =
  // It has yet to move. `pointed_at` is the number that it will choose if it's lifted there.
  | resting(landed: Point, pointed_at: Int?)
  | dragging
  // It's there for something else, and chooses nothing until it has been lifted.
  | passing

// One that lands on a coasting page is only stopping it. That touch is the one that can't be
// canceled, so long as its listener isn't passive.
pub fn Finger.landing(touch: TouchEvent) -> Finger {
  if not touch.cancelable or presses.is_stray or touch.touches.size > 1 { return :passing }
  :resting(point_of(touch), none)
}

// Its first real move settles what it means, as it does for the browser's scrolling.
pub fn Finger.after_move(self, touch: TouchEvent) -> Finger {
  :resting(landed, _) = self else return self
  if touch.touches.size > 1 { return :passing }
  point = point_of(touch)
  (across, along) = ((point.x - landed.x).abs(), (point.y - landed.y).abs())
  if max(across, along) < tap_radius { return self }
  if across > along { :dragging } else { :passing }
}

fn point_of(touch: TouchEvent) -> Point {
  Point { x: touch.changed_touches[0].client_x, y: touch.changed_touches[0].client_y }
}
