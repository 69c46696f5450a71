// What a finger on a slider means. The browser moves the knob as soon as one lands, although it may
// only be there to scroll the page.
import browser
import ../draw/pen { Point }
import ../presses

// A finger that stays within this many pixels of where it landed is tapping.
const tap_radius = 10.0

type Gesture =
  // No finger is down, so whatever moves the knob is a mouse or a key.
  | absent
  // It has yet to move. `pointed_at` is the number that it will choose if it's lifted there.
  | resting(landed: Point, pointed_at: Int?)
  | dragging
  // It's there for something else, and chooses nothing until it has been lifted.
  | passing

// A slider tells this of each touch, and asks it whether the knob may move.
pub helper follow_finger(on.tap: Int) {
  var gesture = Gesture.absent

  pub live lets_knob_move = @gesture is :absent | :dragging

  // One that lands on a coasting page is only stopping it. That touch is the one that can't be
  // canceled, so long as its listener isn't passive.
  pub fn land(touch: TouchEvent) {
    is_passing = not touch.cancelable or presses.is_stray or touch.touches.size > 1
    @gesture = if is_passing { :passing } else { :resting(point_of(touch), none) }
  }

  // The browser has tried to put the knob at this number.
  pub fn point_at(number: Int) {
    if @gesture is :resting(landed, _) { @gesture = :resting(landed, number) }
  }

  // Its first real move settles what it means, as it does for the browser's scrolling.
  pub fn move(touch: TouchEvent) {
    :resting(landed, _) = @gesture else return
    point = point_of(touch)
    (across, along) = ((point.x - landed.x).abs(), (point.y - landed.y).abs())
    if touch.touches.size > 1 {
      @gesture = :passing
    } else if max(across, along) >= tap_radius {
      @gesture = if across > along { :dragging } else { :passing }
    }
  }

  // The browser has begun to scroll, which on some phones takes less movement than a tap allows.
  pub fn scroll() {
    if @gesture is not :absent { @gesture = :passing }
  }

  pub fn lift() {
    if @gesture is :resting(_, some(number)) { on.tap(number) }
    @gesture = :absent
  }

  pub fn cancel() { @gesture = :absent }
}

fn point_of(touch: TouchEvent) -> Point {
  Point { x: touch.changed_touches[0].client_x, y: touch.changed_touches[0].client_y }
}
