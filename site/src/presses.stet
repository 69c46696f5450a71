// Keeps the second half of a double click or tap from whatever the first half uncovered. Stet drops
// its click, but sliders, fields and the charts act on the press, which comes before that.
// Two quick presses on one control both count, so a control that can't allow that guards itself.
import browser

// A second half comes this soon after the first, and this many pixels from it at most.
const longest_gap = 500ms
const mouse_reach = 8.0
const finger_reach = 25.0

data Press { x: F64, y: F64, control: Element? }

// The latest press that wasn't a stray.
var first: Press? = none

// Whether the latest press found something new in that one's place.
var is_on_uncovered = false

// Whether it also came within the gap. A touch can't be kept from a slider without keeping it from
// scrolling too, so a slider has to ask.
pub var is_stray = false

task drop_strays {
  window.on_pointerdown(event => judge(event), capture: true)
  window.on_pointerup(event => if @is_stray { drop_event(event) } else { gap() }, capture: true)
  window.on_mousedown(
    event => if @is_stray { drop_event(event) } else { drop_if_repeat(event) },
    capture: true,
  )
  window.on_click(event => drop_if_repeat(event), capture: true)
  window.on_dblclick(event => drop_if_repeat(event), capture: true)
}

action gap() {
  restart if running

  await sleep(longest_gap)
}

fn judge(event: browser.PointerEvent) {
  (x, y) = (event.client_x, event.client_y)
  control = control_at(x, y)
  reach = if event.pointer_type == "mouse" { mouse_reach } else { finger_reach }
  @is_on_uncovered = @first is some(first)
    and (x - first.x).hypot(y - first.y) <= reach
    and control_at(first.x, first.y) != first.control
    and control != first.control
  @is_stray = @is_on_uncovered and gap.running
  if @is_stray { drop_event(event) } else { @first = Press { x, y, control } }
}

// The browser counts clicks in a row by her own settings, which may allow a longer gap.
fn drop_if_repeat(event: MouseEvent) {
  if @is_on_uncovered and event.detail > 1 { drop_event(event) }
}

fn drop_event(event: Event) {
  event.prevent_default()
  event.stop_propagation()
}

// A button is still the same one when a press changes its icon.
fn control_at(x: F64, y: F64) -> Element? {
  element = try document.element_from_point(x, y)
  element.closest("button") else element
}
