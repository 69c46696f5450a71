import random { Rng }
import test_tabs { BrowserTab, css }
import ../helpers { hold_ball, open_another_tab, open_on_phone, open_season, scroll_to, text_of }
import ../rules/cases { bells_announced, bells_given, opening }

with test_tabs

const field = "Price of Rose Bell"
const warning = "Give a whole number from 1 to 999."

test "gowns aren't sold for the first digits of a mistyped price" {
  tab = open_season(opening().moves)
  tab.type(field, "4o")
  expect tab.is_visible(warning)
  hold_ball(tab)
  expect text_of(tab, "#trade").cut('.').0 == "You sold 17 for £510"
}

test "Undo clears a mistyped price" {
  tab = open_season(bells_given().moves)
  tab.type(field, "1000")
  tab.click("Undo")
  expect tab.value(field) == "30" and not tab.is_visible(warning)
}

test "a price's first digit can be replaced, even if a zero follows it" {
  tab = open_season(bells_given().moves)
  tab.type(field, "105")
  for key in ["home", "delete", "2"] { tab.press(key) }
  expect tab.value(field) == "205"
}

// The field shows `text`. The gowns sell for that if it's a price, and otherwise for `former`.
fn check_price(tab: BrowserTab, text: Str, former: Int) -> Int {
  typed = text.to_int() else 0
  is_price = 1 <= typed <= 999
  price = if is_price { typed } else { former }
  expect tab.value(field) == text and tab.is_visible(warning) == not is_price
  expect text_of(tab, ".demand").contains("can pay £{price} ")
  price
}

// Adds and deletes characters at both ends of the field, and returns the price that results.
fn fumble(tab: BrowserTab, former: Int, edit rng: Rng) -> Int {
  var text = "{former}", price = former
  tab.focus(field)
  for _ in 0..6 {
    key = ["0", "0", "4", "7", ".", "o"][rng.below(6)]
    (place, stroke, edited) = match rng.below(4) {
      0 => ("home", key, "{key}{text}")
      1 => ("end", key, "{text}{key}")
      2 => ("home", "delete", "{text[min(1, text.size)..]}")
      else => ("end", "backspace", "{text[..max(text.size - 1, 0)]}")
    }

    tab.press(place)
    tab.press(stroke)
    text = edited
    price = check_price(tab, text, former)
  }

  price
}

type Ending = undo | slider | other_tab | reload | ball

test "a price is what's typed or else what it was, and the field keeps up with the game" {
  set_time_limit(180s)
  var rng = random.new(each(1, 2))
  (tab, other) = (open_season(bells_given().moves), open_another_tab())
  var price = 30
  for ending in Ending.all {
    price = fumble(tab, price, edit rng)
    match ending {
      :undo => {
        price = 30
        tab.click("Undo")
      }
      :slider | :other_tab => {
        price = 101 + rng.below(99)
        (if ending == :slider { tab } else { other }).type("{field} slider", "{price}")
      }
      :reload => tab.reload()
      :ball => hold_ball(tab)
    }

    _ = check_price(tab, "{price}", price)
  }
}

test "an arrow key on a slider goes on from the number that was typed" {
  tab = open_season(bells_announced().moves)
  for (name, typed, key, expected) in [
    (field, "450", "left", "449"),
    (field, "230", "right", "231"),
    (field, "200", "right", "201"),
    (field, "999", "right", "999"),
    ("Edition size", "150", "left", "149"),
    ("Edition size", "200", "right", "200"),
  ] {
    tab.type(name, typed)
    tab.press_in("{name} slider", key)
    expect tab.value(name) == expected
  }
}

// Every slider on the page.
table Control | label: Str           | usual: Int | most: Int {
  size        | "Edition size"       | 100        | 200
  price       | "Price"              | 200        | 999
  window      | "Price of Rose Bell" | 200        | 999
}

// The number in force, which the field and its slider both have to show.
fn number_on(tab: BrowserTab, slider: Control) -> Int {
  shown = tab.value(slider.label)
  expect tab.value("{slider.label} slider") == shown
  if slider == :size {
    expect text_of(tab, "form button").starts_with("Announce {shown} ")
  }

  if slider == :window { expect text_of(tab, ".demand").contains("can pay £{shown} ") }
  shown.to_int() else panic("the field has no number")
}

test "every slider shows its number, and each arrow changes that by one, within what can be typed" {
  set_time_limit(180s)
  slider = Control.all[each(0..3)]
  (usual, most) = (slider.usual, slider.most)
  var rng = random.new(Int(slider))
  tab = open_season(bells_announced().moves)
  expect tab.count(css("input[type=range]")) == Control.all.size
  for typed in [most, 1, usual + rng.below(most - usual), usual, 1 + rng.below(usual)] {
    tab.type(slider.label, "{typed}")
    expect number_on(tab, slider) == typed
    var expected = typed
    for (key, step) in [("left", -1), ("right", 1), ("up", 1), ("right", 1), ("down", -1)] {
      tab.press_in("{slider.label} slider", key)
      expected = (expected + step).clamp(1, most)
      expect number_on(tab, slider) == expected
    }
  }
}

// Moves the pointer to a share of the way along a slider, and returns the number that's then in
// force.
fn point_along(tab: BrowserTab, slider: Control, share: F64) -> Int {
  target = "{slider.label} slider"
  box = tab.bounding_box(target)
  tab.point_at(target, share * box.width, box.height / 2.0)
  number_on(tab, slider)
}

test "a drag keeps its scale, and one among ordinary numbers is as fine after a large one" {
  set_time_limit(120s)
  slider = Control.all[each(0..3)]
  large = slider.usual + 50
  tab = open_season(bells_announced().moves)
  tab.type(slider.label, "{large}")
  for end in [large + 1, slider.usual] {
    _ = point_along(tab, slider, 0.9)
    tab.pointer_down()
    for _ in 0..2 {
      expect point_along(tab, slider, 0.99) == end
      expect (point_along(tab, slider, 0.5) - end / 2).abs() <= 2
    }

    tab.pointer_up()
  }
}

test "a drag that ends where it began doesn't hold the slider's end in place" {
  slider = Control.window
  tab = open_season(bells_announced().moves)
  for _ in 0..2 {
    _ = point_along(tab, slider, 0.8)
    tab.pointer_down()
    _ = point_along(tab, slider, 0.01)
    tab.pointer_up()
  }

  tab.type(field, "450")
  expect number_on(tab, slider) == 450
}

// Puts a finger a share of the way along a slider, and leaves it `dx` and `dy` pixels from there.
fn swipe(tab: BrowserTab, slider: Control, share: F64, dx: F64, dy: F64) {
  target = "{slider.label} slider"
  scroll_to(tab, target, 400.0)
  box = tab.bounding_box(target)
  (x, y) = (share * box.width, box.height / 2.0)
  tab.finger_down(target, x, y)
  tab.finger_move(target, x + dx, y + dy)
}

fn has_scrolled(tab: BrowserTab, slider: Control) -> Bool {
  box = tab.bounding_box("{slider.label} slider")
  (box.y + box.height / 2.0 - 400.0).abs() > 5.0
}

test "a swipe up from a slider scrolls the page, and leaves nothing to save or undo" {
  set_time_limit(120s)
  tab = open_on_phone(opening().moves)
  save = tab.stored(:local, "season")
  for (slider, number) in [(Control.window, 30), (Control.size, 20), (Control.price, 30)] {
    swipe(tab, slider, 0.8, 0.0, -200.0)
    tab.finger_up()
    expect has_scrolled(tab, slider) and number_on(tab, slider) == number
  }

  expect tab.is_disabled("Undo") and tab.stored(:local, "season") == save
  tab.reload()
  expect tab.is_disabled("Undo") and number_on(tab, :window) == 30
  hold_ball(tab)
  expect text_of(tab, "#purse") == "£750" and text_of(tab, "#trade").starts_with("You sold 17 ")
}

test "a swipe up keeps a price that has just been typed" {
  tab = open_on_phone(opening().moves)
  tab.type(field, "50")
  swipe(tab, :window, 0.8, 0.0, -200.0)
  tab.finger_up()
  expect number_on(tab, :window) == 50
  hold_ball(tab)
  expect text_of(tab, "#purse") == "£960"
}

test "a price follows a finger that drags it sideways, and one Undo takes that back" {
  tab = open_on_phone(opening().moves)
  tab.type(field, "50")
  target = "{field} slider"
  box = tab.bounding_box(target)
  swipe(tab, :window, 0.8, -0.3 * box.width, 0.0)
  expect (number_on(tab, :window) - 100).abs() <= 2
  tab.finger_move(target, 0.99 * box.width, box.height / 2.0)
  tab.finger_up()
  expect number_on(tab, :window) == 200
  tab.click("Undo")
  expect number_on(tab, :window) == 30 and tab.is_disabled("Undo")
}

type Gesture = tap | drag | scroll_up | scroll_down | scroll_then_veer | interrupted | wheel

// Returns the share of the way along that she has chosen, or none if she chose nothing.
fn perform(gesture: Gesture, tab: BrowserTab, slider: Control, start: F64, edit rng: Rng) -> F64? {
  target = "{slider.label} slider"
  box = tab.bounding_box(target)
  (slant, end) = (1.4 * rng.float() - 0.7, if start < 0.5 { start + 0.4 } else { start - 0.4 })
  match gesture {
    :tap | :interrupted => swipe(tab, slider, start, 2.0, -2.0)
    :drag => swipe(tab, slider, start, (end - start) * box.width, 60.0 * slant)
    :scroll_up | :scroll_then_veer => swipe(tab, slider, start, 100.0 * slant, -100.0)
    :scroll_down => swipe(tab, slider, start, 100.0 * slant, 100.0)
    :wheel => {
      scroll_to(tab, target, 400.0)
      tab.scroll_by(target, 0.0, 100.0)
    }
  }

  if gesture == :scroll_then_veer { tab.finger_move(target, end * box.width, box.height / 2.0) }

  // The knob has to show the number in force while the finger is still down, too.
  _ = number_on(tab, slider)
  if gesture == :interrupted { tab.cancel_touch() } else if gesture != :wheel { tab.finger_up() }
  expect has_scrolled(tab, slider) == (gesture is not :tap | :drag | :interrupted)
  match gesture {
    :tap => start
    :drag => end
    else => none
  }
}

test "a tap or a sideways drag sets any slider, no other gesture does, and the keys still work" {
  set_time_limit(240s)
  slider = Control.all[each(0..3)]
  var rng = random.new(Int(slider))
  tab = open_on_phone(opening().moves)
  for is_on_knob in [false, true] {
    for gesture in rng.sample(Gesture.all, Gesture.all.size) {
      (before, save) = (number_on(tab, slider), tab.stored(:local, "season"))
      start = if is_on_knob { F64(before) / F64(slider.usual) } else { 0.1 + 0.8 * rng.float() }
      if perform(gesture, tab, slider, start, edit rng) is some(share) {
        // The knob's own width takes a little off each end of the scale.
        expect (F64(number_on(tab, slider)) / F64(slider.usual) - share).abs() < 0.05
      } else {
        expect number_on(tab, slider) == before and tab.stored(:local, "season") == save
      }

      after = number_on(tab, slider)
      tab.press_in("{slider.label} slider", "right")
      expect number_on(tab, slider) == after + 1
    }
  }
}

test "a second finger that brushes a slider during a swipe sets nothing" {
  tab = open_on_phone(opening().moves)
  swipe(tab, :window, 0.2, 0.0, -100.0)
  tab.finger_down("{field} slider", 150.0, 10.0, finger: 2)
  tab.finger_up(finger: 1)
  tab.finger_move("{field} slider", 100.0, 10.0, finger: 2)
  tab.finger_up(finger: 2)
  expect number_on(tab, :window) == 30 and tab.is_disabled("Undo")
}

test "End, Home and Page Up set a slider that has the focus, and one Undo takes them all back" {
  tab = open_season(opening().moves)
  for (key, expected) in [("end", 200), ("home", 1), ("pageup", 21)] {
    tab.press_in("{field} slider", key)
    expect number_on(tab, :window) == expected
  }

  tab.click("Undo")
  expect number_on(tab, :window) == 30 and tab.is_disabled("Undo")
}
