// A slider for a whole number, which stretches to fit it and isn't set by a finger that scrolls.
import browser
import ./finger { follow_finger }

// A number goes from 1 to `most`, which is the limit of an EditionSize or a Price. Its slider ends
// at `usual` when it can, to keep dragging fine.
pub table Scale | usual: Int | most: Int {
  edition_size  | 100        | 200
  price         | 200        | 999
}

pub view Slider(name: Str, number: Int, scale: Scale, on.choose: Int) {
  // It has room for one more, for an arrow key. Its end stays put during a drag, or the scale would
  // shift under the pointer.
  var dragged_from: Int? = none
  live end = ((@dragged_from else number) + 1).clamp(scale.usual, scale.most)

  live finger = follow_finger(on.tap: choose(value))

  fn choose(chosen: Int) {
    @dragged_from = @dragged_from else number
    on.choose(chosen)
  }

  fn let_go() { @dragged_from = none }

  // Under a finger that isn't dragging, the knob is put straight back.
  fn hear(slider: HTMLInputElement) {
    chosen = slider.value.to_int() else panic("a slider holds a whole number")
    if @finger.lets_knob_move { return choose(chosen) }
    @finger.point_at(chosen)
    slider.value = "{number}"
  }

  // Every event is wired here, where a listener can say whether it's passive.
  fn listen(slider: HTMLInputElement) {
    slider.on_input(_ => hear(slider))

    // A key ends with a change event, but a drag that comes back to where it began doesn't.
    slider.on_change(_ => let_go())
    slider.on_pointerup(_ => let_go())
    slider.on_pointercancel(_ => {
      @finger.scroll()
      let_go()
    })

    slider.on_touchstart(touch => @finger.land(touch), passive: false)
    slider.on_touchmove(touch => @finger.move(touch), passive: true)
    slider.on_touchcancel(_ => @finger.cancel())
    slider.on_touchend(touch => if touch.target_touches.is_empty() {
      @finger.lift()
      let_go()
    })
  }

  <input
    type="range"
    aria-label={name}
    min="1"
    max={@end}
    value={number}
    on.mount={listen(element)}
  />
}
