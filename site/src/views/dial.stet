// A whole number that can be typed, or chosen with a slider.
import browser
import ./finger { Finger }

// What's being typed, and the number from before the first key.
data Draft { text: Text, former: Int }

// The number goes up to `most`, but the slider ends at `usual` when it can, to keep dragging fine.
// Each key turns the dial, so a mistake turns it back to where it was, or "4o" would leave it at 4.
pub view Dial(
  label: Str,
  name: Str,
  number: Int,
  usual: Int,
  most: Int,
  edit is_mistyped: Bool = false,
  on.turn: Int,
) {
  var draft: Draft? = none

  // The slider has room for one more, for an arrow key. Its end stays put during a drag, or the
  // scale would shift under the pointer.
  var dragged_from: Int? = none
  live slider_end = ((@dragged_from else number) + 1).clamp(usual, most)

  var finger: Finger? = none

  fn enter(text: Str) {
    former = @draft?.former else number
    typed = text.trim().to_int() else 0
    @draft = Draft { text, former }
    @is_mistyped = not (1 <= typed <= most)
    meant = if @is_mistyped { former } else { typed }
    if meant != number { on.turn(meant) }
  }

  fn slide(chosen: Int) {
    @draft = none
    @is_mistyped = false
    @dragged_from = @dragged_from else number
    on.turn(chosen)
  }

  // A key ends with a change event, but a drag that comes back to where it began doesn't.
  fn let_go() { @dragged_from = none }

  fn listen(slider: HTMLInputElement) {
    slider.on_input(_ => hear(slider))
    slider.on_touchstart(touch => @finger = Finger.landing(touch), passive: false)
    slider.on_touchmove(touch => @finger = @finger?.after_move(touch), passive: true)
    slider.on_touchend(touch => if touch.target_touches.is_empty() { lift() })
    slider.on_touchcancel(_ => @finger = none)

    // The browser has begun to scroll, which on some phones takes less movement than a tap allows.
    slider.on_pointercancel(_ => if @finger is not none { @finger = :passing })
  }

  // Under a finger that isn't dragging, the knob is put straight back.
  fn hear(slider: HTMLInputElement) {
    chosen = slider.value.to_int() else panic("a slider holds a whole number")
    if @finger is none | some(:dragging) { return slide(chosen) }
    if @finger is some(:resting(landed, _)) { @finger = :resting(landed, chosen) }
    slider.value = "{number}"
  }

  fn lift() {
    if @finger is some(:resting(_, some(chosen))) { slide(chosen) }
    @finger = none
    let_go()
  }

  <div class="dial">
    <span aria-hidden="true">{label}</span>
    <input
      type="range"
      aria-label="{name} slider"
      min="1"
      max={@slider_end}
      value={number}
      on.mount={listen(element)}
      on.change={let_go()}
      on.pointerup={let_go()}
      on.pointercancel={let_go()}
    />
    <input
      inputmode="numeric"
      aria-label={name}
      aria-invalid={@is_mistyped}
      value={@draft?.text else "{number}"}
      on.input={enter(value)}
      on.change={if not @is_mistyped { @draft = none }}
    />
    if @is_mistyped {
      <small role="alert">"Give a whole number from 1 to {most}."</small>
    }
  </div>
}
