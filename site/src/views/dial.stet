// A whole number that can be typed, or chosen with a slider.
import ./slider { Scale, Slider }

// What's being typed, and the number from before the first key.
data Draft { text: Text, former: Int }

// Each key turns the dial, so a mistake turns it back to where it was, or "4o" would leave it at 4.
pub view Dial(
  label: Str,
  name: Str,
  number: Int,
  scale: Scale,
  edit is_mistyped: Bool = false,
  on.turn: Int,
) {
  var draft: Draft? = none

  fn enter(text: Str) {
    former = @draft?.former else number
    typed = text.trim().to_int() else 0
    @draft = Draft { text, former }
    @is_mistyped = not (1 <= typed <= scale.most)
    meant = if @is_mistyped { former } else { typed }
    if meant != number { on.turn(meant) }
  }

  fn slide(chosen: Int) {
    @draft = none
    @is_mistyped = false
    on.turn(chosen)
  }

  <div class="dial">
    <span aria-hidden="true">{label}</span>
    <Slider name="{name} slider" number={number} scale={scale} on.choose={slide(value)}/>
    <input
      inputmode="numeric"
      aria-label={name}
      aria-invalid={@is_mistyped}
      value={@draft?.text else "{number}"}
      on.input={enter(value)}
      on.change={if not @is_mistyped { @draft = none }}
    />
    if @is_mistyped {
      <small role="alert">"Give a whole number from 1 to {scale.most}."</small>
    }
  </div>
}
