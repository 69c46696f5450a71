// A whole number that can be typed, or chosen with a slider.

// The slider goes up to `usual`, and typing up to `most`. `on.turn` is sent none for anything that
// isn't a number from 1 to `most`.
pub view Dial(label: Str, name: Str, number: Int, usual: Int, most: Int, on.turn: Int?) {
  // What's been typed, for as long as it isn't such a number.
  var mistake: Text? = none

  fn enter(text: Str) {
    valid: Int? = if text.trim().to_int() is some(typed) and 1 <= typed <= most {
      typed
    } else {
      none
    }

    @mistake = if valid is none { text } else { none }
    on.turn(valid)
  }

  <div class="dial">
    <span aria-hidden="true">{label}</span>
    <input
      type="range"
      aria-label="{name} slider"
      min="1"
      max={usual}
      value={number}
      on.input={enter("{value}")}
    />
    <input
      inputmode="numeric"
      aria-label={name}
      aria-invalid={@mistake is not none}
      value={@mistake else "{number}"}
      on.input={enter(value)}
    />
    if @mistake is not none {
      <small role="alert">"Give a whole number from 1 to {most}."</small>
    }
  </div>
}
