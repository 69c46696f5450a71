import browser
import ../draw/fitting { height, paint, width }
import ../draw/pen { animate }
import ../rules/looks { Look }

// A look, shimmering on the house's model.
pub view Model(look: Look) {
  live shown = look

  <canvas
    role="img"
    aria-label="A model in {look.label()}"
    width="280"
    height="190"
    on.mount={await animate(element, width, height, (pen, seconds) => paint(pen, @shown, seconds))}
  ></canvas>
}
