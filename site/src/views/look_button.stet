// A look's name and a small picture of it, which send it to the atelier and the charts.
import browser
import ../desk
import ../draw/bubble { hue_of }
import ../draw/seating { Spot }
import ../draw/sprites { stamp }
import ../rules/looks { Look }

pub view LookButton(look: Look) {
  <button class="plain" on.click={desk.study(look)}>
    <canvas
      key={look.index()}
      width="64"
      height="76"
      aria-hidden="true"
      on.mount={paint(element, look)}
    ></canvas>
    <span style.color="hsl({hue_of(look.sheen)} 95% 80%)">{look.label()}</span>
  </button>
}

fn paint(canvas: HTMLCanvasElement, look: Look) {
  pen = canvas.get_context("2d") else return
  stamp(pen, :gown(look), Spot { x: 32.0, y: 68.0, stature: 76.0 })
}
