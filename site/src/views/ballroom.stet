// The living chart of who admires what.
import browser
import extra/zoomable { Zoomable }
import ../desk
import ../draw/bubble { hue_of }
import ../draw/crowd { paint_crowd }
import ../draw/hall { paint_hall }
import ../draw/pen { Pen, animate }
import ../draw/scene { figures_of }
import ../draw/seating
import ../rules/looks { Look }
import ../season

live figures = figures_of(season.game, desk.traced)

fn paint(pen: Pen, seconds: F64) {
  paint_hall(pen, seconds)
  paint_crowd(pen, @figures, seconds)
}

pub view Ballroom() {
  <div class="toolbar">
    <div class="segmented" role="group" aria-label="What the charts show">
      <button class="small" aria-pressed={desk.traced is none} on.click={desk.show_every_craze()}>
        "Every craze"
      </button>
      <button class="small" aria-pressed={desk.traced is not none} on.click={desk.study(desk.look)}>
        "Only {desk.look.label()}"
      </button>
    </div>
    <p id="legend">
      if desk.traced is some(look) {
        <Tally look={look}/>
      } else {
        "♥ is the sheen she craves most. Her gown is from the last ball."
      }
    </p>
  </div>
  <div class="hall">
    <Zoomable label="The ballroom">
      <canvas
        id="ballroom"
        role="img"
        aria-label="Two hundred people, with a tier for each rank"
        width="900"
        height="570"
        on.mount={
          await animate(
            element,
            seating.width,
            seating.height,
            (pen, seconds) => paint(pen, seconds),
          )
        }
      ></canvas>
    </Zoomable>
  </div>
}

view Tally(look: Look) {
  <span>
    <b style.color="hsl({hue_of(look.sheen)} 100% 70%)">"♥"</b>
    " {season.game.society.count(look, :craves)} crave it"
  </span>
  <span>"✕ {season.game.society.count(look, :dropped)} are off it"</span>
  <span><b>"✦"</b>" {season.game.society.count(look, :nostalgic)} are nostalgic"</span>
  <span>"{season.game.society.count(look, :disdains)} are too grand"</span>
}
