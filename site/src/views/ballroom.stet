// The living chart of who admires what.
import browser
import extra/zoomable { Zoomable }
import ../desk
import ../draw/bubble { hue_of }
import ../draw/crowd { mark_patron, paint_crowd }
import ../draw/hall { paint_hall }
import ../draw/pageant { act_at, figures_at, paint_pageant }
import ../draw/pen { Pen, Point, animate }
import ../draw/scene { Figure, figures_of }
import ../draw/seating
import ../draw/ties { paint_ties }
import ../rules/city { Person, PersonId, population }
import ../rules/looks { Look }
import ../season
import ./person_picker { PersonPicker }

var hovered: PersonId? = none
live figures = figures_of(season.game, desk.traced)

live patron: Person? = season.game.commission?.letter.patron

live figures_after: List<Figure> = if season.outcome is some(after) {
  figures_of(after, desk.traced)
} else {
  []
}

fn paint(pen: Pen, seconds: F64) {
  paint_hall(pen, seconds)
  if season.outcome is some(after) {
    ball = after.society.last_ball
    paint_crowd(pen, figures_at(ball, @figures, @figures_after, season.seconds_into_ball), seconds)
    paint_patron(pen)
    return paint_pageant(pen, ball, season.seconds_into_ball)
  }

  paint_crowd(pen, @figures, seconds)
  paint_patron(pen)
  id = @hovered else desk.visited else return
  paint_ties(pen, season.game.society.people[id], season.game.society.people, seconds)
}

fn paint_patron(pen: Pen) {
  if @patron is some(patron) { mark_patron(pen, seating.spots[patron.id]) }
}

fn person_under(event: PointerEvent) -> PersonId? {
  scale = seating.width / event.width
  seating.person_at(Point { x: event.x * scale, y: event.y * scale })
}

fn walk(event: KeyEvent) {
  match event.key {
    "ArrowRight" => desk.visit(((desk.visited else population - 1) + 1) % population)
    "ArrowLeft" => desk.visit(((desk.visited else 0) + population - 1) % population)
    "Escape" => desk.visit(none)
    else => return
  }

  @hovered = none
  event.prevent_default()
  event.stop_propagation()
}

pub view Ballroom() {
  <div class="toolbar">
    <div class="segmented" role="group" aria-label="What the charts show">
      <button class="small" aria-pressed={desk.traced is none} on.click={desk.show_every_craze()}>
        "Every craze"
      </button>
      <button class="small" aria-pressed={desk.traced is not none} on.click={desk.study(desk.look)}>
        "Only {desk.look.label()}"
      </button>
    </div>
    <div class="finder">
      <PersonPicker
        label="Call on someone"
        prompt="Call on someone…"
        among={season.game.society.people.map(person => person.id)}
        objection={_ => none}
        on.pick={desk.visit(value)}
      />
    </div>
  </div>
  <div class="hall" id="hall">
    <Zoomable label="The ballroom">
      <canvas
        id="ballroom"
        role="button"
        tabindex="0"
        aria-label="Two hundred people, with a tier for each rank. The arrow keys go from one to the next."
        width="900"
        height="570"
        class.pointing={@hovered is not none}
        on.pointermove={@hovered = person_under(event)}
        on.pointerleave={@hovered = none}
        on.click={desk.visit(person_under(event))}
        on.keydown={walk(event)}
        on.mount={
          await animate(
            element,
            seating.width,
            seating.height,
            (pen, seconds) => paint(pen, seconds),
          )
        }
      ></canvas>
    </Zoomable>
    if season.is_at_ball {
      <button class="skip small" autofocus on.click={season.end_ball()}>"Skip to morning"</button>
    }
  </div>
  <p id="legend">
    if season.is_at_ball {
      <em>{act_at(season.seconds_into_ball).caption}</em>
    } else if desk.traced is some(look) {
      <Tally look={look}/>
    } else {
      "Hearts show the sheen she craves most. Gowns are from the last ball. Gold bubbles are gifts."
    }
    if @patron is not none and not season.is_at_ball { <span>"A letter marks your patron."</span> }
  </p>
}

view Tally(look: Look) {
  <span>
    <b style.color="hsl({hue_of(look.sheen)} 100% 70%)">"♥"</b>
    " {season.game.society.count(look, :craves)} craving it"
  </span>
  <span>"✕ {season.game.society.count(look, :off_it)} off it"</span>
  <span><b>"✦"</b>" {season.game.society.count(look, :nostalgic)} nostalgic"</span>
  <span>"{season.game.society.count(look, :disdains)} too grand"</span>
}
