// The buttons that lead from a letter to its patron and its look.
import ../desk
import ../rules/letters { Letter }

pub view Errands(letter: Letter) {
  fn call_on_patron() {
    desk.visit(letter.patron.id)
    Window.scroll_into_view("card")
  }

  fn try_on() {
    desk.study(letter.look())
    Window.scroll_into_view("atelier")
  }

  <button class="small" aria-label="Call on her: {letter.patron.name}" on.click={call_on_patron()}>
    "Call on her"
  </button>
  <button class="small" aria-label="Try it on: {letter.look().label()}" on.click={try_on()}>
    "Try it on"
  </button>
}
