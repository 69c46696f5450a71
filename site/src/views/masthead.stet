// The top of the page: how the house stands, and the buttons for the whole season.
import icons { Icon }
import widgets/dialog
import widgets/toasts
import ../rules/accounts { rent }
import ../rules/game { season_length }
import ../season
import ./help { Help }
import ../rules/words { money }

pub view Masthead() {
  var shows_help = false

  <header>
    <h1>"The House " <i>"of"</i> " Bubbles"</h1>
    <dl class="facts">
      <div><dt>"Balls to go"</dt><dd id="balls">{season_length - season.game.ledger.size}</dd></div>
      <div><dt>"Rent a ball"</dt><dd>{money(rent)}</dd></div>
      <div><dt>"Purse"</dt><dd id="purse">{money(season.game.cash)}</dd></div>
    </dl>
    <div class="tools">
      <button
        class="ghost icon"
        aria-label="How to play"
        data-tip="How to play"
        on.click={@shows_help = true}
      >
        <Icon name={icons.book_open}/>
      </button>
      <button
        class="ghost icon"
        aria-label="Undo"
        data-tip="Undo"
        disabled={not season.can_undo}
        on.click={season.undo()}
      >
        <Icon name={icons.undo_2}/>
      </button>
      <button
        class="ghost icon"
        aria-label="New season"
        data-tip="New season"
        on.click={await offer_new_season()}
      >
        <Icon name={icons.refresh_cw}/>
      </button>
    </div>
    <button
      class="primary"
      disabled={season.is_at_ball or season.game.is_over()}
      on.click={await open_ball(event)}
    >
      "Open the ball"
    </button>
  </header>
  if @shows_help { <Help on.close={@shows_help = false}/> }
}

fn open_ball(event: PointerEvent) {
  // A ball can't be undone, so a double click mustn't open the next one too. With reduced motion a
  // ball ends at once, and the second half finds this same button, which presses.stet lets through.
  if event.click_count > 1 { return }
  if season.game.risks_ruin() {
    unless = if season.game.commission is none { "" } else { ", unless a commission pays tonight" }
    detail = "Today's sales may not cover the {money(rent)} rent. If they don't, the house will close{unless}."
    if not await confirm("Risk ruin?", detail, "Risk it") { return }
  }

  season.play(:open_ball)
  Window.scroll_into_view("hall")
}

fn offer_new_season() {
  detail = "You'll start again in a new city, and this season will be lost."
  if await confirm("Close the house?", detail, "Start again") { season.start_again() }
}

// Another tab can play on while a question is open, and her yes is only for what she was shown.
fn confirm(question: Str, detail: Str, yes: Str) -> Bool {
  asked_about = copy season.diary
  if not await dialog.confirm(question, detail: detail, accept: yes, is_destructive: true) {
    return false
  }

  if season.diary == asked_about { return true }
  toasts.show("The season has changed in another tab, so nothing was done.")
  false
}
