import widgets/tooltips
import ./season
import ./views/atelier { Atelier }
import ./views/ballroom { Ballroom }
import ./views/words { money }

view Page() {
  <div class="house dark">
    <header>
      <h1>"The House of Bubbles"</h1>
      <dl class="facts" id="standing">
        <div><dt>"Purse"</dt><dd id="purse">{money(season.game.cash)}</dd></div>
      </dl>
    </header>
    <main>
      <div class="side"><Atelier/></div>
      <div class="stage"><section class="panel" aria-label="Society"><Ballroom/></section></div>
    </main>
    <tooltips.Tooltips/>
  </div>
}
