// The end of a season.
import widgets/dialog
import ../rules/verdict { next_title, signature_look, title_for }
import ../rules/words { money }
import ../season
import ./model { Model }

pub view Finale() {
  var is_open = true
  live title: Text = title_for(season.game.cash)?.label else "The bubble has burst"

  <section class="panel" aria-label="The season is over">
    <h2>{@title}</h2>
    <button class="primary" on.click={season.start_again()}>"Open in a new city"</button>
  </section>
  if @is_open {
    <dialog.Dialog aria-label="The season's verdict" on.close={@is_open = false}>
      <div class="verdict">
        <h2>{@title}</h2>
        <Summary/>
        <footer>
          <button on.click={@is_open = false}>"Look around"</button>
          <button class="primary" on.click={season.start_again()}>"Play again"</button>
        </footer>
      </div>
    </dialog.Dialog>
  }
}

view Summary() {
  live kept = season.game.settlements.count(settled => settled.ending == :kept)

  if signature_look(season.game.register) is some(look) {
    <div class="portrait"><Model look={look}/></div>
    <p>"They'll remember you for the {look.label()}, for a week or two."</p>
  }
  <dl class="facts">
    <div><dt>"Final purse"</dt><dd>{money(season.game.cash)}</dd></div>
    <div><dt>"Gowns sold"</dt><dd>{season.game.ledger.sum(night => night.sold)}</dd></div>
    <div><dt>"Burst unseen"</dt><dd>{season.game.ledger.sum(night => night.burst)}</dd></div>
  </dl>
  <p id="commissions">"Commissions: {@kept} kept, {season.game.settlements.size - @kept} lost."</p>
  if season.game.is_ruined() {
    <p class="muted">"The rent went unpaid, and the bailiffs have taken the soap."</p>
  } else if next_title(season.game.cash) is some(next) {
    <p class="muted">"{money(next.least_purse)} would have made you {next.label}."</p>
  }
}
