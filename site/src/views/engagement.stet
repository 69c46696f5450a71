// The commission that's open: how it stands, and how tonight looks for it.
import ../rules/commission { Commission }
import ../rules/commission_words { likely_sales, likely_spoilers, progress_of, terms_of, wish_of }
import ../rules/words { money }
import ../season
import ./errands { Errands }

pub view Engagement(commission: Commission) {
  live letter = commission.letter
  live forecast = season.game.forecast(@letter)

  <section class="panel" id="commission" aria-label="Your commission" inert={season.is_at_ball}>
    <div>
      <h2>"{@letter.patron.name} desires {wish_of(@letter)}"</h2>
      <p class="terms">"“{terms_of(@letter)}”"</p>
    </div>
    <div>
      <header>
        <dl class="facts">
          <div><dt>"Balls left"</dt><dd>{commission.balls_left()}</dd></div>
          <div><dt>"Bond"</dt><dd>{money(@letter.bond())}</dd></div>
          <div><dt>"Fee"</dt><dd>{money(@letter.fee())}</dd></div>
        </dl>
        <div class="errands"><Errands letter={@letter}/></div>
      </header>
      <p id="progress">{progress_of(commission, season.game)}</p>
    </div>
    <div class="tonight">
      <small>"If the shops opened now, and every gown lasted"</small>
      <p>{likely_sales(@letter, @forecast)}</p>
      if @letter.request != :craze {
        <p class="spoilers" class.threat={not @forecast.spoilers.is_empty()}>
          {likely_spoilers(@forecast, season.game.society.people)}
        </p>
      }
    </div>
  </section>
}
