// The letters that have come this morning.
import icons { Icon }
import ../draw/bubble { hue_of }
import ../rules/commission_words { lack_for, terms_of, wish_of }
import ../rules/letters { Letter }
import ../rules/words { money }
import ../season
import ./errands { Errands }

pub view Post() {
  live letters = season.game.letters

  // A ball leaves the page scrolled to the ballroom, which on a phone would hide them.
  <details id="post" open on.mount={Window.scroll_into_view("post")}>
    <summary>
      <h2>
        <Icon name={icons.mail}/>"{@letters.size.with_noun("letter", "letters")} this morning"
      </h2>
      <small>"You may accept one, until the ball opens."</small>
    </summary>
    <div class="tray">
      for letter in @letters key letter.patron.id { <Sheet letter={letter}/> }
    </div>
  </details>
}

view Sheet(letter: Letter) {
  live refusal = season.game.refusal(:accept(letter.patron.id))
  live is_accepted = season.game.commission?.letter == letter

  <article class="letter" aria-label="A letter from {letter.patron.name}">
    <span
      class="seal"
      aria-hidden="true"
      style.background-color="hsl({hue_of(letter.look().sheen)} 55% 38%)"
    >
      <Icon name={icons.crown}/>
    </span>
    <p class="wish">"Dear House of Bubbles," <br/> "I desire " <b>{wish_of(letter)}</b> "."</p>
    <p class="terms">{terms_of(letter)}</p>
    if lack_for(letter, season.game) is some(lack) { <p class="lack">{lack}</p> }
    <p class="signature">"Yours, {letter.patron.name}"</p>
    <dl class="facts">
      <div><dt>"Last ball"</dt><dd>"No. {letter.last_ball}"</dd></div>
      <div><dt>"Bond"</dt><dd>{money(letter.bond())}</dd></div>
      <div><dt>"Fee"</dt><dd>{money(letter.fee())}</dd></div>
    </dl>
    <footer>
      <Errands letter={letter}/>
      <button
        class="small accept"
        aria-label="Accept the letter from {letter.patron.name}"
        disabled={@refusal is not none}
        on.click={season.play(:accept(letter.patron.id))}
      >
        "Accept"
      </button>
      <small class="reply" role="status">
        if @is_accepted { "You have accepted." } else if @refusal is some(why) { {why.reason} }
      </small>
    </footer>
  </article>
}
