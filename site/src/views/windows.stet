// What's on sale, in the player's window and in her rivals'.
import icons { Icon }
import ../rules/game { window_size }
import ../rules/register { Edition, Maker }
import ../season
import ./courier { BurstGiftList }
import ./dial { Dial }
import ./gifts { GiveOneTo }
import ./look_button { LookButton }
import ../rules/words { money }

live is_trading = not season.game.is_over()

pub view Windows() {
  live ours = season.game.register.window(:house)

  <section class="panel" aria-label="Shop windows" tabindex="-1">
    <header>
      <h2>"Your window"</h2>
      <small id="allowance">
        "{@ours.size} of {window_size} looks"
        if @is_trading {
          " · {season.game.gifts_left.with_noun("gift", "gifts")} left"
        }
      </small>
    </header>
    if @ours.is_empty() {
      <p class="bare">
        "Nothing is on sale."
        if @is_trading { " Announce an edition from the atelier." }
      </p>
    }
    for id in @ours {
      edition = season.game.register.editions.get(id) else continue
      <Offer id={id} edition={edition}/>
    }
    if not season.is_at_ball { <BurstGiftList/> }
    for maker in [Maker.couturier, Maker.copyist] { <Rival maker={maker}/> }
  </section>
}

view Offer(id: Int, edition: Edition) {
  <article class="offer">
    <header>
      <LookButton look={edition.design.look}/>
      <small class="stock">"{edition.left()} of {edition.size} left"</small>
      if @is_trading {
        <button
          class="ghost icon small"
          aria-label="Withdraw {edition.design.look.label()}"
          data-tip="Withdraw it from sale, with no refund"
          on.click={season.play(:withdraw(id))}
        >
          <Icon name={icons.x}/>
        </button>
      }
    </header>
    if @is_trading { <Trade id={id} edition={edition}/> }
  </article>
}

// Its price, the demand for it and its gifts.
view Trade(id: Int, edition: Edition) {
  live look = edition.design.look
  live means = season.game.society.means_of_those_craving(@look)

  <Dial
    key={season.revision}
    label="Price £"
    name="Price of {@look.label()}"
    number={edition.price}
    scale={:price}
    on.turn={season.play(:reprice(id, value))}
  />
  <p class="demand">
    "{@means.size} crave it · {@means.count(most => most >= edition.price)} can pay {money(edition.price)} · "
    <b>"{season.orders.count((_, ordered) => ordered == id)} will buy"</b>
  </p>
  if season.game.gifts_left > 0 { <GiveOneTo edition={id} look={@look}/> }
}

view Rival(maker: Maker) {
  live window = season.game.register.window(maker)

  if not @window.is_empty() {
    <div class="rival">
      <small>"At {maker.label}"</small>
      for id in @window {
        edition = season.game.register.editions.get(id) else continue
        <p>
          <LookButton look={edition.design.look}/>
          <span>"{money(edition.price)} · {edition.left()} left"</span>
        </p>
      }
    </div>
  }
}
