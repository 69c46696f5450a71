// The forewoman's advice. All of her words are in `advice`, and the rest chooses among them.
import ./game { Game, gifts_per_ball }
import ./looks { Look }
import ./trends { crazes_in }

type Tip =
  | announce
  | give
  | open_ball
  | lower_price(Look)
  | revive(Look)
  | sell(look: Look, craving: Int)
  | start_craze
  | buy_recipes
  | sell_all
  | sell_all_but_exclusive

pub fn advice(game: Game) -> Text {
  match tip_for(game) {
    :announce => "Begin in the atelier. Choose a shape and a sheen, and announce an edition. We have a fortune to make!"
    :give =>
      "Nobody craves a look that she hasn't seen. Give gowns to ladies who have many admirers."
    :open_ball => "Now open the ball, and hope that your gowns last until eight."
    :lower_price(look) => "People crave your {look.label()}, but can't afford it or prefer another gown. Try a lower price."
    :revive(look) => "People miss the {look.label()}. A few gifts could revive it."
    :sell(look, craving) => "{craving} people crave the {look.label()}, and nobody is selling it."
    :start_craze => "No craze lasts. Start the next one with a few gifts."
    :buy_recipes =>
      "Finer recipes open the doors of the Nobility and Royalty, whose admirers pay far more."
    :sell_all => "Tonight is the last ball. Sell all that you can."
    :sell_all_but_exclusive =>
      "Tonight is the last ball. Sell all that you can, but mind your exclusive."
  }
}

spec fn urges_selling(tip: Tip, look: Look) -> Bool {
  match tip {
    :sell_all => true
    :lower_price(named) | :revive(named) | :sell(named, _) => named == look
    :announce | :give | :open_ball | :start_craze | :buy_recipes | :sell_all_but_exclusive => false
  }
}

// The most useful thing to tell the player now.
fn tip_for(game: Game) -> Tip {
  // While an exclusive is open, she never urges the player to sell more of its look.
  claim if game.commission is some(open) and open.letter.request == :exclusive {
    not urges_selling(result, open.letter.look())
  }

  window = game.register.window(:house)
  orders = game.orders().values()
  exclusive = exclusive_look(game)
  if game.is_last_day() {
    return if exclusive is none { :sell_all } else { :sell_all_but_exclusive }
  }

  if game.ledger.is_empty() { return first_tip(game) }

  for id in window {
    look = game.register.editions[id].design.look
    if look == exclusive { continue }
    if game.society.count(look, :craves) >= 5
        and not orders.has(id)
        and would_sell_cheap(game, id) {
      return :lower_price(look)
    }
  }

  for craze in crazes_in(game.history).sorted_by(craze => -craze.now()) {
    if not game.can_make(craze.look) or game.register.is_offering(craze.look) { continue }
    if game.register.has_gown_of(:house, craze.look) or craze.look == exclusive { continue }
    if game.gifts_left > 0 and game.society.count(craze.look, :nostalgic) >= 60 {
      return :revive(craze.look)
    }

    if craze.now() >= 15 { return :sell(craze.look, craze.now()) }
  }

  if game.gifts_left == gifts_per_ball { :start_craze } else { :buy_recipes }
}

// On the first morning she leads the player from the atelier to the ball.
fn first_tip(game: Game) -> Tip {
  has_window = not game.register.window(:house).is_empty()
  if not has_window and game.gifts_left == gifts_per_ball { return :announce }
  if has_window and game.gifts_left > 0 { :give } else { :open_ball }
}

fn exclusive_look(game: Game) -> Look? {
  letter = try game.commission?.letter
  if letter.request == :exclusive { letter.look() } else { none }
}

// No price wins a buyer who likes another gown better.
fn would_sell_cheap(game: Game, id: Int) -> Bool {
  var bargain = copy game
  bargain.play(:reprice(id, 1))
  bargain.orders().values().has(id)
}
