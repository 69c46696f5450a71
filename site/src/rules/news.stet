// What the morning paper makes of the last ball.
import ./accounts { Accounts }
import ./game { Game, gifts_per_ball, season_length }
import ./rivals { worth_copying }
import ./society { Society }
import ./trends { Craze, crazes_in }
import ./words { money }

pub data Story { headline: Text, detail: Text, weight: Int }

// The two biggest stories.
pub fn stories(game: Game) -> List<Story> {
  var found = crazes_in(game.history).filter_map(craze => story_of(craze, game.society))
  found.sort_by(story => -story.weight)
  found.truncate(min(found.size, 2))
  found
}

fn story_of(craze: Craze, society: Society) -> Story? {
  is_remembered = society.count(craze.look, :nostalgic) >= 20
  headline = try headline_for(craze, is_remembered)
  wearers = society.last_ball.wearers_of(craze.look)
  worn = if wearers == 0 { "Worn by nobody" } else { "Worn by {wearers}" }
  direction = if craze.change() > 0 { "up" } else { "down" }
  Story {
    headline,
    detail: "{worn}, and now craved by {craze.now()}, {direction} from {craze.before()}.",
    weight: craze.change().abs(),
  }
}

fn headline_for(craze: Craze, is_remembered: Bool) -> Text? {
  name = craze.look.label()
  if craze.change().abs() < 5 { return none }
  if craze.now() * 2 <= craze.before() { return "The {name} is dead" }
  if craze.change() < 0 { return "Is the {name} getting common?" }
  if is_remembered and craze.had_collapsed() { return "Remember the {name}?" }
  if craze.now() >= worth_copying { return "The city is mad for the {name}" }
  if craze.before() == 0 { "Who was that in the {name}?" } else { "The {name} catches on" }
}

pub fn trade_report(night: Accounts) -> Text {
  sales = if night.sold == 0 {
    "You sold nothing."
  } else {
    "You sold {night.sold} for {money(night.takings)}."
  }

  if night.burst == 0 { return sales }
  refunds = if night.refunds > 0 { ", costing {money(night.refunds)} in refunds" } else { "" }
  "{sales} {night.burst} of your gowns burst unseen{refunds}."
}

// The most useful thing to tell the player now.
pub fn advice(game: Game) -> Text {
  window = game.register.window(:house)
  orders = game.orders().values()
  if game.ledger.size == season_length - 1 {
    return "Tonight is the last ball. Sell all that you can."
  }

  if game.ledger.is_empty() { return first_advice(game) }

  for id in window {
    look = game.register.editions[id].design.look
    if game.society.count(look, :craves) >= 5
        and not orders.has(id)
        and would_sell_cheap(game, id) {
      return "People crave your {look.label()}, but can't afford it or prefer another gown. Try a lower price."
    }
  }

  for craze in crazes_in(game.history).sorted_by(craze => -craze.now()) {
    if not game.can_make(craze.look) or game.register.is_offering(craze.look) { continue }
    if game.register.has_gown_of(:house, craze.look) { continue }
    if game.gifts_left > 0 and game.society.count(craze.look, :nostalgic) >= 60 {
      return "People miss the {craze.look.label()}. A few gifts could revive it."
    }

    if craze.now() >= 15 {
      return "{craze.now()} people crave the {craze.look.label()}, and nobody is selling it."
    }
  }

  if game.gifts_left == gifts_per_ball {
    return "No craze lasts. Start the next one with a few gifts."
  }

  "Finer recipes open the doors of the Nobility and Royalty, whose admirers pay far more."
}

// No price wins a buyer who likes another gown better.
fn would_sell_cheap(game: Game, id: Int) -> Bool {
  var bargain = copy game
  bargain.play(:reprice(id, 1))
  bargain.orders().values().has(id)
}

fn first_advice(game: Game) -> Str {
  has_window = not game.register.window(:house).is_empty()
  if not has_window and game.gifts_left == gifts_per_ball {
    return "Begin in the atelier. Choose a shape and a sheen, and announce an edition. We have a fortune to make!"
  }

  if has_window and game.gifts_left > 0 {
    return "Nobody craves a look that she hasn't seen. Give gowns to ladies who have many admirers."
  }

  "Now open the ball, and hope that your gowns last until eight."
}
