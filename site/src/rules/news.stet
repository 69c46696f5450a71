// What the morning paper makes of the last ball. A commission's words are in commission_words.stet.
import ./accounts { Accounts }
import ./commission_words { explain_result, result_of }
import ./game { Game }
import ./rivals { worth_copying }
import ./society { Society }
import ./trends { Craze, crazes_in }
import ./words { money }

pub data Story { headline: Text, detail: Text }

// The two biggest stories, by how many took up a look or left it.
pub fn craze_stories(game: Game) -> List<Story> {
  crazes = crazes_in(game.history).sorted_by(craze => -craze.change().abs())
  var found = crazes.filter_map(craze => story_of(craze, game.society))
  found.truncate(min(found.size, 2))
  found
}

fn story_of(craze: Craze, society: Society) -> Story? {
  is_remembered = society.count(craze.look, :nostalgic) >= 20
  headline = try headline_for(craze, is_remembered)
  wearers = society.last_ball.wearers_of(craze.look)
  worn = if wearers == 0 { "Worn by nobody" } else { "Worn by {wearers}" }
  direction = if craze.change() > 0 { "up" } else { "down" }
  Story {
    headline,
    detail: "{worn}, and now craved by {craze.now()}, {direction} from {craze.before()}.",
  }
}

fn headline_for(craze: Craze, is_remembered: Bool) -> Text? {
  name = craze.look.label()
  if craze.change().abs() < 5 { return none }
  if craze.now() * 2 <= craze.before() { return "The {name} is dead" }
  if craze.change() < 0 { return "Is the {name} getting common?" }
  if is_remembered and craze.had_collapsed() { return "Remember the {name}?" }
  if craze.now() >= worth_copying { return "The city is mad for the {name}" }
  if craze.before() == 0 { "Who was that in the {name}?" } else { "The {name} catches on" }
}

// How a commission ended, if one did at the last ball.
pub fn commission_story(game: Game) -> Story? {
  settled = try game.settlements.last()
  if settled.commission.latest_ball() != game.ledger.size { return none }
  Story { headline: result_of(settled), detail: explain_result(settled, game.society.people) }
}

pub fn trade_report(night: Accounts) -> Text {
  sales = if night.sold == 0 {
    "You sold nothing."
  } else {
    "You sold {night.sold} for {money(night.takings)}."
  }

  if night.burst == 0 { return sales }
  refunds = if night.refunds > 0 { ", costing {money(night.refunds)} in refunds" } else { "" }
  "{sales} {night.burst} of your gowns burst unseen{refunds}."
}
