// What the morning paper makes of the last ball.
import ./accounts { Accounts }
import ./briefing { first_names }
import ./city { Person }
import ./commission { Commission, Settlement, craze_size, exclusive_balls, exclusive_buyers }
import ./game { Game }
import ./rivals { worth_copying }
import ./society { Society }
import ./trends { Craze, crazes_in }
import ./words { money }

pub data Story { headline: Text, detail: Text, weight: Int }

// The two biggest stories.
pub fn stories(game: Game) -> List<Story> {
  var found = crazes_in(game.history).filter_map(craze => story_of(craze, game.society))
  found.sort_by(story => -story.weight)
  found.truncate(min(found.size, 2))
  found
}

fn story_of(craze: Craze, society: Society) -> Story? {
  is_remembered = society.count(craze.look, :nostalgic) >= 20
  headline = try headline_for(craze, is_remembered)
  wearers = society.last_ball.wearers_of(craze.look)
  worn = if wearers == 0 { "Worn by nobody" } else { "Worn by {wearers}" }
  direction = if craze.change() > 0 { "up" } else { "down" }
  Story {
    headline,
    detail: "{worn}, and now craved by {craze.now()}, {direction} from {craze.before()}.",
    weight: craze.change().abs(),
  }
}

fn headline_for(craze: Craze, is_remembered: Bool) -> Text? {
  name = craze.look.label()
  if craze.change().abs() < 5 { return none }
  if craze.now() * 2 <= craze.before() { return "The {name} is dead" }
  if craze.change() < 0 { return "Is the {name} getting common?" }
  if is_remembered and craze.had_collapsed() { return "Remember the {name}?" }
  if craze.now() >= worth_copying { return "The city is mad for the {name}" }
  if craze.before() == 0 { "Who was that in the {name}?" } else { "The {name} catches on" }
}

pub data Report { headline: Text, detail: Text }

// How a commission ended, if one did at the last ball.
pub fn commission_report(game: Game) -> Report? {
  settled = try game.settlements.last()
  if settled.commission.latest_ball() != game.ledger.size { return none }
  letter = settled.commission.letter
  why = reason_for(settled, game.society.people)
  if settled.ending == :kept {
    return Report {
      headline: "{letter.patron.name}'s commission is kept",
      detail: "{why} You have your {money(letter.bond())} bond back, and a fee of {money(letter.fee())}.",
    }
  }

  Report {
    headline: "{letter.patron.name}'s commission is lost",
    detail: "{why} She keeps your {money(letter.bond())} bond.",
  }
}

fn reason_for(settled: Settlement, people: [Person]) -> Text {
  Commission { letter, showings } = settled.commission
  (name, last) = (letter.look().label(), showings[showings.size - 1])
  match (settled.ending, letter.request) {
    (:kept, :exclusive) => "At least {exclusive_buyers} buyers arrived in the {name} at {exclusive_balls} balls, and nobody below her rank did."
    (:kept, :craze) => "A buyer arrived in the {name}, and now {last.craving} crave it."
    (:kept, :entrance) => "She bought the {name}, and was the only one to arrive in it."
    (:spoiled, _) => "The {name} was seen below her rank, on {first_names(last.spoilers, people)}."
    (:expired, _) => "Time ran out. {shortfall_of(settled.commission)}"
    (:ruined, _) => "The house was ruined before her terms were met."
  }
}

fn shortfall_of(commission: Commission) -> Text {
  (name, showings) = (commission.letter.look().label(), commission.showings)
  match commission.letter.request {
    :exclusive => "Enough buyers arrived in the {name} at {commission.good_balls()} of the {exclusive_balls} balls needed."
    :craze => {
      most = showings.filter(showing => showing.buyers > 0).map(showing => showing.craving).max()
        else return "No buyer ever arrived in the {name}."
      "After a buyer arrived in the {name}, at most {most} craved it, of the {craze_size} needed."
    }
    :entrance if showings.any(showing => showing.is_patron_a_buyer) =>
      "Whenever she arrived in the {name} as a buyer, someone else wore it too."
    :entrance => "She never arrived in the {name} as a buyer."
  }
}

pub fn trade_report(night: Accounts) -> Text {
  sales = if night.sold == 0 {
    "You sold nothing."
  } else {
    "You sold {night.sold} for {money(night.takings)}."
  }

  if night.burst == 0 { return sales }
  refunds = if night.refunds > 0 { ", costing {money(night.refunds)} in refunds" } else { "" }
  "{sales} {night.burst} of your gowns burst unseen{refunds}."
}
