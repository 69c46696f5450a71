// What a letter asks for, how its commission stands and how it ended, in words.
import ./city { Person, PersonId }
import ./commission {
  Commission, Settlement, Showing, craze_size, exclusive_balls, exclusive_buyers,
}
import ./game { Game }
import ./letters { Letter }
import ./words { money }

// It follows "I desire", or her name and "desires".
pub fn wish_of(letter: Letter) -> Text {
  match letter.request {
    :exclusive => "an exclusive of the {letter.look().label()}"
    :craze => "a craze for the {letter.look().label()}"
    :entrance => "an entrance in the {letter.look().label()}"
  }
}

// In the patron's own words.
pub fn terms_of(letter: Letter) -> Text {
  match letter.request {
    :exclusive => "At {exclusive_balls} balls, at least {exclusive_buyers} of your buyers must arrive in it. If anyone below the {letter.patron.rank.label} arrives in it, whoever made it, all is lost."
    :craze => "After a ball at which a buyer of yours arrives in it, at least {craze_size} people must crave it."
    :entrance => "I must buy it from you, and arrive in it at a ball where nobody else does."
  }
}

pub fn lack_for(letter: Letter, game: Game) -> Text? {
  lacked = game.recipes_lacked(letter.look())
  if lacked.is_empty() { return none }
  names = lacked.map(recipe => "{recipe.label()} ({money(recipe.price())})").join(" and ")
  "You lack the {if lacked.size == 1 { "recipe" } else { "recipes" }} for {names}."
}

pub fn progress_of(commission: Commission, game: Game) -> Text {
  match commission.letter.request {
    :exclusive => {
      good = commission.good_balls()
      is_too_late = good + commission.balls_left() < exclusive_balls
      "{good} of {exclusive_balls} balls so far.{if is_too_late { " It's now out of reach." } else { "" }}"
    }
    :craze => "{game.society.count(commission.letter.look(), :craves)} crave it, of the {craze_size} needed."
    :entrance => {
      last = commission.showings.last() else return "She has yet to make her entrance."
      if last.is_patron_a_buyer { return "At the last ball, she wasn't the only one in it." }
      "At the last ball, she didn't arrive in it as a buyer."
    }
  }
}

pub fn likely_sales(letter: Letter, forecast: Showing) -> Text {
  if letter.request != :entrance { return "{forecast.buyers} would buy it from you." }
  if forecast.is_patron_a_buyer {
    "She would buy it from you."
  } else {
    "She wouldn't buy it from you."
  }
}

pub fn likely_spoilers(forecast: Showing, people: [Person]) -> Text {
  if forecast.spoilers.is_empty() { return "Nobody would spoil it." }
  "{forecast.spoilers.size} would spoil it: {first_names(forecast.spoilers, people)}."
}

pub fn result_of(settled: Settlement) -> Text {
  verdict = if settled.ending == :kept { "kept" } else { "lost" }
  "{settled.commission.letter.patron.name}'s commission is {verdict}"
}

// Why it was kept or lost, and what became of the money.
pub fn explain_result(settled: Settlement, people: [Person]) -> Text {
  (letter, why) = (settled.commission.letter, reason_for(settled, people))
  if settled.ending != :kept { return "{why} She keeps your {money(letter.bond())} bond." }
  "{why} You have your {money(letter.bond())} bond back, and a fee of {money(letter.fee())}."
}

fn reason_for(settled: Settlement, people: [Person]) -> Text {
  Commission { letter, showings } = settled.commission
  (name, last) = (letter.look().label(), showings[showings.size - 1])
  match (settled.ending, letter.request) {
    (:kept, :exclusive) => "At least {exclusive_buyers} buyers arrived in the {name} at {exclusive_balls} balls, and nobody below her rank did."
    (:kept, :craze) => "A buyer arrived in the {name}, and now {last.craving} crave it."
    (:kept, :entrance) => "She bought the {name}, and was the only one to arrive in it."
    (:spoiled, _) => "The {name} was seen below her rank, on {first_names(last.spoilers, people)}."
    (:expired, _) => "Time ran out. {shortfall_of(settled.commission)}"
    (:ruined, _) => "The house was ruined before her terms were met."
  }
}

fn shortfall_of(commission: Commission) -> Text {
  (name, showings) = (commission.letter.look().label(), commission.showings)
  match commission.letter.request {
    :exclusive => "Enough buyers arrived in the {name} at {commission.good_balls()} of the {exclusive_balls} balls needed."
    :craze => {
      most = showings.filter(showing => showing.buyers > 0).map(showing => showing.craving).max()
        else return "No buyer ever arrived in the {name}."
      "After a buyer arrived in the {name}, at most {most} craved it, of the {craze_size} needed."
    }
    :entrance if showings.any(showing => showing.is_patron_a_buyer) =>
      "Whenever she arrived in the {name} as a buyer, someone else wore it too."
    :entrance => "She never arrived in the {name} as a buyer."
  }
}

// It names three at most.
fn first_names(ids: [PersonId], people: [Person]) -> Text {
  var names = ids[..min(ids.size, 3)].map(id => people[id].name)
  if ids.size > 3 { names.push("{ids.size - 3} more") }
  last = names.pop() else return "nobody"
  if names.is_empty() { last } else { "{names.join(", ")} and {last}" }
}
