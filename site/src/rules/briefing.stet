// How the page puts a commission into words.
import ./city { Person, PersonId }
import ./commission { Commission, Showing, craze_size, exclusive_balls, exclusive_buyers }
import ./game { Game }
import ./letters { Letter }
import ./words { money }

// In the patron's own words.
pub fn terms_of(letter: Letter) -> Text {
  match letter.request {
    :exclusive => "At {exclusive_balls} balls, at least {exclusive_buyers} of your buyers must arrive in it. If anyone below the {letter.patron.rank.label} arrives in it, whoever made it, all is lost."
    :craze => "After a ball at which a buyer of yours arrives in it, at least {craze_size} people must crave it."
    :entrance => "I must buy it from you, and arrive in it at a ball where nobody else does."
  }
}

pub fn lack_for(letter: Letter, game: Game) -> Text? {
  lacked = game.recipes_lacked(letter.look())
  if lacked.is_empty() { return none }
  names = lacked.map(recipe => "{recipe.label()} ({money(recipe.price())})").join(" and ")
  "You lack the {if lacked.size == 1 { "recipe" } else { "recipes" }} for {names}."
}

pub fn progress_of(commission: Commission, game: Game) -> Text {
  match commission.letter.request {
    :exclusive => {
      good = commission.good_balls()
      is_too_late = good + commission.balls_left() < exclusive_balls
      "{good} of {exclusive_balls} balls so far.{if is_too_late { " It's now out of reach." } else { "" }}"
    }
    :craze => "{game.society.count(commission.letter.look(), :craves)} crave it, of the {craze_size} needed."
    :entrance => {
      last = commission.showings.last() else return "She has yet to make her entrance."
      if last.is_patron_a_buyer { return "At the last ball, she wasn't the only one in it." }
      "At the last ball, she didn't arrive in it as a buyer."
    }
  }
}

pub fn likely_sales(letter: Letter, forecast: Showing) -> Text {
  if letter.request != :entrance { return "{forecast.buyers} would buy it from you." }
  if forecast.is_patron_a_buyer {
    "She would buy it from you."
  } else {
    "She wouldn't buy it from you."
  }
}

pub fn likely_spoilers(forecast: Showing, people: [Person]) -> Text {
  if forecast.spoilers.is_empty() { return "Nobody would spoil it." }
  "{forecast.spoilers.size} would spoil it: {first_names(forecast.spoilers, people)}."
}

// It names three at most.
pub fn first_names(ids: [PersonId], people: [Person]) -> Text {
  var names = ids[..min(ids.size, 3)].map(id => people[id].name)
  if ids.size > 3 { names.push("{ids.size - 3} more") }
  last = names.pop() else return "nobody"
  if names.is_empty() { last } else { "{names.join(", ")} and {last}" }
}
