// How the page puts a commission into words.
import ./commission { craze_size, exclusive_balls, exclusive_buyers }
import ./game { Game }
import ./letters { Letter }
import ./words { money }

// In the patron's own words.
pub fn terms_of(letter: Letter) -> Text {
  match letter.request {
    :exclusive => "At {exclusive_balls} balls, at least {exclusive_buyers} of your buyers must arrive in it. If anyone below the {letter.patron.rank.label} arrives in it, whoever made it, all is lost."
    :craze => "After a ball at which a buyer of yours arrives in it, at least {craze_size} people must crave it."
    :entrance => "I must buy it from you, and arrive in it at a ball where nobody else does."
  }
}

pub fn lack_for(letter: Letter, game: Game) -> Text? {
  lacked = game.recipes_lacked(letter.look())
  if lacked.is_empty() { return none }
  names = lacked.map(recipe => "{recipe.label()} ({money(recipe.price())})").join(" and ")
  "You lack the {if lacked.size == 1 { "recipe" } else { "recipes" }} for {names}."
}
