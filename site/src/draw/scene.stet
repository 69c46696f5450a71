// What the ballroom shows of each person. It's worked out once for each change, and not each frame.
import ../rules/city { PersonId, population }
import ../rules/game { Game }
import ../rules/looks { Look }
import ../rules/society { Mood }

pub data Feeling { look: Look, mood: Mood }

pub data Figure {
  wears: Look?,
  is_gift: Bool = false,
  is_gown_faint: Bool = false,
  feeling: Feeling?,
}

// Shows what everyone feels about the `traced` look, or else about her own favourite.
pub fn figures_of(game: Game, traced: Look?) -> List<Figure> {
  List.filled_by(population, id => figure_of(game, id, traced))
}

fn figure_of(game: Game, id: PersonId, traced: Look?) -> Figure {
  wears = newest_gown_of(game, id)
  Figure {
    wears,
    is_gift: game.register.gowns.has(id),
    is_gown_faint: traced is not none and wears != traced,
    feeling: feeling_of(game, id, traced),
  }
}

// That's her gift for the next ball if she has one, and otherwise what she wore to the last.
fn newest_gown_of(game: Game, id: PersonId) -> Look? {
  gift = game.register.gowns.get(id) else return game.society.last_ball.worn_by(id)
  game.register.editions[gift.edition].design.look
}

fn feeling_of(game: Game, id: PersonId, traced: Look?) -> Feeling? {
  look = traced else try game.society.cravings(id).first()
  Feeling { look, mood: game.society.mood(id, look) }
}
