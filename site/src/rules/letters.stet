// The letters that patrons send on the first morning of a term.
import ./city { Person }
import ./game { Game }
import ./looks { Look }
import ./small_print { are_due, are_from_fit_writers, had_her_turn }

pub const term_length = 4

const least_bond = 100

// What a letter asks for. A morning's letters come in this order.
pub table Request | bonds_in_fee: Int {
  exclusive       | 4
  craze           | 5
  entrance        | 2
}

// A season's first ball is number 1.
pub data Letter { patron: Person, request: Request, last_ball: Int }

pub fn Letter.look(self) -> Look { @patron.pet_look() }

pub fn Letter.bond(self) -> Int { bond_for(@look()) }

pub fn Letter.fee(self) -> Int { @request.bonds_in_fee * @bond() }

fn bond_for(look: Look) -> Int {
  least_bond + (look.shape.recipe_price + look.sheen.recipe_price) / 4
}

// The letters that come this morning, which has to be before any move is made.
pub fn letters_for(game: Game) -> List<Letter> {
  claim are_due(result, game.writers, game)

  var letters = List<Letter>()
  if game.is_over() or game.ledger.size % term_length != 0 { return letters }
  for id, patron in game.society.people {
    invariant are_from_fit_writers(letters, game.writers, game)
    invariant every letter in letters { letter.patron.id < id }
    invariant every passed in game.society.people[..id] {
      had_her_turn(passed, letters, game.writers, game)
    }

    request = Request.all.get(letters.size) else break
    if letters.any(earlier => earlier.look() == patron.pet_look()) { continue }
    if not would_write(patron, game) { continue }
    letters.push(Letter { patron, request, last_ball: game.ledger.size + term_length })
  }

  letters
}

fn would_write(person: Person, game: Game) -> Bool {
  look = person.pet_look()
  outlay = bond_for(look) + game.recipes_lacked(look).sum(recipe => recipe.price())
  person.rank.is_above(:clerks)
    and not game.writers.has(person.id)
    and look.finery() >= person.rank.standard
    and 2 * outlay <= game.cash
    and game.society.count(look, :craves) == 0
}
