// How a test plays a game. A page test then opens the page on the script's moves.
import ./city { PersonId }
import ./game { Game }
import ./looks { Look }
import ./moves { Move, Plan }
import ./soap { Design }

// The four looks that a new house can make.
pub const rose_bell = Look { shape: :bell, sheen: :rose }
pub const rose_tulip = Look { shape: :tulip, sheen: :rose }
pub const azure_bell = Look { shape: :bell, sheen: :azure }
pub const azure_tulip = Look { shape: :tulip, sheen: :azure }

// An edition in Suds.
pub fn plan_for(size: Int, look: Look, price: Int = 30) -> Plan {
  Plan { design: Design { look, soap: :suds }, size, price }
}

// A game, and the moves that have been made in it.
pub data Script { game: Game, moves: List<Move> = [] }

pub fn Script.new(seed: Int) -> Script { Script { game: Game(seed) } }

// The test fails if the move is refused.
pub fn Script.play(edit self, move: Move) {
  expect @game.refusal(move) is none
  @attempt(move)
}

// The move may be refused, and then it isn't recorded.
pub fn Script.attempt(edit self, move: Move) {
  if @game.refusal(move) is none { @moves.push(move) }
  @game.play(move)
}

pub fn Script.announce(
  edit self,
  size: Int,
  look: Look,
  price: Int = 30,
  gifts: List<PersonId> = [],
) {
  id = @game.register.editions.size
  @play(:announce(plan_for(size, look, price: price)))
  for person in gifts { @play(:give(id, person)) }
}

pub fn Script.empty_window(edit self) {
  for id in @game.register.window(:house) { @attempt(:withdraw(id)) }
}

// Returns the purse after it.
pub fn Script.ball(edit self) -> Int {
  @play(:open_ball)
  @game.cash
}
