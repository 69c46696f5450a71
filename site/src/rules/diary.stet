// What's saved of a season. Loading one plays its moves again under the same rules, so not even a
// diary that was edited by hand can break them.
import json { Json }
import ./city { PersonId }
import ./game { Game }
import ./moves { Move }
import ./register { Price }

pub data Diary { seed: Int, moves: List<Move> = [] }
pub Diary is Json

pub data Replay { game: Game, moves_played: Size }

// It stops at a move that's refused, since those after it would make a season that nobody played.
pub fn Diary.replay(self) -> Replay {
  claim result.moves_played <= @moves.size
  claim identical(replayed(@seed, @moves[..result.moves_played]), some(result.game))
  claim if @moves.get(result.moves_played) is some(next) { result.game.refusal(next) is not none }

  var game = Game(@seed)
  for at, move in @moves {
    invariant identical(replayed(@seed, @moves[..at]), some(game))

    if game.refusal(move) is not none { return Replay { game, moves_played: at } }
    game.play(move)
  }

  Replay { game, moves_played: @moves.size }
}

// The game that these moves lead to. It's none if one of them is refused, or panics.
pub spec fn replayed(seed: Int, moves: [Move]) -> Game? {
  last = moves.last() else return opened(seed)
  played(try replayed(seed, moves[..moves.size - 1]), last)
}

// A proof can't call code that edits its argument, or that may panic, except through these two.
fn opened(seed: Int) -> Game? { Game(seed) }

pub fn played(game: Game, move: Move) -> Game? {
  if game.refusal(move) is not none { return none }
  var after = game
  after.play(move)
  after
}

pub proof fn no_move_is_skipped(seed: Int, moves: [Move], count: Int) {
  claim if replayed(seed, moves) is not none and 0 <= count <= moves.size {
    replayed(seed, moves[..count]) is not none
  }

  if 0 <= count < moves.size { no_move_is_skipped(seed, moves[..moves.size - 1], count) }
}

// Whatever else is done that morning, someone who was sent another gown keeps one, stays off the
// list, and can't be sent a second.
pub proof fn a_gift_is_replaced_once(seed: Int, moves: [Move], sent_at: Int, person: PersonId) {
  require 0 <= sent_at < moves.size and moves[sent_at] == :send_another(person)
  require every at in sent_at..moves.size { moves[at] is not :open_ball }
  claim if replayed(seed, moves) is some(game) {
    game.register.gowns.has(person)
      and game.replaced.has(person)
      and game.burst_gift_of(person) is none
      and game.refusal(:send_another(person)) is not none
  }

  if sent_at < moves.size - 1 {
    a_gift_is_replaced_once(seed, moves[..moves.size - 1], sent_at, person)
  }
}

// Dragging a price makes many moves in a row, and only the last of them is kept.
pub fn Diary.record(edit self, move: Move) {
  claim @seed == old @seed

  // Whether or not it's merged, the diary leads to the game in which the move was played.
  claim if replayed(@seed, old @moves) is some(game) and played(game, move) is some(after) {
    identical(replayed(@seed, @moves), some(after))
  }

  if move is :reprice(id, price)
      and @moves.last() is some(:reprice(previous, passing))
      and id == previous {
    _ = @moves.pop()
    proof last_price_wins(replayed(@seed, @moves), id, passing, price)
  }

  @moves.push(move)
}

proof fn last_price_wins(start: Game?, id: Int, passing: Price, price: Price) {
  claim if start is some(game)
      and played(game, :reprice(id, passing)) is some(between)
      and played(between, :reprice(id, price)) is some(after) {
    identical(played(game, :reprice(id, price)), some(after))
  }
}

// A ball can't be taken back, but whatever was done since can.
pub fn Diary.can_undo(self) -> Bool { @moves.last() is some(move) and move is not :open_ball }

pub fn Diary.undo(edit self) {
  claim @moves.count(move => move is :open_ball) == old @moves.count(move => move is :open_ball)
  claim @seed == old @seed
  claim if old @moves.last() is some(last) and last is not :open_ball {
    @moves + [last] == old @moves
  } else {
    @moves == old @moves
  }

  if @can_undo() { _ = @moves.pop() }
}

test "a run of prices for one edition is one move" {
  var diary = Diary { seed: 1 }
  for move in [Move.reprice(4, 10), :reprice(4, 11), :reprice(5, 12)] { diary.record(move) }
  expect diary.moves == [:reprice(4, 11), :reprice(5, 12)]
}
