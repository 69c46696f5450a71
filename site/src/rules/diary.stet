// What's saved of a season. Loading one plays its moves again under the same rules, so not even a
// diary that was edited by hand can break them.
import json { Json }
import ./game { Game }
import ./moves { Move }

pub data Diary { seed: Int, moves: List<Move> = [] }
pub Diary is Json

pub fn Diary.replay(self) -> Game {
  var game = Game(@seed)
  for move in @moves { game.play(move) }
  game
}

// Dragging a price makes many moves in a row, and only the last of them is kept.
pub fn Diary.record(edit self, move: Move) {
  if move is :reprice(id, _) and @moves.last() is some(:reprice(previous, _)) and id == previous {
    _ = @moves.pop()
  }

  @moves.push(move)
}

// A ball can't be taken back, but whatever was done since can.
pub fn Diary.can_undo(self) -> Bool { @moves.last() is some(move) and move is not :open_ball }

pub fn Diary.undo(edit self) {
  claim @moves.count(move => move is :open_ball) == old @moves.count(move => move is :open_ball)

  if @can_undo() { _ = @moves.pop() }
}

test "a run of prices for one edition is one move" {
  var diary = Diary { seed: 1 }
  for move in [Move.reprice(4, 10), :reprice(4, 11), :reprice(5, 12)] { diary.record(move) }
  expect diary.moves == [:reprice(4, 11), :reprice(5, 12)]
}
