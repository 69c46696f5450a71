// A diary and the game that it leads to. No other file can write either, so they can't drift apart.
import ./diary { Diary, played, replayed }
import ./game { Game }
import ./moves { Move }

pub type Playthrough {
  pub readonly diary: Diary,

  // What the diary replays to, leaving out a ball that's still being shown.
  pub readonly game: Game,

  // While a ball is being shown, this is the game as it will be afterward.
  pub readonly outcome: Game? = none,
}
  claim if @outcome is some(after) {
    @diary.moves.last() == :open_ball
      and identical(replayed(@diary.seed, @diary.moves[..@diary.moves.size - 1]), some(@game))
      and identical(replayed(@diary.seed, @diary.moves), some(after))
  } else {
    identical(replayed(@diary.seed, @diary.moves), some(@game))
  }

pub fn Playthrough.new(diary: Diary) -> Playthrough {
  claim result.diary == diary and result.outcome is none

  Playthrough { diary, game: diary.replay() }
}

// Returns false if the move is refused, as they all are during a ball.
pub fn Playthrough.play(edit self, move: Move) -> Bool {
  claim result == old (@outcome is none and @game.refusal(move) is none)
  claim if result {
    identical(played(old @game, move), some(@outcome else @game))
      and (@outcome is not none) == (move is :open_ball)
  } else {
    identical(self, old self)
  }

  if @outcome is not none or @game.refusal(move) is not none { return false }
  @diary.record(move)
  if move is :open_ball {
    var after = copy @game
    after.play(move)
    @outcome = after
  } else {
    @game.play(move)
  }

  true
}

pub fn Playthrough.end_ball(edit self) {
  claim @outcome is none and @diary == old @diary

  @game = @outcome.take() else return
}

pub fn Playthrough.undo(edit self) {
  claim @diary.seed == old @diary.seed
  claim if old @diary.moves.last() is some(last) and last is not :open_ball {
    @diary.moves + [last] == old @diary.moves
  } else {
    identical(self, old self)
  }

  // Nobody can take back a night's bad luck.
  claim identical(@game.society, old @game.society) and @game.ledger == old @game.ledger

  if not @diary.can_undo() { return }
  @diary.undo()
  @game = @diary.replay()
}
