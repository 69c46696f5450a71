// A diary and the game that it leads to. No other file can write either, so they can't drift apart.
import ./diary { Diary, Replay, no_move_is_skipped, played, replayed }
import ./game { Game }
import ./moves { Move }

pub type Playthrough {
  pub readonly diary: Diary,

  // What the diary replays to, leaving out a ball that's still being shown.
  pub readonly game: Game,

  // While a ball is being shown, this is the game as it will be afterward.
  pub readonly outcome: Game? = none,

  // Whether it was opened short of its save's end, and she hasn't made or undone a move since.
  pub readonly has_gone_back: Bool,
}
  claim if @outcome is some(after) {
    @diary.moves.last() == :open_ball
      and identical(replayed(@diary.seed, @diary.moves[..@diary.moves.size - 1]), some(@game))
      and identical(replayed(@diary.seed, @diary.moves), some(after))
  } else {
    identical(replayed(@diary.seed, @diary.moves), some(@game))
  }

pub fn Playthrough.new(diary: Diary) -> Playthrough {
  claim result.diary.seed == diary.seed and result.outcome is none

  // It keeps every move before the first that's refused, and none from there on.
  spec kept = result.diary.moves.size
  claim kept <= diary.moves.size and result.diary.moves == diary.moves[..kept]
  claim if diary.moves.get(kept) is some(next) { result.game.refusal(next) is not none }
  claim result.has_gone_back == (kept < diary.moves.size)

  Replay { game, moves_played } = diary.replay()
  Playthrough {
    diary: Diary { seed: diary.seed, moves: diary.moves[..moves_played] },
    game,
    has_gone_back: moves_played < diary.moves.size,
  }
}

// Returns false if the move is refused, as they all are during a ball.
pub fn Playthrough.play(edit self, move: Move) -> Bool {
  claim result == old (@outcome is none and @game.refusal(move) is none)
  claim if result {
    identical(played(old @game, move), some(@outcome else @game))
      and (@outcome is not none) == (move is :open_ball)
      and not @has_gone_back
  } else {
    identical(self, old self)
  }

  if @outcome is not none or @game.refusal(move) is not none { return false }
  @has_gone_back = false
  @diary.record(move)
  if move is :open_ball {
    var after = copy @game
    after.play(move)
    @outcome = after
  } else {
    @game.play(move)
  }

  true
}

pub fn Playthrough.end_ball(edit self) {
  claim @outcome is none and @diary == old @diary

  @game = @outcome.take() else return
}

pub fn Playthrough.undo(edit self) {
  claim @diary.seed == old @diary.seed
  claim if old @diary.moves.last() is some(last) and last is not :open_ball {
    @diary.moves + [last] == old @diary.moves and not @has_gone_back
  } else {
    identical(self, old self)
  }

  // Nobody can take back a night's bad luck.
  claim identical(@game.society, old @game.society) and @game.ledger == old @game.ledger

  if not @diary.can_undo() { return }
  @has_gone_back = false
  @diary.undo()
  Replay { game, moves_played } = @diary.replay()
  proof no_move_is_skipped(@diary.seed, @diary.moves, moves_played + 1)
  @game = game
}
