// The season that's being played, which is saved after each move.
import storage
import ./rules/diary { Diary }
import ./rules/game { Game }
import ./rules/moves { Move }

live saved = storage.slot("season", Diary { seed: 0 }, on.outside_change: follow_other_tab())

// The page has its own copy, so that play goes on in a browser that can't save.
var diary: Diary = @saved.found else new_diary()

// This is always what the diary replays to. It's kept so that a move needn't replay a whole season.
pub var game: Game = @diary.replay()

pub live orders = @game.orders()
pub live can_undo = @diary.can_undo()

fn new_diary() -> Diary { Diary { seed: Random.below(1_000_000) } }

fn follow_other_tab() {
  @diary = @saved.found else return
  @game = @diary.replay()
}

pub fn play(move: Move) {
  if @game.refusal(move) is not none { return }
  @game.play(move)
  @diary.record(move)
  @saved.set(@diary)
}

pub fn undo() {
  @diary.undo()
  @game = @diary.replay()
  @saved.set(@diary)
}

pub fn start_again() {
  @diary = new_diary()
  @game = @diary.replay()
  @saved.set(@diary)
}
