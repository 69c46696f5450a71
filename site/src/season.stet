// The season that's being played, which is saved after each move.
import storage
import ./draw/pageant { Act }
import ./draw/pen { prefers_stillness }
import ./rules/diary { Diary }
import ./rules/game { Game }
import ./rules/moves { Move }

live saved = storage.slot("season", Diary { seed: 0 }, on.outside_change: follow_other_tab())

// The page has its own copy, so that play goes on in a browser that can't save.
var diary: Diary = @saved.found else new_diary()

// What the diary replays to, leaving out a ball that's still being shown.
pub var game: Game = @diary.replay()

// While a ball is being shown, this is the game as it will be afterward.
pub var outcome: Game? = none
pub var seconds_into_ball = 0.0
pub live is_at_ball = @outcome is not none

pub live seed = @diary.seed
pub live orders = @game.orders()
pub live can_undo = @diary.can_undo()

fn new_diary() -> Diary { Diary { seed: Random.below(1_000_000) } }

// A ball is saved before it's shown, so a reload can't take back bad luck.
pub fn play(move: Move) {
  if @is_at_ball or @game.refusal(move) is not none { return }
  @diary.record(move)
  @saved.set(@diary)
  if move is :open_ball and not prefers_stillness() { begin_ball() } else { @game.play(move) }
}

fn begin_ball() {
  var after = copy @game
  after.play(:open_ball)
  @outcome = after
  @seconds_into_ball = 0.0
}

task show_ball {
  run while @is_at_ball

  start = await Window.next_frame()
  while @seconds_into_ball < Act.dancing.ends {
    now = await Window.next_frame()
    @seconds_into_ball = (now - start) / 1000.0
  }

  end_ball()
}

pub fn end_ball() { @game = @outcome.take() else return }

pub fn undo() {
  @diary.undo()
  @saved.set(@diary)
  replay()
}

pub fn start_again() {
  @diary = new_diary()
  @saved.set(@diary)
  replay()
}

fn follow_other_tab() {
  @diary = @saved.found else return
  replay()
}

fn replay() {
  @outcome = none
  @game = @diary.replay()
}
