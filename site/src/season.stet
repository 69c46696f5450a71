// The season that's being played, which is saved after each move.
import storage
import widgets/toasts
import ./draw/pageant { Act }
import ./draw/pen { prefers_stillness }
import ./rules/diary { Diary }
import ./rules/game { Game }
import ./rules/moves { Move }
import ./rules/playthrough { Playthrough }

live saved = storage.slot("season", Diary { seed: 0 }, on.outside_change: follow_other_tab())

// The page has its own copy, so that play goes on in a browser that can't save.
var playthrough = Playthrough(@saved.found else new_diary())

pub live game: Game = @playthrough.game
pub live outcome: Game? = @playthrough.outcome
pub var seconds_into_ball = 0.0
pub live is_at_ball = @outcome is not none

// Goes up when Undo, a ball or another tab replaces the game, so that fields can start afresh.
pub var revision = 0

pub live diary: Diary = @playthrough.diary
pub live seed = @diary.seed
pub live orders = @game.orders()
pub live can_undo = @diary.can_undo()

fn new_diary() -> Diary { Diary { seed: Random.below(1_000_000) } }

// A save that can't be read may be another version's, so it's left alone until she makes a move.
task save_first_city {
  if @saved.found is none and not @saved.is_unreadable { @saved.set(@playthrough.diary) }
}

// Only the save that the page opens with leads to a new city. If another tab writes one that can't
// be read, this one keeps the season that it has.
var owes_explanation = @saved.is_unreadable

// A toast that has a button goes when its task stops, so these two last only while they're true.
task explain_new_city {
  run while @saved.is_unreadable

  if not @owes_explanation { return }
  @owes_explanation = false
  notice =
    "Your saved season couldn't be read, so this is a new city. Your first move will replace it."
  _ = await toasts.show_with_button(notice, "OK", kind: :warning, duration: 0s)
}

task explain_going_back {
  run while @playthrough.has_gone_back
  restart on @revision

  notice = "Your saved season has a move that isn't allowed, so it had to go back to just before that move."
  _ = await toasts.show_with_button(notice, "OK", kind: :warning, duration: 0s)
}

// A ball is saved before it's shown, so a reload can't take back bad luck.
pub fn play(move: Move) {
  if not @playthrough.play(move) { return }
  @saved.set(@playthrough.diary)
  @seconds_into_ball = 0.0
  if move is :open_ball and prefers_stillness() { end_ball() }
}

task show_ball {
  run while @is_at_ball

  start = await Window.next_frame()
  while @seconds_into_ball < Act.dancing.ends {
    now = await Window.next_frame()
    @seconds_into_ball = (now - start) / 1000.0
  }

  end_ball()
}

pub fn end_ball() {
  @playthrough.end_ball()
  @revision += 1
}

pub fn undo() {
  @playthrough.undo()
  @revision += 1
  @saved.set(@playthrough.diary)
}

pub fn start_again() {
  @playthrough = Playthrough(new_diary())
  @saved.set(@playthrough.diary)
}

fn follow_other_tab() {
  @playthrough = Playthrough(@saved.found else return)
  @revision += 1
}
