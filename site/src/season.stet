// The season that's being played.
import ./rules/game { Game }
import ./rules/moves { Move }

pub var game = Game(Random.below(1_000_000))

pub fn play(move: Move) { @game.play(move) }
