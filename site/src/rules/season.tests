// Whole seasons, to check that the rules add up to the game that the brief describes.
import ./game { Game, season_length }
import ./looks { all_looks }
import ./player { play_season }

// Whether a count reaches a craze, loses three quarters of it, and then comes back a little.
fn rises_falls_and_returns(counts: [Int]) -> Bool {
  peak = counts.max() else return false
  after_peak = counts[(counts.find(peak) else 0)..]
  trough = after_peak.min() else return false
  revival = after_peak[(after_peak.find(trough) else 0)..].max() else return false
  peak >= 80 and trough <= peak / 4 and revival >= trough + 8
}

test "a sensible player makes a fortune, while crazes spread, collapse and return" {
  game = play_season(each(1..=3), season_length).game
  expect game.is_over() and game.cash > 10_000
  expect all_looks.any(look => rises_falls_and_returns(game.history.map(row => row[look.index()])))
}

test "the house opens in a city where a craze is already under way" {
  game = Game(each(0..8))
  expect game.history.any(row => row.any(admirers => admirers >= 15))
  expect game.register.window(:couturier).size == 1
}

test "the copyist sells only crazes, at a price that all their admirers can pay" {
  var game = Game(1)
  var copies = 0
  for _ in 0..10 {
    for id in game.register.window(:copyist) {
      edition = game.register.editions[id]
      expect game.history.any(row => row[edition.design.look.index()] >= 60)
      expect game.society.means_of_admirers(edition.design.look).min() == edition.price
      copies += 1
    }

    game.play(:open_ball)
  }

  expect copies > 0
}

test "a rival's edition isn't the player's to change" {
  game = Game(1)
  id = game.register.window(:couturier)[0]
  expect game.refusal(:withdraw(id)) == :not_on_sale
  expect game.refusal(:give(id, 100)) == :not_on_sale
  expect game.refusal(:reprice(-1, 5)) == :not_on_sale
}

test "a season follows from its seed and its moves" {
  player = play_season(4, 5)
  var again = Game(4)
  for move in player.moves { again.play(move) }
  expect again.cash == player.game.cash and again.history == player.game.history
}
