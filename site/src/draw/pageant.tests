import ../rules/player { play_season }
import ./scene { figures_of }

test "the show delivers every gown, and ends on the crowd as it really is" {
  var player = play_season(1, 2)
  player.prepare()
  before = figures_of(player.game, none)
  player.attempt(:open_ball)
  after = figures_of(player.game, none)
  ball = player.game.society.last_ball
  expect ball.outfits.any(slot => slot is some(outfit) and not outfit.has_lasted())

  for id, figure in figures_at(ball, before, after, Act.shopping.ends) {
    expect figure.wears == ball.outfits[id]?.look and figure.feeling == before[id].feeling
  }

  for id, figure in figures_at(ball, before, after, Act.dancing.starts) {
    expect figure.wears == ball.worn_by(id)
  }

  for id, figure in figures_at(ball, before, after, Act.dancing.ends) {
    expect figure.feeling == after[id].feeling
  }
}
