import ../rules/player { play_morning, play_season }
import ./scene { figures_of }

test "the show delivers every gown, and ends on the crowd as it really is" {
  var script = play_season(1, 2)
  play_morning(edit script)
  before = figures_of(script.game, none)
  script.attempt(:open_ball)
  after = figures_of(script.game, none)
  ball = script.game.society.last_ball
  expect ball.outfits.any(slot => slot is some(outfit) and not outfit.has_lasted())

  for id, figure in figures_at(ball, before, after, Act.shopping.ends) {
    expect figure.wears == ball.outfits[id]?.look and figure.feeling == before[id].feeling
  }

  for id, figure in figures_at(ball, before, after, Act.dancing.starts) {
    expect figure.wears == ball.worn_by(id)
  }

  for id, figure in figures_at(ball, before, after, Act.dancing.ends) {
    expect figure.feeling == after[id].feeling
  }
}
