import ../rules/game { season_length }
import ../rules/player { play_season }
import ../rules/script { azure_tulip, rose_bell, rose_tulip }
import ../rules/trends { crazes_in }

// The two Rose looks share a colour, and the smaller lies wholly under the greater.
const crazes: List<Craze> = [
  Craze { look: rose_bell, counts: [0, 150, 150, 0, 0, 0, 0] },
  Craze { look: rose_tulip, counts: [0, 30, 30, 0, 0, 0, 0] },
  Craze { look: azure_tulip, counts: [0, 0, 0, 0, 0, 0, 20] },
]

// A ball is 100 across, and a count of 30 is 138.8 down.
fn look_under(x: F64, y: F64) -> Look? {
  look_at(Point { x, y }, Axes.fitting(964.0, crazes), crazes)
}

test "a point belongs to the nearest of the waves that it's on or under" {
  expect look_under(184.0, 60.0) == rose_bell
  expect look_under(184.0, 134.0) == rose_tulip and look_under(184.0, 160.0) == rose_tulip
  expect look_under(184.0, 15.0) == rose_bell and look_under(184.0, 13.0) is none
  expect look_under(640.0, 149.0) == azure_tulip and look_under(644.0, 149.0) is none
}

test "a steep slope is found where it's drawn, and not on the straight line between two balls" {
  expect look_under(60.0, 145.2) == rose_bell and look_under(54.0, 135.0) is none
}

test "nothing is named where waves have died, below the axis or on an empty chart" {
  expect look_under(434.0, 168.0) is none and look_under(184.0, 180.0) is none
  expect look_at(Point { x: 100.0, y: 168.0 }, Axes.fitting(964.0, []), []) is none
}

test "at a season's end every wave can be pointed at, on a phone as on a laptop" {
  all = crazes_in(play_season(each(1..=3), season_length).game.history)
  axes = Axes.fitting(each(320.0, 770.0), all)
  expect all.size > 8
  for craze in all {
    expect line_of(craze, axes).any(piece => {
      look_at(Point { x: piece.to.x.round(), y: piece.to.y.round() }, axes, all) == craze.look
    })
  }
}
