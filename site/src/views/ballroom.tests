import test_tabs { BrowserTab, TestColor, css, wait }
import ../draw/seating { spots }
import ../helpers { open_season }
import ../rules/cases { accepting, opening }
import ../rules/looks { Look }
import ../rules/moves { Move }
import ../rules/script { Script, rose_bell }

with test_tabs

// The colour at a point that's measured from someone's feet, in parts of her height.
fn color_on(tab: BrowserTab, id: Int, right: F64, up: F64) -> TestColor {
  scale = tab.bounding_box(css("#ballroom")).width / 900.0
  spot = spots[id]
  tab.color_at(
    css("#ballroom"),
    (spot.x + right * spot.stature) * scale,
    (spot.y - up * spot.stature) * scale,
  )
}

fn is_rose(color: TestColor) -> Bool {
  color.r > 190 and color.r > color.g + 15 and color.b > color.g
}

test "the hearts are on those who crave a look, and the gowns on those who wore it" {
  set_time_limit(120s)
  var script = opening()
  _ = script.ball()
  tab = open_season(script.moves)
  tab.set_reduced_motion(true)
  tab.click("Only Rose Bell")
  wait(500ms)

  society = script.game.society
  var hearts = 0, gowns = 0
  for id in 26..110 {
    craves = society.liking(id, rose_bell) >= 30
    wore = society.last_ball.worn_by(id) == rose_bell
    expect is_rose(color_on(tab, id, 0.26, 0.89)) == craves
    expect is_rose(color_on(tab, id, 0.05, 0.35)) == wore
    hearts += Int(craves)
    gowns += Int(wore)
  }

  expect hearts > 5 and gowns > 5
}

test "the legend counts those who crave a look, are off it and miss it" {
  var script = Script(1)
  for _ in 0..3 { _ = script.ball() }
  tab = open_season(script.moves)
  tab.click("Tulip")
  tab.click("Gilt")

  society = script.game.society
  look = Look { shape: :tulip, sheen: :gilt }
  var craving = 0, off = 0, nostalgic = 0, grand = 0
  for id in 0..200 {
    liking = society.liking(id, look)
    opinion = society.tastes[id].of(look)
    craving += Int(liking >= 30)
    off += Int(liking < 0 and opinion.impression < 0)
    nostalgic += Int(0 <= liking < 30 and opinion.memory == :forgotten)
    grand += Int(liking < 0 and opinion.impression >= 0)
  }

  expect Set.of([craving, off, nostalgic, grand]).size == 4
  expect tab.texts(css("#legend span"))
    == ["♥ {craving} craving it", "✕ {off} off it", "✦ {nostalgic} nostalgic", "{grand} too grand"]
}

test "the patron is marked while her commission is open, and nobody else is" {
  set_time_limit(120s)
  script = accepting(:entrance)
  tab = open_season(script.moves + List.filled(3, Move.open_ball))
  writers = script.game.letters.map(letter => letter.patron.id)
  wait(500ms)
  expect writers.map(id => is_marked(tab, id)) == [false, false, true]
  expect tab.is_visible("A letter marks your patron.")

  tab.click("Open the ball")
  wait(500ms)
  expect is_marked(tab, writers[2])
  tab.click("Skip to morning")
  wait(500ms)
  expect not is_marked(tab, writers[2]) and not tab.is_visible("A letter marks your patron.")
}

// Whether there's a red seal over her head.
fn is_marked(tab: BrowserTab, id: Int) -> Bool {
  color = color_on(tab, id, 0.0, 1.0 + 10.0 / spots[id].stature)
  color.r > 160 and color.g < 40 and color.b < 60
}
