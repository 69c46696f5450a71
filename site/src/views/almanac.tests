import test_tabs { BrowserTab, css, wait }
import ../helpers { open_season, read_ledger, text_of }
import ../rules/cases { good_exclusive, opening }
import ../rules/moves { Move }
import ../rules/script { rose_bell }

with test_tabs

test "the chart puts the number who crave a look at the right ball and height" {
  tab = open_season(opening().moves)
  tab.click("Only Rose Bell")
  wait(500ms)

  // The first ball is the seventh of ten on the axis, and 30 is a fifth of the way up.
  x = 34.0 + (tab.bounding_box(css("#crazes")).width - 64.0) * 6.0 / 9.0
  dot = tab.color_at(css("#crazes"), x, 168.0 - 146.0 / 5.0)
  expect dot.a == 255 and dot.r > 230 and dot.g < 140

  // Its name is just above the dot, and above that there's nothing.
  expect tab.color_at(css("#crazes"), x, 168.0 - 146.0 * 0.4).a < 100
}

// Where a count is drawn, while the chart has ten balls and goes up to 150.
fn place_of(tab: BrowserTab, ball: F64, count: F64) -> (F64, F64) {
  (
    34.0 + (tab.bounding_box(css("#crazes")).width - 64.0) * ball / 9.0,
    168.0 - 146.0 * count / 150.0,
  )
}

fn name_pointed_at(tab: BrowserTab, ball: F64, count: F64) -> Text {
  (x, y) = place_of(tab, ball, count)
  tab.point_at(css("#crazes"), x, y)
  text_of(tab, "#wave")
}

fn name_tapped(tab: BrowserTab, ball: F64, count: F64) -> Text {
  (x, y) = place_of(tab, ball, count)
  tab.finger_down(css("#crazes"), x, y)
  tab.finger_up()
  wait(1s)
  text_of(tab, "#wave")
}

// At the seventh ball, 41 crave the Violet Orrery, 30 the Rose Bell and 14 the Gilt Tulip.
test "pointing at a wave names its look, even while another is traced" {
  tab = open_season(opening().moves)
  tab.click(each("Every craze", "Only Rose Bell"))
  expect name_pointed_at(tab, 6.0, 41.0) == "Violet Orrery"
  expect name_pointed_at(tab, 6.0, 30.0) == "Rose Bell"
  expect name_pointed_at(tab, 6.0, 14.0) == "Gilt Tulip"
  expect name_pointed_at(tab, 8.0, 100.0) == ""
  expect name_pointed_at(tab, 3.5, 50.0) == "Gilt Tulip"
  tab.hover("Ledger")
  expect text_of(tab, "#wave") == ""
}

test "tapping a wave names its look, until the next tap or ball" {
  tab = open_season(opening().moves)
  tab.resize(360, 740)
  wait(500ms)
  expect name_tapped(tab, 6.0, 30.0) == "Rose Bell"
  expect name_tapped(tab, 8.0, 100.0) == ""
  expect name_tapped(tab, 0.3, 3.0) == "Gilt Tulip" and tab.bounding_box(css("#wave")).x >= 0.0
  for button in ["Open the ball", "Skip to morning"] { tab.tap(button) }
  expect text_of(tab, "#wave") == ""
}

test "the chart keeps its shape if the window shrinks while a wave is pointed at" {
  tab = open_season(opening().moves)
  expect name_pointed_at(tab, 6.0, 30.0) == "Rose Bell"
  tab.resize(360, 740)
  wait(500ms)
  expect tab.attribute(css("#crazes"), "height") == "190"
}

test "the table of looks counts those who crave each, and adds up their means" {
  script = opening()
  tab = open_season(script.moves)
  tab.click("Looks")
  society = script.game.society
  off_it = society.people.count(
    person => society.liking(person.id, rose_bell) < 0
      and society.tastes[person.id].of(rose_bell).impression < 0
  )
  cells = tab.texts(css("tbody :is(td, th)"))
  at = cells.find("Rose Bell") else panic("the look isn't listed")
  expect cells[at + 1..at + 6] == ["30", "+30", "£1,929", "{off_it}", "0"]
  tab.click("Gilt Tulip")
  expect text_of(tab, "#atelier h2") == "Gilt Tulip"
}

test "the ledger has a row for each ball, with the latest first" {
  tab = open_season(opening().moves + [Move.open_ball])
  cells = read_ledger(tab)
  expect cells.join(" ") == "2 17 8 £510 £120 £0 £0 £330 1 0 1 £0 £0 £120 £0 −£180"
}

test "the ledger has the bond that was spent, and what the commission paid" {
  tab = open_season(good_exclusive().moves + List.filled(4, Move.open_ball))
  cells = read_ledger(tab)
  expect tab.texts(css("thead th"))[5..] == ["Spent", "Commission", "Change"]
  expect cells.chunks(8).map(row => row[5..].join(" "))
    == ["£0 £500 £650", "£0 £0 £270", "£0 £0 £360", "£220 £0 −£280"]
}

test "the ledger says when it's empty" {
  tab = open_season([])
  tab.click("Ledger")
  expect tab.is_visible("You haven't been to a ball yet.")
}
