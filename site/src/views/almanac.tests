import test_tabs { css, wait }
import ../helpers { game_after, launch, open_season, rose_bell, text_of }
import ../rules/cases { good_exclusive }
import ../rules/moves { Move }

with test_tabs

test "the chart puts a look's admirers at the right ball and height" {
  tab = open_season(launch() + [Move.open_ball])
  tab.click("Only Rose Bell")
  wait(500ms)

  // The first ball is the seventh of ten on the axis, and 30 is a fifth of the way up.
  x = 34.0 + (tab.bounding_box(css("#crazes")).width - 64.0) * 6.0 / 9.0
  dot = tab.color_at(css("#crazes"), x, 168.0 - 146.0 / 5.0)
  expect dot.a == 255 and dot.r > 230 and dot.g < 140

  // Its name is just above the dot, and above that there's nothing.
  expect tab.color_at(css("#crazes"), x, 168.0 - 146.0 * 0.4).a < 100
}

test "the table of looks counts admirers, and adds up their means" {
  moves = launch() + [Move.open_ball]
  tab = open_season(moves)
  tab.click("Looks")
  society = game_after(moves).society
  off_it = society.people.count(
    person => society.liking(person.id, rose_bell) < 0
      and society.tastes[person.id].of(rose_bell).impression < 0
  )
  cells = tab.texts(css("tbody :is(td, th)"))
  at = cells.find("Rose Bell") else panic("the look isn't listed")
  expect cells[at + 1..at + 6] == ["30", "+30", "£1,929", "{off_it}", "0"]
  tab.click("Gilt Tulip")
  expect text_of(tab, "#atelier h2") == "Gilt Tulip"
}

test "the ledger has a row for each ball, with the latest first" {
  tab = open_season(launch() + [Move.open_ball, Move.open_ball])
  tab.click("Ledger")
  cells = tab.texts(css("tbody :is(td, th)")).filter(cell => not cell.is_empty())
  expect cells.join(" ") == "2 17 8 £510 £120 £0 £0 £330 1 0 1 £0 £0 £120 £0 −£180"
}

test "the ledger has the bond that was spent, and what the commission paid" {
  tab = open_season(good_exclusive().moves + List.filled(4, Move.open_ball))
  tab.click("Ledger")
  cells = tab.texts(css("tbody :is(td, th)")).filter(cell => not cell.is_empty())
  expect tab.texts(css("thead th"))[5..] == ["Spent", "Commission", "Change"]
  expect cells.chunks(8).map(row => row[5..].join(" "))
    == ["£0 £500 £650", "£0 £0 £270", "£0 £0 £360", "£220 £0 −£280"]
}

test "the ledger says when it's empty" {
  tab = open_season([])
  tab.click("Ledger")
  expect tab.is_visible("You haven't been to a ball yet.")
}
