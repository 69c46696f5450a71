import test_tabs { open_tab, wait }
import ../helpers { launch, open_another_tab, open_season, text_of }
import ../rules/moves { Move }

with test_tabs

test "a ball plays out in three acts, and the purse changes only when it's over" {
  tab = open_season(launch() + [Move.open_ball])
  tab.click("Open the ball")
  for opening in ["Noon.", "The long afternoon.", "The ball!"] {
    expect text_of(tab, "#legend").starts_with(opening) and text_of(tab, "#purse") == "£420"
    expect tab.is_disabled("Undo")
    wait(2.3s)
  }

  expect text_of(tab, "#purse") == "£750" and tab.is_visible("Open the ball")
}

test "a reload in the middle of a ball doesn't take it back" {
  tab = open_season(launch())
  tab.click("Open the ball")
  tab.reload()
  expect text_of(tab, "#balls") == "19"
}

test "a double click opens one ball, even with no show to sit through" {
  tab = open_season([])
  tab.set_reduced_motion(true)
  tab.double_click("Open the ball")
  expect text_of(tab, "#balls") == "19"
}

test "a new season that's started during a ball isn't overwritten by it" {
  tab = open_season(launch())
  tab.click("Open the ball")
  tab.click("New season")
  tab.click("Start again")
  wait(7s)
  expect text_of(tab, "#balls") == "20" and text_of(tab, "#purse") == "£600"
}

test "the player is warned before a ball that could ruin her" {
  tab = open_season(List.filled(9, Move.open_ball))
  tab.click("Open the ball")
  tab.click("Skip to morning")
  expect text_of(tab, "#purse") == "£0"
  tab.click("Open the ball")
  expect tab.is_visible("Risk ruin?")
  tab.click("Cancel")
  expect text_of(tab, "#balls") == "10" and tab.is_visible("Open the ball")
}

test "risking ruin in one season doesn't open a ball in the next" {
  tab = open_season(List.filled(10, Move.open_ball))
  other = open_another_tab()
  tab.click("Open the ball")
  other.click("New season")
  other.click("Start again")
  tab.click("Risk it")
  expect text_of(other, "#balls") == "20"
}

test "the help opens and closes" {
  tab = open_season([])
  tab.click("How to play")
  expect tab.is_visible("How to sell thin air")
  tab.click("To the atelier")
  expect not tab.is_visible("How to sell thin air")
}
