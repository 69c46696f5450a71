import json
import test_tabs { css, open_tab, wait }
import ../helpers { hold_ball, open_another_tab, open_season, text_of }
import ../rules/cases { bells_announced, bells_given, first_edition, opening, penniless_entrance }
import ../rules/diary { Diary }
import ../rules/moves { Move }

with test_tabs

test "a ball plays out in three acts, and the purse changes only when it's over" {
  tab = open_season(opening().moves)
  tab.click("Open the ball")
  for words in ["Noon.", "The long afternoon.", "The ball!"] {
    expect text_of(tab, "#legend").starts_with(words) and text_of(tab, "#purse") == "£420"
    expect tab.is_disabled("Undo")
    wait(2.3s)
  }

  expect text_of(tab, "#purse") == "£750" and tab.is_visible("Open the ball")
}

test "a reload in the middle of a ball doesn't take it back" {
  tab = open_season(bells_given().moves)
  tab.click("Open the ball")
  tab.reload()
  expect text_of(tab, "#balls") == "19"
}

test "a double click opens one ball, even with no show to sit through" {
  tab = open_season([])
  tab.set_reduced_motion(true)
  tab.double_click("Open the ball")
  expect text_of(tab, "#balls") == "19"
}

test "a new season that's started during a ball isn't overwritten by it" {
  tab = open_season(bells_given().moves)
  tab.click("Open the ball")
  tab.click("New season")
  tab.click("Start again")
  wait(7s)
  expect text_of(tab, "#balls") == "20" and text_of(tab, "#purse") == "£600"
}

test "the player is warned before a ball that could ruin her" {
  tab = open_season(List.filled(9, Move.open_ball))
  hold_ball(tab)
  expect text_of(tab, "#purse") == "£0"
  tab.click("Open the ball")
  expect tab.is_visible("Risk ruin?")
  tab.click("Cancel")
  expect text_of(tab, "#balls") == "10" and tab.is_visible("Open the ball")
}

test "the warning doesn't count on a fee, which still comes in time for the rent" {
  tab = open_season(penniless_entrance().moves)
  expect text_of(tab, "#purse, .tonight p")
    == "£0 | She would buy it from you. | Nobody would spoil it."
  tab.click("Open the ball")
  expect tab.is_visible(
    "Today's sales may not cover the £60 rent. If they don't, the house will close, unless a commission pays tonight."
  )
  tab.click("Risk it")
  tab.click("Skip to morning")
  expect text_of(tab, "#purse") == "£282" and not tab.is_disabled("Open the ball")
}

test "risking ruin in one season doesn't open a ball in the next" {
  tab = open_season(List.filled(10, Move.open_ball))
  other = open_another_tab()
  tab.click("Open the ball")
  other.click("New season")
  other.click("Start again")
  tab.click("Risk it")
  expect text_of(other, "#balls") == "20"
}

// Every question that the page asks before a step that can't be undone.
table Question | opener: Str     | yes: Str {
  ruin         | "Open the ball" | "Risk it"
  new_season   | "New season"    | "Start again"
}

type Meanwhile = nothing | move | new_city

test "a yes is acted on just if the season is still the one that she was asked about" {
  set_time_limit(120s)
  question = Question.all[each(0..2)]
  asked_about = Diary { seed: 1, moves: bells_announced().moves + List.filled(8, Move.open_ball) }
  latest = match Meanwhile.all[each(0..3)] {
    :nothing => asked_about
    :move => Diary { seed: 1, moves: asked_about.moves + [Move.withdraw(first_edition())] }
    :new_city => Diary { seed: 2, moves: List.filled(9, Move.open_ball) }
  }

  tab = open_season(asked_about.moves)
  tab.click(question.opener)
  tab.store(:local, "season", json.encode(latest))
  tab.click(question.yes)
  is_stale = latest != asked_about
  expect (tab.stored(:local, "season") == json.encode(latest)) == is_stale
  expect tab.is_visible("The season has changed in another tab, so nothing was done.") == is_stale
}

test "the help opens and closes" {
  tab = open_season([])
  tab.resize(360, 640)
  tab.click("How to play")
  expect tab.is_visible("How to sell thin air") and tab.bounding_box(css("dialog h2")).y > 0.0
  expect text_of(tab, "dialog dt").ends_with("Exclusive | Craze | Entrance")
  tab.click("To the atelier")
  expect not tab.is_visible("How to sell thin air")
}
