import test_tabs { css }
import ../helpers { hold_ball, open_season, text_of }
import ../rules/cases { bells_announced, delphine, first_edition, one_off, opening }
import ../rules/moves { Move }
import ../rules/player { play_season }
import ../rules/script { rose_bell }

with test_tabs

test "an announcement is paid for and put in the window once, however often it's sent" {
  tab = open_season([])
  tab.type("Edition size", "12")
  tab.type("Price slider", "45")
  tab.double_click("Announce 12 gowns for £88")
  tab.press_in("Price", "enter")
  expect text_of(tab, "#purse") == "£512"
  expect text_of(tab, ".stock") == "12 of 12 left"
  expect text_of(tab, ".demand") == "0 crave it · 0 can pay £45 · 0 will buy"
  expect text_of(tab, "#forecast") == "That look is already in your window."
}

test "nothing is announced while a field is wrong, or the house can't pay" {
  tab = open_season([])
  for mistake in ["", "0", "201", "2.5"] {
    tab.type("Edition size", mistake)
    expect tab.is_visible("Give a whole number from 1 to 200.")
    tab.press_in("Edition size", "enter")
  }

  tab.type("Edition size", "141")
  expect tab.is_disabled("Announce 141 gowns for £604")
  expect text_of(tab, "#forecast") == "You can't afford that." and text_of(tab, "#purse") == "£600"
}

// Of the thirty who crave it after the opening, the poorest has £30, and twelve have £70 or more.
test "the window's forecast follows the price, and the ball bears it out" {
  tab = open_season(opening().moves)
  expect text_of(tab, ".rival p > span") == "£121 · 56 left"
  tab.type("Price of Rose Bell", "70")
  expect text_of(tab, ".demand").starts_with("30 crave it · 12 can pay £70 · ")
  tab.type("Price of Rose Bell", "30")
  expect text_of(tab, ".demand") == "30 crave it · 30 can pay £30 · 17 will buy"

  // That's £420, plus 17 sales at £30, less 8 refunds of £15 and the rent.
  hold_ball(tab)
  expect text_of(tab, "#purse") == "£750" and text_of(tab, ".stock") == ""
}

test "a withdrawn edition isn't refunded, and its look can be announced again" {
  tab = open_season(opening().moves)
  tab.click("Withdraw Rose Bell")
  expect text_of(tab, "#purse") == "£420"
  expect text_of(tab, "#forecast") == "20 would buy it today. So rare a gown turns heads."
  tab.type("Price", "175")
  tab.type("Edition size", "21")
  expect text_of(tab, "#forecast") == "0 would buy it today. Editions of up to 20 turn more heads."
}

const barred = "Someone has your gown of that look for tonight. You can announce it after the ball."

test "a look that has been given away is refused with the reason, and another look isn't" {
  tab = open_season(one_off().moves)
  save = tab.stored(:local, "season")
  tab.type("Edition size", "1")
  tab.press("enter")
  expect text_of(tab, "#forecast") == barred and tab.is_disabled("Announce 1 gown for £44")
  expect text_of(tab, "#purse") == "£556" and tab.stored(:local, "season") == save
  tab.click("Azure")
  tab.click("Announce 1 gown for £44")
  expect text_of(tab, "#purse") == "£512"
}

test "before the last ball, a look that has been given away isn't promised for another" {
  (balls_to_go, expected) =
    each((2, barred), (1, "Someone has your gown of that look for tonight."))
  var script = play_season(1, 20 - balls_to_go)
  script.empty_window()
  muse = script.game.society.muses_for(rose_bell)[0]
  script.announce(1, rose_bell, gifts: [muse])
  tab = open_season(script.moves)
  expect text_of(tab, "#balls, #forecast") == "{balls_to_go} | {expected}"
}

test "after the ball, a look that was given away is free again" {
  tab = open_season(one_off().moves + [Move.open_ball])
  expect text_of(tab, "#purse") == "£496"
  tab.type("Edition size", "1")
  tab.click("Announce 1 gown for £44")
  expect text_of(tab, "#purse") == "£452"
}

test "withdrawing an edition doesn't free its look, unless the gift is undone" {
  var script = bells_announced()
  script.play(:give(first_edition(), delphine))
  tab = open_season(script.moves)
  tab.click("Withdraw Rose Bell")
  tab.type("Edition size", "10")
  expect text_of(tab, "#forecast") == barred and tab.is_disabled("Announce 10 gowns for £80")
  for button in ["Undo", "Undo", "Withdraw Rose Bell", "Announce 10 gowns for £80"] {
    tab.click(button)
  }

  expect text_of(tab, "#purse") == "£400"
}

test "gifts for the last ball don't bar a look" {
  tab = open_season(opening().moves)
  expect text_of(tab, "#purse, .stock") == "£420 | 17 of 20 left"
  tab.click("Withdraw Rose Bell")
  tab.type("Edition size", "10")
  tab.click("Announce 10 gowns for £80")
  expect text_of(tab, "#purse") == "£340"
}

test "trying on a locked look doesn't lose a half-written announcement" {
  tab = open_season([])
  tab.type("Edition size", "12")
  tab.click("Orrery")
  expect not tab.is_visible("Edition size")
  tab.click("Tulip")
  expect tab.is_visible("Edition size") and tab.is_visible("Announce 12 gowns for £88")
}

test "each rival's editions are shown under its name, with their price and stock" {
  tab = open_season([])
  expect tab.texts(css(".rival :is(small, .plain, p > span)")) == [
    "At Maison Écume", "Violet Orrery", "£152 · 68 left",
    "At Dregs & Daughters", "Gilt Tulip", "£12 · 150 left",
  ]
}
