import test_tabs
import ../helpers { launch, open_season, text_of }
import ../rules/moves { Move }

with test_tabs

test "an announcement is paid for and put in the window once, however often it's sent" {
  tab = open_season([])
  tab.type("Edition size", "12")
  tab.type("Price slider", "45")
  tab.double_click("Announce 12 gowns for £88")
  tab.press_in("Price", "enter")
  expect text_of(tab, "#purse") == "£512"
  expect text_of(tab, ".stock") == "12 of 12 left"
  expect text_of(tab, ".demand") == "0 crave it · 0 can pay £45 · 0 will buy"
  expect text_of(tab, "#forecast") == "That look is already in your window."
}

test "nothing is announced while a field is wrong, or the house can't pay" {
  tab = open_season([])
  for mistake in ["", "0", "201", "2.5"] {
    tab.type("Edition size", mistake)
    expect tab.is_visible("Give a whole number from 1 to 200.")
    tab.press_in("Edition size", "enter")
  }

  tab.type("Edition size", "141")
  expect tab.is_disabled("Announce 141 gowns for £604")
  expect text_of(tab, "#forecast") == "You can't afford that." and text_of(tab, "#purse") == "£600"
}

// Of the thirty who crave it after the launch, the poorest has £30, and twelve have £70 or more.
test "the window's forecast follows the price, and the ball bears it out" {
  tab = open_season(launch() + [Move.open_ball])
  expect text_of(tab, ".rival p > span") == "£121 · 56 left"
  tab.type("Price of Rose Bell", "70")
  expect text_of(tab, ".demand").starts_with("30 crave it · 12 can pay £70 · ")
  tab.type("Price of Rose Bell", "30")
  expect text_of(tab, ".demand") == "30 crave it · 30 can pay £30 · 17 will buy"

  // That's £420, plus 17 sales at £30, less 8 refunds of £15 and the rent.
  tab.click("Open the ball")
  tab.click("Skip to morning")
  expect text_of(tab, "#purse") == "£750" and text_of(tab, ".stock") == ""
}

test "a withdrawn edition isn't refunded, and its look can be announced again" {
  tab = open_season(launch() + [Move.open_ball])
  tab.click("Withdraw Rose Bell")
  expect text_of(tab, "#purse") == "£420"
  expect text_of(tab, "#forecast") == "20 would buy it today. So rare a gown turns heads."
  tab.type("Price", "175")
  tab.type("Edition size", "21")
  expect text_of(tab, "#forecast") == "0 would buy it today. Editions of up to 20 turn more heads."
}

test "trying on a locked look doesn't lose a half-written announcement" {
  tab = open_season([])
  tab.type("Edition size", "12")
  tab.click("Orrery")
  expect not tab.is_visible("Edition size")
  tab.click("Tulip")
  expect tab.is_visible("Edition size") and tab.is_visible("Announce 12 gowns for £88")
}
