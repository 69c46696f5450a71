import test_tabs
import ../helpers { launch, open_season, text_of }
import ../rules/moves { Move }

with test_tabs

const field = "Price of Rose Bell"
const warning = "Give a whole number from 1 to 999."

test "gowns aren't sold for the first digits of a mistyped price" {
  tab = open_season(launch() + [Move.open_ball])
  tab.type(field, "4o")
  expect tab.is_visible(warning)
  tab.click("Open the ball")
  tab.click("Skip to morning")
  expect text_of(tab, "#trade").cut('.').0 == "You sold 17 for £510"
}

test "Undo clears a mistyped price" {
  tab = open_season(launch())
  tab.type(field, "1000")
  tab.click("Undo")
  expect tab.value(field) == "30" and not tab.is_visible(warning)
}

test "a price's first digit can be replaced, even if a zero follows it" {
  tab = open_season(launch())
  tab.type(field, "105")
  for key in ["home", "delete", "2"] { tab.press(key) }
  expect tab.value(field) == "205"
}
