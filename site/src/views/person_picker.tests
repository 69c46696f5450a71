import test_tabs { role }
import ../helpers { open_season, text_of }
import ../rules/cases { opening }

with test_tabs

test "anyone can be called on, whether or not she'd take a gift" {
  tab = open_season(opening().moves)
  tab.type("Call on someone", "Zzz")
  expect text_of(tab, ".people") == "Nobody by that name"
  tab.type("Call on someone", "Tabitha Frothing")
  expect tab.texts(role(:option)) == ["Countess Tabitha Frothing 8 admirers"]
  tab.press("enter")
  expect text_of(tab, "#card h2") == "Countess Tabitha Frothing"
  expect tab.is_disabled("Give her the Rose Bell")
}
