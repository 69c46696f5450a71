import test_tabs
import ../helpers { open_season, text_of }
import ../rules/cases { good_exclusive, opening, spoiled_exclusive }
import ../rules/moves { Move }

with test_tabs

test "the paper reports the house's trade" {
  tab = open_season(opening().moves + [Move.open_ball])
  expect text_of(tab, "#trade")
    == "You sold 17 for £510. 8 of your gowns burst unseen, costing £120 in refunds."
}

test "the paper names whoever spoiled an exclusive, once the ball is over" {
  tab = open_season(spoiled_exclusive().moves)
  tab.click("Open the ball")
  expect text_of(tab, "#result") == ""
  tab.click("Skip to morning")
  expect text_of(tab, "#purse, #result h3, #result p")
    == "£396 | Lady Delphine Gossamer's commission is lost | The Azure Tulip was seen below her rank, on Mrs Zenobia Ladle. She keeps your £100 bond."
}

test "a result stays in the paper when the next term's letter is accepted" {
  tab = open_season(good_exclusive().moves + List.filled(4, Move.open_ball))
  tab.click("Accept the letter from Lady Fenella Gossamer")
  expect text_of(tab, "#purse, #result h3")
    == "£1,425 | Lady Delphine Gossamer's commission is kept"
}
