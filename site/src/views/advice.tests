import test_tabs
import ../helpers { hold_ball, open_season, pick, text_of }
import ../rules/cases { accepting, delphine, first_edition, honoria, opening, sidonie }
import ../rules/moves { Move }
import ../rules/script { Script, azure_tulip }

with test_tabs

test "following the forewoman's advice starts a craze" {
  tab = open_season([])
  expect text_of(tab, "#advice").starts_with("Begin in the atelier.")
  tab.click("Announce 20 gowns for £120")
  for _ in 0..3 {
    expect text_of(tab, "#advice").contains("Give gowns")
    pick(tab, "Give away one Rose Bell", "lady")
  }

  expect text_of(tab, "#advice").starts_with("Now open the ball")
  hold_ball(tab)
  expect text_of(tab, ".gazette h3") == "The Gilt Tulip is dead | Who was that in the Rose Bell?"
  expect tab.is_visible("Worn by 2, and now craved by 30, up from 0.")
  expect text_of(tab, "#trade") == "You sold nothing. 1 of your gowns burst unseen."

  tab.type("Price of Rose Bell", "900")
  expect text_of(tab, "#advice").ends_with("Try a lower price.")
  tab.click("Withdraw Rose Bell")
  expect text_of(tab, "#advice") == "30 people crave the Rose Bell, and nobody is selling it."
}

test "the forewoman doesn't suggest selling a look that has just been given away" {
  tab = open_season(opening().moves + [Move.give(first_edition(), 199), :withdraw(first_edition())])
  expect text_of(tab, "#allowance") == "0 of 3 looks · 2 gifts left"
  expect not text_of(tab, "#advice").contains("Rose Bell")
}

// The morning after three Azure Tulips were given, from an edition that nobody can afford.
fn dear_tulips(take script: Script) -> List<Move> {
  script.announce(20, azure_tulip, price: 999, gifts: [delphine, sidonie, honoria])
  _ = script.ball()
  script.moves
}

test "the forewoman doesn't urge the sale of an exclusive's look until it's lost" {
  next_advice = "No craze lasts. Start the next one with a few gifts."
  tab = open_season(dear_tulips(accepting(:exclusive)))
  expect text_of(tab, "#advice") == next_advice
  tab.click("Withdraw Azure Tulip")
  expect text_of(tab, "#advice") == next_advice
  tab.click("Undo")
  tab.type("Price of Azure Tulip", "40")
  hold_ball(tab)
  expect text_of(tab, "#result h3") == "Lady Delphine Gossamer's commission is lost"
  expect text_of(tab, "#advice") == "43 people crave the Azure Tulip, and nobody is selling it."
}

test "with no exclusive, she asks for a lower price for that look" {
  tab = open_season(dear_tulips(Script(1)))
  expect text_of(tab, "#advice").ends_with("Try a lower price.")
}

test "once the day's giving has begun, she recommends finer recipes" {
  tab = open_season(opening().moves + [Move.give(first_edition(), delphine)])
  expect text_of(tab, "#advice")
    == "Finer recipes open the doors of the Nobility and Royalty, whose admirers pay far more."
}
