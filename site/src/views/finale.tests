import test_tabs { css }
import ../helpers { hold_ball, open_season, text_of }
import ../rules/cases { bells_announced, lucky_entrance, opening }
import ../rules/moves { Move }
import ../rules/player { play_season }
import ../rules/script { plan_for, rose_bell }

with test_tabs

test "the twentieth ball ends the season with a verdict, and another can be played" {
  set_time_limit(120s)
  script = play_season(1, 20)
  tab = open_season(script.moves[..script.moves.size - 1])
  tab.click("Gilt")
  expect text_of(tab, "#advice").starts_with("Tonight is the last ball.")
  hold_ball(tab)

  made = script.game.register.editions
    .filter(edition => edition.maker == :house)
    .sum(edition => edition.owners.size)
  sold = made - script.moves.count(move => move is :give(_, _))
  expect text_of(tab, ".verdict dd").starts_with("£{script.game.cash.with_commas()} | {sold} | ")
  expect 20_000 <= script.game.cash < 30_000
  expect text_of(tab, ".verdict h2") == "Couturier to the Crown"

  tab.click("Play again")
  expect text_of(tab, "#balls") == "20" and text_of(tab, "#atelier h2") == "Rose Bell"
}

test "a ruined house can look around, but can't play on" {
  tab = open_season(List.filled(10, Move.open_ball))
  tab.click("Open the ball")
  tab.click("Risk it")
  tab.click("Skip to morning")
  expect text_of(tab, ".verdict h2") == "The bubble has burst"
  expect text_of(tab, ".verdict dd") == "−£60 | 0 | 0"
  tab.click("Look around")
  expect tab.is_disabled("Open the ball") and text_of(tab, "#forecast") == "The season is over."
  tab.click("Open in a new city")
  expect text_of(tab, "#purse") == "£600"
}

test "a closed house's window shows its stock, and foretells no sales" {
  tab = open_season(bells_announced().moves + List.filled(9, Move.open_ball))
  tab.click("Look around")
  expect text_of(tab, ".offer") == "Rose Bell 20 of 20 left"
}

test "once the season is over, the window counts no gifts and asks for no edition" {
  set_time_limit(120s)
  var script = play_season(1, each(0, 19))
  script.empty_window()
  while not script.game.is_over() { script.attempt(:open_ball) }

  eve = open_season(script.moves[..script.moves.size - 1])
  expect text_of(eve, "#allowance, .bare")
    == "0 of 3 looks · 3 gifts left | Nothing is on sale. Announce an edition from the atelier."

  tab = open_season(script.moves)
  tab.click("Look around")
  expect text_of(tab, "#allowance, .bare") == "0 of 3 looks | Nothing is on sale."
}

test "however a season ends, the only controls left are for looking around" {
  set_time_limit(120s)
  var script = play_season(1, each(0, 19))
  script.empty_window()
  script.attempt(:announce(plan_for(20, rose_bell)))
  while not script.game.is_over() { script.attempt(:open_ball) }

  tab = open_season(script.moves)
  tab.click("Look around")
  tab.press_in(css("#ballroom"), "left")
  expect tab.count(css(".offer")) == 1 and tab.count(css("#card")) == 1

  controls = ":is(#atelier, #card, .offer) :is(button, input):enabled"
  for_looking = `.choice, .plain, [aria-label="Put her card away"], form .dial input`
  for shape in ["Bell", "Orrery"] {
    tab.click(shape)
    expect tab.count(css("{controls}:not({for_looking})")) == 0
  }
}

test "the verdict counts the commissions kept and lost, even one that's lost at ruin" {
  var script = lucky_entrance()
  for _ in 0..3 { _ = script.ball() }
  script.play(:accept(script.game.letters[0].patron.id))
  for _ in 0..4 { _ = script.ball() }
  script.play(:accept(script.game.letters[0].patron.id))
  script.announce((script.game.cash - 40) / 4, rose_bell, price: 999)
  expect script.ball() < 0
  expect text_of(open_season(script.moves), "#commissions") == "Commissions: 1 kept, 2 lost."
}

test "a ruined house's verdict has its figures, its look and the bailiffs" {
  tab = open_season(opening().moves + List.filled(14, Move.open_ball))
  expect text_of(tab, ".verdict :is(h2, dd)") == "The bubble has burst | −£30 | 17 | 9"
  expect tab.texts(css(".verdict > p")) == [
    "They'll remember you for the Rose Bell, for a week or two.",
    "Commissions: 0 kept, 0 lost.",
    "The rent went unpaid, and the bailiffs have taken the soap.",
  ]
}

test "a whole season's verdict has its look, and the title that it fell short of" {
  set_time_limit(120s)
  tab = open_season(play_season(1, 20).moves)
  expect text_of(tab, "#purse") == "£25,528"
  expect tab.texts(css(".verdict > p")) == [
    "They'll remember you for the Absinthe Bell, for a week or two.",
    "Commissions: 0 kept, 0 lost.",
    "£30,000 would have made you Empress of Thin Air.",
  ]
}
