// README.md's example. A newcomer's city is drawn by chance, so it has to hold in any city.
import test_tabs { css, wait }
import ./helpers { hold_ball, open_another_tab, text_of }
import ./rules/script { Script, rose_bell }

test "the first morning's figures are the same in any city" (seed: Int) {
  var script = Script(seed)
  id = script.game.register.editions.size
  script.announce(20, rose_bell, gifts: script.game.society.muses_for(rose_bell)[..3])
  expect script.game.cash == 480 and not script.game.risks_ruin()
  expect script.ball() == 420 and script.game.ledger[0].sold == 0
  expect script.game.register.editions[id].left() == 17
}

test "the first morning goes as README.md shows, in one new city after another" with test_tabs {
  set_time_limit(120s)
  tab = open_another_tab()
  for _ in 0..3 {
    expect text_of(tab, "#balls, #purse, #atelier h2") == "20 | £600 | Rose Bell"
    expect tab.value("Price") == "30" and tab.attribute("Suds", "aria-pressed") == "true"
    tab.click("Announce 20 gowns for £120")
    expect text_of(tab, "#purse, .stock") == "£480 | 20 of 20 left"

    for _ in 0..3 {
      tab.click("Give away one Rose Bell")
      tab.click(css("[role=option]:first-child"))
      wait(1s)
    }

    expect text_of(tab, "#purse, .stock") == "£480 | 17 of 20 left"
    hold_ball(tab)
    expect text_of(tab, "#balls, #purse") == "19 | £420"
    expect text_of(tab, "#trade").starts_with("You sold nothing.")
    for button in ["New season", "Start again"] { tab.click(button) }
  }
}
