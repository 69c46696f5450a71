import test_tabs { BrowserTab, css }
import ../helpers { hold_ball, open_season, text_of }
import ../rules/cases {
  accepting, first_edition, good_craze, good_exclusive, id_of, lucky_entrance, spoiled_exclusive,
}
import ../rules/moves { Move }
import ../rules/script { azure_bell }

with test_tabs

fn standing(tab: BrowserTab) -> Text { text_of(tab, "#commission dd, #progress, .tonight p") }

test "an exclusive stays on show, with its progress, until it's kept" {
  set_time_limit(120s)
  tab = open_season(good_exclusive().moves)
  expect text_of(tab, "#commission h2")
    == "Lady Delphine Gossamer desires an exclusive of the Azure Tulip"
  expect standing(tab)
    == "4 | £100 | £400 | 0 of 3 balls so far. | 0 would buy it from you. | Nobody would spoil it."
  for (purse, left, good) in [("£320", 3, 0), ("£680", 2, 1), ("£950", 1, 2)] {
    hold_ball(tab)
    expect text_of(tab, "#purse, #commission dd, #progress")
      == "{purse} | {left} | £100 | £400 | {good} of 3 balls so far."
  }

  hold_ball(tab)
  expect text_of(tab, "#purse") == "£1,600" and tab.count(css("#commission")) == 0
}

test "an exclusive that has too few balls left says so" {
  tab = open_season(accepting(:exclusive).moves + List.filled(2, Move.open_ball))
  expect text_of(tab, "#progress") == "0 of 3 balls so far. It's now out of reach."
}

test "a gift that would spoil an exclusive is named" {
  tab = open_season(spoiled_exclusive().moves)
  expect text_of(tab, ".tonight p")
    == "0 would buy it from you. | 1 would spoil it: Mrs Zenobia Ladle."
}

test "the forecast follows the price, and names the first three spoilers without moving the page" {
  set_time_limit(120s)
  var script = good_exclusive()
  _ = script.ball()
  tab = open_season(script.moves)
  tab.resize(each(360, 1130, 1440), 900)
  expect text_of(tab, ".spoilers") == "Nobody would spoil it."
  height = tab.bounding_box(css("#commission")).height

  tab.type("Price of Azure Tulip", "20")
  script.play(:reprice(first_edition(), 20))
  orders = script.game.orders()
  buyers = script.game.society.people.filter(person => orders.get(person.id) == first_edition())
  low = buyers.filter(buyer => buyer.rank is :merchants | :clerks).map(buyer => buyer.name)
  expect 3 < low.size < buyers.size
  expect tab.texts(css(".tonight p")) == [
    "{buyers.size} would buy it from you.",
    "{low.size} would spoil it: {low[0]}, {low[1]}, {low[2]} and {low.size - 3} more.",
  ]
  expect tab.bounding_box(css("#commission")).height == height
  expect not tab.overflows_horizontally(css("html"))
}

test "a craze shows how many crave it" {
  tab = open_season(good_craze().moves)
  expect text_of(tab, "#commission dd, #progress")
    == "2 | £100 | £500 | 57 crave it, of the 100 needed."
  expect tab.count(css(".spoilers")) == 0
}

test "an entrance says that the patron would buy, and who would spoil it" {
  tab = open_season(lucky_entrance().moves)
  expect text_of(tab, ".tonight p")
    == "She would buy it from you. | 1 would spoil it: Lady Perpetua Lather."
  hold_ball(tab)
  expect text_of(tab, "#purse") == "£691"
}

test "a patron who has a gift wouldn't buy, and her entrance stays open" {
  var script = accepting(:entrance)
  script.announce(1, azure_bell, gifts: [id_of("Mrs Zenobia Ladle")])
  tab = open_season(script.moves)
  expect standing(tab)
    == "4 | £100 | £200 | She has yet to make her entrance. | She wouldn't buy it from you. | Nobody would spoil it."
  hold_ball(tab)
  expect text_of(tab, "#purse, #progress")
    == "£396 | At the last ball, she didn't arrive in it as a buyer."
}
