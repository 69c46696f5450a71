import test_tabs { BrowserTab, css, wait }
import ../helpers { open_season, text_of }
import ../rules/cases { accepting, good_exclusive }
import ../rules/moves { Move }

with test_tabs

const first_writers: List<Text> = [
  "Lady Delphine Gossamer",
  "Lady Lavinia Puffett",
  "Mrs Zenobia Ladle",
]

fn accept(writer: Str) -> Text { "Accept the letter from {writer}" }

fn check_first_letters(tab: BrowserTab) {
  expect tab.texts(css(".signature")) == first_writers.map(writer => "Yours, {writer}")
  expect text_of(tab, ".wish b")
    == "an exclusive of the Azure Tulip | a craze for the Rose Bell | an entrance in the Azure Bell"
  expect text_of(tab, ".letter dd")
    == "No. 4 | £100 | £400 | No. 4 | £100 | £500 | No. 4 | £100 | £200"
  expect tab.count(css(".lack")) == 0
}

test "the letters outlast a reload, say why they're refused, and can be accepted and undone" {
  set_time_limit(120s)
  tab = open_season([])
  check_first_letters(tab)
  expect tab.texts(css(".letter .terms")) == [
    "At 3 balls, at least 3 of your buyers must arrive in it. If anyone below the Gentry arrives in it, whoever made it, all is lost.",
    "After a ball at which a buyer of yours arrives in it, at least 100 people must crave it.",
    "I must buy it from you, and arrive in it at a ball where nobody else does.",
  ]

  for button in ["Castile", "Buy the Castile recipe for £350", "Suds"] { tab.click(button) }
  tab.type("Edition size", "28")
  tab.click("Announce 28 gowns for £152")
  tab.reload()
  check_first_letters(tab)
  expect text_of(tab, "#purse") == "£98"
  expect tab.texts(css(".reply")) == List.filled(3, "You can't afford that.")
  for writer in first_writers { expect tab.is_disabled(accept(writer)) }

  for _ in 0..2 { tab.click("Undo") }
  tab.click(accept(first_writers[0]))
  tab.reload()
  expect text_of(tab, "#purse") == "£500"
  second = "You can accept only one letter a term."
  expect text_of(tab, ".reply") == "You have accepted. | {second} | {second}"
  for writer in first_writers { expect tab.is_disabled(accept(writer)) }

  tab.click("Undo")
  expect text_of(tab, "#purse") == "£600"
  for writer in first_writers { expect not tab.is_disabled(accept(writer)) }
}

test "the letters lapse as the ball opens" {
  tab = open_season(accepting(:exclusive).moves + List.filled(4, Move.open_ball))
  expect text_of(tab, "#post h2, .signature")
    == "2 letters this morning | Yours, Lady Jemima Puffett | Yours, Mrs Zenobia Vane"
  tab.click("Open the ball")
  expect tab.count(css("#post")) == 0
  tab.click("Skip to morning")
  expect tab.count(css("#post")) == 0
}

fn is_in_sight(tab: BrowserTab, selector: Str, height: F64) -> Bool {
  box = tab.bounding_box(css(selector))
  box.y >= 0.0 and box.y + box.height <= height
}

test "on a phone, new letters come into sight, and lead to their patron and their look" {
  set_time_limit(120s)
  tab = open_season(good_exclusive().moves + List.filled(3, Move.open_ball))
  tab.set_reduced_motion(each(false, true))
  tab.resize(360, 640)
  tab.click("Ledger")
  tab.click("Open the ball")
  wait(8s)
  above_button = tab.bounding_box("Open the ball").y
  expect is_in_sight(tab, "#post", above_button) and not tab.overflows_horizontally(css("html"))
  expect text_of(tab, ".letter:first-child :is(.lack, dd)")
    == "You lack the recipe for Absinthe (£300). | No. 8 | £175 | £700"

  tab.click("Call on her: Lady Fenella Gossamer")
  wait(1s)
  expect text_of(tab, "#card h2") == "Lady Fenella Gossamer"
  expect is_in_sight(tab, "#card h2", above_button)

  tab.click("Try it on: Absinthe Bell")
  wait(1s)
  expect text_of(tab, "#atelier h2") == "Absinthe Bell"
  expect is_in_sight(tab, "#atelier h2", above_button)
}
