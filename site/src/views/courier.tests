import test_tabs { BrowserTab, css, wait }
import ../helpers { call_on, hold_ball, open_season, read_ledger, text_of }
import ../rules/cases { first_edition, honoria, id_of, opening }
import ../rules/moves { Move }
import ../rules/script { Script, azure_tulip, rose_bell }

with test_tabs

const from_window = "Send her another: Lady Honoria Wisp"
const from_card = "Send her another"

// The morning after Lady Honoria's gift burst, with her card open.
fn call_on_honoria(moves: List<Move> = []) -> BrowserTab {
  tab = open_season(opening().moves + moves)
  call_on(tab, "Honoria Wisp")
  tab
}

fn listed(tab: BrowserTab) -> Text { text_of(tab, "#burst li :is(b, .plain)") }

fn expect_sent(tab: BrowserTab) {
  expect text_of(tab, "#purse, .stock") == "£410 | 16 of 20 left"
  expect text_of(tab, ".gift") == "She has been given Rose Bell no. 4 of 20."
  expect text_of(tab, "#allowance") == "1 of 3 looks · 3 gifts left"
  expect tab.count(css("#burst, #amends")) == 0
}

test "another is sent from the window or her card, outlasts a reload, and can be undone" {
  set_time_limit(120s)
  tab = call_on_honoria()
  expect listed(tab) == "Lady Honoria Wisp | Rose Bell"
  tab.click(each(from_window, from_card))
  expect_sent(tab)
  tab.reload()
  call_on(tab, "Honoria Wisp")
  expect_sent(tab)
  tab.click("Undo")
  expect text_of(tab, "#purse, .stock") == "£420 | 17 of 20 left"
  expect listed(tab) == "Lady Honoria Wisp | Rose Bell" and not tab.is_disabled(from_card)
}

test "the ledger has the courier, and she's listed again when the replacement bursts" {
  tab = call_on_honoria()
  tab.click(from_window)
  tab.type("Price of Rose Bell", "999")
  hold_ball(tab)
  cells = read_ledger(tab)
  expect cells[..8].join(" ") == "2 0 1 £0 £0 £10 £0 −£70" and text_of(tab, "#purse") == "£350"
  tab.click(from_window)
  expect text_of(tab, "#purse, .gift") == "£340 | She has been given Rose Bell no. 5 of 20."
}

test "another is sent when the gifts are gone" {
  var script = opening()
  for name in ["Lady Eudora Frothing", "Lady Jemima Lather", "Lady Ottilie Rinsley"] {
    script.play(:give(first_edition(), id_of(name)))
  }

  tab = open_season(script.moves)
  call_on(tab, "Honoria Wisp")
  tab.click(from_card)
  expect text_of(tab, "#purse, .gift") == "£410 | She has been given Rose Bell no. 7 of 20."
}

test "another is sent from an edition that has left the window" {
  tab = call_on_honoria([:withdraw(first_edition())])
  tab.click(from_window)
  expect text_of(tab, "#purse, .gift") == "£410 | She has been given Rose Bell no. 4 of 20."
  expect text_of(tab, ".bare").starts_with("Nothing is on sale.")
}

// Mrs Mirabel Soapwort was given hers before Lady Honoria, who outranks her.
fn two_burst_gifts() -> Script {
  var script = opening()
  script.play(:reprice(first_edition(), 999))
  script.announce(9, azure_tulip, price: 999, gifts: [id_of("Mrs Mirabel Soapwort")])
  for move in [Move.give(first_edition(), 62), :give(first_edition(), 63), :send_another(honoria)] {
    script.play(move)
  }

  _ = script.ball()
  script
}

test "the list is in order of precedence, each with her look, and a double click sends one" {
  tab = open_season(two_burst_gifts().moves)
  expect listed(tab) == "Lady Honoria Wisp | Rose Bell | Mrs Mirabel Soapwort | Azure Tulip"
  expect text_of(tab, "#purse") == "£274"
  tab.double_click(from_window)
  expect listed(tab) == "Mrs Mirabel Soapwort | Azure Tulip" and text_of(tab, "#purse") == "£264"
}

fn expect_refused(script: Script, why: Str) {
  tab = open_season(script.moves)
  call_on(tab, "Honoria Wisp")
  expect tab.is_disabled(from_window) and tab.is_disabled(from_card)
  expect tab.texts(css(".excuse")) == [why, why]
}

test "a refusal says why, in the window and on her card" {
  set_time_limit(120s)
  var dressed = opening(), poor = opening(), repeated = opening()
  dressed.play(:give(first_edition(), honoria))
  expect_refused(dressed, "She already has a gown for this ball.")

  poor.play(:learn(:soap(:castile)))
  poor.announce(6, azure_tulip)
  expect_refused(poor, "You can't afford that.")

  repeated.play(:withdraw(first_edition()))
  repeated.announce(5, rose_bell)
  expect_refused(repeated, "You have another edition of that look on sale, or given for tonight.")
  expect_refused(opening(size: 3), "That edition has no gowns left.")
}

test "the offer lapses as the ball opens, and no buyer is listed" {
  tab = call_on_honoria([:reprice(first_edition(), 80)])
  expect tab.count(css("#burst, #amends")) == 2
  tab.click("Open the ball")
  expect tab.count(css("#burst, #amends")) == 0
  tab.click("Skip to morning")
  expect text_of(tab, "#purse") == "£840" and tab.count(css("#burst, #amends")) == 0
}

test "a closed house offers no replacements" {
  var script = opening()
  script.play(:send_another(honoria))
  script.play(:reprice(first_edition(), 999))
  script.announce(90, azure_tulip, price: 999)
  expect script.ball() < 0
  tab = open_season(script.moves)
  tab.click("Look around")
  call_on(tab, "Honoria Wisp")
  expect text_of(tab, ".wore").starts_with("Her Rose Bell no. 4 of 20 burst")
  expect tab.count(css("#burst, #amends")) == 0
}

test "the help explains it" {
  tab = open_season([])
  tab.click("How to play")
  expect tab.texts(css("dialog dt")).has("Send another")
  expect text_of(tab, "dialog dd").contains("The courier costs £10, but none of your 3 gifts.")
}

test "sending another brings a notice, but a gift from her card doesn't" {
  tab = open_season(opening().moves)
  tab.click(from_window)
  expect tab.is_visible("Lady Honoria Wisp will wear your Rose Bell tonight.")
  wait(4s)
  expect not tab.screen().contains("will wear")

  call_on(tab, "Delphine Gossamer")
  tab.click("Give her the Rose Bell")
  expect not tab.screen().contains("will wear")
  expect text_of(tab, ".gift") == "She has been given Rose Bell no. 5 of 20."
  expect text_of(tab, "#purse, #allowance") == "£410 | 1 of 3 looks · 2 gifts left"
}
