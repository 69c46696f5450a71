import json
import random
import test_tabs { BrowserTab, css, open_tab, wait }
import ./helpers { open_another_tab, open_season, text_of }
import ./rules/cases { bells_given, delphine, first_edition, one_off, opening, sidonie }
import ./rules/moves { Move }
import ./rules/script { plan_for, rose_bell }

with test_tabs

test "a move outlasts a reload, and can still be undone" {
  tab = open_tab("/")
  expect tab.is_disabled("Undo")
  tab.click("Castile")
  tab.click("Buy the Castile recipe for £350")
  tab.reload()
  expect text_of(tab, "#purse") == "£250"
  tab.click("Undo")
  expect text_of(tab, "#purse") == "£600"
}

// Cities are told apart by the card of their first lady.
fn first_lady(tab: BrowserTab) -> Text {
  for key in ["escape", "right"] { tab.press_in(css("#ballroom"), key) }
  text_of(tab, "#card")
}

test "the first city outlasts a reload, before any move is made" {
  tab = open_another_tab()
  met = first_lady(tab)
  tab.reload()
  expect met.starts_with("Princess ") and first_lady(tab) == met
}

test "however a city is reached, another tab finds the same one" {
  set_time_limit(120s)
  ways: List<List<Text>> = [
    [],
    ["Play again"],
    ["Look around", "Open in a new city"],
    ["Look around", "New season", "Start again"],
  ]
  clicks = ways[each(0..4)]
  tab = if clicks.is_empty() {
    open_another_tab()
  } else {
    open_season(List.filled(11, Move.open_ball))
  }

  for button in clicks { tab.click(button) }
  met = first_lady(tab)
  expect first_lady(open_another_tab()) == met and first_lady(tab) == met
}

test "a ball can't be undone" {
  tab = open_season([:open_ball, :learn(:soap(:castile))])
  tab.click("Undo")
  expect text_of(tab, "#purse") == "£540" and tab.is_disabled("Undo")
}

test "two tabs play the same season" {
  first = open_season([])
  second = open_tab("/")
  second.click("Mermaid")
  second.click("Buy the Mermaid recipe for £300")
  first.click("Absinthe")
  first.click("Buy the Absinthe recipe for £300")
  expect text_of(first, "#purse") == "£0" and text_of(second, "#purse") == "£0"
}

test "a move in another tab ends this tab's ball, and isn't overwritten by it" {
  first = open_season(bells_given().moves)
  second = open_another_tab()
  first.click("Open the ball")
  second.type("Price of Rose Bell", "70")
  expect not first.is_visible("Skip to morning")
  wait(8s)
  expect first.value("Price of Rose Bell") == "70" and text_of(first, "#purse") == "£420"
}

test "one Undo takes back a whole run of prices, even across a reload" {
  tab = open_season(bells_given().moves)
  tab.type("Price of Rose Bell", "70")
  tab.reload()
  tab.type("Price of Rose Bell", "45")
  tab.click("Undo")
  tab.reload()
  expect tab.value("Price of Rose Bell") == "30" and text_of(tab, ".stock") == "17 of 20 left"
}

test "a new season is started only once that's confirmed" {
  tab = open_season([:open_ball])
  tab.click("New season")
  tab.click("Cancel")
  expect text_of(tab, "#balls") == "19"
  tab.click("New season")
  tab.click("Start again")
  expect text_of(tab, "#balls") == "20" and text_of(tab, "#purse") == "£600"
}

test "a save with impossible moves, or one that can't be read, does no harm" {
  tab = open_season([:give(99, 3), :learn(:sheen(:gilt)), :withdraw(-1)])
  expect text_of(tab, "#purse") == "£600"
  tab.store(:local, "season", "soap")
  tab.reload()
  expect text_of(tab, "#purse") == "£600" and tab.stored(:local, "season") == "soap"
}

test "a save isn't played on past a move that's refused" {
  tab = open_season([:open_ball, :learn(:sheen(:gilt)), :open_ball])
  expect text_of(tab, "#balls, #purse") == "19 | £540"
}

const went_back =
  "Your saved season has a move that isn't allowed, so it had to go back to just before that move."

test "going back is explained, and the save left alone, until she plays on in some tab" {
  set_time_limit(120s)
  ways: List<List<Text>> = [["Open the ball"], ["Undo"], ["New season", "Start again"]]
  clicks = ways[each(0..3)]
  moves: List<Move> = [:learn(:soap(:castile)), :learn(:shape(:mermaid)), :open_ball]
  save = json.encode(Diary { seed: 1, moves })

  // One tab hears of the save while it's open, and the other loads it.
  follower = open_season([])
  expect not follower.is_visible(went_back)
  follower.store(:local, "season", save)
  loader = open_another_tab()
  wait(11s)
  for tab in [follower, loader] {
    expect text_of(tab, "#balls, #purse") == "20 | £250" and tab.is_visible(went_back)
    expect tab.stored(:local, "season") == save
  }

  for button in clicks { loader.click(button) }
  wait(1s)
  for tab in [follower, loader] {
    expect not tab.is_visible(went_back) and tab.stored(:local, "season") != save
  }
}

test "a save that repeats an edition goes back to before the repeat, and plays on from there" {
  repeat: List<Move> = [:announce(plan_for(1, rose_bell)), :give(first_edition() + 1, sidonie)]
  tab = open_season(one_off().moves + repeat + [Move.open_ball])
  expect text_of(tab, "#balls, #purse, #allowance") == "20 | £556 | 0 of 3 looks · 2 gifts left"
  expect tab.is_visible(went_back)
  tab.click("Open the ball")
  tab.reload()
  expect text_of(tab, "#balls, #purse") == "19 | £496" and not tab.is_visible(went_back)
}

test "on a phone, the notice of going back doesn't cover the button for the ball" {
  tab = open_season([:withdraw(-1)])
  tab.resize(360, 800)
  wait(1s)
  notice = tab.bounding_box(css("[data-kind=warning]"))
  expect notice.x >= 0.0 and notice.y + notice.height <= tab.bounding_box("Open the ball").y
}

const unreadable =
  "Your saved season couldn't be read, so this is a new city. Your first move will replace it."

fn saved_opening() -> Text { json.encode(Diary { seed: 1, moves: opening().moves }) }

fn open_save(text: Str) -> BrowserTab {
  tab = open_season([])
  tab.store(:local, "season", text, is_heard: false)
  tab.reload()
  tab
}

test "a save that can't be read is explained, and left alone, until her first move" {
  save = saved_opening()
  damaged = ["{save[..save.size - 10]}", save.replace(`"price":30`, `"price":1000`)][each(0, 1)]
  tab = open_save(damaged)
  for _ in 0..2 {
    expect text_of(tab, "#purse") == "£600" and tab.is_visible(unreadable)
    expect tab.stored(:local, "season") == damaged
    tab.reload()
  }

  tab.click("Announce 20 gowns for £120")
  wait(1s)
  expect not tab.is_visible(unreadable)
  tab.reload()
  expect text_of(tab, "#purse") == "£480" and not tab.is_visible(unreadable)
}

test "no save is set aside without a word, however it's damaged" {
  set_time_limit(120s)
  save = saved_opening()
  var rng = random.new(1)
  var texts: List<Text> = [
    "",
    "null",
    "[]",
    save.replace("open_ball", "open_shop"),
    save.replace("{delphine}", "200"),
  ]
  for _ in 0..4 {
    at = rng.below(save.size)
    texts.extend(["{save[..at]}", "{save[..at]}{save[at + 1..]}"])
  }

  for text in texts + [save] {
    tab = open_save(text)
    expect tab.is_visible(unreadable) == (json.try_decode<Diary>(text) is none)
    expect tab.stored(:local, "season") == text
    tab.close()
  }
}

test "the notice of a lost save stays until it's dismissed, or some tab replaces the save" {
  set_time_limit(120s)
  ways: List<List<Text>> = [["OK"], ["Open the ball"], ["New season", "Start again"]]
  clicks = ways[each(0..3)]
  (tab, other) = (open_save("soap"), open_another_tab())
  tab.click("Tulip")
  wait(11s)
  expect tab.is_visible(unreadable) and other.is_visible(unreadable)
  for button in clicks { tab.click(button) }
  wait(1s)
  is_kept = clicks == ["OK"]
  expect not tab.is_visible(unreadable) and other.is_visible(unreadable) == is_kept
  expect (tab.stored(:local, "season") == "soap") == is_kept
}

test "a tab that still has her season doesn't call it a new city" {
  tab = if each(false, true) { open_save("soap") } else { open_season([]) }
  tab.click("Announce 20 gowns for £120")
  tab.store(:local, "season", "suds")
  wait(1s)
  expect text_of(tab, "#purse") == "£480" and not tab.is_visible(unreadable)
}

test "a first visit has no notice of a lost save" {
  tab = open_tab("/")
  expect not tab.is_visible(unreadable)
  tab.reload()
  expect not tab.is_visible(unreadable)
}

test "play goes on when the browser can't save" {
  tab = open_season([])
  tab.set_storage_full(true)
  for recipe in ["Mermaid", "Absinthe"] {
    tab.click(recipe)
    tab.click("Buy the {recipe} recipe for £300")
  }

  tab.click("Undo")
  expect text_of(tab, "#purse") == "£300"
}
