import json
import test_tabs { BrowserTab, css, open_blank_tab }
import ./rules/diary { Diary }
import ./rules/game { Game }
import ./rules/looks { Look }
import ./rules/moves { Move, Plan }
import ./rules/soap { Design }

// Opens the page on the city of seed 1, after these moves.
pub fn open_season(moves: List<Move>) -> BrowserTab {
  tab = blank_tab()
  tab.store(:local, "season", json.encode(Diary { seed: 1, moves }))
  tab.visit("/")
  tab
}

// Opens the page on whatever is saved.
pub fn open_another_tab() -> BrowserTab {
  tab = blank_tab()
  tab.visit("/")
  tab
}

fn blank_tab() -> BrowserTab {
  tab = open_blank_tab()
  tab.set_frame_rate(4)
  tab.resize(1440, 900)
  tab
}

pub fn text_of(tab: BrowserTab, selector: Str) -> Text { tab.texts(css(selector)).join(" | ") }

pub const rose_bell = Look { shape: :bell, sheen: :rose }

// The id that the house's first edition gets, after those of its rivals.
pub fn first_edition() -> Int { Game(1).register.editions.size }

// Announces 20 Rose Bells at £30, and gives one each to the three most admired of the gentry.
pub fn launch() -> List<Move> {
  plan = Plan { design: Design { look: rose_bell, soap: :suds }, size: 20, price: 30 }
  id = first_edition()
  [Move.announce(plan)] + Game(1).society.muses_for(rose_bell)[..3].map(muse => Move.give(id, muse))
}

// Announces 1 Rose Bell, which gets this id, and gives it away.
pub fn one_off(id: Int, person: Int) -> List<Move> {
  plan = Plan { design: Design { look: rose_bell, soap: :suds }, size: 1, price: 30 }
  [:announce(plan), :give(id, person)]
}

pub fn game_after(moves: List<Move>) -> Game { Diary { seed: 1, moves }.replay().game }
