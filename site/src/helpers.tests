import json
import test_tabs { BrowserTab, css, open_tab }
import ./rules/diary { Diary }
import ./rules/moves { Move }

// Opens the page on the city of seed 1, after these moves.
pub fn open_season(moves: List<Move>) -> BrowserTab {
  tab = open_tab("/")
  tab.set_frame_rate(4)
  tab.resize(1440, 900)
  tab.store(:local, "season", json.encode(Diary { seed: 1, moves }))
  tab.reload()
  tab
}

pub fn text_of(tab: BrowserTab, selector: Str) -> Text { tab.texts(css(selector)).join(" | ") }
