import json
import test_tabs { BrowserTab, css, open_blank_tab }
import ./rules/diary { Diary }
import ./rules/moves { Move }

// Opens the page on the city of seed 1, after these moves.
pub fn open_season(moves: List<Move>) -> BrowserTab { load(blank_tab(), moves) }

// The same, on a phone's touch screen.
pub fn open_on_phone(moves: List<Move>) -> BrowserTab {
  tab = blank_tab()
  tab.add_touch_screen()
  tab.resize(390, 844)
  load(tab, moves)
}

fn load(tab: BrowserTab, moves: List<Move>) -> BrowserTab {
  tab.store(:local, "season", json.encode(Diary { seed: 1, moves }))
  tab.visit("/")
  tab
}

// Opens the page on whatever is saved.
pub fn open_another_tab() -> BrowserTab {
  tab = blank_tab()
  tab.visit("/")
  tab
}

fn blank_tab() -> BrowserTab {
  tab = open_blank_tab()
  tab.set_frame_rate(4)
  tab.resize(1440, 900)
  tab
}

pub fn text_of(tab: BrowserTab, selector: Str) -> Text { tab.texts(css(selector)).join(" | ") }

// Scrolls until the middle of the target is this far from the top of the window.
pub fn scroll_to(tab: BrowserTab, target: Str, y: F64) {
  tab.hover(target)
  box = tab.bounding_box(target)
  tab.scroll_by(target, 0.0, box.y + box.height / 2.0 - y)
}

// Opens the ball, and returns the purse on the morning after.
pub fn purse_after_ball(tab: BrowserTab) -> Text {
  for button in ["Open the ball", "Skip to morning"] { tab.click(button) }
  text_of(tab, "#purse")
}
