// How a test opens and works the page. The games that it opens on are in rules/cases.tests.
import json
import test_tabs { BrowserTab, css, open_blank_tab }
import ./rules/diary { Diary }
import ./rules/moves { Move }

// Opens the page on the city of seed 1, after these moves.
pub fn open_season(moves: List<Move>) -> BrowserTab { load(blank_tab(), moves) }

// The same, on a phone's touch screen.
pub fn open_on_phone(moves: List<Move>) -> BrowserTab {
  tab = blank_tab()
  tab.add_touch_screen()
  tab.resize(390, 844)
  load(tab, moves)
}

fn load(tab: BrowserTab, moves: List<Move>) -> BrowserTab {
  tab.store(:local, "season", json.encode(Diary { seed: 1, moves }))
  tab.visit("/")
  tab
}

// Opens the page on whatever is saved.
pub fn open_another_tab() -> BrowserTab {
  tab = blank_tab()
  tab.visit("/")
  tab
}

fn blank_tab() -> BrowserTab {
  tab = open_blank_tab()
  tab.set_frame_rate(4)
  tab.resize(1440, 900)
  tab
}

pub fn text_of(tab: BrowserTab, selector: Str) -> Text { tab.texts(css(selector)).join(" | ") }

// Scrolls until the middle of the target is this far from the top of the window.
pub fn scroll_to(tab: BrowserTab, target: Str, y: F64) {
  tab.hover(target)
  box = tab.bounding_box(target)
  tab.scroll_by(target, 0.0, box.y + box.height / 2.0 - y)
}

// Opens the ball, and skips to the morning after.
pub fn hold_ball(tab: BrowserTab) {
  tab.click("Open the ball")
  tab.click("Skip to morning")
}

// Types in a field that finds people, and takes the first that it offers.
pub fn pick(tab: BrowserTab, field: Str, name: Str) {
  tab.type(field, name)
  tab.press("enter")
}

pub fn call_on(tab: BrowserTab, name: Str) { pick(tab, "Call on someone", name) }

// Turns to the ledger, and returns its cells row by row.
pub fn read_ledger(tab: BrowserTab) -> List<Text> {
  tab.click("Ledger")
  tab.texts(css("tbody :is(td, th)")).filter(cell => not cell.is_empty())
}
