import test_tabs { BrowserTab, css, wait }
import ./helpers { hold_ball, open_on_phone, open_season, scroll_to, text_of }
import ./rules/cases { bells_given, first_edition, opening }
import ./rules/moves { Move }
import ./rules/script { azure_tulip, plan_for }

with test_tabs

const price = "Price of Rose Bell"
const slider = "Price of Rose Bell slider"

fn two_editions() -> List<Move> { opening().moves + [Move.announce(plan_for(20, azure_tulip))] }

// Points at the middle of the part of the target that covers another.
fn point_over(tab: BrowserTab, target: Str, covered: Str) {
  (top, under) = (tab.bounding_box(target), tab.bounding_box(covered))
  expect top.overlaps(under)
  x = (max(top.x, under.x) + min(top.x + top.width, under.x + under.width)) / 2.0
  y = (max(top.y, under.y) + min(top.y + top.height, under.y + under.height)) / 2.0
  tab.point_at(target, x - top.x, y - top.y)
}

test "a double click on a name gives her a gown, and leaves the price under the list alone" {
  tab = open_season(two_editions())
  tab.click("Give away one Azure Tulip")
  name = css("[role=option] span", text: "Lady Eudora Gossamer")
  point_over(tab, name, slider)
  tab.double_click(name)
  expect tab.is_visible("Lady Eudora Gossamer will wear your Azure Tulip tonight.")
  expect text_of(tab, "#allowance") == "2 of 3 looks · 2 gifts left" and tab.value(price) == "30"
  hold_ball(tab)
  expect text_of(tab, "#purse") == "£630"
}

// She has been asked whether to risk ruin, and the Rose Bells' slider is under Cancel.
fn cancel_over_slider() -> BrowserTab {
  moves: List<Move> = [
    :learn(:soap(:castile)),
    :announce(plan_for(1, azure_tulip)),
    :reprice(first_edition(), 199),
  ]
  tab = open_on_phone(opening().moves + moves)
  tab.click("Open the ball")
  cancel = tab.bounding_box("Cancel")
  tab.press("escape")
  scroll_to(tab, slider, cancel.y + cancel.height / 2.0)
  tab.click("Open the ball")
  wait(1s)
  tab
}

test "a double click on Cancel closes the question, and leaves the price under it alone" {
  tab = cancel_over_slider()
  point_over(tab, "Cancel", slider)
  tab.double_click("Cancel")
  expect not tab.is_visible("Risk ruin?") and text_of(tab, "#balls") == "19"
  expect tab.value(price) == "199" and not tab.is_visible("Skip to morning")
}

test "so does a double tap, and a tap a second later sets the price" {
  tab = cancel_over_slider()
  (cancel, under) = (tab.bounding_box("Cancel"), tab.bounding_box(slider))
  (x, y) = (cancel.x + cancel.width / 2.0 - under.x, cancel.y + cancel.height / 2.0 - under.y)
  tab.tap("Cancel")
  for (pause, expected) in [(300ms, "199"), (1s, "139")] {
    wait(pause)
    tab.finger_down(slider, x, y)
    tab.finger_up()
    expect not tab.is_visible("Risk ruin?") and text_of(tab, "#balls") == "19"
    expect tab.value(price) == expected and not tab.is_visible("Skip to morning")
  }
}

// Each kind of press that leaves something else in its place.
type Cover = gift_list | visit_list | recipe | question | help | card

// Brings it up, and returns what's to be pressed.
fn bring_up(cover: Cover, tab: BrowserTab) -> Text {
  (opener, target) = match cover {
    :gift_list => ("Give away one Azure Tulip", css("[role=option]:nth-child(5)"))
    :visit_list => ("Call on someone", css("[role=option]:nth-child(5)"))
    :recipe => ("Mermaid", "Buy the Mermaid recipe for £300")
    :question => ("New season", "Cancel")
    :help => ("How to play", "To the atelier")
    :card => (css("#ballroom"), "Put her card away")
  }

  if cover == :card { tab.press_in(opener, "right") } else { tab.click(opener) }
  wait(1s)
  tab.hover(target)
  target
}

// Presses a point of the window, whatever is there.
fn press_at(tab: BrowserTab, x: F64, y: F64, is_finger: Bool) {
  page = tab.bounding_box(css("html"))
  if is_finger {
    tab.finger_down(css("html"), x - page.x, y - page.y)
    tab.finger_up()
  } else {
    tab.point_at(css("html"), x - page.x, y - page.y)
    tab.pointer_down()
    tab.pointer_up()
  }
}

// All that a press could change. A field that took the focus would bring up a phone's keyboard.
fn state_of(tab: BrowserTab) -> (Text, Text?, Int) {
  (tab.screen(), tab.stored(:local, "season"), tab.count(css("input:focus, canvas:focus")))
}

// The browser counts two clicks as a double only if they're made in one step, so the single click
// is made in a season of its own.
test "a double click does just what one click does, whatever that uncovers" {
  set_time_limit(300s)
  cover = Cover.all[each(0..6)]
  states = [false, true].map(is_double => {
    tab = open_season(two_editions())
    target = bring_up(cover, tab)
    if is_double { tab.double_click(target) } else { tab.click(target) }
    expect not tab.is_visible(target)
    state = state_of(tab)
    tab.close()
    state
  })

  expect states[0] == states[1]
}

test "the second half of a double tap does nothing, whatever the first uncovered" {
  set_time_limit(300s)
  (cover, share) = (Cover.all[each(0..6)], each(0.6, 0.9))
  tab = open_on_phone(two_editions())
  target = bring_up(cover, tab)
  box = tab.bounding_box(target)
  (x, y) = (share * box.width, box.height / 2.0)
  tab.finger_down(target, x, y)
  tab.finger_up()
  wait(300ms)
  expect not tab.is_visible(target)
  after_one = state_of(tab)

  // A finger doesn't come down twice on quite the same spot.
  press_at(tab, box.x + x - 12.0, box.y + y, true)
  expect state_of(tab) == after_one
}

test "quick presses all count on one slider, and on one that the first didn't uncover" {
  is_finger = each(false, true)
  tab = open_season(bells_given().moves)
  (upper, lower) = (tab.bounding_box("Edition size slider"), tab.bounding_box("Price slider"))
  var seen = Set<Text>()
  for (box, step) in [(upper, 0.0), (upper, 15.0), (lower, 15.0), (lower, 0.0)] {
    press_at(tab, box.x + box.width / 2.0 + step, box.y + box.height / 2.0, is_finger)
    seen.add("{tab.value("Edition size")} at {tab.value("Price")}")
  }

  expect seen.size == 4 and not seen.has("20 at 30")
}
