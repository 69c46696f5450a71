import test_tabs { BrowserTab, css, role }
import ../draw/seating { spots }
import ../helpers { call_on, open_season, text_of }
import ../rules/cases { bells_announced, delphine, honoria, opening, sidonie }
import ../rules/game { Game }
import ../rules/taste { Sighting }

with test_tabs

fn click_person(tab: BrowserTab, id: Int) {
  scale = tab.bounding_box(css("#ballroom")).width / 900.0
  tab.point_at(css("#ballroom"), spots[id].middle().x * scale, spots[id].middle().y * scale)
  tab.pointer_down()
  tab.pointer_up()
}

test "clicking someone opens her card, where she can be given one gown" {
  tab = open_season(bells_announced().moves)
  click_person(tab, delphine)
  expect text_of(tab, "#card h2") == "Lady Delphine Gossamer"
  admirers = Game(1).society.people.count(person => person.idols.has(delphine))
  expect text_of(tab, "#card dd") == "Gentry | £62 | {admirers}"
  tab.click("Give her the Rose Bell")
  expect text_of(tab, ".gift") == "She has been given Rose Bell no. 1 of 20."
  expect not tab.is_visible("Give her the Rose Bell")
  expect text_of(tab, "#allowance") == "1 of 3 looks · 2 gifts left"
  expect text_of(tab, ".stock") == "19 of 20 left"
}

test "the right person is found when the ballroom is zoomed in" {
  tab = open_season([])
  tab.click("Zoom in")
  test_tabs.wait(1s)
  click_person(tab, delphine)
  expect text_of(tab, "#card h2") == "Lady Delphine Gossamer"
}

test "her card tells what she wore and each gown that she saw" {
  script = opening()
  tab = open_season(script.moves)
  ball = script.game.society.last_ball
  for number, id in [delphine, sidonie, honoria] {
    click_person(tab, id)
    outfit = ball.outfits[id] else panic("she was given a gown")
    gown = "Rose Bell no. {number + 1} of 20"
    expect text_of(tab, ".wore")
      == if outfit.lifetime >= 8 {
        "She wore {gown}."
      } else {
        "Her {gown} burst at {outfit.lifetime} o'clock."
      }

    expect tab.texts(css("#card li")) == expected_lines(ball.sightings[id])
  }
}

fn expected_lines(seen: [Sighting]) -> List<Text> {
  if seen.is_empty() { return ["She saw no gowns, so her taste is as it was."] }
  var lines = List<Text>()
  for one in seen {
    alike = seen.count(other => other.look == one.look and other.regard == one.regard)
    line = "Saw {one.look.label()} on {alike} {one.regard.name}{if alike > 1 { "s" } else { "" }}"
    if not lines.has(line) { lines.push(line) }
  }

  lines
}

test "the arrow keys go from one person to the next" {
  tab = open_season([])
  people = Game(1).society.people
  for (key, id) in [("right", 0), ("left", 199), ("left", 198)] {
    tab.press_in(css("#ballroom"), key)
    expect text_of(tab, "#card h2") == people[id].name
  }

  tab.press("escape")
  expect tab.count(css("#card")) == 0
}

test "the keyboard can find out whom she saw a gown on" {
  script = opening()
  tab = open_season(script.moves)
  society = script.game.society
  sighting = society.last_ball.sightings[delphine].last() else panic("she saw two gowns")
  call_on(tab, "Delphine Gossamer")

  // Her last sighting comes just before the window's first button.
  tab.press_in(css(".offer button.plain"), "shift+tab")
  test_tabs.wait(1s)
  expect tab.texts(role(:tooltip)) == [society.people[sighting.wearer].name]
}
