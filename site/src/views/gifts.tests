import random
import test_tabs { BrowserTab, css, role }
import ../helpers { call_on, open_season, pick, text_of }
import ../rules/cases { bells_announced, bells_given, delphine, first_edition, opening }
import ../rules/moves { Move }
import ../rules/script { rose_bell }

with test_tabs

const field = "Give away one Rose Bell"

// The morning after the opening, once Lady Delphine Gossamer has been given another.
fn one_gift_made() -> List<Move> { opening().moves + [Move.give(first_edition(), delphine)] }

fn answer_to(tab: BrowserTab, query: Str) -> Text {
  tab.type(field, query)
  text_of(tab, ".people")
}

test "someone who can't take a gift is named, with the reason, and can't be chosen" {
  tab = open_season(one_gift_made())
  save = tab.stored(:local, "season")
  for (query, answer) in [
    ("Delphine Gossamer", "Lady Delphine Gossamer. She already has a gown for this ball."),
    ("Countess", "Countess Tabitha Frothing. She wouldn't be seen in it."),
    ("Zzz", "Nobody by that name"),
  ] {
    expect answer_to(tab, query) == answer
    tab.press("enter")
    expect tab.count(role(:option)) == 0 and tab.stored(:local, "season") == save
  }

  expect answer_to(tab, "Delphine").starts_with("Lady Delphine Rinsley ")
  expect tab.count(role(:option)) == 8
}

test "whatever is typed, it lists those who can take the gift, or else explains the first who can't" {
  set_time_limit(120s)

  // By now some have dropped the look, and some have a gift from this house or a rival.
  var script = opening()
  _ = script.ball()
  id = script.game.register.editions.size
  script.announce(20, rose_bell, gifts: [199])
  (tab, game) = (open_season(script.moves), script.game)
  var rng = random.new(1), queries: List<Text> = ["royalty", "Nobility", "Nobody", "ss K"]
  for person, _ in game.register.gowns { queries.push(game.society.people[person].name) }
  for person in rng.sample(game.society.people, 12) {
    queries.push(person.name.cut(' ').1 else panic("she has a title and a name"))
  }

  for query in queries {
    found = game.society.people.filter(
      person => "{person.name} {person.rank.label}".lower_ascii().contains(query.lower_ascii())
    )
    takers = found.filter(person => game.refusal(:give(id, person.id)) is none)
    answer = answer_to(tab, query)
    expect tab.texts(css("[role=option] > span")).sorted()
      == takers.map(person => person.name).sorted()
    expect (answer == "Nobody by that name") == found.is_empty()
    if takers.is_empty() and found.first() is some(first) {
      why = game.refusal(:give(id, first.id)) else panic("she isn't a taker")
      expect answer == "{first.name}. {why.reason}"
    }
  }
}

test "the window offers the most admired first, and stops after three gifts" {
  tab = open_season(bells_announced().moves)
  for name in ["Delphine Gossamer", "Sidonie Puffett", "Honoria Wisp"] {
    pick(tab, "Give away one Rose Bell", "lady")
    expect tab.is_visible("Lady {name} will wear your Rose Bell tonight.")
  }

  expect not tab.is_visible("Give away one Rose Bell")
}

test "a countess turns down a plain gown" {
  tab = open_season(bells_announced().moves)
  call_on(tab, "COUNTESS")
  expect tab.is_disabled("Give her the Rose Bell") and tab.is_visible("She wouldn't be seen in it.")
  tab.click("Put her card away")
  expect tab.count(css("#card")) == 0
}

test "once the gifts are gone a card says so, unless she wouldn't take one anyway" {
  tab = open_season(bells_given().moves)
  for (name, why) in [
    ("Eudora Gossamer", "You've given all your gifts for this ball."),
    ("Tabitha Frothing", "She wouldn't be seen in it."),
  ] {
    call_on(tab, name)
    expect tab.is_disabled("Give her the Rose Bell") and text_of(tab, ".offer-gift small") == why
  }
}
