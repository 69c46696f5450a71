import test_tabs { BrowserTab, css, role }
import ../helpers { first_edition, launch, open_season, text_of }
import ../rules/moves { Move }

with test_tabs

const field = "Give away one Rose Bell"

// The morning after the launch, once Lady Delphine Gossamer has been given another.
fn one_gift_made() -> List<Move> { launch() + [Move.open_ball, :give(first_edition(), 48)] }

fn answer_to(tab: BrowserTab, query: Str) -> Text {
  tab.type(field, query)
  text_of(tab, ".people")
}

test "someone who can't take a gift is named, with the reason, and can't be chosen" {
  tab = open_season(one_gift_made())
  save = tab.stored(:local, "season")
  for (query, answer) in [
    ("Delphine Gossamer", "Lady Delphine Gossamer. She already has a gown for this ball."),
    ("Countess", "Countess Tabitha Frothing. She wouldn't be seen in it."),
    ("Zzz", "Nobody by that name"),
  ] {
    expect answer_to(tab, query) == answer
    tab.press("enter")
    expect tab.count(role(:option)) == 0 and tab.stored(:local, "season") == save
  }

  expect answer_to(tab, "Delphine").starts_with("Lady Delphine Rinsley ")
  expect tab.count(role(:option)) == 8
}
