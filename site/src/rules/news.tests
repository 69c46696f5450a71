import ./looks { Look }
import ./player { play_season }

fn headline(before: Int, now: Int, is_remembered: Bool = false) -> Text? {
  headline_for(
    Craze { look: Look { shape: :bell, sheen: :rose }, counts: [9, before, now] },
    is_remembered,
  )
}

test "a headline fits the way that a craze is going" {
  expect headline(0, 20) == "Who was that in the Rose Bell?"
  expect headline(20, 59) == "The Rose Bell catches on"
  expect headline(20, 60) == "The city is mad for the Rose Bell"
  expect headline(100, 70) == "Is the Rose Bell getting common?"
  expect headline(70, 20) == "The Rose Bell is dead"
  expect headline(70, 90, is_remembered: true) == "The city is mad for the Rose Bell"
  expect headline(4, 15, is_remembered: true) == "Remember the Rose Bell?"
  expect headline(20, 24) is none
}

test "the forewoman doesn't ask for a price below £1" {
  // Everyone who craves her Gilt Bell that day likes another gown better.
  var player = play_season(500_260, 14)
  player.prepare()
  for id in player.game.register.window(:house) { player.attempt(:reprice(id, 1)) }
  expect not advice(player.game).ends_with("Try a lower price.")
}
