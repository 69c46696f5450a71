import ./cases { accepting, good_craze, good_exclusive, lucky_entrance }
import ./script { Script, rose_bell }

fn headline(before: Int, now: Int, is_remembered: Bool = false) -> Text? {
  headline_for(Craze { look: rose_bell, counts: [9, before, now] }, is_remembered)
}

test "a headline fits the way that a craze is going" {
  expect headline(0, 20) == "Who was that in the Rose Bell?"
  expect headline(20, 59) == "The Rose Bell catches on"
  expect headline(20, 60) == "The city is mad for the Rose Bell"
  expect headline(100, 70) == "Is the Rose Bell getting common?"
  expect headline(70, 20) == "The Rose Bell is dead"
  expect headline(70, 90, is_remembered: true) == "The city is mad for the Rose Bell"
  expect headline(4, 15, is_remembered: true) == "Remember the Rose Bell?"
  expect headline(20, 24) is none
}

fn report_after(balls: Int, take script: Script) -> Text? {
  for _ in 0..balls { _ = script.ball() }
  commission_story(script.game)?.detail
}

test "the paper says why a commission was kept, on the next morning only" {
  expect report_after(4, good_exclusive())
    == "At least 3 buyers arrived in the Azure Tulip at 3 balls, and nobody below her rank did. You have your £100 bond back, and a fee of £400."
  expect report_after(1, good_craze())
    == "A buyer arrived in the Rose Bell, and now 115 crave it. You have your £100 bond back, and a fee of £500."
  expect report_after(1, lucky_entrance())
    == "She bought the Azure Bell, and was the only one to arrive in it. You have your £100 bond back, and a fee of £200."
  expect report_after(each(0, 2), good_craze()) is none
}

test "the paper says why a commission was lost" {
  expect report_after(4, accepting(:exclusive))
    == "Time ran out. Enough buyers arrived in the Azure Tulip at 0 of the 3 balls needed. She keeps your £100 bond."
  expect report_after(4, accepting(:craze))
    == "Time ran out. No buyer ever arrived in the Rose Bell. She keeps your £100 bond."
  expect report_after(4, accepting(:entrance))
    == "Time ran out. She never arrived in the Azure Bell as a buyer. She keeps your £100 bond."

  var reckless = accepting(:craze)
  reckless.announce(115, rose_bell)
  expect report_after(1, reckless)
    == "The house was ruined before her terms were met. She keeps your £100 bond."
}
