import ./cases {
  accepting, delphine, good_craze, good_exclusive, id_of, lucky_entrance, penniless_entrance,
  sidonie, spoiled_exclusive,
}
import ./game { Game }
import ./script { Script, azure_bell, azure_tulip, rose_bell, rose_tulip }

fn endings(game: Game) -> List<Ending> { game.settlements.map(settled => settled.ending) }

fn showings(game: Game) -> List<Showing> { game.settlements[0].commission.showings }

test "one letter can be accepted, if the purse has its bond" {
  var script = Script(1)
  patrons = script.game.letters.map(letter => letter.patron.id)
  expect script.game.refusal(:accept(0)) == :no_letter

  var poor = copy script
  poor.play(:learn(:soap(:castile)))
  poor.announce(28, rose_bell)
  for patron in patrons { expect poor.game.refusal(:accept(patron)) == :too_dear }

  script.announce(115, rose_bell)
  script.play(:accept(patrons[each(0..3)]))
  expect script.game.cash == 0
  for patron in patrons {
    expect script.game.refusal(:accept(patron)) == :already_engaged
  }
}

test "an exclusive that's left alone is lost at the fourth ball, and the next letters lapse" {
  var script = accepting(:exclusive)
  for _ in 0..3 { _ = script.ball() }
  expect script.game.commission is not none
  expect script.ball() == 260 and endings(script.game) == [:expired]

  letters = copy script.game.letters
  expect letters.map(letter => (letter.patron.name, letter.request, letter.look()))
    == [("Lady Jemima Puffett", :exclusive, rose_bell), ("Mrs Zenobia Vane", :craze, rose_tulip)]
  for letter in letters {
    expect script.game.refusal(:accept(letter.patron.id)) is none
  }

  _ = script.ball()
  for letter in letters {
    expect script.game.refusal(:accept(letter.patron.id)) == :no_letter
  }
}

test "an exclusive is kept at its third good ball, and its fee brings finer letters" {
  var script = good_exclusive()
  for purse in [320, 680, 950, 1600] { expect script.ball() == purse }
  game = script.game
  expect endings(game) == [:kept] and showings(game).map(showing => showing.buyers) == [0, 6, 5, 3]
  expect game.ledger.map(night => (night.spent, night.commission, night.change()))
    == [(220, 0, -280), (0, 0, 360), (0, 0, 270), (0, 500, 650)]

  next = game.letters[0]
  expect (next.patron.name, next.request) == ("Lady Fenella Gossamer", :exclusive)
  expect next.look().label() == "Absinthe Bell" and (next.bond(), next.fee()) == (175, 700)
  expect not game.can_make(next.look()) and game.refusal(:accept(next.patron.id)) is none
}

test "an exclusive is lost when an inferior arrives in it, but not if her gown bursts" {
  var spoiled = spoiled_exclusive()
  expect spoiled.ball() == 396 and endings(spoiled.game) == [:spoiled]

  var spared = accepting(:exclusive)
  spared.announce(3, azure_tulip, gifts: [id_of("Mrs Zenobia Ladle"), delphine, sidonie])
  expect spared.ball() == 388 and spared.game.commission is not none
}

test "an exclusive is lost even at the ball that would have completed it" {
  good = Showing { buyers: 3, is_patron_a_buyer: false, spoilers: [], craving: 0 }
  letter = Game(1).letters[0]
  expect Commission { letter, showings: [good, good, good] }.ending(false) == :kept
  expect Commission { letter, showings: [good, good, Showing { ..good, spoilers: [199] }] }.ending(
    false
  ) == :spoiled
}

test "a craze is kept once a hundred crave it, and pays only once" {
  var script = good_craze()
  expect script.ball() == 1962 and endings(script.game) == [:kept]
  expect showings(script.game).map(showing => showing.craving) == [30, 57, 115]
  expect script.ball() == 1917
}

test "a craze needs its buyer and its hundred on one night" {
  enough = Showing { buyers: 1, is_patron_a_buyer: false, spoilers: [], craving: 100 }
  letter = Game(1).letters[1]
  expect Commission { letter, showings: [enough] }.ending(false) == :kept
  near_misses: List<Showing> = [Showing { ..enough, craving: 99 }, Showing { ..enough, buyers: 0 }]
  for count in 1..=2 {
    expect Commission { letter, showings: near_misses[..count] }.ending(false) is none
  }
}

test "an entrance is kept when the only other gown bursts" {
  var script = lucky_entrance()
  expect script.ball() == 691 and endings(script.game) == [:kept]
}

test "a gift to the patron isn't an entrance" {
  var script = accepting(:entrance)
  script.announce(1, azure_bell, gifts: [id_of("Mrs Zenobia Ladle")])
  expect script.ball() == 396 and script.game.commission is not none
  expect script.game.society.last_ball.worn_by(id_of("Mrs Zenobia Ladle")) == azure_bell
}

test "a fee comes in time for the rent, though the warning of ruin doesn't count on it" {
  var script = penniless_entrance()
  expect script.game.cash == 0 and script.game.risks_ruin()
  expect script.ball() == 282 and not script.game.is_over()
}

test "a commission is lost at ruin" {
  var script = accepting(:craze)
  script.announce(115, rose_bell)
  expect script.ball() == -60
  expect script.game.commission is none and endings(script.game) == [:ruined]
}
