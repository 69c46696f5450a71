// Whole seasons, to check that the rules add up to the game that the brief describes.
import json
import random
import ./diary { Diary }
import ./game { Game, season_length }
import ./looks { all_looks }
import ./moves { Move }
import ./player { play_morning, play_season }
import ./script { Script }

// Whether a count reaches a craze, loses three quarters of it, and then comes back a little.
fn rises_falls_and_returns(counts: [Int]) -> Bool {
  peak = counts.max() else return false
  after_peak = counts[(counts.find(peak) else 0)..]
  trough = after_peak.min() else return false
  revival = after_peak[(after_peak.find(trough) else 0)..].max() else return false
  peak >= 80 and trough <= peak / 4 and revival >= trough + 8
}

test "a sensible player makes a fortune, while crazes spread, collapse and return" {
  game = play_season(each(1..=3), season_length).game
  expect game.is_over() and game.cash > 10_000
  expect all_looks.any(look => rises_falls_and_returns(game.history.map(row => row[look.index()])))
}

test "the house opens in a city where a craze is already under way" {
  game = Game(each(0..8))
  expect game.history.any(row => row.any(craving => craving >= 15))
  expect game.register.window(:couturier).size == 1
}

test "the copyist sells only crazes, at a price that all who crave them can pay" {
  var game = Game(1)
  var copies = 0
  for _ in 0..10 {
    for id in game.register.window(:copyist) {
      edition = game.register.editions[id]
      expect game.history.any(row => row[edition.design.look.index()] >= 60)
      expect game.society.means_of_those_craving(edition.design.look).min() == edition.price
      copies += 1
    }

    game.play(:open_ball)
  }

  expect copies > 0
}

test "a rival's edition isn't the player's to change" {
  game = Game(1)
  id = game.register.window(:couturier)[0]
  expect game.refusal(:withdraw(id)) == :not_on_sale
  expect game.refusal(:give(id, 100)) == :not_on_sale
  expect game.refusal(:reprice(-1, 5)) == :not_on_sale
}

test "a season follows from its seed and its moves" {
  script = play_season(4, 5)
  var again = Game(4)
  for move in script.moves { again.play(move) }
  expect again.cash == script.game.cash and again.history == script.game.history
}

// If this fails, then seasons that people have already saved will load differently.
test "a whole saved season ends as it always has" {
  text = json.encode(Diary { seed: 1, moves: play_season(1, season_length).moves })
  game = json.decode<Diary>(text).replay().game
  expect game.is_over() and game.cash == 25_528
}

// The version before couriers wrote this, and gave the figures below.
const save_without_couriers = `{"seed":1,"moves":[`
  + `{"announce":{"design":{"look":{"shape":"bell","sheen":"rose"},"soap":"suds"},"size":3,"price":999}},`
  + `{"give":[4,48]},{"give":[4,52]},{"give":[4,59]},{"accept":48},"open_ball",`
  + `{"announce":{"design":{"look":{"shape":"bell","sheen":"rose"},"soap":"suds"},"size":16,"price":61}},`
  + `{"announce":{"design":{"look":{"shape":"bell","sheen":"azure"},"soap":"suds"},"size":3,"price":999}},`
  + `{"give":[6,48]},{"give":[6,52]},{"give":[6,59]},{"reprice":[5,87]},"open_ball",`
  + `{"withdraw":5},`
  + `{"announce":{"design":{"look":{"shape":"bell","sheen":"rose"},"soap":"suds"},"size":35,"price":33}},`
  + `{"announce":{"design":{"look":{"shape":"bell","sheen":"azure"},"soap":"suds"},"size":10,"price":32}},`
  + `{"announce":{"design":{"look":{"shape":"tulip","sheen":"rose"},"soap":"suds"},"size":3,"price":999}},`
  + `{"give":[9,48]},{"give":[9,52]},{"give":[9,59]},{"withdraw":8},"open_ball"`
  + `]}`

test "a season that was saved before gifts could be replaced plays out as it did" {
  game = json.decode<Diary>(save_without_couriers).replay().game
  expect game.ledger.map(night => (night.sold, night.burst, night.change()))
    == [(0, 1, -212), (3, 2, 45), (27, 15, 295)]
}

// The sensible player's moves, and then some careless ones.
fn muddle(edit script: Script, edit rng: random.Rng) {
  play_morning(edit script)
  for _ in 0..3 {
    id = script.game.register.editions.size - rng.below(5)
    script.attempt(match rng.below(4) {
      0 => Move.withdraw(id)
      1 => Move.give(id, rng.below(200))
      else => Move.reprice(id, 1 + rng.below(90))
    })
  }
}

// Serves everyone by the brief's rule, and compares that with what the ball recorded.
fn check_shopping(before: Game, after: Game) {
  editions = before.register.editions
  var stock = editions.map(edition => if edition.is_withdrawn {
    0
  } else {
    edition.size - edition.owners.size
  })

  for person in before.society.people {
    gown = after.society.last_ball.outfits[person.id]?.gown
    if before.register.gowns.get(person.id) is some(gift) {
      expect gown == gift
      continue
    }

    var best = 0
    for id, edition in editions {
      if stock[id] > 0 and edition.price <= person.means {
        best = max(best, before.society.liking(person.id, edition.design.look))
      }
    }

    expect (gown is not none) == (best >= 30)
    bought = gown else continue
    expect before.society.liking(person.id, editions[bought.edition].design.look) == best
    expect bought.paid <= person.means and stock[bought.edition] > 0
    stock[bought.edition] -= 1
  }
}

// The order book foretold each sale, the chart counts who craves what, and the books balance.
fn check_figures(before: Game, after: Game) {
  (orders, society) = (before.orders(), after.society)
  var earned = -60
  for person in society.people {
    outfit = society.last_ball.outfits[person.id]
    is_gift = before.register.gowns.has(person.id)
    expect orders.get(person.id) == if is_gift { none } else { outfit?.gown.edition }
    if outfit is some(worn) and worn.maker == :house {
      earned += if worn.lifetime >= 8 { worn.gown.paid } else { worn.gown.paid.ceil_div(2) }
    }
  }

  expect after.cash == before.cash + earned
  expect after.cash == 600 + after.ledger.sum(night => night.change())
  craving =
    all_looks.map(look => society.people.count(person => society.liking(person.id, look) >= 30))
  expect after.history == before.history + [craving]
}

test "in muddled seasons, everyone shops by the rule and sees her idols' gowns" {
  seed = each(10..14)
  var rng = random.new(seed)
  var script = Script(seed)
  while not script.game.is_over() {
    muddle(edit script, edit rng)
    before = copy script.game
    script.attempt(:open_ball)
    check_shopping(before, script.game)
    check_figures(before, script.game)
    expect before.risks_ruin() or not script.game.is_ruined()

    ball = script.game.society.last_ball
    for person in before.society.people {
      for idol in person.idols {
        expect ball.sightings[person.id].first_where(seen => seen.wearer == idol)?.look
          == ball.worn_by(idol)
      }
    }
  }
}
