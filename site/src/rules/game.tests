import ./cases { bells_announced, delphine, first_edition, opening, sidonie }
import ./looks { Look }
import ./player { play_morning }
import ./script { Script, azure_bell, azure_tulip, plan_for, rose_bell, rose_tulip }
import ./soap { Design, Soap }

test "an edition costs a wand and all of its soap" {
  game = bells_announced().game
  expect game.cash == 600 - 40 - 20 * 4
  expect game.refusal(:announce(plan_for(110, rose_tulip))) is none
  expect game.refusal(:announce(plan_for(111, rose_tulip))) == :too_dear
}

test "a recipe is paid for once, and unlocks its shape" {
  var game = Game(1)
  mermaids = plan_for(20, Look { shape: :mermaid, sheen: :rose })
  expect game.refusal(:announce(mermaids)) == :unknown_recipe
  expect game.refusal(:learn(:shape(:froth))) == :too_dear
  for _ in 0..2 { game.play(:learn(:shape(:mermaid))) }
  expect game.cash == 300
  expect game.refusal(:announce(mermaids)) is none
}

test "the window holds three different looks" {
  var (game, first) = (bells_announced().game, first_edition())
  expect game.refusal(:announce(plan_for(20, rose_bell))) == :already_on_sale
  game.play(:announce(plan_for(20, azure_bell)))
  game.play(:announce(plan_for(20, rose_tulip)))
  expect game.refusal(:announce(plan_for(20, azure_tulip))) == :window_full
  game.play(:withdraw(first))
  expect game.refusal(:announce(plan_for(20, azure_tulip))) is none
  expect game.refusal(:reprice(first, 5)) == :not_on_sale
}

test "three people can each be given one gown that they'd wear" {
  var (game, id) = (bells_announced().game, first_edition())
  expect game.refusal(:give(id, 10)) == :unwanted
  for person in 30..33 { game.play(:give(id, person)) }
  expect game.refusal(:give(id, 30)) == :already_dressed
  expect game.refusal(:give(id, 33)) == :no_gifts_left
  expect game.register.editions[id].left() == 17
  game.play(:open_ball)
  expect game.gifts_left == 3 and game.cash == 480 - 60
}

test "the order book foretells the sales, and a burst gown is half refunded" {
  var (game, id) = (Game(1), first_edition())

  // The price is odd, so that a refund has to be rounded.
  game.play(:announce(plan_for(20, rose_bell, price: 31)))
  for person in [30, 40, 50] { game.play(:give(id, person)) }
  game.play(:open_ball)
  orders = game.orders()
  buyers = orders.keys().filter(buyer => orders.get(buyer) == id)
  game.play(:open_ball)

  burst = buyers.count(buyer => game.society.last_ball.worn_by(buyer) is none)
  expect 0 < burst < buyers.size
  expect game.register.editions[id].owners[3..] == buyers
  expect game.cash == 420 + 31 * buyers.size - 15 * burst - 60
}

test "a house that can't pay its rent is closed" {
  var game = Game(1)
  for _ in 0..10 { game.play(:open_ball) }
  expect game.cash == 0 and not game.is_over()
  game.play(:open_ball)
  expect game.is_ruined() and game.refusal(:open_ball) == :season_over
}

test "ruin is risked unless the rent is safe even if every gown bursts" {
  var game = opening().game
  game.play(:announce(plan_for(95, azure_tulip)))
  expect game.cash == 0

  // Seventeen gowns will be sold. After a refund, £7 leaves £4 and £6 leaves £3.
  game.play(:reprice(first_edition(), 7))
  expect not game.risks_ruin()
  game.play(:reprice(first_edition(), 6))
  expect game.risks_ruin()
}

fn next_throw(game: Game) -> Int {
  var dice = copy game.rng
  dice.below(1_000_000_000)
}

test "no ball leaves its dice for the next one to throw again" {
  var game = Game(each(1..4))
  while not game.is_over() {
    before = next_throw(game)
    game.play(:open_ball)
    expect next_throw(game) != before
  }
}

test "two ladies can't each have Rose Bell no. 1 of 1 for one ball" {
  var game = Game(1)
  for person in [delphine, sidonie] {
    game.play(:announce(plan_for(1, rose_bell)))
    game.play(:give(game.register.editions.size - 1, person))
  }

  expect game.register.gowns.has(delphine) and not game.register.gowns.has(sidonie)
  expect game.cash == 556
}

test "a gift bars its look in any soap or size, even if the window is full too" {
  var game = Game(1)
  game.play(:learn(:soap(:castile)))
  game.play(:announce(plan_for(2, rose_bell)))
  id = game.register.editions.size - 1
  game.play(:give(id, delphine))
  design = Design { look: rose_bell, soap: each(Soap.suds, Soap.castile) }
  again = Move.announce(Plan { design, size: each(1, 200), price: 30 })
  expect game.refusal(again) == :already_on_sale
  game.play(:withdraw(id))
  expect game.refusal(again) == :already_given

  game.play(:announce(plan_for(1, azure_bell)))
  game.play(:announce(plan_for(1, rose_tulip)))
  game.play(:announce(plan_for(1, azure_tulip)))
  expect game.register.window(:house).size == 3 and game.refusal(again) == :already_given
}

test "on any day, an edition that's promised for after the ball can then be announced" {
  var script = Script(each(0..3))
  var promises = 0
  for _ in 0..season_length {
    play_morning(edit script)
    var emptied = copy script
    emptied.empty_window()
    game = emptied.game
    tomorrow = played(game, :open_ball) else panic("the season isn't over")
    for look in all_looks {
      move = Move.announce(plan_for(1, look))
      why = game.refusal(move) else continue
      if not why.reason.contains("after the ball") { continue }
      expect tomorrow.refusal(move) is none
      promises += 1
    }

    script.attempt(:open_ball)
  }

  expect promises >= season_length - 1
}

test "a ball's accounts have that day's recipes and editions, and no earlier day's" {
  var (game, id) = (bells_announced().game, first_edition())
  for move in [Move.learn(:soap(:castile)), :withdraw(id), :open_ball, :open_ball] {
    game.play(move)
  }

  expect game.ledger.map(night => (night.spent, night.change())) == [(470, -530), (0, -60)]
  expect game.cash == 10
}

// A term's first morning, with an exclusive of this look open, whether or not anyone asked for it.
pub fn with_exclusive(take game: Game, look: Look) -> Game {
  patron = game.society.people.first_where(person => person.pet_look() == look)
    else panic("nobody loves it")
  letter = Letter { patron, request: :exclusive, last_ball: game.ledger.size + 4 }
  Game { ..game, commission: Commission { letter } }
}
