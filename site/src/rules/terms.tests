// Whole terms, in which a player chases each letter, checked against a plain model.
import random { Rng }
import ./commission { Ending }
import ./game { Game, season_length }
import ./letters { Letter, Request }
import ./moves { Plan }
import ./player { play_day }
import ./script { Script }
import ./soap { Design, Soap }

// A rough try at a letter: a fresh edition each morning, and gifts while few crave it.
fn chase(letter: Letter, edit script: Script, edit rng: Rng) {
  look = letter.look()
  script.empty_window()
  for recipe in script.game.recipes_lacked(look) { script.attempt(:learn(recipe)) }
  soap = Soap.all.last_where(soap => script.game.knows(:soap(soap))) else return
  (size, price) = match letter.request {
    :exclusive => (4 + rng.below(5), letter.patron.rank.least_means - rng.below(2) * 20)
    :craze => (20 + rng.below(30), 20)
    :entrance => (1 + rng.below(2), letter.patron.means)
  }

  id = script.game.register.editions.size
  script.attempt(:announce(Plan { design: Design { look, soap }, size, price }))
  if letter.request == :entrance {
    if script.game.society.mood(letter.patron.id, look) == :craves { return }
    script.attempt(:give(id, letter.patron.idols[rng.below(2)]))
  } else if script.game.society.count(look, :craves) < 10 {
    for muse in script.game.society.muses_for(look) { script.attempt(:give(id, muse)) }
  }
}

// The terms in README.md's table. `nights` has the game before and after each ball so far.
fn plain_ending(letter: Letter, nights: [(Game, Game)]) -> Ending? {
  (patron, look) = (letter.patron, letter.look())
  var good_balls = 0
  for (morning, after) in nights {
    ball = after.society.last_ball
    arrivals = after.society.people.filter(guest => ball.worn_by(guest.id) == look)
    buyers = arrivals.filter(guest => {
      ball.outfits[guest.id]?.maker == :house and not morning.register.gowns.has(guest.id)
    })

    if buyers.size >= 3 { good_balls += 1 }
    match letter.request {
      :exclusive if arrivals.any(guest => Int(guest.rank) > Int(patron.rank)) => return :spoiled
      :exclusive if good_balls == 3 => return :kept
      :craze if buyers.size >= 1 and after.history[after.history.size - 1][look.index()] >= 100 =>
        return :kept
      :entrance if arrivals == [patron] and buyers == [patron] => return :kept
      else => {}
    }
  }

  if nights.size == 4 { return :expired }
  if nights.any(((_, after)) => after.cash < 0) { :ruined } else { none }
}

// The forecast has everyone who had the look that night, whether or not her gown lasted.
fn check_forecast(letter: Letter, morning: Game, after: Game) {
  (patron, outfits) = (letter.patron, after.society.last_ball.outfits)
  owners = after.society.people.filter(guest => outfits[guest.id]?.look == letter.look())
  buyers = owners.filter(guest => {
    outfits[guest.id]?.maker == :house and not morning.register.gowns.has(guest.id)
  })

  spoilers = match letter.request {
    :exclusive => owners.filter(guest => Int(guest.rank) > Int(patron.rank))
    :craze => []
    :entrance => owners.filter(guest => guest != patron)
  }

  forecast = morning.forecast(letter)
  expect forecast.buyers == buyers.size and forecast.is_patron_a_buyer == buyers.has(patron)
  expect forecast.spoilers == spoilers.map(guest => guest.id)
}

// Plays until the commission is settled, beside a twin who makes the same moves without it.
fn try_letter(letter: Letter, start: Game, edit rng: Rng) -> Ending {
  var script = Script { game: start }, twin = copy start
  script.game.play(:accept(letter.patron.id))
  var nights = List<(Game, Game)>()
  loop {
    script.moves.clear()
    chase(letter, edit script, edit rng)
    morning = copy script.game
    script.attempt(:open_ball)
    check_forecast(letter, morning, script.game)
    nights.push((morning, script.game))
    for move in script.moves { twin.play(move) }

    game = script.game
    ending = plain_ending(letter, nights)
    expect (game.commission is none) == (ending is not none)
    expect game.settlements.last()?.ending == ending

    times = match letter.request {
      :exclusive => 4
      :craze => 5
      :entrance => 2
    }

    paid = if ending == :kept { (1 + times) * letter.bond() } else { 0 }
    expect game.ledger.last()?.commission == paid and game.cash == twin.cash - letter.bond() + paid
    expect game.cash == 600 + game.ledger.sum(night => night.change())
    expect game.society.tastes == twin.society.tastes
    expect game.society.last_ball.outfits == twin.society.last_ball.outfits
    expect game.register.editions == twin.register.editions
    if ending is some(ended) { return ended }
  }
}

test "every letter of a season is settled by its terms, and changes nothing but money" {
  var seen = Set<(Request, Ending)>()
  for seed in 1..=5 {
    var rng = random.new(seed)
    var script = Script(seed)
    for _ in 0..season_length {
      for letter in script.game.letters {
        seen.add((letter.request, try_letter(letter, script.game, edit rng)))
      }

      play_day(edit script)
    }
  }

  for request in Request.all {
    expect seen.has((request, :kept)) and seen.has((request, :expired))
  }

  expect seen.has((:exclusive, :spoiled))
}
