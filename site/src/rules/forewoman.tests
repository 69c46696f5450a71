import ./diary { played }
import ./game { season_length, with_exclusive }
import ./letters { Letter, term_length }
import ./looks { all_looks }
import ./moves { Plan }
import ./player { play_day, play_morning, play_season }
import ./script { Script, plan_for }

test "the forewoman doesn't ask for a price below £1" {
  // Everyone who craves her Gilt Bell that day likes another gown better.
  var script = play_season(500_260, 14)
  play_morning(edit script)
  for id in script.game.register.window(:house) { script.attempt(:reprice(id, 1)) }
  expect not advice(script.game).ends_with("Try a lower price.")
}

test "she advises a lower price for a craved look just when one would sell it" {
  var script = Script(each(0..4))
  var advised = 0
  for _ in 0..season_length - 2 {
    play_day(edit script)
    script.empty_window()
    for look in all_looks.filter(look => script.game.society.count(look, :craves) >= 5) {
      plan = plan_for(20, look, price: 999)
      if script.game.refusal(:announce(plan)) is not none { continue }
      var game = copy script.game
      game.play(:announce(plan))
      is_advised = advice(game).ends_with("Try a lower price.")
      advised += Int(is_advised)

      game.play(:reprice(game.register.editions.size - 1, 1))
      game.play(:open_ball)
      expect is_advised == (game.ledger.last()?.sold != 0)
    }
  }

  expect advised > 10
}

test "she doesn't suggest gifts when there are none left" {
  var script = play_season(5, 18)
  play_morning(edit script)
  expect script.game.gifts_left == 0
  expect not advice(script.game).ends_with("A few gifts could revive it.")
}

fn after_giving_away(plan: Plan, take game: Game) -> Game {
  id = game.register.editions.size
  game.play(:announce(plan))
  for muse in game.society.muses_for(plan.design.look) { game.play(:give(id, muse)) }
  game
}

test "whatever has been given away, she suggests only what can still be done" {
  set_time_limit(120s)
  var script = Script(5)
  var heard = List<Text>()
  for _ in 0..season_length - 2 {
    play_day(edit script)
    script.empty_window()
    for given in all_looks.filter(look => script.game.can_make(look)) {
      for size in 1..=gifts_per_ball {
        game = after_giving_away(plan_for(size, given), script.game)
        words = advice(game)
        expect game.gifts_left > 0 or not words.contains("gifts")
        for named in all_looks.filter(look => words.contains(look.label())) {
          expect game.refusal(:announce(plan_for(1, named))) is none
        }

        heard.push(words)
      }
    }
  }

  for ending in ["could revive it.", "nobody is selling it."] {
    expect heard.any(words => words.ends_with(ending))
  }
}

const last_advice = "Tonight is the last ball. Sell all that you can"

// `plain` has had the same moves as `engaged`, but for the letter. Returns any advice held back.
fn compare_advice(engaged: Game, plain: Game) -> Text? {
  (words, usual) = (advice(engaged), advice(plain))
  if engaged.commission is some(open) and open.letter.request == :exclusive {
    name = open.letter.look().label()
    expect not words.contains(name)
    if usual == "{last_advice}." { expect words == "{last_advice}, but mind your exclusive." }
    if usual == "{last_advice}." or usual.contains(name) { return usual }
  }

  expect words == usual
  none
}

// Plays a letter's term with the look too dear to sell, and asks for advice with and without it on
// sale. Returns all the advice that was held back.
fn advice_held_back(letter: Letter, take script: Script) -> List<Text> {
  script.empty_window()
  var plain = script.game
  for recipe in plain.recipes_lacked(letter.look()) { plain.play(:learn(recipe)) }
  var engaged = copy plain, held_back = List<Text?>()
  engaged.play(:accept(letter.patron.id))
  held_back.push(compare_advice(engaged, plain))

  id = plain.register.editions.size
  plan = plan_for(5, letter.look(), price: 999)
  (engaged, plain) = (after_giving_away(plan, engaged), after_giving_away(plan, plain))
  for _ in 1..term_length {
    engaged.play(:open_ball)
    plain.play(:open_ball)
    if engaged.is_over() { break }
    held_back.push(compare_advice(engaged, plain))
    withdrawn = [engaged, plain].filter_map(game => played(game, :withdraw(id)))
    held_back.push(compare_advice(withdrawn[0], withdrawn[1]))
  }

  held_back.filter_map(words => words)
}

test "an exclusive changes just the advice to sell its look, and other commissions change none" {
  set_time_limit(120s)
  var held_back = List<Text>()
  for seed in 0..4 {
    var script = Script(seed)
    for _ in 0..season_length {
      for letter in script.game.letters { held_back.append(advice_held_back(letter, script)) }
      play_day(edit script)
    }
  }

  for ending in ["lower price.", "nobody is selling it.", "all that you can."] {
    expect held_back.any(words => words.ends_with(ending))
  }
}

// A patron who misses her pet look craves it, and so doesn't write. That makes this too rare to
// find.
test "she doesn't suggest reviving an exclusive's look either" {
  var revivals = 0
  for seed in 0..8 {
    game = play_season(seed, 16).game
    for look in all_looks.filter(
      look => advice(game).starts_with("People miss the {look.label()}.")
    ) {
      expect compare_advice(with_exclusive(game, look), game) is not none
      revivals += 1
    }
  }

  expect revivals > 0
}
