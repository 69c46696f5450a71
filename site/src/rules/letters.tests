import ./city { PersonId }
import ./game { season_length }
import ./player { play_day }
import ./script { Script, plan_for, rose_bell }

fn summaries(game: Game) -> List<Text> {
  game.letters.map(letter => {
    "{letter.patron.name}, {letter.request.name}, {letter.look().label()}, {letter.bond()}, {letter.fee()}"
  })
}

test "the first morning's letters stay as they came, whatever is spent, until the ball" {
  var game = Game(1)
  first: List<Text> = [
    "Lady Delphine Gossamer, exclusive, Azure Tulip, 100, 400",
    "Lady Lavinia Puffett, craze, Rose Bell, 100, 500",
    "Mrs Zenobia Ladle, entrance, Azure Bell, 100, 200",
  ]
  expect summaries(game) == first and game.letters.all(letter => letter.last_ball == 4)

  game.play(:learn(:soap(:castile)))
  game.play(:announce(plan_for(28, rose_bell)))
  expect game.cash == 98 and summaries(game) == first
  game.play(:open_ball)
  expect game.letters.is_empty()
}

test "a look that takes exactly half the purse is still asked for" {
  var game = Game(1)
  size = each(30, 31)
  game.play(:announce(plan_for(size, rose_bell, price: 999)))
  for _ in 0..4 { game.play(:open_ball) }
  expect (game.cash, game.letters.size) == if size == 30 { (200, 2) } else { (196, 0) }
}

// README.md's rule for who writes: each letter is from the first person who meets all of it.
fn plain_writers(game: Game, past: [PersonId]) -> List<Person> {
  var writers = List<Person>()
  for _ in 0..3 {
    writer = game.society.people.first_where(person => {
      (shape, sheen) = (person.pet_shape, person.pet_sheen)
      var outlay = 100 + (shape.recipe_price + sheen.recipe_price) / 4
      if not game.knows(:shape(shape)) { outlay += shape.recipe_price }
      if not game.knows(:sheen(sheen)) { outlay += sheen.recipe_price }
      person.rank != :clerks
        and not past.has(person.id)
        and shape.finery + sheen.finery >= person.rank.standard
        and game.society.people.all(
          other => game.society.liking(other.id, Look { shape, sheen }) < 30
        )
        and writers.all(earlier => (earlier.pet_shape, earlier.pet_sheen) != (shape, sheen))
        and F64(outlay) <= F64(game.cash) / 2.0
    }) else break

    writers.push(writer)
  }

  writers
}

test "through a season, letters come just on a term's first morning, from the right people" {
  var script = Script(each(1..=4))
  var past = List<PersonId>()
  for held in 0..=season_length {
    writers = if held is 0 | 4 | 8 | 12 | 16 { plain_writers(script.game, past) } else { [] }
    expect script.game.letters.map(letter => letter.patron) == writers
    for at, letter in script.game.letters {
      expect letter.request == [Request.exclusive, :craze, :entrance][at]
      expect letter.last_ball == held + 4
      past.push(letter.patron.id)
    }

    play_day(edit script)
  }

  expect past.size > 9
}
