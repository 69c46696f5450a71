import ./cases { accepting }

test "up to three spoilers are named, and the rest counted" {
  people = Game(1).society.people
  [a, b, c] = people[..3].map(person => person.name) else panic("there are three")
  expect first_names([0, 1], people) == "{a} and {b}"
  expect first_names([0, 1, 2], people) == "{a}, {b} and {c}"
  expect first_names([0, 1, 2, 3], people) == "{a}, {b}, {c} and 1 more"
}

test "a letter names both of the recipes that the house lacks" {
  game = Game(1)
  patron = Person { ..game.society.people[0], pet_shape: :orrery, pet_sheen: :violet }
  letter = Letter { patron, request: :craze, last_ball: 4 }
  expect lack_for(letter, game) == "You lack the recipes for Orrery (£2,600) and Violet (£800)."
  expect (letter.bond(), letter.fee()) == (950, 4750)
}

test "an exclusive is still in reach while every ball that's left could count" {
  var script = accepting(:exclusive)
  _ = script.ball()
  open = script.game.commission else panic("it has three balls left")
  expect progress_of(open, script.game) == "0 of 3 balls so far."
}

test "an entrance that was made in company says so" {
  game = Game(1)
  crowded = Showing { buyers: 2, is_patron_a_buyer: true, spoilers: [30], craving: 9 }
  expect progress_of(Commission { letter: game.letters[2], showings: [crowded] }, game)
    == "At the last ball, she wasn't the only one in it."
}
