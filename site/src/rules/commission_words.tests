import ./cases { accepting }

test "up to three spoilers are named, and the rest counted" {
  people = Game(1).society.people
  [a, b, c] = people[..3].map(person => person.name) else panic("there are three")
  expect first_names([0, 1], people) == "{a} and {b}"
  expect first_names([0, 1, 2], people) == "{a}, {b} and {c}"
  expect first_names([0, 1, 2, 3], people) == "{a}, {b}, {c} and 1 more"
}

test "a letter names both of the recipes that the house lacks" {
  game = Game(1)
  patron = Person { ..game.society.people[0], pet_shape: :orrery, pet_sheen: :violet }
  letter = Letter { patron, request: :craze, last_ball: 4 }
  expect lack_for(letter, game) == "You lack the recipes for Orrery (£2,600) and Violet (£800)."
  expect (letter.bond(), letter.fee()) == (950, 4750)
}

test "an exclusive is still in reach while every ball that's left could count" {
  var script = accepting(:exclusive)
  _ = script.ball()
  open = script.game.commission else panic("it has three balls left")
  expect progress_of(open, script.game) == "0 of 3 balls so far."
}

test "an entrance that was made in company says so" {
  game = Game(1)
  crowded = Showing { buyers: 2, is_patron_a_buyer: true, spoilers: [30], craving: 9 }
  expect progress_of(Commission { letter: game.letters[2], showings: [crowded] }, game)
    == "At the last ball, she wasn't the only one in it."
}

test "a near miss is told by the nights that could have counted" {
  letters = Game(1).letters
  near = Showing { buyers: 2, is_patron_a_buyer: true, spoilers: [30], craving: 99 }
  unworn = Showing { buyers: 0, is_patron_a_buyer: false, spoilers: [], craving: 140 }
  showings: List<Showing> = [near, unworn, Showing { ..near, craving: 20 }, unworn]
  expect shortfall_of(Commission { letter: letters[1], showings })
    == "After a buyer arrived in the Rose Bell, at most 99 craved it, of the 100 needed."
  expect shortfall_of(Commission { letter: letters[2], showings })
    == "Whenever she arrived in the Azure Bell as a buyer, someone else wore it too."
}
