import ./city { populate }
import ./looks { Shape }
import ./script { rose_bell }
import ./soap { Design, Soap }

// The proofs tie each lifetime to a throw of the dice, but can't say that the dice are fair.
test "of a thousand gowns, about as many last as was advertised" {
  design = Design {
    look: Look { shape: each(Shape.bell, Shape.orrery), sheen: :rose },
    soap: Soap.all[each(0..4)],
  }

  var rng = random.new(1)
  people = populate(edit rng)
  var register = Register()
  id = register.announce(:house, design, 200, 1)
  for person in people { expect register.issue(id, person.id, 0) }

  var lasted = 0
  for _ in 0..5 {
    lasted += Ball.hold(people, register, edit rng).wearers_of(design.look)
  }

  // Fifty is a little over three standard deviations, at even odds.
  leeway = if design.survival_percent() == 100 { 0 } else { 50 }
  expect (lasted - 10 * design.survival_percent()).abs() <= leeway
}

// The proofs say whom she has to see, but not that she sees nobody else, or nobody twice.
test "she sees each gown once, and on at most four strangers from within a rank of her own" {
  var rng = random.new(each(1..4))
  people = populate(edit rng)
  var register = Register()
  design = Design { look: rose_bell, soap: :ambergris }
  id = register.announce(:house, design, 200, 1)
  for person in people { expect register.issue(id, person.id, 0) }

  ball = Ball.hold(people, register, edit rng)
  var most_strangers = 0
  for guest in people {
    met = ball.sightings[guest.id].map(sighting => sighting.wearer)
    strangers =
      met.filter(other => not guest.idols.has(other) and not people[other].idols.has(guest.id))
    expect Set.of(met).size == met.size
    expect strangers.all(other => (Int(people[other].rank) - Int(guest.rank)).abs() <= 1)
    most_strangers = max(most_strangers, strangers.size)
  }

  expect most_strangers == 4
}
