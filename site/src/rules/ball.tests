import ./city { populate }
import ./looks { Shape }
import ./soap { Design, Soap }

// The proofs tie each lifetime to a throw of the dice, but can't say that the dice are fair.
test "of a thousand gowns, about as many last as was advertised" {
  design = Design {
    look: Look { shape: each(Shape.bell, Shape.orrery), sheen: :rose },
    soap: Soap.all[each(0..4)],
  }

  var rng = random.new(1)
  people = populate(edit rng)
  var register = Register()
  id = register.announce(:house, design, 200, 1)
  for person in people { expect register.issue(id, person.id, 0) }

  var lasted = 0
  for _ in 0..5 {
    lasted += Ball.hold(people, register, edit rng).wearers_of(design.look)
  }

  // Fifty is a little over three standard deviations, at even odds.
  leeway = if design.survival_percent() == 100 { 0 } else { 50 }
  expect (lasted - 10 * design.survival_percent()).abs() <= leeway
}
