import ./script { rose_bell }

const design = Design { look: rose_bell, soap: :suds }

test "gifts and sales are numbered together, and stop at the announced size" {
  var register = Register()
  id = register.announce(:house, design, 2, 30)
  expect register.issue(id, 7, 0) and register.issue(id, 9, 30)
  expect not register.issue(id, 11, 30)
  expect register.gowns.get(9) == Gown { edition: id, number: 2, paid: 30 }
  expect register.window(:house).is_empty()
}

test "a burst gown doesn't go back into stock" {
  var register = Register()
  id = register.announce(:house, design, 2, 30)
  expect register.issue(id, 7, 30)
  expect not register.issue(id, 7, 30)
  register.burst_all()
  expect register.issue(id, 7, 30)
  register.burst_all()
  expect not register.issue(id, 7, 30)
}

test "a window has only its own house's editions, until they're withdrawn" {
  var register = Register()
  ours = register.announce(:house, design, 5, 30)
  theirs = register.announce(:copyist, design, 5, 10)
  expect register.window(:house) == [ours]
  register.withdraw(ours)
  expect register.window(:house).is_empty() and register.window(:copyist) == [theirs]
  expect not register.issue(ours, 7, 30)
}

test "a rival's gown of a look isn't the house's" {
  var register = Register()
  id = register.announce(:couturier, design, 1, 30)
  expect register.issue(id, 7, 0)
  expect register.has_gown_of(:couturier, design.look)
  expect not register.has_gown_of(:house, design.look)
}
