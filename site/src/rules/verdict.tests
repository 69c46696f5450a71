import ./register { Maker }
import ./soap { Design }

test "a signature look adds up the house's editions, and leaves out its rivals'" {
  var register = Register()
  expect signature_look(register) is none
  for (maker, look, made) in [
    (Maker.house, 0, 3),
    (Maker.house, 1, 2),
    (Maker.house, 1, 2),
    (Maker.copyist, 0, 9),
  ] {
    id = register.announce(maker, Design { look: all_looks[look], soap: :suds }, 10, 5)
    for owner in 0..made { expect register.issue(id, owner, 5) }
    register.withdraw(id)
    register.burst_all()
  }

  expect signature_look(register) == all_looks[1]
}
