import random
import ./city { admirers_of }
import ./register { Register }
import ./soap { Design, Soap }

const look = Look { shape: :orrery, sheen: :gilt }

// A new society, after a ball at which only these people had gowns.
fn after_dressing(wearers: [PersonId], soap: Soap, seed: Int) -> Society {
  var rng = random.new(seed)
  var society = Society(edit rng)
  var register = Register()
  id = register.announce(:house, Design { look, soap }, 20, 1)
  for wearer in wearers { expect register.issue(id, wearer, 0) }
  society.attend(Ball.hold(society.people, register, edit rng))
  society
}

test "a countess's gown is craved by her admirers, and dropped by her betters who see it" {
  society = after_dressing([15], :ambergris, each(0..4))
  admirers = admirers_of(society.people, 15)
  expect not admirers.is_empty()
  for id in admirers { expect society.mood(id, look) == :craves }
  for id in society.people[15].idols[..2] { expect society.mood(id, look) == :off_it }
  expect society.last_ball.wearers_of(look) == 1
}

test "nobody sees her own gown, and no merchant or clerk meets a countess" {
  society = after_dressing([15], :ambergris, each(0..4))
  expect society.tastes[15] == Taste()
  for id in 61..200 { expect society.tastes[id] == Taste() }
}

test "a gown that bursts on the way changes nobody's taste" {
  var bursts = 0
  for seed in 0..10 {
    society = after_dressing([2], :suds, seed)
    has_burst = society.last_ball.worn_by(2) is none
    expect society.tastes.all(taste => taste == Taste()) == has_burst
    bursts += Int(has_burst)
  }

  expect 0 < bursts < 10
}
