// The people and seasons that several tests share, all in the city of seed 1. Each season stops on
// the morning of a ball.
import random
import ./city { PersonId, populate }
import ./game { Game }
import ./letters { Request }
import ./script { Script, azure_bell, azure_tulip, rose_bell, rose_tulip }

pub fn id_of(name: Str) -> PersonId {
  var rng = random.new(1)
  populate(edit rng).first_where(person => person.name == name)?.id else panic("no such person")
}

// The three most admired of the gentry, who are the grandest that will wear a plain look.
pub const delphine = id_of("Lady Delphine Gossamer")
pub const sidonie = id_of("Lady Sidonie Puffett")
pub const honoria = id_of("Lady Honoria Wisp")

// A save knows them only by number.
expect [delphine, sidonie, honoria] == [48, 52, 59]

// The id that the house's first edition gets, after those of its rivals.
pub fn first_edition() -> Int { Game(1).register.editions.size }

// The opening, in its three stages. First, Rose Bells are announced at £30.
pub fn bells_announced(size: Int = 20) -> Script {
  var script = Script(1)
  script.announce(size, rose_bell)
  script
}

// Then those three ladies are given one each.
pub fn bells_given(size: Int = 20) -> Script {
  var script = bells_announced(size: size)
  for lady in [delphine, sidonie, honoria] { script.play(:give(first_edition(), lady)) }
  script
}

// Then comes the ball, at which only Lady Honoria's bursts.
pub fn opening(size: Int = 20) -> Script {
  var script = bells_given(size: size)
  _ = script.ball()
  script
}

// The first morning, once an edition of one Rose Bell has been announced and given away.
pub fn one_off() -> Script {
  var script = Script(1)
  script.announce(1, rose_bell, gifts: [delphine])
  script
}

// The first morning, once that letter has been accepted.
pub fn accepting(request: Request) -> Script {
  var script = Script(1)
  script.play(:accept(script.game.letters[Int(request)].patron.id))
  script
}

// It's kept at the fourth ball from now.
pub fn good_exclusive() -> Script {
  var script = accepting(:exclusive)
  script.announce(20, azure_tulip, price: 60, gifts: [id_of("Lady Jemima Lather"), delphine])
  script
}

pub fn spoiled_exclusive() -> Script {
  var script = accepting(:exclusive)
  script.announce(1, azure_tulip, gifts: [id_of("Mrs Zenobia Ladle")])
  script
}

pub fn good_craze() -> Script {
  var script = accepting(:craze)
  script.announce(2, rose_bell, gifts: [delphine, sidonie])
  expect script.ball() == 392
  script.announce(20, rose_bell)
  expect script.ball() == 707
  script.announce(40, rose_bell)
  script
}

pub fn lucky_entrance() -> Script {
  var script = accepting(:entrance)
  script.announce(3, azure_bell, price: 42, gifts: [id_of("Lady Zenobia Wisp")])
  expect script.ball() == 388
  script
}

pub fn penniless_entrance() -> Script {
  var script = accepting(:entrance)
  script.announce(2, azure_bell, price: 42, gifts: [id_of("Mrs Mirabel Glisten")])
  expect script.ball() == 392
  script.announce(88, rose_tulip, price: 999, gifts: [id_of("Mrs Jemima Glisten")])
  script
}
