// Seasons in the city of seed 1 that several tests share. Each stops on the morning of a ball.
import ./letters { Request }
import ./script { Script, azure_bell, azure_tulip, rose_bell, rose_tulip }

// The first morning, once that letter has been accepted.
pub fn accepting(request: Request) -> Script {
  var script = Script(1)
  script.play(:accept(script.game.letters[Int(request)].patron.id))
  script
}

// It's kept at the fourth ball from now.
pub fn good_exclusive() -> Script {
  var script = accepting(:exclusive)
  script.announce(20, azure_tulip, price: 60, gifts: [
    "Lady Jemima Lather",
    "Lady Delphine Gossamer",
  ])
  script
}

pub fn spoiled_exclusive() -> Script {
  var script = accepting(:exclusive)
  script.announce(1, azure_tulip, gifts: ["Mrs Zenobia Ladle"])
  script
}

pub fn good_craze() -> Script {
  var script = accepting(:craze)
  script.announce(2, rose_bell, gifts: ["Lady Delphine Gossamer", "Lady Sidonie Puffett"])
  expect script.ball() == 392
  script.announce(20, rose_bell)
  expect script.ball() == 707
  script.announce(40, rose_bell)
  script
}

pub fn lucky_entrance() -> Script {
  var script = accepting(:entrance)
  script.announce(3, azure_bell, price: 42, gifts: ["Lady Zenobia Wisp"])
  expect script.ball() == 388
  script
}

pub fn penniless_entrance() -> Script {
  var script = accepting(:entrance)
  script.announce(2, azure_bell, price: 42, gifts: ["Mrs Mirabel Glisten"])
  expect script.ball() == 392
  script.announce(88, rose_tulip, price: 999, gifts: ["Mrs Jemima Glisten"])
  script
}

// The morning after three Rose Bells were given, of which only Lady Honoria Wisp's burst.
pub fn burst_gift(size: Int = 20) -> Script {
  var script = Script(1)
  script.announce(size, rose_bell, gifts: [
    "Lady Delphine Gossamer",
    "Lady Sidonie Puffett",
    "Lady Honoria Wisp",
  ])
  _ = script.ball()
  script
}
