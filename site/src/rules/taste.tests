import ./script { azure_tulip, rose_bell }

// Neither the Rose Bell nor the Azure Tulip is a pet of hers, so she starts out indifferent to
// both.
const lady = Person {
  id: 30,
  name: "Lady Vane",
  rank: :gentry,
  means: 70,
  pet_shape: :froth,
  pet_sheen: :gilt,
  idols: [],
}

fn on(regard: Regard, look: Look = rose_bell, is_rare: Bool = false) -> Sighting {
  Sighting { wearer: 0, look, regard, is_rare }
}

fn liking_after(balls: List<List<Sighting>>) -> Int {
  var taste = Taste()
  for sightings in balls { taste = taste.after_seeing(sightings) }
  taste.liking(lady, rose_bell)
}

test "one idol is enough to start a craving, and a rare gown does more" {
  expect liking_after([]) == 0
  expect liking_after([[on(:idol)]]) == 36
  expect liking_after([[on(:idol, is_rare: true)]]) == 50
  expect liking_after([[on(:superior)]]) == 8
  expect liking_after([[on(:equal)]]) == -8
}

test "one inferior outweighs any number of idols" {
  expect liking_after([[on(:idol)], [on(:idol), on(:inferior), on(:idol)]]) == -25
}

test "a look that she keeps seeing palls, even with no inferior in it" {
  crowd: List<Sighting> = [on(:idol), on(:equal), on(:equal)]
  expect liking_after([crowd]) == 20
  expect liking_after([crowd, crowd]) == 7
  expect liking_after([crowd, crowd, crowd]) == -39
}

test "time alone changes nothing" {
  expect liking_after([[on(:idol)], [], [], []]) == 36
  expect liking_after([[on(:inferior)], [], [], []]) == -25
}

test "other gowns make her forget a dropped look, and then it's worth more than a new one" {
  others = List.filled(4, on(:equal, look: azure_tulip))
  expect liking_after([[on(:inferior)], others]) == -5
  expect liking_after([[on(:inferior)], others, others]) == 22
  expect liking_after([[on(:inferior)], others, others, [on(:idol)]]) == 58
}

test "even someone who was thoroughly tired of a look falls for it once it's forgotten" {
  dropping = List.filled(1, List.filled(12, on(:inferior)))
  forgetting = List.filled(10, List.filled(1, on(:equal, look: azure_tulip)))
  revival = List.filled(1, List.filled(1, on(:idol)))
  var past = List<List<Sighting>>()
  for _ in 0..2 {
    expect liking_after(past + dropping) == -50
    expect liking_after(past + dropping + forgetting) == 22
    past += dropping + forgetting + revival
    expect liking_after(past) == 58
  }
}

test "she isn't nostalgic for a look that she never dropped" {
  others = List.filled(4, on(:equal, look: azure_tulip))
  expect liking_after([[on(:superior)], others, others]) == 0
}

test "the great look down on plain looks, and everyone has her pets" {
  princess = Person { ..lady, rank: :royalty }
  expect Taste().liking(princess, rose_bell) == -48
  expect Taste().liking(princess, Look { shape: :froth, sheen: :gilt }) == 14
}
