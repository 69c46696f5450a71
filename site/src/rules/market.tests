import ./script { azure_bell, rose_bell, rose_tulip }
import ./soap { Design }
import ./taste { Sighting }

const adored = Design { look: rose_bell, soap: :suds }
const liked = Design { look: rose_tulip, soap: :suds }
const unseen = Design { look: azure_bell, soap: :suds }

const lady = Person {
  id: 0,
  name: "Lady Vane",
  rank: :gentry,
  means: 70,
  pet_shape: :froth,
  pet_sheen: :gilt,
  idols: [],
}

fn her_taste() -> Taste {
  Taste().after_seeing([
    Sighting { wearer: 1, look: adored.look, regard: :idol, is_rare: true },
    Sighting { wearer: 2, look: liked.look, regard: :idol, is_rare: false },
  ])
}

fn offer(design: Design, price: Int, size: Int = 10) -> Edition {
  Edition { maker: :house, design, size, price }
}

test "she buys the look that she likes best, and not the cheapest" {
  expect choose([offer(liked, 5), offer(adored, 70), offer(unseen, 1)], lady, her_taste()) == 1
}

test "she settles for her second choice when the first is a pound too dear" {
  expect choose([offer(liked, 5), offer(adored, 71)], lady, her_taste()) == 0
}

test "she buys nothing that she doesn't crave" {
  expect choose([offer(unseen, 1)], lady, her_taste()) is none
  expect choose([], lady, her_taste()) is none
}

test "of one look she takes the rarer edition, and then the cheaper" {
  offers = [offer(liked, 5, size: 80), offer(liked, 60), offer(liked, 50), offer(liked, 55)]
  expect choose(offers, lady, her_taste()) == 2
}

test "the first in precedence empty an edition, and the next turn to another" {
  var register = Register()
  best = register.announce(:house, adored, 3, 70)
  second = register.announce(:couturier, liked, 2, 40)
  expect register.issue(best, 1, 0)
  open_shops(edit register, List.filled(population, lady), List.filled(population, her_taste()))
  expect register.editions[best].owners == [1, 0, 2]
  expect register.editions[second].owners == [3, 4]
  expect register.gowns.values().map(gown => gown.paid) == [0, 70, 70, 40, 40]
}
