// How people shop on the day of a ball.
import ./city { Person, PersonId, population }
import ./register { Edition, Gown, Register, keeps_promises }
import ./taste { Taste, craving }

spec fn is_within_reach(edition: Edition, person: Person) -> Bool {
  not edition.is_withdrawn and edition.owners.size < edition.size and edition.price <= person.means
}

// Whether nothing that she could buy pleases her more than `liking`.
spec fn has_nothing_above(editions: [Edition], person: Person, taste: Taste, liking: Int) -> Bool {
  every edition in editions {
    if is_within_reach(edition, person) { taste.liking(person, edition.design.look) <= liking }
  }
}

// The id of the edition that she buys from, if she craves any that she can afford.
pub fn choose(editions: [Edition], person: Person, taste: Taste) -> Int? {
  claim if result is some(id) {
    0 <= id < editions.size
      and is_within_reach(editions[id], person)
      and taste.liking(person, editions[id].design.look) >= craving
      and has_nothing_above(editions, person, taste, taste.liking(person, editions[id].design.look))
  } else {
    has_nothing_above(editions, person, taste, craving - 1)
  }

  var best: Int? = none
  var best_liking = craving - 1
  for id, edition in editions {
    // Nothing that she has passed over pleases her more than the best so far.
    invariant has_nothing_above(editions[..id], person, taste, best_liking)
    invariant if best is some(at) {
      0 <= at < id
        and is_within_reach(editions[at], person)
        and best_liking == taste.liking(person, editions[at].design.look)
        and best_liking >= craving
    } else {
      best_liking == craving - 1
    }

    if not edition.is_on_sale() or edition.price > person.means { continue }
    liking = taste.liking(person, edition.design.look)
    wins_tie =
      liking == best_liking and best is some(other) and is_better_buy(edition, editions[other])
    if liking > best_liking or wins_tie {
      best = id
      best_liking = liking
    }
  }

  best
}

// Of two that she likes as much, a climber takes the rarer, and only then the cheaper.
fn is_better_buy(one: Edition, other: Edition) -> Bool {
  (one.size, one.price) < (other.size, other.price)
}

// Everyone who has no gown yet is served, in order of precedence.
pub fn open_shops(edit register: Register, people: [Person], tastes: [Taste]) {
  require people.size == population and tastes.size == population
  claim keeps_promises(old register.editions, register.editions)

  // Nobody loses a gown that she was given.
  claim every id, gown in old register.gowns { register.gowns.get(id) == gown }

  // A buyer pays the marked price, can afford it, and leaves nothing behind that she likes better.
  claim every id, gown in register.gowns {
    (old register.gowns).has(id) or is_good_buy(register.editions, people[id], tastes[id], gown)
  }

  // Nobody goes without while there's something that she craves and can afford.
  claim every id: PersonId {
    register.gowns.has(id)
      or has_nothing_above(register.editions, people[id], tastes[id], craving - 1)
  }

  for id in 0..population {
    invariant every served in 0..id {
      register.gowns.has(served)
        or has_nothing_above(register.editions, people[served], tastes[served], craving - 1)
    }

    if register.gowns.has(id) { continue }
    chosen = choose(register.editions, people[id], tastes[id]) else continue
    _ = register.issue(chosen, id, register.editions[chosen].price)
  }
}

spec fn is_good_buy(editions: [Edition], person: Person, taste: Taste, gown: Gown) -> Bool {
  bought = editions.get(gown.edition) else return false
  gown.paid == bought.price
    and gown.paid <= person.means
    and has_nothing_above(editions, person, taste, taste.liking(person, bought.design.look))
}
