// How people shop on the day of a ball.
import ./city { Person, PersonId, population }
import ./register { Edition, Gown, Register, keeps_promises }
import ./taste { Taste, craving }

spec fn is_within_reach(edition: Edition, person: Person) -> Bool {
  not edition.is_withdrawn and edition.owners.size < edition.size and edition.price <= person.means
}

// Whether nothing that she could buy pleases her more than `liking`.
spec fn has_nothing_above(editions: [Edition], person: Person, taste: Taste, liking: Int) -> Bool {
  every edition in editions {
    if is_within_reach(edition, person) { taste.liking(person, edition.design.look) <= liking }
  }
}

// The id of the edition that she buys from, if she craves any that she can afford.
pub fn choose(editions: [Edition], person: Person, taste: Taste) -> Int? {
  claim if result is some(id) {
    0 <= id < editions.size
      and is_within_reach(editions[id], person)
      and taste.liking(person, editions[id].design.look) >= craving
      and has_nothing_above(editions, person, taste, taste.liking(person, editions[id].design.look))
  } else {
    has_nothing_above(editions, person, taste, craving - 1)
  }

  var best: Int? = none
  var best_liking = craving - 1
  for id, edition in editions {
    // Nothing that she has passed over pleases her more than the best so far.
    invariant has_nothing_above(editions[..id], person, taste, best_liking)
    invariant if best is some(at) {
      0 <= at < id
        and is_within_reach(editions[at], person)
        and best_liking == taste.liking(person, editions[at].design.look)
        and best_liking >= craving
    } else {
      best_liking == craving - 1
    }

    if not edition.is_on_sale() or edition.price > person.means { continue }
    liking = taste.liking(person, edition.design.look)
    wins_tie =
      liking == best_liking and best is some(other) and is_better_buy(edition, editions[other])
    if liking > best_liking or wins_tie {
      best = id
      best_liking = liking
    }
  }

  best
}

// Of two that she likes as much, a climber takes the rarer, and only then the cheaper.
fn is_better_buy(one: Edition, other: Edition) -> Bool {
  (one.size, one.price) < (other.size, other.price)
}

// Everyone who has no gown yet is served, in order of precedence.
pub fn open_shops(edit register: Register, people: [Person], tastes: [Taste]) {
  require people.size == population and tastes.size == population
  claim keeps_promises(old register.editions, register.editions)
  claim has_only_sold(old register, register)
  claim every id: PersonId {
    was_served(old register, register, id, people[id], tastes[id])
  }

  for id in 0..population {
    invariant keeps_promises(old register.editions, register.editions)
    invariant has_only_sold(old register, register)
    invariant every holder, _ in register.gowns { holder < id or (old register.gowns).has(holder) }
    invariant every served in 0..id {
      was_served(old register, register, served, people[served], tastes[served])
    }

    if register.gowns.has(id) { continue }
    chosen = choose(register.editions, people[id], tastes[id]) else continue
    _ = register.issue(chosen, id, register.editions[chosen].price)
  }
}

// No edition was announced, repriced or withdrawn, nobody lost a gown that she'd been given, and
// each gown that left the stock is in its buyer's hands.
pub spec fn has_only_sold(morning: Register, evening: Register) -> Bool {
  evening.editions.size == morning.editions.size
    and (every holder, gown in morning.gowns { evening.gowns.get(holder) == gown })
    and every id, was in morning.editions {
      now = evening.editions[id]
      now.price == was.price
        and now.is_withdrawn == was.is_withdrawn
        and every at in was.owners.size..now.owners.size {
          evening.gowns.get(now.owners[at]) is some(gown)
            and gown.edition == id
            and gown.number == at + 1
        }
    }
}

// Unless she had a gift, she bought her favourite, or else there was nothing that she craved.
pub spec fn was_served(
  morning: Register,
  evening: Register,
  id: PersonId,
  person: Person,
  taste: Taste,
) -> Bool {
  if morning.gowns.has(id) { return true }
  gown = evening.gowns.get(id)
    else return missed_nothing_above(morning, evening, id, person, taste, craving - 1)
  bought = morning.editions.get(gown.edition) else return false
  liking = taste.liking(person, bought.design.look)
  is_within_reach(bought, person)
    and gown.number > bought.owners.size
    and gown.paid == bought.price
    and liking >= craving
    and missed_nothing_above(morning, evening, id, person, taste, liking)
}

// When her turn came, the shops had whatever is still left, and whatever went to someone after her.
spec fn missed_nothing_above(
  morning: Register,
  evening: Register,
  id: PersonId,
  person: Person,
  taste: Taste,
  liking: Int,
) -> Bool {
  has_nothing_above(evening.editions, person, taste, liking)
    and every later, gown in evening.gowns {
      if later > id and not morning.gowns.has(later) {
        morning.editions.get(gown.edition) is some(sold)
          and (sold.price > person.means or taste.liking(person, sold.design.look) <= liking)
      }
    }
}
