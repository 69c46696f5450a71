// What the claims about commissions mean. Like rulebook.stet, it never runs, and says again what
// the code does on purpose.
import ./ball { Outfit }
import ./city { Person, PersonId }
import ./commission { Commission, Showing }
import ./game { Game }
import ./letters { Letter, Request }
import ./looks { Look }
import ./society { Society }
import ./taste { craving }

pub spec fn bond_of(patron: Person) -> Int {
  100 + (patron.pet_shape.recipe_price + patron.pet_sheen.recipe_price) / 4
}

spec fn look_of(patron: Person) -> Look {
  Look { shape: patron.pet_shape, sheen: patron.pet_sheen }
}

spec fn count_craving(look: Look, society: Society) -> Int {
  society.people.count(person => society.liking(person.id, look) >= craving)
}

// `past` is everyone who wrote before this morning.
spec fn may_write(person: Person, past: [PersonId], game: Game) -> Bool {
  (shape, sheen) = (person.pet_shape, person.pet_sheen)
  outlay = bond_of(person)
    + (if game.knows(:shape(shape)) { 0 } else { shape.recipe_price })
    + (if game.knows(:sheen(sheen)) { 0 } else { sheen.recipe_price })
  person.rank != :clerks
    and not past.has(person.id)
    and shape.finery + sheen.finery >= person.rank.standard
    and count_craving(look_of(person), game.society) == 0
    and 2 * outlay <= game.cash
}

// Each is from someone who may write, in order of precedence, and about a look of its own.
pub spec fn are_from_fit_writers(letters: [Letter], past: [PersonId], game: Game) -> Bool {
  letters.size <= 3 and every at, letter in letters {
    letter.patron == game.society.people[letter.patron.id]
      and may_write(letter.patron, past, game)
      and letter.request == [Request.exclusive, :craze, :entrance][at]
      and letter.last_ball == game.ledger.size + 4
      and every earlier in letters[..at] {
        earlier.patron.id < letter.patron.id and look_of(earlier.patron) != look_of(letter.patron)
      }
  }
}

// If she may write, then she has, unless those before her took her look or all three letters.
pub spec fn had_her_turn(person: Person, letters: [Letter], past: [PersonId], game: Game) -> Bool {
  not may_write(person, past, game)
    or (letters.size == 3 and letters[2].patron.id < person.id)
    or any letter in letters {
      letter.patron.id <= person.id and look_of(letter.patron) == look_of(person)
    }
}

pub spec fn are_due(letters: [Letter], past: [PersonId], game: Game) -> Bool {
  if game.cash < 0 or game.ledger.size is not 0 | 4 | 8 | 12 | 16 { return letters.is_empty() }
  are_from_fit_writers(letters, past, game)
    and every person in game.society.people { had_her_turn(person, letters, past, game) }
}

pub spec fn has_received_letters(past: [PersonId], game: Game) -> Bool {
  are_due(game.letters, past, game)
    and game.writers == past + game.letters.map(letter => letter.patron.id)
}

spec fn arrived_in(look: Look, guest: Person, outfits: [Outfit?]) -> Bool {
  outfits[guest.id] is some(outfit) and outfit.look == look and outfit.lifetime >= 8
}

spec fn arrived_as_buyer(look: Look, guest: Person, outfits: [Outfit?]) -> Bool {
  arrived_in(look, guest, outfits)
    and outfits[guest.id] is some(outfit)
    and outfit.maker == :house
    and outfit.gown.paid > 0
}

// It has what really happened at a ball to which these outfits went.
pub spec fn is_true_showing(
  showing: Showing,
  letter: Letter,
  outfits: [Outfit?],
  society: Society,
) -> Bool {
  (patron, look) = (letter.patron, look_of(letter.patron))
  is_unspoiled = every guest in society.people {
    not arrived_in(look, guest, outfits) or match letter.request {
      :exclusive => Int(guest.rank) <= Int(patron.rank)
      :craze => true
      :entrance => guest.id == patron.id
    }
  }

  showing.buyers == society.people.count(guest => arrived_as_buyer(look, guest, outfits))
    and showing.is_patron_a_buyer == arrived_as_buyer(look, patron, outfits)
    and showing.spoilers.is_empty() == is_unspoiled
    and showing.craving == count_craving(look, society)
}

spec fn is_spoiled(request: Request, showings: [Showing]) -> Bool {
  request == :exclusive and any showing in showings { not showing.spoilers.is_empty() }
}

spec fn are_terms_met(request: Request, showings: [Showing]) -> Bool {
  match request {
    :exclusive =>
      showings.count(showing => showing.buyers >= 3) >= 3 and not is_spoiled(request, showings)
    :craze => any showing in showings { showing.buyers >= 1 and showing.craving >= 100 }
    :entrance => any showing in showings {
      showing.is_patron_a_buyer and showing.spoilers.is_empty()
    }
  }
}

// The bond and the fee if its terms were met, and otherwise nothing.
pub spec fn due_for(commission: Commission) -> Int {
  Commission { letter, showings } = commission
  if not are_terms_met(letter.request, showings) { return 0 }
  bond = bond_of(letter.patron)
  match letter.request {
    :exclusive => bond + 4 * bond
    :craze => bond + 5 * bond
    :entrance => bond + 2 * bond
  }
}

pub spec fn is_undecided(commission: Commission) -> Bool {
  Commission { letter, showings } = commission
  showings.size < 4
    and not are_terms_met(letter.request, showings)
    and not is_spoiled(letter.request, showings)
}

// The number of the last ball that it has been judged at.
pub spec fn judged_until(commission: Commission) -> Int {
  commission.letter.last_ball - 4 + commission.showings.size
}

// What an allowed ball does to the open commission, and what that pays.
pub spec fn has_judged(before: Game, after: Game) -> Bool {
  night = after.ledger.last() else return false
  was = before.commission
    else return after.commission is none
      and after.settlements == before.settlements
      and night.commission == 0
  if after.commission is some(now) {
    return has_one_more_ball(was, now, after.society)
      and after.settlements == before.settlements
      and night.commission == 0
  }

  settled = after.settlements.last() else return false
  after.settlements == before.settlements + [settled]
    and has_one_more_ball(was, settled.commission, after.society)
    and night.commission == due_for(settled.commission)
    and (after.cash < 0 or not is_undecided(settled.commission))
}

spec fn has_one_more_ball(was: Commission, now: Commission, society: Society) -> Bool {
  tonight = now.showings.last() else return false
  now.letter == was.letter
    and now.showings == was.showings + [tonight]
    and is_true_showing(tonight, was.letter, society.last_ball.outfits, society)
}
