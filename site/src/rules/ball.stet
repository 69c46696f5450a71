// One night: which gowns last, and who sees them.
import random { Rng }
import ./city { Person, PersonId, Rank, Regard, population }
import ./looks { Look }
import ./register { Edition, Gown, Maker, Register, rare_size }
import ./soap { Luck, hours_until_ball, luck_count }
import ./taste { Sighting }

const dance_partners = 4

// A gown as it turned out on the night. `lifetime` is in hours.
pub data Outfit { gown: Gown, maker: Maker, look: Look, is_rare: Bool, lifetime: Int }

pub fn Outfit.has_lasted(self) -> Bool { @lifetime >= hours_until_ball }

// Both lists have an item for each person.
pub type Ball { pub readonly outfits: List<Outfit?>, pub readonly sightings: List<List<Sighting>> }
  claim @outfits.size == population and @sightings.size == population
  claim every seen in @sightings {
    every sighting in seen { was_there(sighting, @outfits) }
  }
  // All of one house's gowns of one look come from one edition.
  claim every one in @outfits {
    every other in @outfits {
      if one is some(hers)
          and other is some(theirs)
          and hers.maker == theirs.maker
          and hers.look == theirs.look {
        hers.gown.edition == theirs.gown.edition
      }
    }
  }

// The wearer really had a gown of that look, and it lasted until the ball.
spec fn was_there(sighting: Sighting, outfits: [Outfit?]) -> Bool {
  outfits.get(sighting.wearer) is some(some(outfit))
    and outfit.look == sighting.look
    and outfit.lifetime >= hours_until_ball
}

pub fn Ball.unattended() -> Ball {
  Ball { outfits: List.filled(population, none), sightings: List.filled(population, []) }
}

pub fn Ball.hold(people: [Person], register: Register, edit rng: Rng) -> Ball {
  // Each guest is dressed in her own gown, or in none.
  claim every id: PersonId { is_her_own(result.outfits[id], id, register, old rng) }
  claim every id: PersonId {
    saw_truly(people[id], result.sightings[id], people, result.outfits)
  }

  var outfits = List<Outfit?>()
  for id in 0..population {
    invariant outfits.size == id and rng == dice_for(id, register, old rng)
    invariant every dressed in 0..id { is_her_own(outfits[dressed], dressed, register, old rng) }

    outfits.push(blow(register, id, edit rng))
  }

  var sightings = List<List<Sighting>>()
  for id in 0..population {
    invariant sightings.size == id
    invariant every guest in 0..id { saw_truly(people[guest], sightings[guest], people, outfits) }

    sightings.push(notice(people[id], company_of(people[id], people, edit rng), people, outfits))
  }

  Ball { outfits, sightings }
}

// It's the gown that's registered to her, and its life is set by its soap, its shape and a throw of
// the dice that no other gown shares.
pub spec fn is_her_own(worn: Outfit?, id: PersonId, register: Register, dice: Rng) -> Bool {
  outfit = worn else return not register.gowns.has(id)
  edition = register.editions.get(outfit.gown.edition) else return false
  (luck, _) = thrown(dice_for(id, register, dice))
  register.gowns.get(id) == outfit.gown
    and outfit.look == edition.design.look
    and outfit.maker == edition.maker
    and outfit.is_rare == (edition.size <= rare_size)
    and outfit.lifetime == edition.design.soap.least_hours - outfit.look.shape.strain + luck
}

// The dice as they reach a guest, after one throw for each gown ahead of hers.
spec fn dice_for(id: Int, register: Register, dice: Rng) -> Rng {
  if id <= 0 or id > population { return dice }
  passed = dice_for(id - 1, register, dice)
  if register.gowns.has(id - 1) { thrown(passed).1 } else { passed }
}

// One throw for luck, and the dice after it. A claim can't call `below`, which edits them.
fn thrown(dice: Rng) -> (Luck, Rng) {
  var after = dice
  luck = after.below(luck_count)
  (luck, after)
}

// She takes each gown and its wearer for what they are, and misses no gown
// that an idol or an admirer of hers arrived in.
pub spec fn saw_truly(
  guest: Person,
  seen: [Sighting],
  people: [Person],
  outfits: [Outfit?],
) -> Bool {
  (every sighting in seen {
    sighting.wearer != guest.id and is_judged_rightly(sighting, guest, people, outfits)
  })
    and every other in people {
      if are_tied(guest, other) and arrived_dressed(other.id, outfits) {
        any sighting in seen { sighting.wearer == other.id }
      }
    }
}

spec fn are_tied(guest: Person, other: Person) -> Bool {
  other.id != guest.id and (guest.idols.has(other.id) or other.idols.has(guest.id))
}

spec fn arrived_dressed(id: PersonId, outfits: [Outfit?]) -> Bool {
  outfits.get(id) is some(some(outfit)) and outfit.lifetime >= hours_until_ball
}

spec fn is_judged_rightly(
  sighting: Sighting,
  guest: Person,
  people: [Person],
  outfits: [Outfit?],
) -> Bool {
  people.get(sighting.wearer) is some(wearer)
    and sighting.regard == guest.regard_for(wearer)
    and outfits.get(sighting.wearer) is some(some(outfit))
    and sighting.is_rare == outfit.is_rare
}

// What everyone would arrive in, if no gown burst.
pub fn lasting_outfits(register: Register) -> List<Outfit?> {
  List.filled_by(population, id => register.gowns.get(id).map(gown => {
    outfit_of(gown, register.editions[gown.edition], hours_until_ball)
  }))
}

fn blow(register: Register, owner: PersonId, edit rng: Rng) -> Outfit? {
  gown = try register.gowns.get(owner)
  edition = register.editions[gown.edition]
  outfit_of(gown, edition, edition.design.lifetime(rng.below(luck_count)))
}

fn outfit_of(gown: Gown, edition: Edition, lifetime: Int) -> Outfit {
  Outfit {
    gown,
    maker: edition.maker,
    look: edition.design.look,
    is_rare: edition.size <= rare_size,
    lifetime,
  }
}

// She meets her idols, her admirers, and a few dance partners from within a rank of her own.
fn company_of(guest: Person, people: [Person], edit rng: Rng) -> List<PersonId> {
  claim not result.has(guest.id)
  claim every other in people {
    if are_tied(guest, other) { result.has(other.id) }
  }

  highest = Rank.all[max(Int(guest.rank) - 1, 0)]
  lowest = Rank.all[min(Int(guest.rank) + 1, Rank.all.size - 1)]
  partners = rng.sample(
    people[highest.first_id()..lowest.first_id() + lowest.size].map(other => other.id),
    dance_partners,
  )

  var company = List<PersonId>()
  for other in people {
    is_met = guest.idols.has(other.id) or other.idols.has(guest.id) or partners.has(other.id)
    if is_met and other.id != guest.id { company.push(other.id) }
  }

  company
}

fn notice(
  guest: Person,
  company: [PersonId],
  people: [Person],
  outfits: [Outfit?],
) -> List<Sighting> {
  claim every sighting in result {
    company.has(sighting.wearer)
      and was_there(sighting, outfits)
      and is_judged_rightly(sighting, guest, people, outfits)
  }

  claim every wearer in company {
    if arrived_dressed(wearer, outfits) {
      any sighting in result { sighting.wearer == wearer }
    }
  }

  var seen = List<Sighting>()
  for wearer in company {
    outfit = outfits[wearer] else continue
    if not outfit.has_lasted() { continue }
    regard = guest.regard_for(people[wearer])
    seen.push(Sighting { wearer, look: outfit.look, regard, is_rare: outfit.is_rare })
  }

  seen
}

// The look that someone arrived in, if her gown lasted.
pub fn Ball.worn_by(self, id: PersonId) -> Look? {
  outfit = try @outfits[id]
  if outfit.has_lasted() { outfit.look } else { none }
}

pub fn Ball.wearers_of(self, look: Look) -> Int {
  @outfits.count(outfit => outfit is some(worn) and worn.has_lasted() and worn.look == look)
}

pub data SightingGroup { look: Look, regard: Regard, wearers: List<PersonId> = [] }

pub fn group_sightings(sightings: [Sighting]) -> List<SightingGroup> {
  var groups = Map<(Look, Regard), SightingGroup>()
  for sighting in sightings {
    (look, regard) = (sighting.look, sighting.regard)
    groups.get_or_insert((look, regard), SightingGroup { look, regard }).wearers
      .push(sighting.wearer)
  }

  groups.values()
}
