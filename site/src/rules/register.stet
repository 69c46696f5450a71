// The city's register of editions, and of who owns each numbered gown. Every gown of every house
// is made by `Register.make_gown`, and no other file can write to a register.
import ./city { PersonId }
import ./looks { Look }
import ./soap { Design }

pub table Maker | label: Str {
  house         | "The House of Bubbles"
  couturier     | "Maison Écume"
  copyist       | "Dregs & Daughters"
}

pub type Price = Int where 1 <= it <= 999
pub type Payment = Int where it >= 0
pub type EditionSize = Int where 1 <= it <= 200

// An edition no larger than this turns more heads.
pub const rare_size = 20

pub data Edition {
  maker: Maker,
  design: Design,
  size: EditionSize,
  price: Price,
  is_withdrawn: Bool = false,
  owners: List<PersonId> = [],  // The owner of gown number 1 comes first.
}

pub fn Edition.left(self) -> Int { @size - @owners.size }

pub fn Edition.is_on_sale(self) -> Bool { not @is_withdrawn and @left() > 0 }

// `edition` is a position in the register. Nothing is paid for a gift.
pub data Gown { edition: Int, number: Int, paid: Payment }

pub type Register {
  pub readonly editions: List<Edition> = [],
  pub readonly gowns: Map<PersonId, Gown> = Map(),  // What each person has for the next ball.
}
  // No edition is larger than was announced.
  claim every edition in @editions { edition.owners.size <= edition.size }
  // Whoever has a gown is its registered owner.
  claim every holder, gown in @gowns {
    0 <= gown.edition < @editions.size
      and @editions[gown.edition].owners.get(gown.number - 1) == holder
  }
  // No house has two editions of one look that could be worn to the coming ball.
  claim every id, one in @editions {
    every other_id, other in @editions {
      if one.maker == other.maker and one.design.look == other.design.look and id != other_id {
        not (could_be_worn(id, one, @gowns) and could_be_worn(other_id, other, @gowns))
      }
    }
  }

spec fn could_be_worn(id: Int, edition: Edition, gowns: Map<PersonId, Gown>) -> Bool {
  edition.is_on_sale() or any _, gown in gowns { gown.edition == id }
}

spec fn is_repeated(id: Int, register: Register) -> Bool {
  register.editions.get(id) is some(edition) and any other_id, other in register.editions {
    other_id != id
      and other.maker == edition.maker
      and other.design.look == edition.design.look
      and could_be_worn(other_id, other, register.gowns)
  }
}

pub proof fn each_gown_has_one_owner(register: Register) {
  claim every one, hers in register.gowns {
    every other, theirs in register.gowns {
      one == other or hers.edition != theirs.edition or hers.number != theirs.number
    }
  }
}

// An announcement is never revised, and a gown never changes hands.
pub spec fn keeps_promises(before: [Edition], after: [Edition]) -> Bool {
  before.size <= after.size and every id, edition in before {
    after[id].size == edition.size
      and after[id].design == edition.design
      and after[id].maker == edition.maker
      and edition.owners.size <= after[id].owners.size
      and every at, owner in edition.owners { after[id].owners[at] == owner }
  }
}

pub fn Register.new() -> Register { Register {} }

// The ids of the editions that a house has on sale, oldest first.
pub fn Register.window(self, maker: Maker) -> List<Int> {
  claim every id: Int {
    result.has(id)
      == (@editions.get(id) is some(edition) and edition.maker == maker and edition.is_on_sale())
  }

  claim result.size == @editions.count(edition => edition.maker == maker and edition.is_on_sale())

  var ids = List<Int>()
  for id, edition in @editions {
    if edition.maker == maker and edition.is_on_sale() { ids.push(id) }
  }

  ids
}

// Whether any house has a look on sale.
pub fn Register.is_offering(self, look: Look) -> Bool {
  @editions.any(edition => edition.is_on_sale() and edition.design.look == look)
}

// Whether anyone has one of a house's gowns of a look, for the coming ball.
pub fn Register.has_gown_of(self, maker: Maker, look: Look) -> Bool {
  @gowns.any((_, gown) => {
    edition = @editions[gown.edition]
    edition.maker == maker and edition.design.look == look
  })
}

// Whether this edition's house has another of the same look, on sale or given for the coming ball.
pub fn Register.has_other_edition(self, id: Int) -> Bool {
  claim result == is_repeated(id, self)

  (maker, look) = (@editions[id].maker, @editions[id].design.look)
  for other_id, other in @editions {
    if other_id == id or other.maker != maker or other.design.look != look { continue }
    if other.is_on_sale() or @gowns.any((_, gown) => gown.edition == other_id) { return true }
  }

  false
}

// Returns the new edition's id.
pub fn Register.announce(
  edit self,
  maker: Maker,
  design: Design,
  size: EditionSize,
  price: Price,
) -> Int {
  proved require every id, edition in @editions {
    if edition.maker == maker and edition.design.look == design.look {
      not could_be_worn(id, edition, @gowns)
    }
  }

  claim keeps_promises(old @editions, @editions)
  claim result == old @editions.size
    and @editions.get(result) == Edition { maker, design, size, price }

  @editions.push(Edition { maker, design, size, price })
  @editions.size - 1
}

pub fn Register.reprice(edit self, id: Int, price: Price) {
  claim keeps_promises(old @editions, @editions)

  @editions[id].price = price
}

pub fn Register.withdraw(edit self, id: Int) {
  claim keeps_promises(old @editions, @editions)

  @editions[id].is_withdrawn = true
}

// Makes an edition's next gown, unless there are none left or she has a gown already.
pub fn Register.issue(edit self, id: Int, owner: PersonId, paid: Payment) -> Bool {
  require 0 <= id < @editions.size
  claim result == old (@editions[id].is_on_sale() and not @gowns.has(owner))
  claim keeps_promises(old @editions, @editions)

  if not @editions[id].is_on_sale() or @gowns.has(owner) { return false }
  @make_gown(id, owner, paid)
  true
}

// Makes an edition's next gown, even if it has been withdrawn.
pub fn Register.make_gown(edit self, id: Int, owner: PersonId, paid: Payment) {
  proved require 0 <= id < @editions.size and @editions[id].left() > 0
  proved require not @gowns.has(owner) and not is_repeated(id, self)
  claim keeps_promises(old @editions, @editions)

  @editions[id].owners.push(owner)
  @gowns[owner] = Gown { edition: id, number: @editions[id].owners.size, paid }
}

// No bubble outlasts the night.
pub fn Register.burst_all(edit self) {
  claim @gowns.is_empty() and identical(@editions, old @editions)

  @gowns = Map()
}
