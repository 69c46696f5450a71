// The two other houses. They use the same register and the same shops as the player does.
import random { Rng }
import ./city { grandest_rank_for }
import ./looks { Look, all_looks }
import ./register { Edition, Maker, Price, Register, keeps_promises }
import ./soap { Design }
import ./society { Society }

// The copyist takes notice once this many people crave one look.
pub const worth_copying = 60

// The only gowns that a rival makes overnight are gifts, from a new edition.
spec fn plays_fair(before: Register, after: Register) -> Bool {
  leaves_house_alone(before.editions, after.editions) and every holder, gown in after.gowns {
    before.gowns.get(holder) == gown or (gown.edition >= before.editions.size and gown.paid == 0)
  }
}

// The player's editions are as they were, and no older edition has lost any stock.
pub spec fn leaves_house_alone(before: [Edition], after: [Edition]) -> Bool {
  keeps_promises(before, after) and every id, now in after {
    if before.get(id) is some(was) {
      now.owners.size == was.owners.size and (was.maker != :house or identical(now, was))
    } else {
      now.maker != :house
    }
  }
}

// The rivals move first, so the player always sees what she's up against.
pub fn dress_windows(edit register: Register, society: Society, edit rng: Rng) {
  proved require register.gowns.is_empty()
  claim plays_fair(old register, register)

  for maker in [Maker.couturier, Maker.copyist] { mark_down(edit register, maker, society) }
  if register.window(:couturier).is_empty() { launch(edit register, society, edit rng) }
  if register.window(:copyist).size < 2 { imitate(edit register, society) }
}

fn mark_down(edit register: Register, maker: Maker, society: Society) {
  proved require maker != :house
  claim plays_fair(old register, register)
  claim identical(register.gowns, old register.gowns)

  for id in register.window(maker) {
    match asking_price(maker, society, register.editions[id].design.look) {
      some(price) => register.reprice(id, price)
      none => register.withdraw(id)
    }
  }
}

// The couturier sells to the richer half of those who crave a look, and would sooner withdraw it
// than sell it cheap. The copyist sells to them all, for as long as they're a crowd.
fn asking_price(maker: Maker, society: Society, look: Look) -> Price? {
  means = society.means_of_those_craving(look)
  if maker == :copyist {
    return if means.size >= 15 { Price.of(means[0]) } else { none }
  }

  median = try means.get(means.size / 2)
  if median >= 25 { Price.of(median) } else { none }
}

// The couturier gives a fine look that nobody has tired of to the most admired people who'll wear
// it.
fn launch(edit register: Register, society: Society, edit rng: Rng) {
  proved require register.gowns.is_empty() and register.window(:couturier).is_empty()
  claim every _, gown in register.gowns { register.editions[gown.edition].maker == :couturier }
  claim plays_fair(old register, register)

  unspoilt = all_looks.filter(
    look => grandest_rank_for(look).is_above(:gentry) and society.count(look, :off_it) == 0
  )
  look = rng.choice(unspoilt) else return
  id = register.announce(:couturier, Design { look, soap: :ambergris }, 70, 150)
  muses = society.muses_for(look)
  for muse in muses[..min(muses.size, 2)] { _ = register.issue(id, muse, 0) }
}

fn imitate(edit register: Register, society: Society) {
  proved require every _, gown in register.gowns {
    register.editions[gown.edition].maker != :copyist
  }

  claim plays_fair(old register, register)

  copied = register.window(:copyist).map(id => register.editions[id].design.look)
  others = all_looks.filter(look => not copied.has(look))
  look = others.max_by(look => society.count(look, :craves)) else return
  if society.count(look, :craves) < worth_copying { return }
  price = asking_price(:copyist, society, look) else return
  _ = register.announce(:copyist, Design { look, soap: :glycerine }, 150, price)
}
