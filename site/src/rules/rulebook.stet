// What the claims in game.stet mean. None of this runs. It says again what the code does on
// purpose, so that a slip in either one fails the proof.
import random { Rng }
import ./accounts { is_true_account, rent }
import ./ball { is_her_own, saw_truly }
import ./city { PersonId }
import ./commission { Commission }
import ./game { Game, gifts_per_ball, season_length, window_size }
import ./letters { Letter }
import ./market { has_only_sold, was_served }
import ./moves { Move, Plan, wand_fee }
import ./register { Edition, Gown, Register, keeps_promises }
import ./rivals { leaves_house_alone }
import ./small_print { bond_of, has_judged }
import ./soap { Recipe }
import ./taste { indifference }

// The moves that are open to the player.
pub spec fn allows(game: Game, move: Move) -> Bool {
  if game.cash < 0 or game.ledger.size >= season_length { return false }
  editions = game.register.editions
  match move {
    :learn(recipe) => not game.knows(recipe) and price_of(recipe) <= game.cash
    :announce(plan) => may_announce(game, plan)
    :reprice(id, _) | :withdraw(id) => editions.get(id) is some(edition) and is_in_window(edition)
    :give(id, person) => editions.get(id) is some(edition) and may_give(game, edition, person)
    :send_another(person) => may_send_another(game, person)
    :accept(patron) => game.commission is none
      and letter_from(patron, game) is some(letter)
      and bond_of(letter.patron) <= game.cash
    :open_ball => true
  }
}

spec fn is_in_window(edition: Edition) -> Bool {
  edition.maker == :house and not edition.is_withdrawn and edition.owners.size < edition.size
}

spec fn may_announce(game: Game, plan: Plan) -> Bool {
  (look, editions) = (plan.design.look, game.register.editions)
  game.knows(:shape(look.shape))
    and game.knows(:sheen(look.sheen))
    and game.knows(:soap(plan.design.soap))
    and cost_of(plan) <= game.cash
    and editions.count(is_in_window) < window_size
    and (every _, gown in game.register.gowns {
      editions[gown.edition].maker != :house or editions[gown.edition].design.look != look
    })
    and every edition in editions {
      if is_in_window(edition) { edition.design.look != look }
    }
}

spec fn may_give(game: Game, edition: Edition, person: PersonId) -> Bool {
  is_in_window(edition)
    and game.gifts_left > 0
    and not game.register.gowns.has(person)
    and game.society.liking(person, edition.design.look) >= indifference
}

// The edition of her gown at the last ball, if it was the house's gift and it burst.
pub spec fn gift_that_burst(person: PersonId, game: Game) -> Int? {
  outfit = try game.society.last_ball.outfits[person]
  edition = try game.register.editions.get(outfit.gown.edition)
  is_burst_gift = edition.maker == :house and outfit.gown.paid == 0 and outfit.lifetime < 8
  if is_burst_gift { outfit.gown.edition } else { none }
}

pub spec fn may_send_another(game: Game, person: PersonId) -> Bool {
  id = gift_that_burst(person, game) else return false
  edition = game.register.editions.get(id) else return false
  not game.replaced.has(person)
    and game.cash >= 10
    and not game.register.gowns.has(person)
    and game.society.liking(person, edition.design.look) >= indifference
    and edition.owners.size < edition.size
    and every other_id, other in game.register.editions {
      if other_id != id and other.maker == :house and other.design.look == edition.design.look {
        not is_in_window(other)
          and every _, gown in game.register.gowns { gown.edition != other_id }
      }
    }
}

spec fn letter_from(patron: PersonId, game: Game) -> Letter? {
  game.letters.first_where(letter => letter.patron.id == patron)
}

// What a move does, if it's allowed. `dice` are the game's own, from before the move.
pub spec fn has_made(move: Move, before: Game, after: Game, dice: Rng) -> Bool {
  (was, now) = (before.register, after.register)
  is_done = match move {
    :learn(_) | :accept(_) => now == was
    :announce(plan) => has_announced(plan, was, now)
    :reprice(id, price) => was.editions.get(id) is some(edition)
      and has_amended(id, Edition { ..edition, price }, was, now)
    :withdraw(id) => was.editions.get(id) is some(edition)
      and has_amended(id, Edition { ..edition, is_withdrawn: true }, was, now)
    :give(id, person) => has_given(id, person, was, now)
    :send_another(person) =>
      gift_that_burst(person, before) is some(id) and has_given(id, person, was, now)
    :open_ball => has_held_ball(before, after, dice)
  }

  gifts_left = match move {
    :give(_, _) => before.gifts_left - 1
    :open_ball => gifts_per_ball
    else => before.gifts_left
  }

  is_list_kept = match move {
    :send_another(person) => after.replaced == before.replaced + [person]
    :open_ball => after.replaced.is_empty()
    else => after.replaced == before.replaced
  }

  is_done and is_list_kept and after.gifts_left == gifts_left and every recipe: Recipe {
    after.knows(recipe) == (before.knows(recipe) or move == :learn(recipe))
  }
}

spec fn has_announced(plan: Plan, was: Register, now: Register) -> Bool {
  edition = Edition { maker: :house, design: plan.design, size: plan.size, price: plan.price }
  now.editions == was.editions + [edition] and now.gowns == was.gowns
}

spec fn has_amended(id: Int, amended: Edition, was: Register, now: Register) -> Bool {
  now.editions.get(id) == amended and differs_only_at(id, was, now) and now.gowns == was.gowns
}

spec fn has_given(id: Int, person: PersonId, was: Register, now: Register) -> Bool {
  edition = was.editions.get(id) else return false
  given = now.editions.get(id) else return false
  given.owners == edition.owners + [person]
    and given == Edition { ..edition, owners: given.owners }
    and differs_only_at(id, was, now)
    and now.gowns.get(person) == Gown { edition: id, number: given.owners.size, paid: 0 }
    and every other: PersonId {
      other == person or now.gowns.get(other) == was.gowns.get(other)
    }
}

spec fn differs_only_at(id: Int, was: Register, now: Register) -> Bool {
  now.editions.size == was.editions.size
    and every other, edition in was.editions { other == id or now.editions[other] == edition }
}

// Everyone was served, came in the gown that she then owned, and was moved by what she saw. By
// morning the sales are still on record, and the gowns are gone.
pub spec fn has_held_ball(before: Game, after: Game, dice: Rng) -> Bool {
  (people, tastes) = (before.society.people, before.society.tastes)
  evening = before.after_shopping()
  ball = after.society.last_ball
  keeps_promises(before.register.editions, evening.editions)
    and has_only_sold(before.register, evening)
    and leaves_house_alone(evening.editions, after.register.editions)
    and has_only_new_gifts(before.register, after.register)
    and identical(after.society.people, people)
    and every id: PersonId {
      was_served(before.register, evening, id, people[id], tastes[id])
        and is_her_own(ball.outfits[id], id, evening, dice)
        and saw_truly(people[id], ball.sightings[id], people, ball.outfits)
        and after.society.tastes[id] == tastes[id].after_seeing(ball.sightings[id])
    }
}

// Any gown that someone has is a rival's gift, from an edition that didn't exist before.
spec fn has_only_new_gifts(before: Register, after: Register) -> Bool {
  every _, gown in after.gowns {
    gown.edition >= before.editions.size
      and after.editions[gown.edition].maker != :house
      and gown.paid == 0
  }
}

// Only accepting a letter opens a commission, and only a ball ends one.
pub spec fn has_updated_commissions(move: Move, before: Game, after: Game) -> Bool {
  if move is :open_ball { return has_judged(before, after) }
  is_as_agreed = match move {
    :accept(patron) => letter_from(patron, before) is some(letter)
      and after.commission == Commission { letter }
    else => after.commission == before.commission
  }

  is_as_agreed and after.settlements == before.settlements
}

// The purse moves by just what was spent, or at a ball by the takings and any commission, less
// refunds and rent.
pub spec fn has_paid_for(move: Move, before: Game, after: Game) -> Bool {
  if move is :open_ball {
    night = after.ledger.last() else return false
    return after.ledger == before.ledger + [night]
      and is_true_account(night, after.society.last_ball.outfits)
      and night.spent == before.spent_today
      and after.spent_today == 0
      and after.cash == before.cash + night.takings - night.refunds + night.commission - rent
  }

  spent = match move {
    :learn(recipe) => price_of(recipe)
    :announce(plan) => cost_of(plan)
    :send_another(_) => 10
    :accept(patron) if letter_from(patron, before) is some(letter) => bond_of(letter.patron)
    else => 0
  }

  after.cash == before.cash - spent
    and after.spent_today == before.spent_today + spent
    and after.ledger == before.ledger
}

pub spec fn price_of(recipe: Recipe) -> Int {
  match recipe {
    :shape(shape) => shape.recipe_price
    :sheen(sheen) => sheen.recipe_price
    :soap(soap) => soap.recipe_price
  }
}

spec fn cost_of(plan: Plan) -> Int {
  look = plan.design.look
  wand_fee + plan.size * (look.shape.cost + look.sheen.cost + plan.design.soap.cost)
}

// Its number has been used up, and nobody holds it.
pub spec fn is_spent(gown: Gown, register: Register) -> Bool {
  register.editions.get(gown.edition) is some(edition)
    and gown.number <= edition.owners.size
    and every _, held in register.gowns {
      held.edition != gown.edition or held.number != gown.number
    }
}
