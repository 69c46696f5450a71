// What each move does. Nothing else changes a game once it has begun.
part of game

pub fn Game.play(edit self, move: Move) {
  // A move that's refused does nothing, and any other does just what it says.
  claim if allows(old self, move) {
    has_made(move, old self, self, old @rng)
  } else {
    identical(self, old self)
  }

  claim keeps_promises(old @register.editions, @register.editions)

  // No announcement, price or gift throws the dice, or changes a taste until it's seen at a ball.
  claim if move is not :open_ball {
    identical(@society, old @society) and @rng == old @rng and @history == old @history
  }

  // At a ball, a taste is changed only by what that person saw, and not at all if she saw nothing.
  claim every id: PersonId {
    spec was = (old @society).tastes[id]
    spec seen = @society.last_ball.sightings[id]
    @society.tastes[id] == was or (seen.size > 0 and @society.tastes[id] == was.after_seeing(seen))
  }

  claim if allows(old self, move) { has_paid_for(move, old self, self) }

  claim if allows(old self, move) { has_updated_commissions(move, old self, self) }

  // A morning's letters are settled before its first move.
  claim if move is :open_ball and allows(old self, move) {
    has_received_letters(old @writers, self)
  } else {
    @letters == old @letters and @writers == old @writers
  }

  // A house is never ruined on the night that it's paid for a commission.
  claim if @ledger.size > old @ledger.size and @ledger[@ledger.size - 1].commission != 0 {
    @cash >= 0
  }

  // The house never spends money that it doesn't have.
  claim if move is not :open_ball and old @cash >= 0 { @cash >= 0 }

  // Only a ball brings money in, and however many gowns burst, it never costs more than the rent.
  claim if move is :open_ball { @cash >= old @cash - rent } else { @cash <= old @cash }

  if @refusal(move) is not none { return }

  // From here on nothing can be refused, so a gift or a replacement just makes its gown.
  match move {
    :learn(recipe) => {
      @spend(recipe.price())
      @bought.push(recipe)
    }
    :announce(plan) => {
      @spend(plan.cost())
      _ = @register.announce(:house, plan.design, plan.size, plan.price)
    }
    :reprice(id, price) => @register.reprice(id, price)
    :withdraw(id) => @register.withdraw(id)
    :give(id, person) => {
      @register.make_gown(id, person, 0)
      @gifts_left -= 1
    }
    :send_another(person) => if @burst_gift_of(person) is some(id) {
      @spend(courier_fee)
      @register.make_gown(id, person, 0)
      @replaced.push(person)
    }
    :accept(patron) => if @letter_from(patron) is some(letter) {
      @spend(letter.bond())
      @commission = Commission { letter }
    }
    :open_ball => {
      @hold_ball()
      @settle_accounts()
      @receive_letters()
    }
  }
}

fn Game.spend(edit self, pounds: Int) {
  proved require pounds <= @cash

  @cash -= pounds
  @spent_today += pounds
}
