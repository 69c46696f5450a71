// What opening the ball does: the ball itself, the accounts, and then the next morning's letters.
part of game

fn Game.hold_ball(edit self) {
  claim has_held_ball(old self, self, old @rng)

  market.open_shops(edit @register, @society.people, @society.tastes)
  @society.attend(Ball.hold(@society.people, @register, edit @rng))
  @register.burst_all()
  @history.push(all_looks.map(look => @society.count(look, :craves)))
  rivals.dress_windows(edit @register, @society, edit @rng)
}

fn Game.settle_accounts(edit self) {
  claim has_judged(old self, self)

  trade = Accounts.of(@society.last_ball.outfits)
  var accounts = Accounts { ..trade, spent: @spent_today }
  if judge(edit @commission, @society, @cash + trade.net() < 0) is some(settled) {
    accounts.commission = settled.payment()
    @settlements.push(settled)
  }

  @cash += accounts.net()
  @spent_today = 0
  @ledger.push(accounts)
  @gifts_left = gifts_per_ball
  @replaced.clear()
  @letters.clear()
}

fn Game.receive_letters(edit self) {
  claim has_received_letters(old @writers, self)

  @letters = letters_for(self)
  @writers.extend(@letters.map(letter => letter.patron.id))
}

// However two games differ in their purses, letters and commissions, a ball goes the same way.
pub proof fn commissions_change_only_money(one: Game, other: Game) {
  require has_same_city(one, other)
  claim if played(one, :open_ball) is some(this) and played(other, :open_ball) is some(that) {
    has_same_city(this, that)
  }
}

spec fn has_same_city(one: Game, other: Game) -> Bool {
  identical(one.society, other.society)
    and identical(one.register, other.register)
    and identical(one.rng, other.rng)
}
