// A season. It follows from a seed and the player's moves, with no other source of chance.
// This file has its state, and its parts have what's done with that.
import random { Rng }
import ./accounts { Accounts, change_in, refund_for, rent }
import ./ball { Ball, lasting_outfits }
import ./city { PersonId }
import ./commission { Commission, Settlement, Showing, judge }
import ./diary { played }
import ./letters { Letter, letters_for }
import ./looks { Look, all_looks }
import ./market
import ./moves { Move, Plan, Refusal, courier_fee }
import ./register { Register, keeps_promises }
import ./rivals
import ./rulebook {
  allows, gift_that_burst, has_held_ball, has_updated_commissions, has_made, has_paid_for, is_spent,
  may_send_another, price_of,
}
import ./small_print { due_for, has_judged, has_received_letters, is_undecided, judged_until }
import ./soap { Recipe }
import ./society { Society }
import ./taste { indifference }

part game/refusals, game/play, game/night, game/forecasts

pub const season_length = 20
pub const window_size = 3
pub const gifts_per_ball = 3
const opening_cash = 600

// The rivals have had the city to themselves for this many balls.
pub const balls_before_opening = 6

pub type Game {
  pub readonly society: Society,
  pub readonly register: Register,
  pub readonly cash: Int = opening_cash,
  pub readonly spent_today: Int = 0,
  pub readonly gifts_left: Int = gifts_per_ball,
  pub readonly ledger: List<Accounts> = [],

  // Those whose burst gifts have been replaced this morning.
  pub readonly replaced: List<PersonId> = [],

  // For each ball, how many people craved each look after it.
  pub readonly history: List<List<Int>> = [],

  // This morning's letters, and everyone who has written this season.
  pub readonly letters: List<Letter> = [],
  pub readonly writers: List<PersonId> = [],

  // The commission that's open, and those that have been kept or lost.
  pub readonly commission: Commission? = none,
  pub readonly settlements: List<Settlement> = [],

  bought: List<Recipe> = [],
  rng: Rng,
}
  claim 0 <= @gifts_left <= gifts_per_ball
  // The ledger accounts for every pound, apart from what has been spent since the last ball.
  claim @cash == opening_cash + @ledger.sum(change_in) - @spent_today
  // Letters are only there on the first morning of their term.
  claim every letter in @letters {
    @ledger.size % 4 == 0 and letter.last_ball == @ledger.size + 4
  }
  // An open commission has been judged at each ball of its term so far, and can't yet be settled.
  claim if @commission is some(open) {
    open.letter.last_ball % 4 == 0
      and judged_until(open) == @ledger.size
      and is_undecided(open)
      and not @is_over()
  }
  // A settled one was kept just if its terms were met.
  claim every settled in @settlements {
    (settled.ending == :kept) == (due_for(settled.commission) > 0)
  }
  // All that commissions have ever paid is one bond and fee for each whose terms were met.
  claim @ledger.sum(night => night.commission)
    == @settlements.sum(settled => due_for(settled.commission))
  // Nobody ever has a gown that was blown for the last ball.
  claim every worn in @society.last_ball.outfits {
    if worn is some(outfit) { is_spent(outfit.gown, @register) }
  }

pub fn Game.new(seed: Int) -> Game {
  // Any recipe that has a price has to be bought.
  claim every recipe: Recipe { result.knows(recipe) == (price_of(recipe) == 0) }
  claim has_received_letters([], result)
    and result.commission is none
    and result.settlements.is_empty()

  var rng = random.new(seed)
  var game = Game { society: Society(edit rng), register: Register(), rng }
  for _ in 0..balls_before_opening { game.hold_ball() }
  game.receive_letters()
  game
}

pub fn Game.is_ruined(self) -> Bool { @cash < 0 }

pub fn Game.is_over(self) -> Bool { @is_ruined() or @ledger.size >= season_length }

pub fn Game.is_last_day(self) -> Bool { @ledger.size == season_length - 1 }

pub fn Game.knows(self, recipe: Recipe) -> Bool { recipe.price() == 0 or @bought.has(recipe) }

pub fn Game.can_make(self, look: Look) -> Bool {
  @knows(:shape(look.shape)) and @knows(:sheen(look.sheen))
}

pub fn Game.recipes_lacked(self, look: Look) -> List<Recipe> {
  [Recipe.shape(look.shape), :sheen(look.sheen)].filter(recipe => not @knows(recipe))
}

fn Game.letter_from(self, patron: PersonId) -> Letter? {
  @letters.first_where(letter => letter.patron.id == patron)
}

// The edition of her gift from the house that burst at the last ball, while it's still to replace.
pub fn Game.burst_gift_of(self, person: PersonId) -> Int? {
  claim result
    == if @is_over() or @replaced.has(person) { none } else { gift_that_burst(person, self) }

  if @is_over() or @replaced.has(person) { return none }
  outfit = try @society.last_ball.outfits[person]
  if outfit.has_lasted() or outfit.gown.paid > 0 { return none }
  if @register.editions[outfit.gown.edition].maker == :house { outfit.gown.edition } else { none }
}

// Everyone who has such a gift, in order of precedence.
pub fn Game.let_down(self) -> List<PersonId> {
  claim every id: PersonId { result.has(id) == (@burst_gift_of(id) is not none) }
  claim every at in 1..result.size { result[at - 1] < result[at] }

  @society.people.map(person => person.id).filter(id => @burst_gift_of(id) is not none)
}
