// A season. It follows from a seed and the player's moves, with no other source of chance.
import random { Rng }
import ./accounts { Accounts, change_in, refund_for, rent }
import ./ball { Ball, lasting_outfits }
import ./city { PersonId }
import ./commission { Commission, Settlement, Showing, judge }
import ./diary { played }
import ./letters { Letter, letters_for }
import ./looks { Look, all_looks }
import ./market
import ./moves { Move, Plan, Refusal, courier_fee }
import ./register { Register, keeps_promises }
import ./rivals
import ./rulebook {
  allows, gift_that_burst, has_held_ball, has_kept_commissions, has_made, has_paid_for, is_spent,
  may_send_another, price_of,
}
import ./small_print { due_for, has_judged, has_received_letters, is_undecided, judged_until }
import ./soap { Recipe }
import ./society { Society }
import ./taste { indifference }

pub const season_length = 20
pub const window_size = 3
pub const gifts_per_ball = 3
const opening_cash = 600

// The rivals have had the city to themselves for this many balls.
pub const balls_before_opening = 6

pub type Game {
  pub readonly society: Society,
  pub readonly register: Register,
  pub readonly cash: Int = opening_cash,
  pub readonly spent_today: Int = 0,
  pub readonly gifts_left: Int = gifts_per_ball,
  pub readonly ledger: List<Accounts> = [],

  // Those whose burst gifts have been replaced this morning.
  pub readonly replaced: List<PersonId> = [],

  // For each ball, how many people craved each look after it.
  pub readonly history: List<List<Int>> = [],

  // This morning's letters, and everyone who has written this season.
  pub readonly letters: List<Letter> = [],
  pub readonly writers: List<PersonId> = [],

  // The commission that's open, and those that have been kept or lost.
  pub readonly commission: Commission? = none,
  pub readonly settlements: List<Settlement> = [],

  bought: List<Recipe> = [],
  rng: Rng,
}
  claim 0 <= @gifts_left <= gifts_per_ball
  // The ledger accounts for every pound, apart from what has been spent since the last ball.
  claim @cash == opening_cash + @ledger.sum(change_in) - @spent_today
  // Letters are only there on the first morning of their term.
  claim every letter in @letters {
    @ledger.size % 4 == 0 and letter.last_ball == @ledger.size + 4
  }
  // An open commission has been judged at each ball of its term so far, and can't yet be settled.
  claim if @commission is some(open) {
    open.letter.last_ball % 4 == 0
      and judged_until(open) == @ledger.size
      and is_undecided(open)
      and not @is_over()
  }
  // A settled one was kept just if its terms were met.
  claim every settled in @settlements {
    (settled.ending == :kept) == (due_for(settled.commission) > 0)
  }
  // All that commissions have ever paid is one bond and fee for each whose terms were met.
  claim @ledger.sum(night => night.commission)
    == @settlements.sum(settled => due_for(settled.commission))
  // Nobody ever has a gown that was blown for the last ball.
  claim every worn in @society.last_ball.outfits {
    if worn is some(outfit) { is_spent(outfit.gown, @register) }
  }

pub fn Game.new(seed: Int) -> Game {
  // Any recipe that has a price has to be bought.
  claim every recipe: Recipe { result.knows(recipe) == (price_of(recipe) == 0) }
  claim has_received_letters([], result)
    and result.commission is none
    and result.settlements.is_empty()

  var rng = random.new(seed)
  var game = Game { society: Society(edit rng), register: Register(), rng }
  for _ in 0..balls_before_opening { game.hold_ball() }
  game.receive_letters()
  game
}

pub fn Game.is_ruined(self) -> Bool { @cash < 0 }

pub fn Game.is_over(self) -> Bool { @is_ruined() or @ledger.size >= season_length }

pub fn Game.is_last_day(self) -> Bool { @ledger.size == season_length - 1 }

pub fn Game.knows(self, recipe: Recipe) -> Bool { recipe.price() == 0 or @bought.has(recipe) }

pub fn Game.can_make(self, look: Look) -> Bool {
  @knows(:shape(look.shape)) and @knows(:sheen(look.sheen))
}

pub fn Game.recipes_lacked(self, look: Look) -> List<Recipe> {
  [Recipe.shape(look.shape), :sheen(look.sheen)].filter(recipe => not @knows(recipe))
}

// The edition of her gift from the house that burst at the last ball, while it's still to replace.
pub fn Game.burst_gift_of(self, person: PersonId) -> Int? {
  claim result
    == if @is_over() or @replaced.has(person) { none } else { gift_that_burst(person, self) }

  if @is_over() or @replaced.has(person) { return none }
  outfit = try @society.last_ball.outfits[person]
  if outfit.has_lasted() or outfit.gown.paid > 0 { return none }
  if @register.editions[outfit.gown.edition].maker == :house { outfit.gown.edition } else { none }
}

// Everyone who has such a gift, in order of precedence.
pub fn Game.let_down(self) -> List<PersonId> {
  claim every id: PersonId { result.has(id) == (@burst_gift_of(id) is not none) }
  claim every at in 1..result.size { result[at - 1] < result[at] }

  @society.people.map(person => person.id).filter(id => @burst_gift_of(id) is not none)
}

// Why a move can't be made now, or none if it can.
pub fn Game.refusal(self, move: Move) -> Refusal? {
  claim (result is none) == allows(self, move)

  if @is_over() { return :season_over }
  match move {
    :learn(recipe) if @knows(recipe) => :already_known
    :learn(recipe) if recipe.price() > @cash => :too_dear
    :announce(plan) => @refusal_to_announce(plan)
    :reprice(id, _) | :withdraw(id) | :give(id, _) if not @is_selling(id) => :not_on_sale
    :give(id, person) => @refusal_of_gift(id, person)
    :send_another(person) => @refusal_of_another(person)
    :accept(patron) => @refusal_to_accept(patron)
    else => none
  }
}

fn Game.is_selling(self, id: Int) -> Bool {
  @register.editions.get(id) is some(edition) and edition.maker == :house and edition.is_on_sale()
}

fn Game.refusal_to_announce(self, plan: Plan) -> Refusal? {
  window = @register.window(:house)
  if not plan.design.recipes().all(recipe => @knows(recipe)) { return :unknown_recipe }
  if window.any(id => @register.editions[id].design.look == plan.design.look) {
    return :already_on_sale
  }

  if @register.has_gown_of(:house, plan.design.look) {
    return if @is_last_day() { :given_for_last } else { :already_given }
  }

  if window.size >= window_size { return :window_full }
  if plan.cost() > @cash { :too_dear } else { none }
}

fn Game.refusal_of_gift(self, id: Int, person: PersonId) -> Refusal? {
  if @her_objection(id, person) is some(objection) { return objection }
  if @gifts_left == 0 { :no_gifts_left } else { none }
}

fn Game.refusal_of_another(self, person: PersonId) -> Refusal? {
  claim (result is none) == (not @is_over() and may_send_another(self, person))

  id = @burst_gift_of(person) else return :no_burst_gift
  if @her_objection(id, person) is some(objection) { return objection }
  if @register.editions[id].left() == 0 { return :none_left }
  if @register.has_other_edition(id) { return :other_edition }
  if courier_fee > @cash { :too_dear } else { none }
}

// Why she wouldn't take a gown from this edition, or none if she would.
fn Game.her_objection(self, id: Int, person: PersonId) -> Refusal? {
  if @register.gowns.has(person) { return :already_dressed }
  if @society.liking(person, @register.editions[id].design.look) < indifference { return :unwanted }
  none
}

fn Game.letter_from(self, patron: PersonId) -> Letter? {
  @letters.first_where(letter => letter.patron.id == patron)
}

// Letters last for one morning, so any commission that's open is from this term.
fn Game.refusal_to_accept(self, patron: PersonId) -> Refusal? {
  letter = @letter_from(patron) else return :no_letter
  if @commission is not none { return :already_engaged }
  if letter.bond() > @cash { :too_dear } else { none }
}

pub fn Game.play(edit self, move: Move) {
  // A move that's refused does nothing, and any other does just what it says.
  claim if allows(old self, move) {
    has_made(move, old self, self, old @rng)
  } else {
    identical(self, old self)
  }

  claim keeps_promises(old @register.editions, @register.editions)

  // No announcement, price or gift throws the dice, or changes a taste until it's seen at a ball.
  claim if move is not :open_ball {
    identical(@society, old @society) and @rng == old @rng and @history == old @history
  }

  // At a ball, a taste is changed only by what that person saw, and not at all if she saw nothing.
  claim every id: PersonId {
    spec was = (old @society).tastes[id]
    spec seen = @society.last_ball.sightings[id]
    @society.tastes[id] == was or (seen.size > 0 and @society.tastes[id] == was.after_seeing(seen))
  }

  claim if allows(old self, move) { has_paid_for(move, old self, self) }

  claim if allows(old self, move) { has_kept_commissions(move, old self, self) }

  // A morning's letters are settled before its first move.
  claim if move is :open_ball and allows(old self, move) {
    has_received_letters(old @writers, self)
  } else {
    @letters == old @letters and @writers == old @writers
  }

  // A house is never ruined on the night that it's paid for a commission.
  claim if @ledger.size > old @ledger.size and @ledger[@ledger.size - 1].commission != 0 {
    @cash >= 0
  }

  // The house never spends money that it doesn't have.
  claim if move is not :open_ball and old @cash >= 0 { @cash >= 0 }

  // Only a ball brings money in, and however many gowns burst, it never costs more than the rent.
  claim if move is :open_ball { @cash >= old @cash - rent } else { @cash <= old @cash }

  if @refusal(move) is not none { return }
  match move {
    :learn(recipe) => {
      @spend(recipe.price())
      @bought.push(recipe)
    }
    :announce(plan) => {
      @spend(plan.cost())
      _ = @register.announce(:house, plan.design, plan.size, plan.price)
    }
    :reprice(id, price) => @register.reprice(id, price)
    :withdraw(id) => @register.withdraw(id)
    :give(id, person) => if @register.issue(id, person, 0) { @gifts_left -= 1 }
    :send_another(person) => if @burst_gift_of(person) is some(id) {
      @spend(courier_fee)
      @register.make_gown(id, person, 0)
      @replaced.push(person)
    }
    :accept(patron) => if @letter_from(patron) is some(letter) {
      @spend(letter.bond())
      @commission = Commission { letter }
    }
    :open_ball => {
      @hold_ball()
      @settle_accounts()
      @receive_letters()
    }
  }
}

// However two games differ in their purses, letters and commissions, a ball goes the same way.
pub proof fn commissions_change_only_money(one: Game, other: Game) {
  require has_same_city(one, other)
  claim if played(one, :open_ball) is some(this) and played(other, :open_ball) is some(that) {
    has_same_city(this, that)
  }
}

spec fn has_same_city(one: Game, other: Game) -> Bool {
  identical(one.society, other.society)
    and identical(one.register, other.register)
    and identical(one.rng, other.rng)
}

fn Game.spend(edit self, pounds: Int) {
  proved require pounds <= @cash

  @cash -= pounds
  @spent_today += pounds
}

fn Game.hold_ball(edit self) {
  claim has_held_ball(old self, self, old @rng)

  market.open_shops(edit @register, @society.people, @society.tastes)
  @society.attend(Ball.hold(@society.people, @register, edit @rng))
  @register.burst_all()
  @history.push(all_looks.map(look => @society.count(look, :craves)))
  rivals.dress_windows(edit @register, @society, edit @rng)
}

fn Game.settle_accounts(edit self) {
  claim has_judged(old self, self)

  trade = Accounts.of(@society.last_ball.outfits)
  var accounts = Accounts { ..trade, spent: @spent_today }
  if judge(edit @commission, @society, @cash + trade.net() < 0) is some(settled) {
    accounts.commission = settled.payment()
    @settlements.push(settled)
  }

  @cash += accounts.net()
  @spent_today = 0
  @ledger.push(accounts)
  @gifts_left = gifts_per_ball
  @replaced.clear()
  @letters.clear()
}

fn Game.receive_letters(edit self) {
  claim has_received_letters(old @writers, self)

  @letters = letters_for(self)
  @writers.extend(@letters.map(letter => letter.patron.id))
}

// The register as it would stand this evening, if the shops opened now.
pub fn Game.after_shopping(self) -> Register {
  var register = copy @register
  market.open_shops(edit register, @society.people, @society.tastes)
  register
}

// Who would buy from which edition if the shops opened now.
pub fn Game.orders(self) -> Map<PersonId, Int> {
  var orders = Map<PersonId, Int>()
  for buyer, gown in @after_shopping().gowns {
    if gown.paid > 0 { orders[buyer] = gown.edition }
  }

  orders
}

// Who would arrive in a letter's look, if the shops opened now and every gown lasted.
pub fn Game.forecast(self, letter: Letter) -> Showing {
  Showing.of(letter, lasting_outfits(@after_shopping()), @society)
}

pub fn Game.first_day_sales(self, plan: Plan) -> Int {
  if @refusal(:announce(plan)) is not none { return 0 }
  var register = copy @register
  id = register.announce(:house, plan.design, plan.size, plan.price)
  market.open_shops(edit register, @society.people, @society.tastes)
  register.editions[id].owners.size
}

// Whether the rent would go unpaid if every gown that can burst did, and no commission paid.
pub fn Game.risks_ruin(self) -> Bool {
  var least = @cash
  for _, id in @orders() {
    edition = @register.editions[id]
    if edition.maker != :house { continue }
    least += edition.price
    if edition.design.survival_percent() < 100 { least -= refund_for(edition.price) }
  }

  least < rent
}
