// A season. It follows from a seed and the player's moves, with no other source of chance.
import random { Rng }
import ./accounts { Accounts, refund_for, rent }
import ./ball { Ball, is_her_own, saw_truly }
import ./city { PersonId }
import ./looks { Look, all_looks }
import ./market { has_only_sold, was_served }
import ./moves { Move, Plan, Refusal }
import ./register { Gown, Register, keeps_promises }
import ./rivals
import ./soap { Recipe }
import ./society { Society }
import ./taste { indifference }

pub const season_length = 20
pub const window_size = 3
pub const gifts_per_ball = 3
const opening_cash = 600

// The rivals have had the city to themselves for this many balls.
pub const balls_before_opening = 6

pub type Game {
  pub readonly society: Society,
  pub readonly register: Register,
  pub readonly cash: Int = opening_cash,
  pub readonly gifts_left: Int = gifts_per_ball,
  pub readonly ledger: List<Accounts> = [],

  // For each ball, how many people craved each look after it.
  pub readonly history: List<List<Int>> = [],

  bought: List<Recipe> = [],
  rng: Rng,
}
  claim 0 <= @gifts_left <= gifts_per_ball
  // Nobody ever has a gown that was blown for the last ball.
  claim every worn in @society.last_ball.outfits {
    if worn is some(outfit) { is_spent(outfit.gown, @register) }
  }

// Its number has been used up, and nobody holds it.
spec fn is_spent(gown: Gown, register: Register) -> Bool {
  register.editions.get(gown.edition) is some(edition)
    and gown.number <= edition.owners.size
    and every _, held in register.gowns {
      held.edition != gown.edition or held.number != gown.number
    }
}

pub fn Game.new(seed: Int) -> Game {
  var rng = random.new(seed)
  var game = Game { society: Society(edit rng), register: Register(), rng }
  for _ in 0..balls_before_opening { game.hold_ball() }
  game
}

pub fn Game.is_ruined(self) -> Bool { @cash < 0 }

pub fn Game.is_over(self) -> Bool { @is_ruined() or @ledger.size >= season_length }

pub fn Game.knows(self, recipe: Recipe) -> Bool { recipe.price() == 0 or @bought.has(recipe) }

pub fn Game.can_make(self, look: Look) -> Bool {
  @knows(:shape(look.shape)) and @knows(:sheen(look.sheen))
}

// Why a move can't be made now, or none if it can.
pub fn Game.refusal(self, move: Move) -> Refusal? {
  if @is_over() { return :season_over }
  match move {
    :learn(recipe) if @knows(recipe) => :already_known
    :learn(recipe) if recipe.price() > @cash => :too_dear
    :announce(plan) => @refusal_to_announce(plan)
    :reprice(id, _) | :withdraw(id) | :give(id, _) if not @is_selling(id) => :not_on_sale
    :give(id, person) => @refusal_of_gift(id, person)
    else => none
  }
}

fn Game.is_selling(self, id: Int) -> Bool {
  @register.editions.get(id) is some(edition) and edition.maker == :house and edition.is_on_sale()
}

fn Game.refusal_to_announce(self, plan: Plan) -> Refusal? {
  window = @register.window(:house)
  if not plan.design.recipes().all(recipe => @knows(recipe)) { return :unknown_recipe }
  if window.any(id => @register.editions[id].design.look == plan.design.look) {
    return :already_on_sale
  }

  if window.size >= window_size { return :window_full }
  if plan.cost() > @cash { :too_dear } else { none }
}

fn Game.refusal_of_gift(self, id: Int, person: PersonId) -> Refusal? {
  if @register.gowns.has(person) { return :already_dressed }
  if @society.liking(person, @register.editions[id].design.look) < indifference { return :unwanted }
  if @gifts_left == 0 { :no_gifts_left } else { none }
}

// A move that's refused does nothing.
pub fn Game.play(edit self, move: Move) {
  claim keeps_promises(old @register.editions, @register.editions)

  // No announcement, price or gift changes a taste until it's seen at a ball.
  claim if move is not :open_ball { identical(@society, old @society) }

  // At a ball, a taste is changed only by what that person saw, and not at all if she saw nothing.
  claim every id: PersonId {
    spec was = (old @society).tastes[id]
    spec seen = @society.last_ball.sightings[id]
    @society.tastes[id] == was or (seen.size > 0 and @society.tastes[id] == was.after_seeing(seen))
  }

  // Every ball follows a day's shopping, and everyone attends it.
  claim if move is :open_ball and not old @is_over() { has_held_ball(old self, self) }

  // No gown outlasts its ball.
  claim if move is :open_ball and not old @is_over() {
    has_only_new_gifts(old @register, @register)
  }

  // The house never spends money that it doesn't have.
  claim if move is not :open_ball and old @cash >= 0 { @cash >= 0 }

  if @refusal(move) is not none { return }
  match move {
    :learn(recipe) => {
      @cash -= recipe.price()
      @bought.push(recipe)
    }
    :announce(plan) => {
      @cash -= plan.cost()
      _ = @register.announce(:house, plan.design, plan.size, plan.price)
    }
    :reprice(id, price) => @register.reprice(id, price)
    :withdraw(id) => @register.withdraw(id)
    :give(id, person) => if @register.issue(id, person, 0) { @gifts_left -= 1 }
    :open_ball => {
      @hold_ball()
      @settle_accounts()
    }
  }
}

// Everyone was served, came in the gown that she then owned, and was moved by what she saw.
spec fn has_held_ball(before: Game, after: Game) -> Bool {
  (people, tastes) = (before.society.people, before.society.tastes)
  evening = before.after_shopping()
  ball = after.society.last_ball
  keeps_promises(before.register.editions, evening.editions)
    and has_only_sold(before.register, evening)
    and keeps_promises(evening.editions, after.register.editions)
    and identical(after.society.people, people)
    and every id: PersonId {
      was_served(before.register, evening, id, people[id], tastes[id])
        and is_her_own(ball.outfits[id], id, evening, before.rng)
        and saw_truly(people[id], ball.sightings[id], people, ball.outfits)
        and after.society.tastes[id] == tastes[id].after_seeing(ball.sightings[id])
    }
}

// Any gown that someone has is a rival's gift, from an edition that didn't exist before.
spec fn has_only_new_gifts(before: Register, after: Register) -> Bool {
  every _, gown in after.gowns {
    gown.edition >= before.editions.size
      and after.editions[gown.edition].maker != :house
      and gown.paid == 0
  }
}

fn Game.hold_ball(edit self) {
  claim has_held_ball(old self, self)
  claim has_only_new_gifts(old @register, @register)

  market.open_shops(edit @register, @society.people, @society.tastes)
  @society.attend(Ball.hold(@society.people, @register, edit @rng))
  @register.burst_all()
  @history.push(all_looks.map(look => @society.count(look, :craves)))
  rivals.dress_windows(edit @register, @society, edit @rng)
}

fn Game.settle_accounts(edit self) {
  accounts = Accounts.of(@society.last_ball.outfits)
  @cash += accounts.net()
  @ledger.push(accounts)
  @gifts_left = gifts_per_ball
}

// The register as it would stand this evening, if the shops opened now.
fn Game.after_shopping(self) -> Register {
  var register = copy @register
  market.open_shops(edit register, @society.people, @society.tastes)
  register
}

// Who would buy from which edition if the shops opened now.
pub fn Game.orders(self) -> Map<PersonId, Int> {
  var orders = Map<PersonId, Int>()
  for buyer, gown in @after_shopping().gowns {
    if gown.paid > 0 { orders[buyer] = gown.edition }
  }

  orders
}

pub fn Game.first_day_sales(self, plan: Plan) -> Int {
  var register = copy @register
  id = register.announce(:house, plan.design, plan.size, plan.price)
  market.open_shops(edit register, @society.people, @society.tastes)
  register.editions[id].owners.size
}

// Whether the rent would go unpaid if every gown that can burst did.
pub fn Game.risks_ruin(self) -> Bool {
  var least = @cash
  for _, id in @orders() {
    edition = @register.editions[id]
    if edition.maker != :house { continue }
    least += edition.price
    if edition.design.survival_percent() < 100 { least -= refund_for(edition.price) }
  }

  least < rent
}
