// Which moves are refused, and why. Of several reasons, the one that's tested first is given.
part of game

// Why a move can't be made now, or none if it can.
pub fn Game.refusal(self, move: Move) -> Refusal? {
  claim (result is none) == allows(self, move)

  if @is_over() { return :season_over }
  match move {
    :learn(recipe) if @knows(recipe) => :already_known
    :learn(recipe) if recipe.price() > @cash => :too_dear
    :announce(plan) => @refusal_to_announce(plan)
    :reprice(id, _) | :withdraw(id) | :give(id, _) if not @is_selling(id) => :not_on_sale
    :give(id, person) => @refusal_of_gift(id, person)
    :send_another(person) => @refusal_of_another(person)
    :accept(patron) => @refusal_to_accept(patron)
    else => none
  }
}

fn Game.is_selling(self, id: Int) -> Bool {
  @register.editions.get(id) is some(edition) and edition.maker == :house and edition.is_on_sale()
}

fn Game.refusal_to_announce(self, plan: Plan) -> Refusal? {
  window = @register.window(:house)
  if not plan.design.recipes().all(recipe => @knows(recipe)) { return :unknown_recipe }
  if window.any(id => @register.editions[id].design.look == plan.design.look) {
    return :already_on_sale
  }

  if @register.has_gown_of(:house, plan.design.look) {
    return if @is_last_day() { :given_for_last } else { :already_given }
  }

  if window.size >= window_size { return :window_full }
  if plan.cost() > @cash { :too_dear } else { none }
}

fn Game.refusal_of_gift(self, id: Int, person: PersonId) -> Refusal? {
  if @her_objection(id, person) is some(objection) { return objection }
  if @gifts_left == 0 { :no_gifts_left } else { none }
}

fn Game.refusal_of_another(self, person: PersonId) -> Refusal? {
  claim (result is none) == (not @is_over() and may_send_another(self, person))

  id = @burst_gift_of(person) else return :no_burst_gift
  if @her_objection(id, person) is some(objection) { return objection }
  if @register.editions[id].left() == 0 { return :none_left }
  if @register.has_other_edition(id) { return :other_edition }
  if courier_fee > @cash { :too_dear } else { none }
}

// Why she wouldn't take a gown from this edition, or none if she would.
fn Game.her_objection(self, id: Int, person: PersonId) -> Refusal? {
  if @register.gowns.has(person) { return :already_dressed }
  if @society.liking(person, @register.editions[id].design.look) < indifference { return :unwanted }
  none
}

// Letters last for one morning, so any commission that's open is from this term.
fn Game.refusal_to_accept(self, patron: PersonId) -> Refusal? {
  letter = @letter_from(patron) else return :no_letter
  if @commission is not none { return :already_engaged }
  if letter.bond() > @cash { :too_dear } else { none }
}
