// What would happen if the shops opened now. None of this changes the game.
part of game

// The register as it would stand this evening, if the shops opened now.
pub fn Game.after_shopping(self) -> Register { @shopped_from(@register) }

fn Game.shopped_from(self, take register: Register) -> Register {
  market.open_shops(edit register, @society.people, @society.tastes)
  register
}

// Who would buy from which edition if the shops opened now.
pub fn Game.orders(self) -> Map<PersonId, Int> {
  var orders = Map<PersonId, Int>()
  for buyer, gown in @after_shopping().gowns {
    if gown.paid > 0 { orders[buyer] = gown.edition }
  }

  orders
}

// Who would arrive in a letter's look, if the shops opened now and every gown lasted.
pub fn Game.forecast(self, letter: Letter) -> Showing {
  Showing.of(letter, lasting_outfits(@after_shopping()), @society)
}

// How many would buy from an edition today, if it were announced now.
pub fn Game.first_day_sales(self, plan: Plan) -> Int {
  if @refusal(:announce(plan)) is not none { return 0 }
  var register = copy @register
  id = register.announce(:house, plan.design, plan.size, plan.price)
  @shopped_from(register).editions[id].owners.size
}

// Whether the rent would go unpaid if every gown that can burst did, and no commission paid.
pub fn Game.risks_ruin(self) -> Bool {
  var least = @cash
  for _, id in @orders() {
    edition = @register.editions[id]
    if edition.maker != :house { continue }
    least += edition.price
    if edition.design.survival_percent() < 100 { least -= refund_for(edition.price) }
  }

  least < rent
}
