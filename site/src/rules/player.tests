// A plain, sensible player, for tests that need a whole season.
import ./game { Game }
import ./looks { Look, all_looks }
import ./moves { Move, Plan }
import ./soap { Design, Recipe, Soap }

const shopping_list: List<Recipe> = [
  :soap(:castile), :sheen(:absinthe), :shape(:froth), :soap(:glycerine), :sheen(:violet),
  :shape(:mermaid), :sheen(:gilt),
]

pub data Player { game: Game, moves: List<Move> = [] }

pub fn play_season(seed: Int, balls: Int) -> Player {
  var player = Player { game: Game(seed) }
  for _ in 0..balls {
    player.prepare()
    player.attempt(:open_ball)
  }

  player
}

pub fn Player.attempt(edit self, move: Move) {
  if @game.refusal(move) is none { @moves.push(move) }
  @game.play(move)
}

pub fn Player.prepare(edit self) {
  for id in @game.register.window(:house) { @attempt(:withdraw(id)) }
  if shopping_list.first_where(recipe => not @game.knows(recipe)) is some(next)
      and @game.cash > next.price() + 450 {
    @attempt(:learn(next))
  }

  known =
    all_looks.filter(look => @game.knows(:shape(look.shape)) and @game.knows(:sheen(look.sheen)))
  plans = known.filter_map(look => @best_plan(look)).sorted_by(plan => -profit(plan))
  for plan in plans[..min(plans.size, 2)] { @attempt(:announce(plan)) }
  @start_craze(known)
}

fn profit(plan: Plan) -> Int {
  plan.size * plan.price * (100 + plan.design.survival_percent()) / 200 - plan.cost()
}

fn Player.best_plan(self, look: Look) -> Plan? {
  means = @game.society.means_of_admirers(look)
  var plans = List<Plan>()
  for soap in Soap.all.filter(soap => @game.knows(:soap(soap))) {
    for poorer, price in means {
      plans.push(Plan { design: Design { look, soap }, size: means.size - poorer, price })
    }
  }

  plans.filter(plan => profit(plan) > 0).max_by(profit)
}

fn Player.start_craze(edit self, known: [Look]) {
  look = known.min_by(
    look => @game.society.count(look, :dropped)
      + @game.society.count(look, :craves)
      - 6 * look.finery()
  ) else return
  soap = Soap.all.last_where(soap => @game.knows(:soap(soap))) else return
  id = @game.register.editions.size
  @attempt(:announce(Plan { design: Design { look, soap }, size: 3, price: 999 }))
  for muse in @game.society.muses_for(look) { @attempt(:give(id, muse)) }
}
