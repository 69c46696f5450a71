// A plain, sensible player, for tests that need a whole season.
import ./game { Game }
import ./looks { Look, all_looks }
import ./moves { Plan }
import ./script { Script }
import ./soap { Design, Recipe, Soap }

const shopping_list: List<Recipe> = [
  :soap(:castile), :sheen(:absinthe), :shape(:froth), :soap(:glycerine), :sheen(:violet),
  :shape(:mermaid), :sheen(:gilt),
]

pub fn play_season(seed: Int, balls: Int) -> Script {
  var script = Script(seed)
  for _ in 0..balls { play_day(edit script) }
  script
}

pub fn play_day(edit script: Script) {
  play_morning(edit script)
  script.attempt(:open_ball)
}

// All of a day's moves but its ball.
pub fn play_morning(edit script: Script) {
  script.empty_window()
  if shopping_list.first_where(recipe => not script.game.knows(recipe)) is some(next)
      and script.game.cash > next.price() + 450 {
    script.attempt(:learn(next))
  }

  known = all_looks.filter(
    look => script.game.knows(:shape(look.shape)) and script.game.knows(:sheen(look.sheen))
  )
  plans = known.filter_map(look => best_plan(look, script.game)).sorted_by(plan => -profit(plan))
  for plan in plans[..min(plans.size, 2)] { script.attempt(:announce(plan)) }
  start_craze(edit script, known)
}

fn profit(plan: Plan) -> Int {
  plan.size * plan.price * (100 + plan.design.survival_percent()) / 200 - plan.cost()
}

fn best_plan(look: Look, game: Game) -> Plan? {
  means = game.society.means_of_those_craving(look)
  var plans = List<Plan>()
  for soap in Soap.all.filter(soap => game.knows(:soap(soap))) {
    for poorer, price in means {
      plans.push(Plan { design: Design { look, soap }, size: means.size - poorer, price })
    }
  }

  plans.filter(plan => profit(plan) > 0).max_by(profit)
}

fn start_craze(edit script: Script, known: [Look]) {
  look = known.min_by(
    look => script.game.society.count(look, :off_it)
      + script.game.society.count(look, :craves)
      - 6 * look.finery()
  ) else return
  soap = Soap.all.last_where(soap => script.game.knows(:soap(soap))) else return
  id = script.game.register.editions.size
  script.attempt(:announce(Plan { design: Design { look, soap }, size: 3, price: 999 }))
  for muse in script.game.society.muses_for(look) { script.attempt(:give(id, muse)) }
}
