// Random sessions in two tabs. It's proved that a tab's game agrees with its own diary, and these
// check the rest: that each move is saved, reaches the other tab and is shown.
import json
import random { Rng }
import test_tabs { BrowserTab, css, wait }
import ./helpers { open_another_tab, open_season, pick, text_of }
import ./rules/cases { bells_given }
import ./rules/diary { Diary }
import ./rules/game { Game }
import ./rules/looks { Look, Shape, Sheen }
import ./rules/moves { Move }
import ./rules/script { plan_for }
import ./rules/words { money }

with test_tabs

// What the player should find. It has no diary, and undoes a move by going back to a copy.
data Model {
  game: Game,
  undoable: List<(Move, Game)> = [],

  // Which tab is showing a ball, if any, and the game from before it.
  showing: (Int, Game)? = none,
}

fn Model.play(edit self, move: Move, side: Int) {
  @showing = none
  if move is :open_ball {
    @undoable.clear()
    @showing = (side, @game)
  } else if not @continues_pricing(move) {
    @undoable.push((move, @game))
  }

  @game.play(move)
}

fn Model.continues_pricing(self, move: Move) -> Bool {
  move is :reprice(id, _) and @undoable.last() is some((:reprice(last, _), _)) and id == last
}

fn Model.is_at_ball(self, side: Int) -> Bool { @showing is some((host, _)) and host == side }

type Step =
  | accept
  | announce
  | reprice
  | withdraw
  | give
  | send_another
  | undo
  | reload
  | open_ball
  | skip
  | sit_through

// Returns false if the step can't be taken just now.
fn take_step(step: Step, tab: BrowserTab, side: Int, edit model: Model, edit rng: Rng) -> Bool {
  is_at_ball = model.is_at_ball(side)
  match step {
    :reload => tab.reload()
    :skip if is_at_ball => tab.click("Skip to morning")
    :sit_through if is_at_ball => wait(8s)
    :undo => {
      (_, earlier) = model.undoable.pop() else return false
      model.game = earlier
      tab.click("Undo")
    }
    else => {
      move = move_for(step, model.game, edit rng) else return false
      if is_at_ball or model.game.refusal(move) is not none { return false }
      make_move(tab, move, model.game)
      model.play(move, side)
    }
  }

  if is_at_ball { model.showing = none }
  true
}

fn move_for(step: Step, game: Game, edit rng: Rng) -> Move? {
  window = game.register.window(:house)
  edition = rng.choice(window)
  look = Look { shape: Shape.all[rng.below(2)], sheen: Sheen.all[rng.below(2)] }
  match step {
    // She keeps back some rent, and one edition to price.
    :announce if game.cash >= 300 => Move.announce(plan_for(20, look))
    :accept => Move.accept(try rng.choice(game.letters.map(letter => letter.patron.id)))
    :reprice => Move.reprice(try edition, 31 + rng.below(40))
    :withdraw if window.size > 1 => Move.withdraw(try edition)
    :give => Move.give(try edition, rng.below(200))
    :send_another => Move.send_another(try rng.choice(game.let_down()))
    :open_ball if not game.risks_ruin() => Move.open_ball
    else => none
  }
}

fn make_move(tab: BrowserTab, move: Move, game: Game) {
  match move {
    :announce(plan) => {
      tab.click(plan.design.look.shape.label)
      tab.click(plan.design.look.sheen.label)
      tab.click("Announce 20 gowns for £120")
    }
    :reprice(id, price) => {
      // She drags the slider past another price on the way.
      for passing in [price + 100, price] {
        tab.type("Price of {name_of(id, game)} slider", "{passing}")
      }
    }
    :withdraw(id) => tab.click("Withdraw {name_of(id, game)}")
    :give(id, person) =>
      pick(tab, "Give away one {name_of(id, game)}", game.society.people[person].name)
    :open_ball => tab.click("Open the ball")
    :accept(patron) => tab.click("Accept the letter from {game.society.people[patron].name}")
    :send_another(person) => tab.click("Send her another: {game.society.people[person].name}")
    :learn(_) => panic("no step buys a recipe")
  }
}

fn name_of(id: Int, game: Game) -> Text { game.register.editions[id].design.look.label() }

fn check_screen(tab: BrowserTab, side: Int, model: Model) {
  game = if model.showing is some((host, before)) and host == side { before } else { model.game }
  expect text_of(tab, "#balls, #purse") == "{20 - game.ledger.size} | {money(game.cash)}"
  expect tab.is_disabled("Undo") == model.undoable.is_empty()
  expect tab.is_visible("Skip to morning") == model.is_at_ball(side)
  expect tab.count(css(".letter")) == if model.is_at_ball(side) { 0 } else { game.letters.size }
  expect tab.texts(css("#commission dd")).first()
    == game.commission.map(open => "{open.balls_left()}")

  let_down = if model.is_at_ball(side) { [] } else { game.let_down() }
  expect tab.texts(css("#burst b")) == let_down.map(id => game.society.people[id].name)

  window = game.register.window(:house).map(id => game.register.editions[id])
  expect text_of(tab, ".stock")
    == window.map(edition => "{edition.left()} of {edition.size} left").join(" | ")
  for at, demand in tab.texts(css(".demand")) {
    expect demand.contains("can pay £{window[at].price} ")
  }
}

fn check_save(tab: BrowserTab, game: Game) {
  text = tab.stored(:local, "season") else panic("nothing is saved")
  saved = json.decode<Diary>(text).replay().game
  expect saved.cash == game.cash and saved.ledger == game.ledger and saved.history == game.history
  expect saved.register.editions == game.register.editions
  expect saved.commission == game.commission and saved.settlements == game.settlements
}

const errands: List<Step> = [:announce, :reprice, :reprice, :withdraw, :give, :undo, :undo, :reload]

// Five days of errands in either tab, with a ball after each that ends in a different way.
fn plan_session(edit rng: Rng) -> List<(Step, Int)> {
  var plan = List<(Step, Int)>()
  for ending in [Step.skip, :reprice, :reload, :open_ball, :sit_through] {
    for step in [Step.send_another, :announce] { plan.push((step, rng.below(2))) }
    for step in rng.sample(errands, errands.size) { plan.push((step, rng.below(2))) }
    plan.push((:accept, rng.below(2)))
    host = rng.below(2)
    plan.push((:open_ball, host))
    plan.push((ending, if ending is :reprice | :open_ball { 1 - host } else { host }))
  }

  plan
}

test "two tabs and the save agree through letters, gifts, prices, Undo, reloads and balls" {
  set_time_limit(300s)
  var rng = random.new(each(1, 2))
  tabs = [open_season(bells_given().moves), open_another_tab()]
  var model = Model { game: Game(1) }
  for move in bells_given().moves { model.play(move, 0) }

  var taken = List<Step>()
  for (step, side) in plan_session(edit rng) {
    if not take_step(step, tabs[side], side, edit model, edit rng) { continue }
    taken.push(step)
    for at, tab in tabs { check_screen(tab, at, model) }
    check_save(tabs[side], model.game)
  }

  for step in Step.all { expect taken.has(step) }
}
