// Sending another gown when a gift has burst.
import random { Rng }
import ./cases { delphine, first_edition, honoria, id_of, opening }
import ./city { PersonId }
import ./game { Game }
import ./moves { Move, Refusal }
import ./register { Gown }
import ./script { Script, azure_tulip, plan_for, rose_bell }

const send: Move = :send_another(honoria)

fn gift(number: Int) -> Gown { Gown { edition: first_edition(), number, paid: 0 } }

fn her_gown(script: Script) -> Gown? { script.game.register.gowns.get(honoria) }

fn left(script: Script) -> Int { script.game.register.editions[first_edition()].left() }

test "another costs £10 and the edition's next gown, but none of the day's gifts" {
  var script = opening()
  expect script.game.let_down() == [honoria]
  expect script.game.cash == 420 and left(script) == 17
  script.play(send)
  expect script.game.cash == 410 and left(script) == 16 and script.game.gifts_left == 3
  expect her_gown(script) == gift(4) and script.game.let_down().is_empty()
  expect script.game.refusal(send) == :no_burst_gift
}

test "the courier is in the day's spending, and a replacement that bursts can be replaced" {
  var script = opening()
  script.play(send)
  script.play(:reprice(first_edition(), 999))
  expect script.ball() == 350
  night = script.game.ledger[1]
  expect (night.sold, night.burst, night.spent, night.change()) == (0, 1, 10, -70)
  expect script.game.let_down() == [honoria]
  script.play(send)
  expect her_gown(script) == gift(5) and script.game.cash == 340
}

test "another can be sent when the day's gifts are gone" {
  var script = opening()
  for name in ["Lady Eudora Frothing", "Lady Jemima Lather", "Lady Ottilie Rinsley"] {
    script.play(:give(first_edition(), id_of(name)))
  }

  script.play(send)
  expect her_gown(script) == gift(7) and script.game.cash == 410 and script.game.gifts_left == 0
}

test "someone who has a gown already is refused another, and stays on the list" {
  var script = opening()
  script.play(:give(first_edition(), honoria))
  expect script.game.refusal(send) == :already_dressed
  script.game.play(send)
  expect script.game.cash == 420 and script.game.let_down() == [honoria]
}

test "another can come from a withdrawn edition, which stays withdrawn" {
  var script = opening()
  script.play(:withdraw(first_edition()))
  script.play(send)
  expect her_gown(script) == gift(4) and script.game.cash == 410
  expect script.game.register.window(:house).is_empty()
  expect script.ball() == 350 and script.game.ledger[1].sold == 0
}

test "the offer lapses at the ball, and a gown that was bought isn't replaced" {
  var script = opening()
  script.play(:reprice(first_edition(), 80))
  expect script.ball() == 840
  expect script.game.ledger[1].sold == 8 and script.game.ledger[1].burst == 4
  expect script.game.let_down().is_empty()
  for id in 0..200 {
    expect script.game.refusal(:send_another(id)) == :no_burst_gift
  }
}

test "the courier can be paid with the last £10, but not with £6" {
  var script = opening()
  script.play(:learn(:soap(:castile)))
  var poorer = copy script
  poorer.announce(6, azure_tulip)
  expect poorer.game.cash == 6 and poorer.game.refusal(send) == :too_dear
  script.announce(5, azure_tulip)
  script.play(send)
  expect script.game.cash == 0
}

test "another can be an edition's last gown, but never one more" {
  spent = opening(size: 3).game
  expect spent.let_down() == [honoria] and spent.refusal(send) == :none_left

  var script = opening(size: 4)
  var other_way = copy script
  script.play(send)
  expect her_gown(script) == gift(4) and left(script) == 0
  other_way.play(:give(first_edition(), delphine))
  expect other_way.game.refusal(send) == :none_left
}

test "another isn't sent while a newer edition of its look could be worn tonight" {
  var script = opening()
  script.play(:withdraw(first_edition()))
  newer = script.game.register.editions.size
  script.announce(2, rose_bell)
  expect script.game.refusal(send) == :other_edition

  var given = copy script
  given.play(:give(newer, delphine))
  given.play(:withdraw(newer))
  expect given.game.refusal(send) == :other_edition

  script.play(:withdraw(newer))
  script.play(send)
  expect her_gown(script) == gift(4)
}

test "a replacement from a withdrawn edition bars its look until the ball" {
  var script = opening()
  script.play(:withdraw(first_edition()))
  script.play(send)
  expect script.game.refusal(:announce(plan_for(5, rose_bell))) == :already_given
}

test "a ruined house has nobody to make it up to" {
  var script = opening()
  script.play(send)
  script.play(:reprice(first_edition(), 999))
  script.announce(90, azure_tulip, price: 999)
  expect script.ball() == -50 and script.game.ledger[1].burst == 1
  expect script.game.let_down().is_empty() and script.game.refusal(send) == :season_over
}

// README.md's rules for a gift that bursts, kept from the moves alone. Each map gives the edition
// of someone's gift.
data Model { game: Game, given_today: Map<PersonId, Int> = Map(), owed: Map<PersonId, Int> = Map() }

fn Model.plain_refusal(self, person: PersonId) -> Refusal? {
  if @game.is_over() { return :season_over }
  id = @owed.get(person) else return :no_burst_gift
  editions = @game.register.editions
  look = editions[id].design.look
  wearable = @game.register.window(:house) + @given_today.values()
  if @game.register.gowns.has(person) { return :already_dressed }
  if @game.society.liking(person, look) < 0 { return :unwanted }
  if editions[id].owners.size == editions[id].size { return :none_left }
  if wearable.any(other => other != id and editions[other].design.look == look) {
    return :other_edition
  }

  if @game.cash < 10 { :too_dear } else { none }
}

fn Model.attempt(edit self, move: Move) {
  if @game.refusal(move) is not none { return }
  before = copy @game
  @game.play(move)
  match move {
    :give(id, person) => @given_today[person] = id
    :send_another(person) => {
      id = @owed.swap_remove(person) else panic("she wasn't owed one")
      @given_today[person] = id
      number = before.register.editions[id].owners.size + 1
      expect @game.register.gowns.get(person) == Gown { edition: id, number, paid: 0 }
      expect @game.cash == before.cash - 10 and @game.gifts_left == before.gifts_left
    }
    :open_ball => {
      ball = @game.society.last_ball
      for person, id in @given_today {
        expect ball.outfits[person]?.gown.edition == id and ball.outfits[person]?.gown.paid == 0
      }

      @owed = replace(edit @given_today, Map())
      @owed.retain((person, _) => ball.worn_by(person) is none and not @game.is_over())
    }
    else => {}
  }

  expect @game.let_down() == @owed.keys().sorted()
}

// Small editions of two looks, so that they often run out or meet an older one.
fn careless_move(model: Model, edit rng: Rng) -> Move? {
  edition = rng.choice(model.game.register.window(:house))
  look = [rose_bell, azure_tulip][rng.below(2)]
  match rng.below(10) {
    0 | 1 if model.game.cash > 200 => Move.announce(plan_for(2 + rng.below(12), look, price: 45))
    2 => Move.withdraw(try edition)
    3 => Move.give(try edition, try rng.choice(model.owed.keys()))
    4..=7 => Move.give(try edition, 26 + rng.below(120))
    else => Move.send_another(rng.choice(model.owed.keys()) else rng.below(200))
  }
}

test "in careless seasons, the list and each refusal agree with a plain model" {
  set_time_limit(120s)
  var seen = Set<Refusal?>()
  for seed in 1..=30 {
    var rng = random.new(seed)
    var model = Model { game: Game(seed) }
    while not model.game.is_over() {
      for _ in 0..12 {
        if careless_move(model, edit rng) is some(move) { model.attempt(move) }
        for person in 0..200 {
          refusal = model.game.refusal(:send_another(person))
          expect refusal == model.plain_refusal(person)
          seen.add(refusal)
        }
      }

      model.attempt(:open_ball)
    }
  }

  expect seen.has(none)
  for refusal in [Refusal.already_dressed, :unwanted, :none_left, :other_edition, :too_dear] {
    expect seen.has(refusal)
  }
}
