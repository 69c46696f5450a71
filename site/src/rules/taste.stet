// What one person thinks of each look. Only `Taste.after_seeing` makes a changed taste, and all
// that it's told is which gowns she saw. Even forgetting is the work of other gowns, and not of
// time.
import ./city { Person, PersonId, Regard }
import ./looks { Look, all_looks, look_count }

// She shops for a look that she likes at least this much.
pub const craving = 30

// She won't wear a look that she likes less than this, even as a gift.
pub const indifference = 0

// An impression this bad means that she has dropped the look.
const disgust = -20

const nostalgia = 22
const most_weariness = 12

pub data Sighting { wearer: PersonId, look: Look, regard: Regard, is_rare: Bool }

pub type Memory = fresh | dropped | forgotten

pub data Opinion {
  impression: Int where -100 <= it <= 100 = 0,
  weariness: Int where 0 <= it <= most_weariness = 0,
  memory: Memory = :fresh,
} where impression > disgust or memory == :dropped

const no_opinion = Opinion {}

pub type Taste { opinions: List<Opinion> }
  claim @opinions.size == look_count

pub fn Taste.new() -> Taste {
  claim every look: Look { result.of(look) == no_opinion }

  Taste { opinions: List.filled(look_count, no_opinion) }
}

pub fn Taste.of(self, look: Look) -> Opinion { @opinions[look.index()] }

// What she thinks of a look before she has ever seen it.
fn leaning(person: Person, look: Look) -> Int {
  claim result < craving

  shortfall = max(person.rank.standard - look.finery(), 0)
  if shortfall > 0 { return -8 * shortfall }
  Int(look.shape == person.pet_shape) * 8 + Int(look.sheen == person.pet_sheen) * 6
}

pub fn Taste.liking(self, person: Person, look: Look) -> Int {
  opinion = @of(look)
  leaning(person, look)
    + opinion.impression
    + (if opinion.memory == :forgotten { nostalgia } else { 0 })
}

pub fn Taste.after_seeing(self, sightings: [Sighting]) -> Taste {
  claim if sightings.is_empty() { identical(result, self) }
  claim every look: Look { result.of(look) == @of(look).after_ball(look, sightings) }

  Taste {
    opinions: List.filled_by(look_count, i => @opinions[i].after_ball(all_looks[i], sightings)),
  }
}

fn Opinion.after_ball(self, look: Look, sightings: [Sighting]) -> Opinion {
  seen = sightings.filter(sighting => sighting.look == look)
  if seen.is_empty() { return @crowded_out_by(sightings.size) }

  inferiors = seen.count(sighting => sighting.regard == :inferior)
  impression = if inferiors > 0 {
    min(@impression, 0) - 25 * min(inferiors, 2)
  } else {
    @impression + @admiration(seen) - @boredom(seen)
  }

  Opinion {
    impression: impression.clamp(-100, 100),
    weariness: min(@weariness + seen.size, most_weariness),
    memory: if impression <= disgust { :dropped } else { @memory },
  }
}

table allure(regard: Regard, is_rare: Bool) -> Size {
  :idol     | true  => 50
  :idol     | false => 36
  :superior | true  => 16
  :superior | false => 8
  _         | _     => 0
}

fn Opinion.admiration(self, seen: [Sighting]) -> Int {
  total = seen.sum(sighting => allure(sighting.regard, sighting.is_rare))
  min(total, 100) * (most_weariness - @weariness) / most_weariness
}

// A look on her mere equals palls faster each time. That ends a craze even among the clerks, who
// have nobody to look down on.
fn Opinion.boredom(self, seen: [Sighting]) -> Int {
  seen.count(sighting => sighting.regard == :equal) * (8 + 4 * @weariness)
}

// Each gown that she sees pushes the looks that she doesn't see a little further out of mind.
fn Opinion.crowded_out_by(self, gowns_seen: Size) -> Opinion {
  if gowns_seen == 0 { return self }

  push = min(gowns_seen, 4)
  impression = if @impression > 0 {
    max(@impression - 10 - 2 * push, 0)
  } else {
    min(@impression + 5 * push, 0)
  }

  if @memory == :dropped and impression == 0 { return Opinion { memory: :forgotten } }
  Opinion { impression, weariness: max(@weariness - push / 2, 0), memory: @memory }
}

pub proof fn she_drops_what_an_inferior_wears(
  taste: Taste,
  person: Person,
  look: Look,
  sightings: [Sighting],
) {
  require sightings.any(sighting => sighting.look == look and sighting.regard == :inferior)
  claim taste.after_seeing(sightings).liking(person, look) < indifference
  claim taste.after_seeing(sightings).of(look).memory == :dropped
}

pub proof fn she_copies_her_idols(taste: Taste, person: Person, look: Look, sightings: [Sighting]) {
  require taste.of(look) == no_opinion and look.finery() >= person.rank.standard
  require sightings.any(sighting => sighting.look == look)
  require sightings.all(sighting => sighting.look != look or sighting.regard == :idol)
  claim taste.after_seeing(sightings).liking(person, look) >= craving
}

pub proof fn her_idols_never_put_her_off(
  taste: Taste,
  person: Person,
  look: Look,
  sightings: [Sighting],
) {
  require sightings.any(sighting => sighting.look == look)
  require sightings.all(sighting => sighting.look != look or sighting.regard == :idol)
  claim taste.after_seeing(sightings).liking(person, look) >= taste.liking(person, look)
}

pub proof fn an_unseen_look_only_fades(taste: Taste, look: Look, sightings: [Sighting]) {
  require sightings.all(sighting => sighting.look != look)

  spec before = taste.of(look).impression
  spec after = taste.after_seeing(sightings).of(look).impression
  claim 0 <= after <= before or before <= after <= 0
}

// Every opinion starts blank, so this carries from her first ball to her last.
pub proof fn she_never_craves_a_look_unseen(
  taste: Taste,
  person: Person,
  look: Look,
  sightings: [Sighting],
) {
  require taste.of(look) == no_opinion
  require sightings.all(sighting => sighting.look != look)
  claim taste.liking(person, look) < craving
  claim taste.after_seeing(sightings).of(look) == no_opinion
}

spec fn after_balls(taste: Taste, balls: [List<Sighting>]) -> Taste {
  last = balls.last() else return taste
  after_balls(taste, balls[..balls.size - 1]).after_seeing(last)
}

spec fn shows_only_others(sightings: [Sighting], look: Look) -> Bool {
  not sightings.is_empty() and sightings.all(sighting => sighting.look != look)
}

// This holds whatever her opinion was, and so however often she has dropped the look before.
pub proof fn a_dropped_look_regains_its_value(
  taste: Taste,
  person: Person,
  look: Look,
  balls: [List<Sighting>],
  revival: [Sighting],
) {
  require taste.of(look).memory == :dropped
  require balls.all(sightings => shows_only_others(sightings, look))

  spec later = after_balls(taste, balls)
  spec is_forgotten = later.of(look).memory == :forgotten
  claim if balls.size >= 20 { is_forgotten }
  claim if is_forgotten { later.liking(person, look) > Taste().liking(person, look) }
  claim if is_forgotten
      and revival.all(sighting => sighting.look != look or sighting.regard == :idol) {
    later.after_seeing(revival).liking(person, look)
      > Taste().after_seeing(revival).liking(person, look)
  }

  each_ball_brings_forgetting_closer(taste, look, balls)
}

proof fn each_ball_brings_forgetting_closer(taste: Taste, look: Look, balls: [List<Sighting>]) {
  require taste.of(look).memory == :dropped
  require balls.all(sightings => shows_only_others(sightings, look))

  spec opinion = after_balls(taste, balls).of(look)
  claim opinion == Opinion { memory: :forgotten }
    or (opinion.memory == :dropped
      and opinion.impression.abs() <= 100 - 5 * balls.size
      and balls.size < 20)

  if balls.size > 0 {
    each_ball_brings_forgetting_closer(taste, look, balls[..balls.size - 1])
  }
}
