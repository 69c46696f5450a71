// The people and their tastes. No other file can write to a society, and the only thing here that
// does is `attend`.
import random { Rng }
import ./ball { Ball }
import ./city { Person, PersonId, admirers_of, populate, population }
import ./looks { Look, all_looks }
import ./taste { Taste, craving, indifference }

pub type Society {
  pub readonly people: List<Person> where it.size == population,
  pub readonly tastes: List<Taste>,
  pub readonly last_ball: Ball,
}
  claim @tastes.size == population
  claim every id, person in @people { person.id == id }

pub fn Society.new(edit rng: Rng) -> Society {
  claim every taste in result.tastes { taste == Taste() }

  Society {
    people: populate(edit rng),
    tastes: List.filled(population, Taste()),
    last_ball: Ball.unattended(),
  }
}

pub fn Society.attend(edit self, ball: Ball) {
  // Each taste is changed by what that person saw, and by nothing else.
  claim every id: PersonId {
    @tastes[id] == (old @tastes)[id].after_seeing(ball.sightings[id])
  }

  claim identical(@last_ball, ball) and identical(@people, old @people)

  @tastes = List.filled_by(population, id => @tastes[id].after_seeing(ball.sightings[id]))
  @last_ball = ball
}

pub fn Society.liking(self, id: PersonId, look: Look) -> Int {
  @tastes[id].liking(@people[id], look)
}

// She's off a look that she won't wear because of what she has seen, whether she has dropped it or
// it has merely begun to bore her. Only a dropped look is later forgotten, and brings nostalgia.
pub type Mood = craves | nostalgic | open | off_it | disdains

pub fn Society.mood(self, id: PersonId, look: Look) -> Mood {
  liking = @liking(id, look)
  opinion = @tastes[id].of(look)
  if liking >= craving { return :craves }
  if liking < indifference {
    return if opinion.impression < 0 { :off_it } else { :disdains }
  }

  if opinion.memory == :forgotten { :nostalgic } else { :open }
}

pub fn Society.count(self, look: Look, mood: Mood) -> Int {
  @people.count(person => @mood(person.id, look) == mood)
}

// The looks that someone craves, with her favourite first.
pub fn Society.cravings(self, id: PersonId) -> List<Look> {
  all_looks.filter(look => @liking(id, look) >= craving).sorted_by(look => -@liking(id, look))
}

// What each person who craves a look can pay, with the least first.
pub fn Society.means_of_those_craving(self, look: Look) -> List<Int> {
  @people.filter(person => @mood(person.id, look) == :craves).map(person => person.means).sorted()
}

// Everyone who would wear a look, by rank and then by how many admire her.
pub fn Society.muses_for(self, look: Look) -> List<PersonId> {
  willing = @people.filter(person => @liking(person.id, look) >= indifference)
  ranked =
    willing.map(person => (Int(person.rank), -admirers_of(@people, person.id).size, person.id))
  ranked.sorted().map(((_, _, id)) => id)
}
