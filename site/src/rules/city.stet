// Who lives in the city, what they can spend and whom they admire. None of it changes in a season.
import random { Rng }
import ./looks { Look, Shape, Sheen }
import ./names

pub const population = 200

// People are numbered in order of precedence, from the top.
pub type PersonId = Int where 0 <= it < population

// `standard` is the least finery that a rank doesn't look down on.
pub table Rank | label: Str  | title: Str | size: Int | least_means: Int | standard: Int {
  royalty      | "Royalty"   | "Princess" | 5         | 200              | 6
  nobility     | "Nobility"  | "Countess" | 21        | 110              | 3
  gentry       | "Gentry"    | "Lady"     | 35        | 60               | 0
  merchants    | "Merchants" | "Mrs"      | 49        | 30               | 0
  clerks       | "Clerks"    | "Miss"     | 90        | 12               | 0
}

pub fn Rank.is_above(self, other: Rank) -> Bool { Int(self) < Int(other) }

pub fn Rank.first_id(self) -> Int { Rank.all[..Int(self)].sum(rank => rank.size) }

// The highest rank that a look is fine enough for.
pub fn grandest_rank_for(look: Look) -> Rank {
  Rank.all.first_where(rank => rank.standard <= look.finery()) else :clerks
}

pub data Person {
  key id: PersonId,
  name: Text,
  rank: Rank,
  means: Int,  // The most that she can pay for one ball's gown.
  pet_shape: Shape,
  pet_sheen: Sheen,
  idols: List<PersonId>,
}

pub fn Person.pet_look(self) -> Look { Look { shape: @pet_shape, sheen: @pet_sheen } }

// What one person thinks of another.
pub type Regard = idol | superior | equal | inferior

pub fn Person.regard_for(self, other: Person) -> Regard {
  claim (result == :inferior) == (Int(other.rank) > Int(@rank))
  claim (result == :idol) == (@idols.has(other.id) and Int(other.rank) <= Int(@rank))

  if @rank.is_above(other.rank) { return :inferior }
  if @idols.has(other.id) { return :idol }
  if other.rank == @rank { :equal } else { :superior }
}

// Those whose idol she is. A person has admirers, and a look has those who crave it.
pub fn admirers_of(people: [Person], idol: PersonId) -> List<PersonId> {
  people.filter(person => person.idols.has(idol)).map(person => person.id)
}

pub fn populate(edit rng: Rng) -> List<Person> {
  claim every id, person in result { person.id == id }

  var unused_names = copy names.all_names
  rng.shuffle(edit unused_names)

  // A few people have far more charm than the rest, which makes them worth finding.
  charms = List.filled_by(population, _ => 1.0 + 5.0 * rng.float().powi(4))

  var people = List<Person>()
  for rank in Rank.all {
    for place in 0..rank.size {
      id = people.size
      people.push(Person {
        id,
        name: "{rank.title} {unused_names[id]}",
        rank,
        means: draw_means(rank, edit rng),
        pet_shape: Shape.all[rng.below(Shape.all.size)],
        pet_sheen: Sheen.all[rng.below(Sheen.all.size)],
        idols: choose_idols(rank, place, charms, edit rng),
      })
    }
  }

  people
}

// One in fifteen has new money, and can afford to dress above her station.
fn draw_means(rank: Rank, edit rng: Rng) -> Int {
  means = rank.least_means + rng.below(rank.least_means / 2 + 1)
  if rng.below(15) == 0 { means * 2 } else { means }
}

// Everyone admires two people of the rank above, if there is one, and two of her own.
fn choose_idols(rank: Rank, place: Int, charms: [F64], edit rng: Rng) -> List<PersonId> {
  var idols = List<PersonId>()
  for admired in Rank.all[max(Int(rank) - 1, 0)..=Int(rank)] {
    var weights = List.filled_by(admired.size, other => {
      charms[admired.first_id() + other] * closeness(across(rank, place), across(admired, other))
    })

    if admired == rank { weights[place] = 0.0 }

    for _ in 0..2 {
      chosen = rng.weighted(weights) else panic("every rank has at least three people")
      weights[chosen] = 0.0
      idols.push(admired.first_id() + chosen)
    }
  }

  idols
}

// How far across the ballroom someone stands, from 0 to 1, given her place in her rank.
pub fn across(rank: Rank, place: Int) -> F64 { (F64(place) + 0.5) / F64(rank.size) }

// People mostly admire those who stand near them, so a craze travels as a wave.
fn closeness(here: F64, there: F64) -> F64 { (-((here - there) / 0.22).powi(2)).exp() }
