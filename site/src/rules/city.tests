import random

fn city_from(seed: Int) -> List<Person> {
  var rng = random.new(seed)
  populate(edit rng)
}

test "a city has two hundred people in order of precedence, each with her own name" {
  people = city_from(each(0..5))
  expect Set.of(people.map(person => person.name)).size == 200
  expect Rank.all.map(rank => people.count(person => person.rank == rank)) == [5, 21, 35, 49, 90]
  for index, person in people {
    expect person.id == index and person.means >= person.rank.least_means
    expect 0 <= index - person.rank.first_id() < person.rank.size
  }
}

test "everyone admires two others of her own rank, and two of the rank above" {
  people = city_from(each(0..5))
  for person in people {
    steps_up = person.idols.map(idol => Int(person.rank) - Int(people[idol].rank))
    expected: List<Int> = if person.rank == :royalty { [0, 0] } else { [1, 1, 0, 0] }
    expect steps_up == expected
    expect Set.of(person.idols).size == person.idols.size and not person.idols.has(person.id)
  }
}

test "an idol looks down on an admirer of lower rank" {
  people = city_from(1)
  lady = people[30]
  countess = people[lady.idols[0]]
  expect lady.regard_for(countess) == :idol and countess.regard_for(lady) == :inferior
  expect lady.regard_for(people[0]) == :superior
  expect admirers_of(people, countess.id).has(30)
}

expect grandest_rank_for(Look { shape: :froth, sheen: :rose }) == :gentry
expect grandest_rank_for(Look { shape: :froth, sheen: :absinthe }) == :nobility
expect grandest_rank_for(Look { shape: :froth, sheen: :gilt }) == :royalty
