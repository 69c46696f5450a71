// A look is a shape in a sheen. It's all that anyone remembers of a gown, whoever made it.
import json { Json }

// `finery` is what snobs look for, `cost` is in pounds a gown, and `recipe_price` is 0 for what a
// new house already knows. An elaborate shape takes `strain` hours off its gown's life.
pub table Shape | label: Str | finery: Int | cost: Int | strain: Int | recipe_price: Int {
  bell          | "Bell"     | 0           | 1         | 0           | 0
  tulip         | "Tulip"    | 0           | 1         | 0           | 0
  mermaid       | "Mermaid"  | 1           | 2         | 0           | 300
  froth         | "Froth"    | 2           | 3         | 1           | 800
  pagoda        | "Pagoda"   | 3           | 4         | 2           | 1600
  orrery        | "Orrery"   | 4           | 6         | 3           | 2600
}

pub table Sheen | label: Str | finery: Int | cost: Int | recipe_price: Int {
  rose          | "Rose"     | 0           | 1         | 0
  azure         | "Azure"    | 0           | 1         | 0
  absinthe      | "Absinthe" | 1           | 2         | 300
  violet        | "Violet"   | 2           | 3         | 800
  ember         | "Ember"    | 3           | 4         | 1600
  gilt          | "Gilt"     | 4           | 6         | 2600
}

pub data Look { shape: Shape, sheen: Sheen }

pub Shape is Json
pub Sheen is Json
pub Look is Json

pub const look_count = 36

pub const all_looks: List<Look> =
  Shape.all.flat_map(shape => Sheen.all.map(sheen => Look { shape, sheen }))

// Where this look is in `all_looks`, and in any other list that has an item for each look.
pub fn Look.index(self) -> Int {
  claim 0 <= result < look_count

  Int(@shape) * Sheen.all.size + Int(@sheen)
}

pub proof fn no_two_looks_share_an_index(a: Look, b: Look) {
  claim (a.index() == b.index()) == (a == b)
}

pub fn Look.label(self) -> Text { "{@sheen.label} {@shape.label}" }

pub fn Look.finery(self) -> Int { @shape.finery + @sheen.finery }
