// Where everyone stands. The ballroom is tiered like a wedding cake, with a tier for each rank.
import ../rules/city { PersonId, Rank, across }
import ./pen { Point }

pub const width = 900.0
pub const height = 570.0

// `reach` is half a tier's width, and `back` is where its last row stands.
pub data Tier { rows: Int, reach: F64, back: F64, stature: F64 }

const row_gap = 31.0

pub table tier_of(rank: Rank) -> Tier {
  :royalty   => Tier { rows: 1, reach: 130.0, back: 82.0, stature: 60.0 }
  :nobility  => Tier { rows: 2, reach: 235.0, back: 154.0, stature: 48.0 }
  :gentry    => Tier { rows: 2, reach: 320.0, back: 254.0, stature: 43.0 }
  :merchants => Tier { rows: 2, reach: 380.0, back: 352.0, stature: 39.0 }
  :clerks    => Tier { rows: 3, reach: 428.0, back: 448.0, stature: 35.0 }
}

pub fn Tier.front(self) -> F64 { @back + row_gap * F64(@rows - 1) }

// A tier is round, so its middle is lower on the screen than its ends.
pub fn Tier.sag(self) -> F64 { @reach * 0.06 }

// A person's feet are at `x` and `y`.
pub data Spot { x: F64, y: F64, stature: F64 }

pub const spots: List<Spot> =
  Rank.all.flat_map(rank => List.filled_by(rank.size, place => spot_for(rank, place)))

pub const back_to_front: List<Int> =
  List.filled_by(spots.size, id => id).sorted_by(id => spots[id].y.to_int_clamped())

fn spot_for(rank: Rank, place: Int) -> Spot {
  tier = tier_of(rank)
  side = 2.0 * across(rank, place) - 1.0
  Spot {
    x: width / 2.0 + side * tier.reach,
    y: tier.back + row_gap * F64(place % tier.rows) + tier.sag() * (0.5 - side * side),
    stature: tier.stature,
  }
}

pub fn Spot.middle(self) -> Point { Point { x: @x, y: @y - @stature / 2.0 } }

fn Spot.distance_to(self, point: Point) -> F64 {
  (@middle().x - point.x).hypot(@middle().y - point.y)
}

pub fn person_at(point: Point) -> PersonId? {
  nearest = try back_to_front.min_by(id => spots[id].distance_to(point).ordered_bits())
  if spots[nearest].distance_to(point) <= 30.0 { PersonId.of(nearest) } else { none }
}

test "everyone is found where she stands, and nobody is in the corner" {
  for id, spot in spots { expect person_at(spot.middle()) == id }
  expect person_at(Point { x: 20.0, y: 20.0 }) is none
}
