// What gowns are made of, what they cost and how long they last.
import json { Json }
import ./looks { Look, Shape, Sheen }

// Gowns are blown at noon, and the ball opens at eight.
pub const hours_until_ball = 8

// Each gown's luck adds a whole number of hours to its life, and each number is as likely.
pub const luck_count = 10
pub type Luck = Int where 0 <= it < luck_count

pub table Soap | label: Str  | least_hours: Int | cost: Int | recipe_price: Int {
  suds         | "Suds"      | 4                | 2         | 0
  castile      | "Castile"   | 6                | 3         | 350
  glycerine    | "Glycerine" | 8                | 6         | 900
  ambergris    | "Ambergris" | 11               | 10        | 1800
}

pub data Design { look: Look, soap: Soap }

pub Soap is Json
pub Design is Json

pub fn Design.cost(self) -> Int {
  claim result > 0

  @look.shape.cost + @look.sheen.cost + @soap.cost
}

// In hours.
pub fn Design.lifetime(self, luck: Luck) -> Int { @soap.least_hours - @look.shape.strain + luck }

// How many gowns in a hundred last until the ball.
pub fn Design.survival_percent(self) -> Int {
  // The advertised odds are exactly the share of lucks that are enough.
  claim 0 <= result <= 100 and result * luck_count % 100 == 0
  claim every luck: Luck {
    (@lifetime(luck) >= hours_until_ball) == (luck >= luck_count - result * luck_count / 100)
  }

  unlucky = (hours_until_ball - @lifetime(0)).clamp(0, luck_count)
  (luck_count - unlucky) * 100 / luck_count
}

pub type Recipe = shape(Shape) | sheen(Sheen) | soap(Soap)
pub Recipe is Json

pub fn Design.recipes(self) -> List<Recipe> {
  [:shape(@look.shape), :sheen(@look.sheen), :soap(@soap)]
}

pub fn Recipe.price(self) -> Int {
  match self {
    :shape(shape) => shape.recipe_price
    :sheen(sheen) => sheen.recipe_price
    :soap(soap) => soap.recipe_price
  }
}

pub fn Recipe.label(self) -> Text {
  match self {
    :shape(shape) => shape.label
    :sheen(sheen) => sheen.label
    :soap(soap) => soap.label
  }
}
