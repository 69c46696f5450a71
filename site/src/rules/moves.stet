// What the player can do, and why she may be refused.
import json { Json }
import ./city { PersonId }
import ./register { EditionSize, Price }
import ./soap { Design, Recipe }

// Each edition is blown through a wand of its own.
pub const wand_fee = 40

// What it costs to replace a gift that burst.
pub const courier_fee = 10

pub data Plan { design: Design, size: EditionSize, price: Price }

// The soap for a whole edition is paid for when it's announced.
pub fn Plan.cost(self) -> Int { wand_fee + @size * @design.cost() }

pub type Move =
  | learn(Recipe)
  | announce(Plan)
  | reprice(edition: Int, price: Price)
  | withdraw(edition: Int)
  | give(edition: Int, person: PersonId)
  | send_another(person: PersonId)
  | accept(patron: PersonId)
  | open_ball

pub Plan is Json
pub Move is Json

pub table Refusal | reason: Str {
  season_over     | "The season is over."
  too_dear        | "You can't afford that."
  already_known   | "You already have that recipe."
  unknown_recipe  | "You need the recipe first."
  window_full     | "Your window is full. Withdraw an edition first."
  already_on_sale | "That look is already in your window."
  already_given   | "Someone has your gown of that look for tonight. You can announce it after the ball."
  given_for_last  | "Someone has your gown of that look for tonight."
  not_on_sale     | "That edition isn't in your window."
  no_gifts_left   | "You've given all your gifts for this ball."
  already_dressed | "She already has a gown for this ball."
  unwanted        | "She wouldn't be seen in it."
  no_burst_gift   | "She has no burst gift to replace this morning."
  none_left       | "That edition has no gowns left."
  other_edition   | "You have another edition of that look on sale, or given for tonight."
  no_letter       | "You have no letter from her this morning."
  already_engaged | "You can accept only one letter a term."
}
