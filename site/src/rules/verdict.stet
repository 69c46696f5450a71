// How a season is judged, by the purse that it ends with.
import ./looks { Look, all_looks }
import ./register { Register }

pub table Title | least_purse: Int | label: Str {
  washerwoman   | 0                | "A Washerwoman with Ideas"
  dressmaker    | 3000             | "Dressmaker to the Gentry"
  darling       | 10_000           | "Darling of the Season"
  couturier     | 20_000           | "Couturier to the Crown"
  empress       | 30_000           | "Empress of Thin Air"
}

// A ruined house has none.
pub fn title_for(purse: Int) -> Title? { Title.all.last_where(title => title.least_purse <= purse) }

pub fn next_title(purse: Int) -> Title? {
  Title.all.first_where(title => title.least_purse > purse)
}

// The look that the house has made the most gowns of.
pub fn signature_look(register: Register) -> Look? {
  all_looks
    .filter(look => gowns_made(register, look) > 0)
    .max_by(look => gowns_made(register, look))
}

fn gowns_made(register: Register, look: Look) -> Int {
  ours =
    register.editions.filter(edition => edition.maker == :house and edition.design.look == look)
  ours.sum(edition => edition.owners.size)
}

test "a title is earned at exactly its purse" {
  expect title_for(-1) is none and title_for(0) == :washerwoman
  expect title_for(9999) == :dressmaker and next_title(9999) == :darling
  expect title_for(30_000) == :empress and next_title(30_000) is none
}
