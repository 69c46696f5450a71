// A letter that has been accepted, and how it's judged after each ball.
import ./ball { Outfit }
import ./city { Person, PersonId }
import ./letters { Letter, term_length }
import ./small_print { is_true_showing }
import ./society { Society }

pub const exclusive_balls = 3
pub const exclusive_buyers = 3
pub const craze_size = 100

// How a letter's look fared at one ball. All but `craving` count only those who arrived in it.
pub data Showing {
  buyers: Int,
  is_patron_a_buyer: Bool,
  spoilers: List<PersonId>,  // In order of precedence.
  craving: Int,
}

pub fn Showing.of(letter: Letter, outfits: [Outfit?], society: Society) -> Showing {
  claim is_true_showing(result, letter, outfits, society)

  arrivals = society.people.filter(guest => arrives(outfits[guest.id], letter))
  Showing {
    buyers: arrivals.count(guest => is_bought(outfits[guest.id])),
    is_patron_a_buyer: arrives(outfits[letter.patron.id], letter)
      and is_bought(outfits[letter.patron.id]),
    spoilers: arrivals.filter(guest => is_unwelcome(guest, letter)).map(guest => guest.id),
    craving: society.count(letter.look(), :craves),
  }
}

fn arrives(worn: Outfit?, letter: Letter) -> Bool {
  worn is some(outfit) and outfit.has_lasted() and outfit.look == letter.look()
}

fn is_bought(worn: Outfit?) -> Bool {
  worn is some(outfit) and outfit.maker == :house and outfit.gown.paid > 0
}

fn is_unwelcome(guest: Person, letter: Letter) -> Bool {
  match letter.request {
    :exclusive => letter.patron.rank.is_above(guest.rank)
    :craze => false
    :entrance => guest.id != letter.patron.id
  }
}

// It has a showing for each ball of its term so far.
pub data Commission { letter: Letter, showings: List<Showing> = [] }

pub fn Commission.balls_left(self) -> Int { term_length - @showings.size }

// The number of the latest ball that it was judged at, or of the one before its term.
pub fn Commission.latest_ball(self) -> Int { @letter.last_ball - @balls_left() }

// The balls that count toward an exclusive.
pub fn Commission.good_balls(self) -> Int {
  @showings.count(showing => showing.buyers >= exclusive_buyers)
}

pub type Ending = kept | spoiled | expired | ruined

// How it ends after its latest ball, or none if it stays open. A commission that's kept pays the
// rent, so `is_short_of_rent` is asked without it.
pub fn Commission.ending(self, is_short_of_rent: Bool) -> Ending? {
  tonight = try @showings.last()
  if @letter.request == :exclusive and not tonight.spoilers.is_empty() { return :spoiled }
  is_met = match @letter.request {
    :exclusive => @good_balls() >= exclusive_balls
    :craze => tonight.buyers > 0 and tonight.craving >= craze_size
    :entrance => tonight.is_patron_a_buyer and tonight.spoilers.is_empty()
  }

  if is_met { return :kept }
  if @balls_left() == 0 { return :expired }
  if is_short_of_rent { :ruined } else { none }
}

pub data Settlement { commission: Commission, ending: Ending }

pub fn Settlement.payment(self) -> Int {
  if @ending == :kept { @commission.letter.bond() + @commission.letter.fee() } else { 0 }
}

// Judges the open commission, if there is one, by the last ball. One that ends is taken away.
pub fn judge(
  edit commission: Commission?,
  society: Society,
  is_short_of_rent: Bool,
) -> Settlement? {
  edit open = commission else return none
  open.showings.push(Showing.of(open.letter, society.last_ball.outfits, society))
  settled = Settlement { commission: open, ending: try open.ending(is_short_of_rent) }
  commission = none
  settled
}
