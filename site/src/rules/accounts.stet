// What the house makes from one ball, and what it spent that day.
import ./ball { Outfit }
import ./soap { hours_until_ball }

pub const rent = 60

pub data Accounts {
  sold: Int = 0,
  takings: Int = 0,
  burst: Int = 0,
  refunds: Int = 0,
  spent: Int = 0,       // It had left the purse before the ball.
  commission: Int = 0,  // The bond and the fee, if one was kept.
}

// A buyer whose gown bursts before the ball gets half her money back.
pub fn refund_for(paid: Int) -> Int {
  // A burst never costs the house more than the gown brought in.
  claim if paid >= 0 { 0 <= result <= paid }

  paid / 2
}

pub fn Accounts.of(outfits: [Outfit?]) -> Accounts {
  claim is_true_account(result, outfits)
  claim result.refunds <= result.takings

  var night = Accounts {}
  for at, worn in outfits {
    invariant is_true_account(night, outfits[..at]) and night.refunds <= night.takings

    outfit = worn else continue
    if outfit.maker != :house { continue }
    if outfit.gown.paid > 0 { night.sold += 1 }
    night.takings += outfit.gown.paid
    if not outfit.has_lasted() {
      night.burst += 1
      night.refunds += refund_for(outfit.gown.paid)
    }
  }

  night
}

// What the night itself does to the purse.
pub fn Accounts.net(self) -> Int { @takings - @refunds + @commission - rent }

// The whole change in the purse, from one morning to the next.
pub fn Accounts.change(self) -> Int {
  claim result == change_in(self)

  @net() - @spent
}

pub spec fn change_in(night: Accounts) -> Int {
  night.takings - night.refunds + night.commission - night.spent - rent
}

pub spec fn is_true_account(night: Accounts, outfits: [Outfit?]) -> Bool {
  night.sold == outfits.count(worn => paid_to_house(worn) > 0)
    and night.takings == outfits.sum(paid_to_house)
    and night.burst == outfits.count(is_our_burst)
    and night.refunds
      == outfits.sum(worn => if is_our_burst(worn) { paid_to_house(worn) / 2 } else { 0 })
}

spec fn paid_to_house(worn: Outfit?) -> Int {
  if worn is some(outfit) and outfit.maker == :house { outfit.gown.paid } else { 0 }
}

spec fn is_our_burst(worn: Outfit?) -> Bool {
  worn is some(outfit) and outfit.maker == :house and outfit.lifetime < hours_until_ball
}
