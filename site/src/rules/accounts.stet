// What the house makes from one ball.
import ./ball { Outfit }

pub const rent = 60

pub data Accounts { sold: Int = 0, takings: Int = 0, burst: Int = 0, refunds: Int = 0 }

// A buyer whose gown bursts before the ball gets half her money back.
pub fn refund_for(paid: Int) -> Int {
  // A burst never costs the house more than the gown brought in.
  claim if paid >= 0 { 0 <= result <= paid }

  paid / 2
}

pub fn Accounts.of(outfits: [Outfit?]) -> Accounts {
  ours = outfits.filter_map(outfit => outfit).filter(outfit => outfit.maker == :house)
  burst = ours.filter(outfit => not outfit.has_lasted())
  Accounts {
    sold: ours.count(outfit => outfit.gown.paid > 0),
    takings: ours.sum(outfit => outfit.gown.paid),
    burst: burst.size,
    refunds: burst.sum(outfit => refund_for(outfit.gown.paid)),
  }
}

pub fn Accounts.net(self) -> Int { @takings - @refunds - rent }
