// Which way a trade goes.
import ./fraction { Fraction }

pub type Side = buy | sell

// A sale's shares are negative.
pub fn Side.of_shares(shares: Fraction) -> Side {
  if shares.sign() < 0 { :sell } else { :buy }
}
