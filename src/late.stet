// What's kept of a posting that came too late for a desk's signed-off day.
import time { Date }
import ./fraction { Fraction }

// `posted_by` is the user's name, so that it outlasts their account.
pub data Stamp { posted_at: Moment, posted_by: Text }

// A sale's shares are negative.
pub data Deal { id: Text, shares: Fraction, price: Fraction }

// A close's `was` or `now` is none if its date had no close then.
pub type Change =
  | trade(Deal)
  | cancellation(Deal)
  | close(was: Fraction?, now: Fraction?)
  | split(was: Fraction, now: Fraction)

pub fn Change.moves_shares(self) -> Bool { self is not :close(_, _) }

// A cancellation's date is its trade's.
pub data LatePosting { date: Date, change: Change, stamp: Stamp }
