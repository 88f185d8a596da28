// Where a position or a desk stands, counting from its first trade.
import ./money { Money }

// `cash` is what sales brought in less what purchases cost, and `value` is what the open positions
// are worth.
pub type Balance {
  pub readonly realized: Money,
  pub readonly unrealized: Money,
  pub readonly cash: Money,
  pub readonly value: Money,
}
  claim @realized.exact() + @unrealized.exact() == @cash.exact() + @value.exact()

pub Balance is Equal

pub fn Balance.new(realized: Money, unrealized: Money, cash: Money, value: Money) -> Balance {
  proved require realized.exact() + unrealized.exact() == cash.exact() + value.exact()

  Balance { realized, unrealized, cash, value }
}

pub fn Balance.zero() -> Balance {
  Balance(Money.zero(), Money.zero(), Money.zero(), Money.zero())
}

pub fn Balance.profit(self) -> Money { @realized.plus(@unrealized) }

pub fn Balance.plus(self, other: Balance) -> Balance {
  Balance {
    realized: @realized.plus(other.realized),
    unrealized: @unrealized.plus(other.unrealized),
    cash: @cash.plus(other.cash),
    value: @value.plus(other.value),
  }
}
