// Where a position or a desk stands, counting from its first trade.
import json { Json }
import server/store
import ./money { Money }

// `cash` is what sales brought in less what purchases cost, and `value` is what the open positions
// are worth.
pub type Balance {
  pub readonly realized: Money,
  pub readonly unrealized: Money,
  pub readonly cash: Money,
  pub readonly value: Money,
}
  claim @realized.exact() + @unrealized.exact() == @cash.exact() + @value.exact()

pub Balance is Equal

pub fn Balance.new(realized: Money, unrealized: Money, cash: Money, value: Money) -> Balance {
  proved require realized.exact() + unrealized.exact() == cash.exact() + value.exact()

  Balance { realized, unrealized, cash, value }
}

pub fn Balance.zero() -> Balance {
  Balance(Money.zero(), Money.zero(), Money.zero(), Money.zero())
}

pub spec fn Balance.exact_profit(self) -> Int { @realized.exact() + @unrealized.exact() }

pub fn Balance.profit(self) -> Money {
  claim result.exact() == @exact_profit()

  @realized.plus(@unrealized)
}

pub spec fn Balance.is_sum(self, a: Balance, b: Balance) -> Bool {
  @realized.exact() == a.realized.exact() + b.realized.exact()
    and @unrealized.exact() == a.unrealized.exact() + b.unrealized.exact()
    and @cash.exact() == a.cash.exact() + b.cash.exact()
    and @value.exact() == a.value.exact() + b.value.exact()
}

pub fn Balance.plus(self, other: Balance) -> Balance {
  claim result.is_sum(self, other)

  Balance {
    realized: @realized.plus(other.realized),
    unrealized: @unrealized.plus(other.unrealized),
    cash: @cash.plus(other.cash),
    value: @value.plus(other.value),
  }
}

data Amounts { realized: Money, unrealized: Money, cash: Money, value: Money }
pub Amounts is Json, store.Row

// This is how it's sent and saved. Amounts that don't balance aren't read back.
pub Balance is StandIn {
  fn stand_in(self) -> Amounts {
    Amounts { realized: @realized, unrealized: @unrealized, cash: @cash, value: @value }
  }

  fn from_stand_in(take amounts: Amounts) -> Balance? {
    Amounts { realized, unrealized, cash, value } = take amounts
    if not realized.plus(unrealized).minus(cash).minus(value).is_zero() { return none }
    Balance { realized, unrealized, cash, value }
  }
}
