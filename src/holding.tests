import ./fraction

fn number(text: Str) -> Fraction { Fraction.read(text) else panic("that's a number") }

fn after(trades: [(Str, Str)]) -> Holding {
  var holding = Holding()
  for (shares, price) in trades { holding.trade(number(shares), number(price)) }
  holding
}

fn Holding.at(self, price: Str) -> Text {
  balance = @balance(Fraction.read(price))
  "{@shares} shares, realized {balance.realized}, unrealized {balance.unrealized}"
}

test "a sale closes the oldest purchases first" {
  holding = after([("100", "10"), ("100", "12"), ("-150", "15")])
  expect holding.at("14") == "50 shares, realized 650.00, unrealized 100.00"
}

test "a purchase closes the oldest short sales first" {
  holding = after([("-100", "10"), ("-100", "12"), ("150", "9")])
  expect holding.at("11") == "-50 shares, realized 250.00, unrealized 50.00"
}

test "one trade swings a holding from owning to owing, and another swings it back" {
  expect after([("100", "10"), ("-150", "12")]).at("13")
    == "-50 shares, realized 200.00, unrealized -50.00"
  expect after([("100", "10"), ("-150", "12"), ("80", "11")]).at("13")
    == "30 shares, realized 250.00, unrealized 60.00"
}

test "no cent is left behind when a lot is sold in parts" {
  holding = after([("3", "3.3333"), ("-1", "4"), ("-1", "4"), ("-1", "4")])
  expect holding.at("99") == "0 shares, realized 2.00, unrealized 0.00"
}

test "a lot that's sold in many small fills realizes what one sale would" {
  var holding = after([("10000", "10.004")])
  for _ in 0..5_000 { holding.trade(number("-1"), number("11")) }
  expect holding.at("10.004") == "5000 shares, realized 4980.00, unrealized 0.00"
}

test "a holding that has never had a price is worth what it cost" {
  expect after([("100", "10"), ("-40", "11")]).at("none")
    == "60 shares, realized 40.00, unrealized 0.00"
}

test "what's left of a short sale has a negative cost" {
  expect after([("-3", "10/3"), ("2", "4")]).lots.map(lot => "{lot.cost()}") == ["-3.33"]
}

test "a split keeps each lot's cost, and its fraction of a share can be sold" {
  var holding = after([("100", "10"), ("100", "20")])
  holding.split(number("1/3"))
  expect holding.at("60") == "200/3 shares, realized 0.00, unrealized 1000.00"
  holding.trade(number("-2/3"), number("60"))
  expect holding.at("60") == "66 shares, realized 20.00, unrealized 980.00"
}

type Step = trade(shares: i8, mills: u16) | split(new: u8, old: u8)

test "what's left of a lot costs what those shares were traded for" (
  hundreds: i8,
  mills: u16,
  fills: List<u8>,
) {
  (price, side) = (Fraction.ratio(mills, 1000), Int(hundreds).sign())
  var holding = Holding(), left = 100 * Int(hundreds)
  holding.trade(Fraction.whole(left), price)
  for fill in fills {
    closed = side * min(Int(fill), left.abs())
    holding.trade(Fraction.whole(-closed), Fraction.whole(11))
    left -= closed
    expect holding.balance(price).unrealized.is_zero()
  }
}

test "the lots are on one side and add up to the holding" (steps: List<Step>) {
  var holding = Holding()
  for step in steps {
    match step {
      :trade(shares, mills) => holding.trade(Fraction.whole(shares), Fraction.ratio(mills, 1000))
      :split(to, from) => holding.split(Fraction.ratio(Int(to) + 1, Int(from) + 1))
    }

    var total = Fraction.whole(0)
    for lot in holding.lots {
      expect lot.shares.sign() == holding.shares.sign() and not lot.shares.is_zero()
      expect lot.cost().cents.sign() != -lot.shares.sign()
      total = total.plus(lot.shares)
    }

    expect total == holding.shares
    expect Holding.from_stand_in(holding.stand_in()) == holding
  }
}

// Whether a holding that was saved with these lots and this many shares is read back.
fn reads_back(lots: List<Text>, shares: Str) -> Bool {
  zero = Money.zero()
  saved = SavedHolding {
    lots: Deque.of(lots.map(each_lot => Lot { shares: number(each_lot), price: number("0") })),
    shares: number(shares),
    cash: zero,
    realized: zero,
  }

  Holding.from_stand_in(saved) is not none
}

test reads_back {
  [], "0"                       => true
  ["1/4", "1/6", "7/12"], "1"   => true
  ["-2", "-0.5"], "-2.5"        => true
  [], "1"                       => false
  ["1/4", "1/6"], "0.416666667" => false
  ["3", "-1"], "2"              => false
  ["1", "-1"], "0"              => false
  ["2", "0"], "2"               => false
}
