// How a number may be written, and how long and how fine it may be.
import json
import server/scenarios
import /src/main { with_server }
import ./helpers { Bank, causes_in, close, json_close, mon, open_bank, split, trade, tue, wed }

with scenarios

// The values are JSON, so each is a number unless it has quotes of its own.
fn json_purchase(quantity: Str, price: Str) -> Text {
  trade("t1", mon, "Q", "P").replace(`"Q"`, quantity).replace(`"P"`, price)
}

// ## Exponents

test "a trade is the same with or without exponents" {
  with_server(() => {
    bank = open_bank()
    bank.post("trades", [json_purchase("1E3", "5e-05")])
    listed = bank.trader.get("/desks/rates/trades")
    expect listed.json_at("trades.0.quantity") == `"1000"`
    expect listed.json_at("trades.0.price") == `"0.00005"`
    expect bank.day(mon).text_at("to_date.cash") == "-0.05"
    for again in [json_purchase("1000", "0.00005"), json_purchase(`"0.1e+4"`, `"50E-6"`)] {
      expect bank.send("trades", [again]).body == `{"recorded":0,"already_known":1}`
    }
  })
}

test "a close with an exponent has the limits of its plain decimal" {
  with_server(() => {
    bank = open_bank()
    for price in ["1e-9", "1e31"] { bank.post("prices", [json_close(price)]) }
    for price in ["1e-10", "1e32", "1e999999999", "1e-999999999", `"1e"`, `"1e2/3"`] {
      refusal = bank.send("prices", [json_close(price)])
      expect refusal.status() == 400 and refusal.text_at("field") == "prices[0].price"
    }
  })
}

test "a split is the same with or without an exponent" {
  with_server(() => {
    splits = ["15e-1", "3/2", "0.015E2"].map(ratio => split(mon, ratio))
    expect open_bank().recorded_singly("splits", splits) == [1, 0, 0]
  })
}

// ## Long numbers

test "a quantity may have 1,000 characters, but must be under 1e32 and no finer than a price" {
  with_server(() => {
    bank = open_bank()
    longest = "1." + "0".repeat(998)
    for quantity in [longest, json.quote(longest), "1"] {
      bank.post("trades", [json_purchase(quantity, "1")])
    }

    expect bank.day(mon).text_at("lines.0.shares") == "1"

    too_long = longest + "0"
    for quantity in [too_long, "1e32", "1" + "0".repeat(32), "0.0000000001", "1e-999", "0", "-1"] {
      refusal = bank.send("trades", [json_purchase(quantity, "1").replace("t1", "t2")])
      expect refusal.status() == 400 and refusal.text_at("field") == "trades[0].quantity"
    }

    bank.post("trades", [trade("t2", mon, "9".repeat(32) + ".999999999", "1")])
  })
}

test "a price or a ratio may have only 32 characters" {
  with_server(() => {
    (bank, too_long) = (open_bank(), "1." + "0".repeat(31))
    for (kind, item, field) in [
      ("trades", trade("t1", mon, "1", too_long), "price"),
      ("prices", close(mon, too_long), "price"),
      ("splits", split(mon, too_long), "ratio"),
    ] {
      refusal = bank.send(kind, [item])
      expect refusal.status() == 400 and refusal.text_at("field") == "{kind}[0].{field}"
    }
  })
}

// ## Selling what splits leave

test "what a split leaves of a fractional holding can be sold" {
  with_server(() => {
    bank = open_bank()
    bank.post("trades", [trade("t1", mon, "10.0001", "10")])
    bank.post("splits", [split(tue, "1/3")])
    shares = bank.day(tue).text_at("lines.0.shares")
    expect shares == "100001/30000"
    bank.post("trades", [trade("t2", tue, "-{shares}", "30")])
    expect bank.day(wed).int_at("lines.size") == 0
  })
}

// The rates desk's 100 shares have become 105.0304760676069334062409631618623681.
fn bank_after_four_splits() -> Bank {
  bank = open_bank()
  bank.post("trades", [trade("t1", "2027-01-04", "100", "10")])
  bank.post("splits", [5, 6, 7, 8].map(day => split("2027-01-0{day}", "1.012345679")))
  bank
}

test "what four splits leave can be sold, at once or in parts" {
  is_in_parts = each(false, true)
  with_server(() => {
    bank = bank_after_four_splits()
    sales: List<Text> = if is_in_parts {
      ["105.0304760676069334062409631618", "623681e-34"]
    } else {
      [bank.day(mon).text_at("lines.0.shares")]
    }

    for at, quantity in sales {
      bank.post("trades", [trade("sale-{at}", mon, "-{quantity}", "10")])
    }

    report = bank.day(mon)
    expect report.text_at("lines.0.shares") == "0"
    expect report.text_at("lines.0.to_date.realized") == "50.30"
  })
}

test "a cause gives a long quantity as text that can be posted again" {
  with_server(() => {
    bank = bank_after_four_splits()
    expect bank.sign_off(mon).status() == 201
    bank.post("trades", [trade("t2", mon, "-105.0304760676069334062409631618623681", "10")])
    quantity = "1050304760676069334062409631618623681/10000000000000000000000000000000000"
    expect causes_in(bank.corrections(tue)) == ["trade ACME 50.30 {mon} feed t2 sell {quantity} 10"]
    expect bank.send("trades", [trade("t2", mon, "-{quantity}", "10")]).int_at("already_known") == 1
  })
}

// A number with nine places. Each split by one adds up to 21 characters to the shares.
type Billionths = Int where 1 <= it <= 20_000_000_000

type Ratios = List<Billionths> where it.size <= 20

test "whatever shares a report shows after splits, a feed can sell them" (
  bought: Billionths,
  ratios: Ratios,
) {
  with_server(() => {
    bank = open_bank()
    bank.post("trades", [trade("t1", "2027-01-01", "{bought}e-9", "10")])
    for at, ratio in ratios {
      bank.post("splits", [split("2027-01-{(at + 2).zero_pad(2)}", "{ratio}e-9")])
    }

    bank.post("trades", [trade("t2", mon, "-{bank.day(mon).text_at("lines.0.shares")}", "10")])
    expect bank.day(tue).int_at("lines.size") == 0
  })
}
