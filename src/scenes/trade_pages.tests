// Listing a desk's trades.
import server/scenarios
import /src/main { with_server }
import ./helpers { at_nine, bank_with_two_days, cancellation, mon, open_bank, today, trade }

with scenarios

test "a trader pages through the trades behind their desk's reports" {
  with_server(() => {
    bank = bank_with_two_days()
    bank.post("trades", [trade("m1", mon, "1", "1", desk: "metals")])
    bank.post("trades", [trade("z1", mon, "1", "1", instrument: "ZINC")])
    bank.post("cancellations", [cancellation("t2")])
    first = bank.trader.get("/desks/rates/trades?limit=2")
    expect first.text_at("trades.0.id") == "t1" and first.json_at("trades.0.cancelled_at") == "null"
    expect first.text_at("trades.1.cancelled_at").starts_with(today)

    rest = bank.trader.get("/desks/rates/trades?from={first.text_at("next")}")
    expect rest.int_at("trades.size") == 1 and rest.text_at("trades.0.id") == "z1"
    expect bank.trader.get("/desks/rates/trades?instrument=ACME").int_at("trades.size") == 2
    expect bank.trader.get("/desks/metals/trades").status() == 403

    // A cursor from another desk's list doesn't lead there.
    bank.post("trades", [trade("m2", mon, "1", "1", desk: "metals")])
    foreign = bank.controller.get("/desks/metals/trades?limit=1").text_at("next")
    expect not bank.trader.get("/desks/rates/trades?from={foreign}").contains("metals")
  })
}

test "pages have each trade once and in order, even when they differ only in when they arrived" {
  with_server(() => {
    bank = open_bank()
    bank.post("trades", [trade("zinc", mon, "1", "1", instrument: "ZINC")])
    bank.post("trades", ["c", "a", "b"].map(id => trade(id, mon, "1", "1")))
    bank.post("trades", [at_nine(trade("timed", mon, "1", "1"))])
    for (filter, wanted) in [("", "timed c a b zinc"), ("ACME", "timed c a b"), ("ZINC", "zinc")] {
      for limit in 1..=5 {
        var ids = List<Text>(), cursor = ""
        loop {
          page =
            bank.trader.get("/desks/rates/trades?instrument={filter}&limit={limit}&from={cursor}")
          size = page.int_at("trades.size")
          for at in 0..size { ids.push(page.text_at("trades.{at}.id")) }
          expect 1 <= size <= limit and ids.size <= 5
          if page.json_at("next") == "null" { break }
          expect size == limit
          cursor = page.text_at("next")
        }

        expect ids.join(" ") == wanted
      }
    }

    // A cursor from another list gets the first page.
    expect bank.trader.get("/desks/rates/trades?instrument=ACME&from=zinc").int_at("trades.size")
      == 4
  })
}
