// What a day's report shows, and who may read it.
import server/scenarios
import /src/main { with_server }
import ./helpers {
  at_nine, at_time, bank_with_two_days, close, fri_before, mon, open_bank, sat, sat_before, split,
  sun_before, thu, trade, tue, wed,
}

with scenarios

test "a report explains a day on which the desk swings from owning to owing" {
  with_server(() => {
    bank = bank_with_two_days()
    expect bank.profit(mon) == "0.00 + 100.00 + 0.00 = 100.00"
    expect bank.profit(tue) == "200.00 + -150.00 + 0.00 = 50.00"
    tuesday = bank.day(tue)
    expect tuesday.text_at("lines.0.shares") == "-50"
    expect tuesday.json_at("to_date")
      == `{"realized":"200.00","unrealized":"-50.00","cash":"800.00","value":"-650.00"}`
  })
}

test "a split alone makes no profit, with or without a new close" {
  with_server(() => {
    bank = bank_with_two_days()
    bank.post("splits", [split(wed, "3"), split(thu, "1/21")])
    bank.post("prices", [close(thu, "91")])
    for (date, shares, price) in [(wed, "-150", "13/3"), (thu, "-50/7", "91")] {
      expect bank.profit(date) == "0.00 + 0.00 + 0.00 = 0.00"
      expect bank.day(date).text_at("lines.0.shares") == shares
      expect bank.day(date).text_at("lines.0.mark.price") == price
    }
  })
}

test "trades are matched by date, then by time, and then as they arrived" {
  with_server(() => {
    bank = open_bank()
    early = at_nine(trade("t4", tue, "1", "20"))
    bank.post("trades", [trade("t2", tue, "1", "300"), trade("t1", tue, "1", "4000")])
    bank.post("trades", [trade("t3", wed, "-3", "0"), early, trade("t5", mon, "1", "1")])
    expect bank.day(wed).text_at("to_date.realized") == "-321.00"
  })
}

test "trades in the same millisecond are matched by their times" {
  with_server(() => {
    bank = open_bank()
    bank.post("trades", [
      at_time(trade("later", mon, "1", "20"), "09:30:00.000900"),
      at_time(trade("earlier", mon, "1", "10"), "09:30:00.000100"),
      trade("sale", mon, "-1", "30"),
    ])
    expect bank.day(mon).text_at("to_date.realized") == "20.00"
  })
}

test "a weekend is in Monday's report, and trades from before the first day are corrections" {
  with_server(() => {
    bank = open_bank()
    bank.post("trades", [trade("t1", fri_before, "100", "10"), trade("t2", sat_before, "1", "5")])
    bank.post("prices", [close(fri_before, "13"), close(sun_before, "14")])
    expect bank.profit(mon) == "100.00 + 9.00 + 300.00 = 409.00"
    expect bank.day(fri_before).status() == 404 and bank.day(sat).status() == 404
  })
}

test "a report is for the desk's own traders and the controllers" {
  with_server(() => {
    bank = bank_with_two_days()
    expect bank.trader.get("/desks/rates/days/{mon}").body == bank.day(mon).body
    expect bank.controller.get("/desks/metals/days/{mon}").int_at("lines.size") == 0
    expect bank.controller.get("/desks/nowhere/days/{mon}").status() == 404
    for client in [bank.trader, bank.system, bank.admin] {
      for desk in ["metals", "nowhere"] {
        expect client.get("/desks/{desk}/days/{mon}").status() == 403
      }
    }
  })
}
