// Which positions are listed as resting on a stale price.
import server/scenarios { kill, start }
import /src/main { with_server }
import ./helpers {
  bank_with_monday_signed, bank_with_two_days, close, fri, fri_before, mon, open_bank, sat,
  sat_before, split, starting, sun_before, thu, trade, tue, wed,
}

with scenarios

test "an open position is stale unless it has that day's close" {
  with_server(() => {
    bank = bank_with_two_days()
    bank.post("trades", [trade("m1", wed, "7", "13", desk: "metals")])
    expect bank.stale(tue).int_at("positions.size") == 0
    expect bank.stale(thu).int_at("positions.size") == 2
    expect bank.stale(thu, "?desk=rates").json_at("positions")
      == `[{"desk":"rates","instrument":"ACME","shares":"-50","value":"-650.00",`
        + `"mark":{"price":"13","date":"2027-02-23"},"age_in_days":2}]`

    bank.post("trades", [trade("t3", thu, "50", "14")])
    expect bank.stale(thu, "?desk=rates").text_at("positions.0.shares") == "0"
    expect bank.stale(fri, "?desk=rates").int_at("positions.size") == 0
    expect bank.stale(fri_before).int_at("positions.size") == 0
    expect bank.stale(sat).status() == 404
    expect bank.stale(thu, "?desk=nowhere").status() == 404
    expect bank.trader.get("/days/{thu}/stale-prices?desk=rates").status() == 403
  })
}

test "a signed-off day still shows that it rested on no price, once the price has come" {
  with_server(() => {
    bank = bank_with_monday_signed(closing_at: none)
    bank.post("prices", [close(mon, "11")])
    stale = bank.stale(mon)
    expect stale.json_at("positions.0.mark") == "null"
      and stale.text_at("positions.0.value") == "1000.00"
    expect bank.profit(tue) == "0.00 + 0.00 + 100.00 = 100.00"
  })
}

test "a position that's sold out on a day with no close is stale on that day" {
  with_server(() => {
    bank = bank_with_monday_signed(closing_at: 10)
    bank.post("trades", [trade("t2", tue, "-100", "20")])
    expect bank.profit(tue) == "0.00 + 1000.00 + 0.00 = 1000.00"
    expect bank.stale(tue).json_at("positions")
      == `[{"desk":"rates","instrument":"ACME","shares":"0","value":"0.00",`
        + `"mark":{"price":"10","date":"2027-02-22"},"age_in_days":1}]`
    expect bank.stale(wed).json_at("positions") == "[]"

    bank.post("prices", [close(tue, "20")])
    expect bank.market(tue) == "1000.00" and bank.stale(tue).json_at("positions") == "[]"
  })
}

test "a short sale that's bought back is stale, but a position that lasts under a day isn't" {
  with_server(() => {
    bank = open_bank()
    bank.post("trades", [trade("y1", mon, "-10", "5")])
    expect bank.sign_off(mon).status() == 201
    bank.post("trades", [
      trade("y2", tue, "10", "5"),
      trade("z1", tue, "10", "5", instrument: "ZINC"),
      trade("z2", tue, "-10", "6", instrument: "ZINC"),
    ])
    listed = `[{"desk":"rates","instrument":"ACME","shares":"0","value":"0.00",`
      + `"mark":null,"age_in_days":null}]`
    expect bank.stale(tue).json_at("positions") == listed

    expect bank.sign_off(tue).status() == 201
    bank.post("prices", [close(tue, "4")])
    kill()
    start([])
    expect bank.stale(tue).json_at("positions") == listed
  })
}

test "a late purchase that's sold at its price is stale, though the report has no line for it" {
  with_server(() => {
    bank = open_bank()
    expect bank.sign_off(mon).status() == 201
    bank.post("trades", [
      trade("t1", mon, "100", "10"),
      trade("t2", tue, "-100", "10"),
      trade("z1", tue, "1", "5", instrument: "ZINC"),
    ])
    for _ in 0..2 {
      expect not bank.day(tue).contains("ACME")
      stale = bank.stale(tue)
      expect [0, 1].map(at => stale.text_at("positions.{at}.instrument")) == ["ACME", "ZINC"]
      if bank.day(tue).json_at("sign_off") == "null" { expect bank.sign_off(tue).status() == 201 }
    }
  })
}

test "a position that's sold out at the weekend is stale on Monday, at the weekend's close" {
  with_server(() => {
    bank = open_bank()
    expect bank.admin.put("/desks/rates", starting(fri_before)).status() == 200
    bank.post("trades", [trade("t1", fri_before, "100", "10")])
    bank.post("prices", [close(fri_before, "10")])
    expect bank.sign_off(fri_before).status() == 201
    bank.post("trades", [trade("t2", sat_before, "-100", "12")])
    bank.post("prices", [close(sun_before, "11")])
    expect bank.profit(mon) == "100.00 + 100.00 + 0.00 = 200.00"
    expect bank.corrections(mon).json_at("causes") == "[]"
    expect bank.stale(mon).json_at("positions")
      == `[{"desk":"rates","instrument":"ACME","shares":"0","value":"0.00",`
        + `"mark":{"price":"11","date":"2027-02-21"},"age_in_days":1}]`
  })
}

test "a sold-out position's mark is divided by that day's split" {
  with_server(() => {
    bank = bank_with_monday_signed(closing_at: 10)
    bank.post("splits", [split(tue, "2")])
    bank.post("trades", [trade("t2", tue, "-200", "6")])
    listed = `[{"desk":"rates","instrument":"ACME","shares":"0","value":"0.00",`
      + `"mark":{"price":"5","date":"2027-02-22"},"age_in_days":1}]`
    expect bank.profit(tue) == "0.00 + 200.00 + 0.00 = 200.00"
    expect bank.stale(tue).json_at("positions") == listed

    expect bank.sign_off(tue).status() == 201
    kill()
    start([])
    expect bank.profit(tue) == "0.00 + 200.00 + 0.00 = 200.00"
    expect bank.stale(tue).json_at("positions") == listed
  })
}

test "stale prices are by desk and then by instrument, for the desks that have started" {
  with_server(() => {
    bank = open_bank()
    for (desk, first_day) in [("b", mon), ("a", mon), ("c", wed)] {
      expect bank.admin.put("/desks/{desk}", starting(first_day)).status() == 200
      bank.post(
        "trades",
        ["Y", "X"].map(name => trade("{desk}-{name}", mon, "1", "10", desk, name)),
      )
    }

    stale = bank.stale(tue)
    listed = List.filled_by(stale.int_at("positions.size"), at => {
      "{stale.text_at("positions.{at}.desk")} {stale.text_at("positions.{at}.instrument")}"
    })

    expect listed == ["a X", "a Y", "b X", "b Y"]
    expect bank.stale(tue, "?desk=c").status() == 404
  })
}
