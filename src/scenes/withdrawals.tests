// Withdrawing a close.
import tasks
import server/scenarios { kill, start }
import /src/main { with_server }
import ./helpers {
  Bank, bank_where_both_buy, bank_with_monday_signed, bank_with_two_days, both_desks, causes_in,
  close, json_close, mon, split, tomorrow, totals_in, trade, tue, wed, withdrawal,
}

with scenarios

test "a withdrawn close leaves the earlier one as a stale mark, even after a crash" {
  with_server(() => {
    bank = bank_with_monday_signed(closing_at: 11)
    bank.post("prices", [close(tue, "250")])
    expect bank.market(tue) == "23900.00"
    expect bank.send("withdrawals", [withdrawal(tue)]).body == `{"recorded":1,"already_known":0}`
    for _ in 0..2 {
      expect bank.market(tue) == "0.00" and bank.mark(tue) == "11 on {mon}"
      expect bank.stale(tue).json_at("positions")
        == `[{"desk":"rates","instrument":"ACME","shares":"100","value":"1100.00",`
          + `"mark":{"price":"11","date":"2027-02-22"},"age_in_days":1}]`
      kill()
      start([])
    }
  })
}

test "withdrawing where there's no close changes nothing, and the date can get a close again" {
  price = each("12", "250")
  with_server(() => {
    bank = bank_with_monday_signed(closing_at: 11)
    bank.post("prices", [close(tue, "250")])
    bank.post("withdrawals", [withdrawal(tue)])
    report = bank.day(tue).body
    for item in [withdrawal(tue), withdrawal(tue, "ZINC")] {
      expect bank.send("withdrawals", [item]).body == `{"recorded":0,"already_known":1}`
    }

    expect bank.day(tue).body == report
    expect bank.send("prices", [close(tue, price)]).int_at("recorded") == 1
    expect bank.market(tue) == if price == "12" { "100.00" } else { "23900.00" }
    expect bank.stale(tue).int_at("positions.size") == 0
  })
}

test "a close that the withdrawn one had replaced doesn't come back" {
  with_server(() => {
    bank = bank_with_monday_signed(closing_at: 11)
    for price in ["12", "250"] { bank.post("prices", [close(tue, price)]) }
    bank.post("withdrawals", [withdrawal(tue)])
    expect bank.mark(tue) == "11 on {mon}"
  })
}

test "a position whose only close is withdrawn is worth what it cost" {
  with_server(() => {
    bank = bank_with_monday_signed(closing_at: 11)
    bank.post("trades", [trade("z1", tue, "10", "5", instrument: "ZINC")])
    bank.post("prices", [close(tue, "6", "ZINC")])
    expect bank.day(tue).text_at("lines.1.profit.trading") == "10.00"
    bank.post("withdrawals", [withdrawal(tue, "ZINC")])
    report = bank.day(tue)
    expect report.json_at("lines.1.mark") == "null"
    expect report.text_at("lines.1.to_date.value") == "50.00"
    expect report.text_at("lines.1.profit.trading") == "0.00"
    expect bank.stale(tue).text_at("positions.1.instrument") == "ZINC"
  })
}

test "the mark that a withdrawal falls back to is divided by the splits since" {
  with_server(() => {
    bank = bank_with_monday_signed(closing_at: 11)
    bank.post("splits", [split(tue, "2")])
    bank.post("prices", [close(tue, "6")])
    expect bank.market(tue) == "100.00"
    bank.post("withdrawals", [withdrawal(tue)])
    expect bank.day(tue).text_at("lines.0.shares") == "200"
    expect bank.mark(tue) == "5.5 on {mon}" and bank.market(tue) == "0.00"
  })
}

test "the day after a withdrawn close moves from the earlier one" {
  with_server(() => {
    bank = bank_with_monday_signed(closing_at: 11)
    bank.post("prices", [close(tue, "250"), close(wed, "12")])
    expect bank.market(wed) == "-23800.00"
    bank.post("withdrawals", [withdrawal(tue)])
    expect bank.market(tue) == "0.00" and bank.market(wed) == "100.00"
  })
}

test "a refused batch withdraws nothing" {
  with_server(() => {
    bank = bank_with_monday_signed(closing_at: 11)
    bank.post("prices", [close(tue, "250")])
    good = withdrawal(tue)
    for client in [bank.controller, bank.trader, bank.admin] {
      expect Bank { ..bank, system: client }.send("withdrawals", [good]).status() == 403
    }

    for (bad, field) in [
      (`{"instrument":"ACME"}`, "date"),
      (withdrawal("2027-02-30"), "date"),
      (withdrawal(tomorrow), "date"),  // It hasn't begun.
      (withdrawal(tue, "two words"), "instrument"),
      (close(tue, "250"), "price"),
    ] {
      refusal = bank.send("withdrawals", [good, bad])
      expect refusal.status() == 400 and refusal.text_at("field") == "withdrawals[1].{field}"
    }

    expect bank.send("withdrawals", List.filled(1_001, good)).text_at("field") == "withdrawals"
    expect bank.market(tue) == "23900.00"
    expect bank.send("withdrawals", List.filled(1_000, good)).body
      == `{"recorded":1,"already_known":999}`
  })
}

test "a close with no price is refused, and withdraws nothing" {
  with_server(() => {
    bank = bank_with_two_days()
    for item in [json_close("null"), withdrawal(mon)] {
      refusal = bank.send("prices", [item])
      expect refusal.status() == 400 and refusal.text_at("field") == "prices[0].price"
    }

    expect bank.mark(mon) == "11 on {mon}"
  })
}

test "a late withdrawal is a cause on every desk, as a close that's now null" {
  with_server(() => {
    bank = bank_where_both_buy()
    bank.post("prices", [close(mon, "11"), close(tue, "250")])
    for desk in both_desks {
      for date in [mon, tue] { expect bank.sign_off(date, desk).status() == 201 }
    }

    bank.add_vendor().1.post("withdrawals", [withdrawal(tue), withdrawal(tue), withdrawal(mon)])
    expect bank.stale(tue).int_at("positions.size") == 0
    for desk in both_desks {
      expect bank.profit(wed, desk) == "0.00 + 0.00 + -24000.00 = -24000.00"
      page = bank.corrections(wed, desk: desk)
      expect causes_in(page)
        == ["close ACME -23900.00 {tue} vendor 250 null", "close ACME -100.00 {mon} vendor 11 null"]
      expect page.json_at("causes.0.now") == "null"
      expect totals_in(page) == "0.00 0.00 -24000.00 0.00 0.00 0.00 -24000.00"
    }
  })
}

test "withdrawing a close that was a signed-off day's cause leaves that day's causes alone" {
  with_server(() => {
    bank = bank_with_monday_signed(closing_at: 11)
    bank.post("prices", [close(mon, "12")])
    expect bank.sign_off(tue).status() == 201
    bank.post("withdrawals", [withdrawal(mon)])
    bank.post("prices", [close(mon, "13")])
    kill()
    start([])
    expect causes_in(bank.corrections(tue)) == ["close ACME 100.00 {mon} feed 11 12"]
    expect causes_in(bank.corrections(wed))
      == ["close ACME -200.00 {mon} feed 12 null", "close ACME 300.00 {mon} feed null 13"]
  })
}

test "when two withdrawals race a sign-off, the close is withdrawn once and no profit is lost" {
  with_server(() => {
    bank = bank_with_monday_signed(closing_at: 11)
    bank.post("prices", [close(tue, "250")])
    seen = bank.revision(tue)
    replies = simulate(only: [], () => tasks.map_index(3, i => {
      if i == 0 { bank.sign_off_at(tue, seen) } else { bank.send("withdrawals", [withdrawal(tue)]) }
    }))

    expect replies[1..].sum(reply => reply.int_at("recorded")) == 1
    if replies[0].status() == 201 {
      expect bank.market(tue) == "23900.00"
      expect causes_in(bank.corrections(wed)) == ["close ACME -23900.00 {tue} feed 250 null"]
    } else {
      expect replies[0].text_at("error") == "report_changed" and bank.market(tue) == "0.00"
    }

    expect bank.day(wed).text_at("to_date.unrealized") == "100.00"
  })
}
