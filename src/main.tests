// These tests run the real server on a simulated network, disk and clock.
import tasks
import server/access_test { Customer }
import server/request_search
import server/scenarios { Reply, TestClient, anonymous, as_user, kill, power_loss, start, wait }
import server/two_worlds
import ./scenes/helpers {
  Bank, add_user, at_nine, at_time, bank_where_both_buy, bank_with_monday_signed,
  bank_with_purchase, bank_with_two_days, both_desks, cancellation, causes_in, close, fri,
  fri_before, json_close, log_in, mon, open_bank, sat, sat_before, split, starting, sun_before, thu,
  today, tomorrow, totals_in, trade, tue, wed, withdrawal,
}

with scenarios

pub fn with_server(scene: fn()) {
  scenarios.run(main, settings: ["ADMIN_NAME=admin", "ADMIN_PASSWORD=admin password"], scene)
}

// ## Withdrawing a close

test "a withdrawn close leaves the earlier one as a stale mark, even after a crash" {
  with_server(() => {
    bank = bank_with_monday_signed(closing_at: 11)
    bank.post("prices", [close(tue, "250")])
    expect bank.market(tue) == "23900.00"
    expect bank.send("withdrawals", [withdrawal(tue)]).body == `{"recorded":1,"already_known":0}`
    for _ in 0..2 {
      expect bank.market(tue) == "0.00" and bank.mark(tue) == "11 on {mon}"
      expect bank.stale(tue).json_at("positions")
        == `[{"desk":"rates","instrument":"ACME","shares":"100","value":"1100.00",`
          + `"mark":{"price":"11","date":"2027-02-22"},"age_in_days":1}]`
      kill()
      start([])
    }
  })
}

test "withdrawing where there's no close changes nothing, and the date can get a close again" {
  price = each("12", "250")
  with_server(() => {
    bank = bank_with_monday_signed(closing_at: 11)
    bank.post("prices", [close(tue, "250")])
    bank.post("withdrawals", [withdrawal(tue)])
    report = bank.day(tue).body
    for item in [withdrawal(tue), withdrawal(tue, "ZINC")] {
      expect bank.send("withdrawals", [item]).body == `{"recorded":0,"already_known":1}`
    }

    expect bank.day(tue).body == report
    expect bank.send("prices", [close(tue, price)]).int_at("recorded") == 1
    expect bank.market(tue) == if price == "12" { "100.00" } else { "23900.00" }
    expect bank.stale(tue).int_at("positions.size") == 0
  })
}

test "a close that the withdrawn one had replaced doesn't come back" {
  with_server(() => {
    bank = bank_with_monday_signed(closing_at: 11)
    for price in ["12", "250"] { bank.post("prices", [close(tue, price)]) }
    bank.post("withdrawals", [withdrawal(tue)])
    expect bank.mark(tue) == "11 on {mon}"
  })
}

test "a position whose only close is withdrawn is worth what it cost" {
  with_server(() => {
    bank = bank_with_monday_signed(closing_at: 11)
    bank.post("trades", [trade("z1", tue, "10", "5", instrument: "ZINC")])
    bank.post("prices", [close(tue, "6", "ZINC")])
    expect bank.day(tue).text_at("lines.1.profit.trading") == "10.00"
    bank.post("withdrawals", [withdrawal(tue, "ZINC")])
    report = bank.day(tue)
    expect report.json_at("lines.1.mark") == "null"
    expect report.text_at("lines.1.to_date.value") == "50.00"
    expect report.text_at("lines.1.profit.trading") == "0.00"
    expect bank.stale(tue).text_at("positions.1.instrument") == "ZINC"
  })
}

test "the mark that a withdrawal falls back to is divided by the splits since" {
  with_server(() => {
    bank = bank_with_monday_signed(closing_at: 11)
    bank.post("splits", [split(tue, "2")])
    bank.post("prices", [close(tue, "6")])
    expect bank.market(tue) == "100.00"
    bank.post("withdrawals", [withdrawal(tue)])
    expect bank.day(tue).text_at("lines.0.shares") == "200"
    expect bank.mark(tue) == "5.5 on {mon}" and bank.market(tue) == "0.00"
  })
}

test "the day after a withdrawn close moves from the earlier one" {
  with_server(() => {
    bank = bank_with_monday_signed(closing_at: 11)
    bank.post("prices", [close(tue, "250"), close(wed, "12")])
    expect bank.market(wed) == "-23800.00"
    bank.post("withdrawals", [withdrawal(tue)])
    expect bank.market(tue) == "0.00" and bank.market(wed) == "100.00"
  })
}

test "a refused batch withdraws nothing" {
  with_server(() => {
    bank = bank_with_monday_signed(closing_at: 11)
    bank.post("prices", [close(tue, "250")])
    good = withdrawal(tue)
    for client in [bank.controller, bank.trader, bank.admin] {
      expect Bank { ..bank, system: client }.send("withdrawals", [good]).status() == 403
    }

    for (bad, field) in [
      (`{"instrument":"ACME"}`, "date"),
      (withdrawal("2027-02-30"), "date"),
      (withdrawal(tomorrow), "date"),  // It hasn't begun.
      (withdrawal(tue, "two words"), "instrument"),
      (close(tue, "250"), "price"),
    ] {
      refusal = bank.send("withdrawals", [good, bad])
      expect refusal.status() == 400 and refusal.text_at("field") == "withdrawals[1].{field}"
    }

    expect bank.send("withdrawals", List.filled(1_001, good)).text_at("field") == "withdrawals"
    expect bank.market(tue) == "23900.00"
    expect bank.send("withdrawals", List.filled(1_000, good)).body
      == `{"recorded":1,"already_known":999}`
  })
}

test "a close with no price is refused, and withdraws nothing" {
  with_server(() => {
    bank = bank_with_two_days()
    for item in [json_close("null"), withdrawal(mon)] {
      refusal = bank.send("prices", [item])
      expect refusal.status() == 400 and refusal.text_at("field") == "prices[0].price"
    }

    expect bank.mark(mon) == "11 on {mon}"
  })
}

test "a late withdrawal is a cause on every desk, as a close that's now null" {
  with_server(() => {
    bank = bank_where_both_buy()
    bank.post("prices", [close(mon, "11"), close(tue, "250")])
    for desk in both_desks {
      for date in [mon, tue] { expect bank.sign_off(date, desk).status() == 201 }
    }

    bank.add_vendor().1.post("withdrawals", [withdrawal(tue), withdrawal(tue), withdrawal(mon)])
    expect bank.stale(tue).int_at("positions.size") == 0
    for desk in both_desks {
      expect bank.profit(wed, desk) == "0.00 + 0.00 + -24000.00 = -24000.00"
      page = bank.corrections(wed, desk: desk)
      expect causes_in(page)
        == ["close ACME -23900.00 {tue} vendor 250 null", "close ACME -100.00 {mon} vendor 11 null"]
      expect page.json_at("causes.0.now") == "null"
      expect totals_in(page) == "0.00 0.00 -24000.00 0.00 0.00 0.00 -24000.00"
    }
  })
}

test "withdrawing a close that was a signed-off day's cause leaves that day's causes alone" {
  with_server(() => {
    bank = bank_with_monday_signed(closing_at: 11)
    bank.post("prices", [close(mon, "12")])
    expect bank.sign_off(tue).status() == 201
    bank.post("withdrawals", [withdrawal(mon)])
    bank.post("prices", [close(mon, "13")])
    kill()
    start([])
    expect causes_in(bank.corrections(tue)) == ["close ACME 100.00 {mon} feed 11 12"]
    expect causes_in(bank.corrections(wed))
      == ["close ACME -200.00 {mon} feed 12 null", "close ACME 300.00 {mon} feed null 13"]
  })
}

test "when two withdrawals race a sign-off, the close is withdrawn once and no profit is lost" {
  with_server(() => {
    bank = bank_with_monday_signed(closing_at: 11)
    bank.post("prices", [close(tue, "250")])
    seen = bank.revision(tue)
    replies = simulate(only: [], () => tasks.map_index(3, i => {
      if i == 0 { bank.sign_off_at(tue, seen) } else { bank.send("withdrawals", [withdrawal(tue)]) }
    }))

    expect replies[1..].sum(reply => reply.int_at("recorded")) == 1
    if replies[0].status() == 201 {
      expect bank.market(tue) == "23900.00"
      expect causes_in(bank.corrections(wed)) == ["close ACME -23900.00 {tue} feed 250 null"]
    } else {
      expect replies[0].text_at("error") == "report_changed" and bank.market(tue) == "0.00"
    }

    expect bank.day(wed).text_at("to_date.unrealized") == "100.00"
  })
}

// ## What a trader can learn

// Another desk trades the same instrument at the same time, and is signed off. It all happens
// before some of the rates desk's own trades, so that a counter which they shared would show.
fn Bank.work_on_other_desks(self) -> Reply {
  expect @admin.put("/desks/rates2", starting(mon)).status() == 200
  _ = add_user(@admin, "rita", "trader", "rates2")
  for desk in ["metals", "rates2"] {
    @post("trades", [
      trade("{desk}-1", mon, "7", "10", desk),
      trade("{desk}-2", tue, "-9", "12", desk),
      trade("{desk}-3", mon, "5", "3", desk, "ZINC"),
    ])
    expect @sign_off(mon, desk).status() == 201
    @post("cancellations", [cancellation("{desk}-1")])
  }

  @controller.get("/desks/metals/trades?limit=1")
}

test "nothing that a trader is sent depends on what other desks do" {
  set_time_limit(5m)
  two_worlds.run(with_server, worlds => {
    bank = bank_with_two_days()
    foreign = worlds.secretly(
      owner: bank.controller,
      outsiders: [bank.trader, anonymous()],
      () => bank.work_on_other_desks(),
    )

    bank.post("trades", ["t3", "t4"].map(id => trade(id, mon, "10", "9")))
    bank.post("prices", [close(mon, "4", "ZINC")])
    bank.post("splits", [split(mon, "2", "ZINC")])
    expect bank.trader.get("/desks/rates/days/{mon}").status() == 200
    expect bank.sign_off(mon).status() == 201

    // The ZINC news is late for every desk, and is recorded only if another one holds ZINC.
    bank.post("prices", [close(mon, "12"), close(mon, "5", "ZINC")])
    bank.post("withdrawals", [withdrawal(mon, "ZINC")])
    bank.post("prices", [close(mon, "6", "ZINC")])
    bank.post("trades", [trade("t5", mon, "10", "9", instrument: "ZINC")])
    bank.post("cancellations", [cancellation("t3")])
    bank.post("withdrawals", [withdrawal(mon)])
    worlds.also_get([
      "/desks/rates/days/{tue}/corrections",
      "/desks/rates/days/{tue}/corrections?limit=1",
      "/desks/rates/days/{tue}/corrections?instrument=ZINC",
      "/desks/rates/days/{tue}/corrections?from=metals~{tue}~ACME~0",
      "/desks/rates/days/{tue}",
      "/desks/rates/trades?limit=1",
      "/desks/rates/trades?limit=2",
      "/desks/rates/trades?limit=3&instrument=ACME",
      "/desks/rates/trades?instrument=ZINC",
      "/desks/rates/trades?from={foreign.text_at("next")}",
      "/desks/rates/trades?from=rates2-2",
    ])
  })
}

// ## Every route
// These find the routes by themselves, including any that are added later.

// A desk, with a trader and a trade of its own. The staff serve every desk.
fn set_up_desk(name: Str) -> Customer {
  admin = log_in("admin")
  expect admin.put("/desks/{name}", starting(mon)).status() == 200
  _ = add_user(admin, "{name}-feed", "system")
  _ = add_user(admin, "{name}-controller", "controller")
  _ = add_user(admin, name, "trader", name)
  spare_id = add_user(admin, "{name}-spare", "trader", name)
  for role in [
    `{"role":"controller"}`,
    `{"role":"system"}`,
    `{"role":"trader","desk":"` + name + `"}`,
  ] {
    expect admin.put("/users/{spare_id}/role", role).status() == 200
  }

  bank = Bank {
    admin,
    system: log_in("{name}-feed"),
    controller: log_in("{name}-controller"),
    trader: log_in(name),
  }

  instrument = "{name}-shares"
  for (kind, item) in [
    ("trades", trade("{name}-1", mon, "100", "10", name, instrument)),
    ("trades", at_nine(trade("{name}-2", tue, "-150", "12", name, instrument))),
    ("prices", close(mon, "11", instrument)),
    ("prices", close(tue, "250", instrument)),
    ("withdrawals", withdrawal(tue, instrument)),
    ("splits", split(tue, "2", instrument)),
    ("cancellations", cancellation("{name}-1")),
  ] {
    bank.post(kind, [item])
  }

  expect bank.sign_off(mon, name).status() == 201
  bank.post("trades", [trade("{name}-3", mon, "5", "10", name, instrument)])
  expect bank.trader.get("/desks/{name}/days/{tue}").status() == 200
  expect bank.trader.get("/desks/{name}/days/{tue}/corrections").status() == 200
  Customer {
    people: [bank.trader],
    staff: [admin, bank.controller, bank.system],
    staff_only: [
      "/users/*",
      "PUT /desks/:desk",
      "/desks/:desk/days/:day/sign-off",
      "/days/*",
      "/trades",
      "/cancellations",
      "/prices",
      "/withdrawals",
      "/splits",
    ],
    leavers: [(log_in("{name}-spare"), admin.new_request("DELETE", "/users/{spare_id}", ""))],
  }
}

test "each route keeps desks apart" {
  set_time_limit(5m)
  access_test.run(with_server, set_up_desk)
}

test "no sequence of requests breaks a rule, panics or gets a 500" (seed: request_search.Seed) {
  set_time_limit(5m)
  request_search.run(with_server, seed, set_up_desk)
}
