// The causes of a day's corrections.
import tasks
import server/scenarios { anonymous, kill, start, wait }
import /src/main { with_server }
import ./helpers {
  Bank, add_user, bank_with_monday_signed, bank_with_purchase, bank_with_two_days, cancellation,
  causes_in, close, fri_before, log_in, mon, open_bank, sat, split, starting, thu, totals_in, trade,
  tue, wed,
}

with scenarios

// The rates desk buys 100 at 10 and 50 at 10.4 on Monday, which closes at 11 and is signed off.
fn bank_with_two_purchases_signed() -> Bank {
  bank = bank_with_purchase(closing_at: 11)
  bank.post("trades", [trade("t2", mon, "50", "10.4")])
  expect bank.sign_off(mon).text_at("profit.total") == "130.00"
  bank
}

fn Bank.post_three_late(self, vendor: Bank) {
  @post("cancellations", [cancellation("t2")])
  @post("trades", [trade("t3", mon, "-20", "11.5")])
  vendor.post("prices", [close(mon, "10.5")])
}

test "a day's causes have the readers and the refusals of its report" {
  with_server(() => {
    bank = bank_with_two_days()
    expect bank.sign_off(mon).status() == 201
    for client in [bank.trader, bank.controller, bank.system, bank.admin, anonymous()] {
      for desk in ["rates", "metals", "nowhere"] {
        for date in [fri_before, mon, tue, wed, sat, "2027-02-30"] {
          report = client.get("/desks/{desk}/days/{date}")
          listed = client.get("/desks/{desk}/days/{date}/corrections")
          expect listed.status() == report.status()
          if report.status() == 200 {
            expect listed.json_at("revision") == report.json_at("revision")
          } else {
            expect listed.text_at("message") == report.text_at("message")
          }
        }
      }
    }
  })
}

test "on a desk's first day, each instrument's correction is one cause" {
  with_server(() => {
    bank = open_bank()
    expect bank.admin.put("/desks/rates", starting(tue)).status() == 200
    bank.post("trades", [trade("c1", mon, "100", "10")])
    bank.post("trades", [trade("z1", mon, "5", "3", instrument: "ZINC")])
    for price in ["11", "12"] { bank.post("prices", [close(mon, price)]) }
    expect bank.corrections(tue).body
      == `{"desk":"rates","day":"2027-02-23","revision":5,"totals":{"trade":"0.00",`
        + `"cancellation":"0.00","close":"0.00","split":"0.00","opening":"200.00",`
        + `"unrecorded":"0.00","total":"200.00"},`
        + `"causes":[{"kind":"opening","instrument":"ACME","amount":"200.00"}],"next":null}`

    expect bank.sign_off(tue).status() == 201
    bank.post("cancellations", [cancellation("c1")])
    expect causes_in(bank.corrections(tue)) == ["opening ACME 200.00"]
    expect causes_in(bank.corrections(wed))
      == ["cancellation ACME -200.00 {mon} feed c1 buy 100 10"]
  })
}

test "totals cover every page of the instruments that were asked for" {
  with_server(() => {
    bank = open_bank()
    for (instrument, quantity) in [("ZINC", "1"), ("ACME", "20")] {
      bank.post("trades", [trade(quantity, fri_before, quantity, "1", instrument: instrument)])
      bank.post("prices", [close(fri_before, "2", instrument)])
    }

    first = bank.corrections(mon, "?limit=1")
    second = bank.corrections(mon, "?limit=1&from={first.text_at("next")}")
    expect causes_in(first) == ["opening ACME 20.00"] and first.text_at("totals.total") == "21.00"
    expect causes_in(second) == ["opening ZINC 1.00"] and second.json_at("next") == "null"
    expect second.json_at("totals") == first.json_at("totals")
    expect bank.corrections(mon, "?instrument=ZINC").text_at("totals.total") == "1.00"
    expect bank.corrections(mon, "?instrument=IRON").text_at("totals.total") == "0.00"
    for limit in [0, 1_001] {
      expect bank.corrections(mon, "?limit={limit}").text_at("field") == "limit"
    }
  })
}

test "each late posting is a cause, with what it was and who sent it" {
  with_server(() => {
    bank = bank_with_two_purchases_signed()
    wait(2h)
    bank.post_three_late(bank.add_vendor().1)
    page = bank.corrections(tue)
    expect page.json_at("causes.0").replace(page.text_at("causes.0.posted_at"), "T")
      == `{"kind":"cancellation","instrument":"ACME","amount":"-30.00","date":"2027-02-22",`
        + `"posted_at":"T","posted_by":"feed","id":"t2","side":"buy","quantity":"50","price":"10.4"}`
    expect causes_in(page)[1] == "trade ACME 10.00 {mon} feed t3 sell 20 11.5"
    expect page.json_at("causes.2").replace(page.text_at("causes.2.posted_at"), "T")
      == `{"kind":"close","instrument":"ACME","amount":"-40.00","date":"2027-02-22",`
        + `"posted_at":"T","posted_by":"vendor","was":"11","now":"10.5"}`
    expect page.int_at("causes.size") == 3
    expect page.text_at("causes.0.posted_at")
      == bank.trader.get("/desks/rates/trades").text_at("trades.1.cancelled_at")
    expect totals_in(page) == "10.00 -30.00 -40.00 0.00 0.00 0.00 -60.00"
    expect bank.day(tue).text_at("profit.corrections") == "-60.00"
  })
}

test "a cause's amount depends on what had already arrived" {
  with_server(() => {
    bank = bank_with_two_purchases_signed()
    bank.add_vendor().1.post("prices", [close(mon, "10.5")])
    bank.post("trades", [trade("t3", mon, "-20", "11.5")])
    bank.post("cancellations", [cancellation("t2")])
    page = bank.corrections(tue)
    expect causes_in(page) == [
      "close ACME -75.00 {mon} vendor 11 10.5",
      "trade ACME 20.00 {mon} feed t3 sell 20 11.5",
      "cancellation ACME -5.00 {mon} feed t2 buy 50 10.4",
    ]
    expect page.text_at("totals.total") == "-60.00"
  })
}

test "retries, refusals, later postings, a removed user and a crash leave a day's causes alone" {
  with_server(() => {
    bank = bank_with_two_purchases_signed()
    (vendor_id, vendor) = bank.add_vendor()
    bank.post_three_late(vendor)
    first = bank.corrections(tue)
    bank.post_three_late(vendor)
    expect bank.send("cancellations", [cancellation("t1"), cancellation("t9")]).status() == 404
    bank.post("prices", [close(tue, "13")])
    expect bank.corrections(tue).json_at("causes") == first.json_at("causes")

    expect bank.sign_off(tue).status() == 201
    bank.post("cancellations", [cancellation("t3")])
    expect bank.admin.delete("/users/{vendor_id}").status() == 204
    kill()
    start([])
    signed = bank.corrections(tue)
    expect signed.json_at("causes") == first.json_at("causes")
    expect totals_in(signed) == totals_in(first)
      and signed.text_at("causes.2.posted_by") == "vendor"
    expect causes_in(bank.corrections(wed))
      == ["cancellation ACME 30.00 {mon} feed t3 sell 20 11.5"]
    thursday = bank.corrections(thu)
    expect thursday.json_at("causes") == "[]"
    expect totals_in(thursday) == "0.00 0.00 0.00 0.00 0.00 0.00 0.00"
  })
}

test "causes that cancel out are listed, though the report has no line for them" {
  with_server(() => {
    bank = bank_with_two_purchases_signed()
    bank.post("prices", [close(mon, "6", "ZINC")])
    bank.post("trades", [trade("t4", mon, "10", "5", instrument: "ZINC")])
    bank.post("cancellations", [cancellation("t4")])
    expect not bank.day(tue).contains("ZINC")
    expect causes_in(bank.corrections(tue)) == [
      "trade ZINC 10.00 {mon} feed t4 buy 10 5",
      "cancellation ZINC -10.00 {mon} feed t4 buy 10 5",
    ]
    expect bank.corrections(tue, "?instrument=ACME").json_at("causes") == "[]"
  })
}

test "a close or a split is a cause on each desk's own open day, if it's late and moves it" {
  with_server(() => {
    bank = bank_with_two_purchases_signed()
    bank.post("trades", [trade("m1", mon, "-40", "10", desk: "metals")])
    expect bank.sign_off(mon, "metals").status() == 201
    bank.post("prices", [close(tue, "5.5")])
    expect bank.sign_off(tue).status() == 201
    bank.post("splits", [split(tue, "2")])
    bank.post("prices", [close(mon, "12")])
    expect causes_in(bank.corrections(wed)) == ["split ACME 825.00 {tue} feed 1 2"]

    _ = add_user(bank.admin, "mia", "trader", "metals")
    mia = log_in("mia")
    expect causes_in(mia.get("/desks/metals/days/{tue}/corrections"))
      == ["close ACME -40.00 {mon} feed 11 12"]
    expect mia.get("/desks/rates/days/{wed}/corrections").status() == 403
  })
}

test "a batch's items are causes in their order, to the cent" {
  with_server(() => {
    bank = bank_with_two_purchases_signed()
    bank.post("trades", ["c", "a", "b"].map(id => trade(id, mon, "1/3", "11")))
    first = bank.corrections(tue, "?limit=2")
    second = bank.corrections(tue, "?limit=2&from={first.text_at("next")}")
    expect causes_in(first)
      == ["trade ACME 0.00 {mon} feed c buy 1/3 11", "trade ACME -0.01 {mon} feed a buy 1/3 11"]
    expect causes_in(second) == ["trade ACME 0.00 {mon} feed b buy 1/3 11"]
    expect second.json_at("next") == "null"
    for page in [first, second] { expect page.text_at("totals.total") == "-0.01" }
  })
}

test "a date's first close replaces none" {
  with_server(() => {
    bank = bank_with_monday_signed(closing_at: none)
    bank.post("trades", [trade("t2", mon, "-30", "12")])
    bank.post("prices", [close(mon, "11")])
    page = bank.corrections(tue)
    expect causes_in(page)
      == ["trade ACME 60.00 {mon} feed t2 sell 30 12", "close ACME 70.00 {mon} feed null 11"]
    expect page.json_at("causes.1.was") == "null"
  })
}

test "late postings that race a sign-off are each a cause on one day" {
  with_server(() => {
    bank = bank_with_two_purchases_signed()
    seen = bank.revision(tue)
    statuses = simulate(only: [], () => tasks.map_index(3, i => match i {
      0 => bank.sign_off_at(tue, seen).status()
      1 => bank.send("cancellations", [cancellation("t2")]).status()
      else => bank.send("prices", [close(mon, "10.5")]).status()
    }))

    // If either came first, the sign-off loses and Tuesday is still open.
    expect statuses is [201 | 409, 200, 200]
    (open, other) = if statuses[0] == 201 { (wed, tue) } else { (tue, wed) }
    page = bank.corrections(open)
    expect page.int_at("causes.size") == 2 and bank.corrections(other).json_at("causes") == "[]"
    expect [
      "0.00 -30.00 -50.00 0.00 0.00 0.00 -80.00",
      "0.00 -5.00 -75.00 0.00 0.00 0.00 -80.00",
    ].has(totals_in(page))
  })
}

test "a late split that's changed twice more is a cause each time" {
  with_server(() => {
    bank = bank_with_monday_signed(closing_at: 10)
    bank.post("prices", [close(tue, "5")])
    expect bank.sign_off(tue).text_at("profit.total") == "-500.00"
    bank.post("splits", [split(tue, "2")])
    expect bank.sign_off(wed).status() == 201
    for ratio in ["4", "1"] { bank.post("splits", [split(tue, ratio)]) }
    expect causes_in(bank.corrections(wed)) == ["split ACME 500.00 {tue} feed 1 2"]
    expect causes_in(bank.corrections(thu))
      == ["split ACME 1000.00 {tue} feed 2 4", "split ACME -1500.00 {tue} feed 4 1"]
  })
}

test "with no close, late trades that swing a position are explained by what its lots cost" {
  with_server(() => {
    bank = bank_with_monday_signed(closing_at: none)
    bank.post("trades", [trade("t2", mon, "-150", "12"), trade("t3", mon, "20", "11")])
    bank.post("cancellations", [cancellation("t1")])
    expect causes_in(bank.corrections(tue)) == [
      "trade ACME 200.00 {mon} feed t2 sell 150 12",
      "trade ACME 20.00 {mon} feed t3 buy 20 11",
      "cancellation ACME -200.00 {mon} feed t1 buy 100 10",
    ]
    report = bank.day(tue)
    expect report.text_at("lines.0.shares") == "-130"
    expect report.text_at("lines.0.to_date.value") == "-1560.00"
  })
}
