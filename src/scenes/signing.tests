// Signing off a day, and correcting it afterwards.
import json
import tasks
import server/scenarios
import /src/main { with_server }
import ./helpers {
  Bank, bank_where_both_buy, bank_with_purchase, bank_with_two_days, both_desks, cancellation,
  close, fri, mon, split, starting, thu, today, tomorrow, trade, tue, wed, withdrawal,
}

with scenarios

test "what's learned about a signed-off day is a correction on the next open day" {
  // At Monday's close of 11, the desk had made 100 on its 100 shares.
  (kind, late, corrections) = each(
    ("trades", trade("t3", mon, "10", "9"), "20.00"),
    ("cancellations", cancellation("t1"), "-100.00"),
    ("prices", close(mon, "11.5"), "50.00"),
    ("withdrawals", withdrawal(mon), "-100.00"),
    ("splits", split(mon, "2"), "0.00"),
  )

  with_server(() => {
    bank = bank_with_two_days()
    expect bank.sign_off(mon).text_at("sign_off.signed_by") == "cora"
    monday = bank.day(mon).body
    bank.post(kind, [late])
    expect bank.day(mon).body == monday
    expect bank.day(tue).text_at("profit.corrections") == corrections
    expect bank.profit(wed) == "0.00 + 0.00 + 0.00 = 0.00"

    expect bank.sign_off(tue).text_at("profit.corrections") == corrections
    expect bank.profit(wed) == "0.00 + 0.00 + 0.00 = 0.00"
  })
}

test "a missed split corrects the loss that its price made, on every desk" {
  with_server(() => {
    bank = bank_where_both_buy()
    bank.post("prices", [close(mon, "10"), close(tue, "5")])
    for desk in both_desks {
      expect bank.sign_off(mon, desk).status() == 201
      tuesday = bank.sign_off(tue, desk)
      expect tuesday.text_at("profit.market") == "-500.00"
      expect tuesday.text_at("profit.total") == "-500.00"
    }

    bank.post("splits", [split(tue, "2")])
    for desk in both_desks {
      expect bank.day(wed, desk).text_at("lines.0.shares") == "200"
      expect bank.profit(wed, desk) == "0.00 + 0.00 + 500.00 = 500.00"
    }
  })
}

test "days are signed off once, in order, by a controller, and not ahead of time" {
  with_server(() => {
    bank = bank_with_two_days()
    first = bank.revision(mon)
    for client in [bank.admin, bank.system, bank.trader] {
      expect Bank { ..bank, controller: client }.sign_off_at(mon, first).status() == 403
    }

    expect bank.sign_off_at(tue, first).text_at("error") == "not_open_day"
    for date in [mon, tue, wed, thu, fri] { expect bank.sign_off(date).status() == 201 }
    latest = bank.revision(today)
    expect bank.sign_off_at(fri, latest).text_at("error") == "already_signed_off"
    expect bank.trader.get("/desks").text_at("desks.0.open_day") == today
    expect bank.sign_off(today).status() == 201
    expect bank.sign_off(tomorrow).text_at("error") == "too_early"
  })
}

test "a controller signs off only what they saw" {
  (kind, late) = each(
    ("trades", trade("t3", mon, "10", "9")),
    ("cancellations", cancellation("t1")),
    ("prices", close(mon, "11.5")),
    ("withdrawals", withdrawal(mon)),
    ("splits", split(mon, "2")),
  )

  with_server(() => {
    bank = bank_with_two_days()
    seen = bank.revision(mon)
    bank.post(kind, [late])
    expect bank.sign_off_at(mon, seen).text_at("error") == "report_changed"
    expect bank.controller.post("/desks/rates/days/{mon}/sign-off?revision=", "").status() == 400

    // Other days and other desks don't get in the way.
    latest = bank.revision(mon)
    bank.post("trades", [trade("t4", tue, "1", "9"), trade("t5", mon, "1", "9", desk: "metals")])
    expect bank.sign_off_at(mon, latest).status() == 201
  })
}

test "a changed close stops a sign-off at the old revision, on every desk" {
  with_server(() => {
    bank = bank_where_both_buy()
    bank.post("prices", [close(mon, "11")])
    seen = both_desks.map(desk => (desk, bank.revision(mon, desk)))
    bank.post("prices", [close(mon, "12")])
    for (desk, revision) in seen {
      refusal = bank.sign_off_at(mon, revision, desk)
      expect refusal.status() == 409 and refusal.text_at("error") == "report_changed"
    }
  })
}

test "a sign-off without ?revision= is refused, and signs nothing" {
  with_server(() => {
    bank = bank_with_purchase(closing_at: 11)
    report = bank.day(mon)
    expect report.text_at("profit.total") == "100.00"
    bank.post("prices", [close(mon, "110")])

    (path, seen) = ("/desks/rates/days/{mon}/sign-off", report.int_at("revision"))
    for (query, body) in [("", ""), ("?revison={seen}", ""), ("", "\{\"revision\":{seen}}")] {
      refusal = bank.controller.post("{path}{query}", body)
      expect refusal.status() == 400 and refusal.text_at("field") == "revision"
      expect bank.trader.post("{path}{query}", body).status() == 403
    }

    outdated = bank.controller.post("{path}?revision={seen}", "")
    expect outdated.status() == 409 and outdated.text_at("error") == "report_changed"
    fresh = bank.day(mon)
    expect fresh.json_at("sign_off") == "null"
    signed = bank.controller.post("{path}?revision={fresh.int_at("revision")}", "")
    expect signed.status() == 201 and signed.text_at("profit.total") == "10000.00"
  })
}

// Where a client may put a revision, rightly or not.
type Slot = query | misspelled | capitalized | body | header

test "however a sign-off is sent, only the current ?revision= signs the day" {
  (slot, offset) = (each(Slot.all), each(-1, 0, 1))
  with_server(() => {
    bank = bank_with_two_days()
    path = "/desks/rates/days/{mon}/sign-off"
    named = bank.revision(mon) + offset
    reply = match slot {
      :query => bank.controller.post("{path}?revision={named}", "")
      :misspelled => bank.controller.post("{path}?rev={named}", "")
      :capitalized => bank.controller.post("{path}?Revision={named}", "")
      :body => bank.controller.post(path, json.object().put("revision", named).finish())
      :header => bank.controller.with_header("revision", "{named}").post(path, "")
    }

    status = if slot is not :query { 400 } else if offset == 0 { 201 } else { 409 }
    expect reply.status() == status
    expect (bank.day(mon).json_at("sign_off") != "null") == (status == 201)
  })
}

test "a desk's first day can be moved until it's signed off" {
  with_server(() => {
    bank = bank_with_two_days()
    expect bank.admin.put("/desks/rates", starting(tue)).text_at("open_day") == tue
    expect bank.sign_off(tue).text_at("profit.corrections") == "100.00"
    expect bank.admin.put("/desks/rates", starting(tue)).text_at("open_day") == wed
    expect bank.admin.put("/desks/rates", starting(mon)).status() == 409
  })
}

test "moving a desk's first day stops a sign-off at the old revision" {
  with_server(() => {
    bank = bank_with_purchase(closing_at: 11)
    bank.post("prices", [close(tue, "12")])
    seen = bank.revision(mon)
    expect bank.admin.put("/desks/rates", starting(tue)).status() == 200
    refusal = bank.sign_off_at(tue, seen)
    expect refusal.status() == 409 and refusal.text_at("error") == "report_changed"
  })
}

test "when two sign-offs race a late trade, the day is signed once and the trade counts once" {
  with_server(() => {
    bank = bank_with_two_days()
    late = trade("t3", mon, "10", "9")
    seen = bank.revision(mon)
    statuses = simulate(only: [], () => tasks.map_index(3, i => {
      if i == 0 {
        bank.send("trades", [late]).status()
      } else {
        bank.sign_off_at(mon, seen).status()
      }
    }))

    // Both sign-offs lose if the trade arrives before either is saved.
    expect statuses[0] == 200 and statuses[1..].sorted() is [201, 409] | [409, 409]
    expect bank.sign_off_at(mon, seen).text_at("error")
      == if statuses.has(201) { "already_signed_off" } else { "report_changed" }
    if not statuses.has(201) { expect bank.sign_off(mon).status() == 201 }
    bank.expect_late_trade(is_correction: statuses.has(201))
  })
}
