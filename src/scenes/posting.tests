// What a batch may hold, and that it counts once however it's retried and whatever fails.
import server/scenarios { power_loss, start, wait }
import /src/main { with_server }
import ./helpers {
  Bank, bank_with_monday_signed, bank_with_two_days, cancellation, causes_in, close, mon, open_bank,
  split, today, tomorrow, trade, tue, wed, withdrawal,
}

with scenarios

test "one bad trade stops its whole batch, and is named" {
  with_server(() => {
    bank = open_bank()
    good = trade("t1", today, "100", "10")
    for (bad, field) in [
      (trade("t2", today, "100", "10", desk: "nowhere"), "desk"),
      (trade("t2", tomorrow, "100", "10"), "date"),
      (trade("t2", "2027-02-30", "100", "10"), "date"),
      (trade("t2", today, "0", "10"), "quantity"),
      (trade("t2", today, "1/10001", "10"), "quantity"),
      (trade("t2", today, "100", "-1"), "price"),
    ] {
      refusal = bank.send("trades", [good, bad])
      expect refusal.status() == 400 and refusal.text_at("field") == "trades[1].{field}"
    }

    expect bank.send("trades", List.filled(1_001, good)).text_at("field") == "trades"
    expect bank.send("trades", [good]).int_at("recorded") == 1
  })
}

test "a close or a split is news only if it differs from what's known" {
  with_server(() => {
    bank = open_bank()
    closes = ["10", "10.0", "11"].map(price => close(mon, price))
    expect bank.recorded_singly("prices", closes) == [1, 0, 1]
    splits = ["1", "3/2", "1.5", "1"].map(ratio => split(mon, ratio))
    expect bank.recorded_singly("splits", splits) == [0, 1, 0, 1]
  })
}

test "a split can be posted ahead of its date, but a close can't" {
  with_server(() => {
    bank = open_bank()
    expect bank.send("splits", [split("2027-04-01", "2")]).status() == 200
    expect bank.send("splits", [split("2027-04-01", "0")]).status() == 400
    expect bank.send("prices", [close(tomorrow, "10")]).status() == 400
    wait(1h)  // It's 10:00 UTC, so Tuesday has begun in the first time zone.
    expect bank.send("prices", [close(tomorrow, "10")]).status() == 200
  })
}

test "only a system may post" {
  with_server(() => {
    bank = open_bank()
    for client in [bank.admin, bank.controller, bank.trader] {
      reply = Bank { ..bank, system: client }.send("trades", [trade("t1", mon, "1", "1")])
      expect reply.status() == 403
    }
  })
}

// ## Sending a batch again

test "a trade or a cancellation that's sent again is recorded once" {
  with_server(() => {
    bank = open_bank()
    purchase = trade("t1", mon, "100", "10")
    expect bank.send("trades", [purchase, purchase]).body == `{"recorded":1,"already_known":1}`
    expect bank.send("trades", [trade("t1", mon, "100", "10.00")]).int_at("recorded") == 0
    expect bank.send("trades", [trade("t1", mon, "100", "11")]).status() == 409

    expect bank.send("cancellations", [cancellation("t1")]).int_at("recorded") == 1
    expect bank.send("cancellations", [cancellation("t1")]).int_at("recorded") == 0
    expect bank.send("trades", [purchase]).int_at("recorded") == 0
    expect bank.send("cancellations", [cancellation("t2")]).status() == 404
  })
}

test "a late retry of a close undoes its correction, unless it has an idempotency key" {
  (has_key, price) = each((false, "10"), (true, "11"))
  with_server(() => {
    bank = open_bank()
    keyed = Bank { ..bank, system: bank.system.with_header("idempotency-key", "first close") }
    retrying = if has_key { keyed } else { bank }
    bank.post("trades", [trade("t1", mon, "1", "10")])
    retrying.post("prices", [close(mon, "10")])
    bank.post("prices", [close(mon, "11")])
    retrying.post("prices", [close(mon, "10")])
    expect bank.day(mon).text_at("lines.0.mark.price") == price
  })
}

test "a late retry of a withdrawal takes the new close too, unless it has an idempotency key" {
  (has_key, mark) = each((false, "11 on {mon}"), (true, "12 on {tue}"))
  with_server(() => {
    bank = bank_with_two_days()
    keyed = Bank { ..bank, system: bank.system.with_header("idempotency-key", "wrong close") }
    retrying = if has_key { keyed } else { bank }
    retrying.post("withdrawals", [withdrawal(tue)])
    bank.post("prices", [close(tue, "12")])
    expect retrying.send("withdrawals", [withdrawal(tue)]).int_at("recorded") == 1
    expect bank.mark(tue) == mark
  })
}

test "only a batch's last close or split for a date counts, so sending it again changes nothing" {
  with_server(() => {
    bank = bank_with_monday_signed(closing_at: 10)
    for (kind, batch) in [
      ("prices", [close(mon, "11"), close(mon, "12")]),
      ("splits", [split(tue, "3"), split(tue, "2")]),
    ] {
      expect bank.send(kind, batch).body == `{"recorded":1,"already_known":1}`
      page = bank.corrections(tue)
      expect causes_in(page) == ["close ACME 200.00 {mon} feed 10 12"]
      expect bank.send(kind, batch).body == `{"recorded":0,"already_known":2}`
      expect bank.corrections(tue).body == page.body
    }

    expect bank.day(tue).text_at("lines.0.shares") == "200"
  })
}

test "a batch's earlier close is still checked, and its last counts in its own place" {
  with_server(() => {
    bank = bank_with_monday_signed(closing_at: 11)
    for (batch, field) in [
      ([close(mon, "-1"), close(mon, "12")], "price"),
      ([close(tomorrow, "11"), close(tomorrow, "12")], "date"),
    ] {
      expect bank.send("prices", batch).text_at("field") == "prices[0].{field}"
    }

    bank.post("prices", [close(tue, "12")])
    expect bank.sign_off(tue).status() == 201
    bank.post("withdrawals", [withdrawal(tue)])
    zinc = close(mon, "1", "ZINC")
    expect bank.send("prices", [close(tue, "13"), close(mon, "15"), zinc, close(tue, "14")]).body
      == `{"recorded":3,"already_known":1}`
    expect causes_in(bank.corrections(wed))[1..]
      == ["close ACME 400.00 {mon} feed 11 15", "close ACME -100.00 {tue} feed null 14"]
  })
}

test "a batch that ends at the known close, or has a bad earlier split, changes nothing" {
  with_server(() => {
    bank = bank_with_monday_signed(closing_at: 10)
    report = bank.day(tue).body
    expect bank.send("prices", [close(mon, "11"), close(mon, "10")]).body
      == `{"recorded":0,"already_known":2}`
    refusal = bank.send("splits", [split(tue, "0"), split(tue, "2")])
    expect refusal.status() == 400 and refusal.text_at("field") == "splits[0].ratio"
    expect bank.day(tue).body == report and bank.corrections(tue).json_at("causes") == "[]"
  })
}

// There are few of each, so that a batch's items often clash.
type Few = Int where 1 <= it <= 3
data Item { is_zinc: Bool, is_late: Bool, number: Few }
type Items = List<Item> where it.size <= 8

fn Item.text(self, kind: Str) -> Text {
  (date, number) = (if @is_late { mon } else { tue }, "{@number}")
  instrument = if @is_zinc { "ZINC" } else { "ACME" }
  match kind {
    "trades" => trade("new-{@is_zinc}-{date}-{number}", date, number, "9", instrument: instrument)
    "cancellations" => cancellation("held-{number}")
    "prices" => close(date, number, instrument)
    "withdrawals" => withdrawal(date, instrument)
    else => split(date, number, instrument)
  }
}

fn Bank.everything(self) -> List<Text> {
  replies = [mon, tue, wed].flat_map(date => [@day(date), @corrections(date), @stale(date)])
  replies.map(reply => reply.body) + [@trader.get("/desks/rates/trades").body]
}

test "sending any batch twice running leaves everything as sending it once did" (items: Items) {
  set_time_limit(120s)
  with_server(() => {
    bank = bank_with_monday_signed(closing_at: 11)
    bank.post("trades", [
      trade("held-1", mon, "5", "8"),
      trade("held-2", mon, "7", "8", instrument: "ZINC"),
      trade("held-3", tue, "-2", "8"),
    ])
    for kind in ["trades", "prices", "splits", "withdrawals", "cancellations"] {
      batch = items.map(item => item.text(kind))
      bank.post(kind, batch)
      once = bank.everything()
      expect bank.send(kind, batch).int_at("recorded") == 0
      expect bank.everything() == once
    }
  })
}

// ## Failures

// This runs many times, with a crash, a power loss, a full disk or a failed sync at each write.
test "whatever fails, what was acknowledged is kept and a retry counts once" {
  with_server(() => {
    bank = bank_with_two_days()
    late = trade("t3", mon, "10", "9")
    retrying = Bank { ..bank, controller: bank.controller.with_header("idempotency-key", "monday") }
    seen = bank.revision(mon)
    (signed, posted) =
      simulate(() => (retrying.sign_off_at(mon, seen), bank.send("trades", [late])))

    if signed.end is :status(201) {
      expect bank.day(mon).json_at("sign_off") == signed.json_at("sign_off")
      expect bank.profit(mon) == "0.00 + 100.00 + 0.00 = 100.00"
    }

    // If the trade was saved and the sign-off wasn't, the controller has to look again.
    is_outdated = bank.day(mon).text_at("profit.total") == "120.00"
    retried = retrying.sign_off_at(mon, seen)
    if is_outdated {
      expect retried.text_at("error") == "report_changed"
      expect bank.sign_off(mon).status() == 201
    } else {
      expect retried.status() == 201
    }

    recorded_again = bank.send("trades", [late]).int_at("recorded")
    if posted.end is :status(200) { expect recorded_again == 0 }

    power_loss()
    start([])
    expect bank.day(tue).text_at("lines.0.shares") == "-40"
    bank.expect_late_trade(is_correction: not is_outdated)
  })
}

test "whatever fails, a batch withdraws all of its closes or none, and all if it was accepted" {
  with_server(() => {
    bank = bank_with_monday_signed(closing_at: 11)
    bank.post("prices", [close(tue, "250")])
    batch = [withdrawal(mon), withdrawal(tue)]
    reply = simulate(() => bank.send("withdrawals", batch))

    power_loss()
    start([])
    is_saved = bank.day(tue).json_at("lines.0.mark") == "null"
    if reply.end is :status(200) { expect is_saved }
    expect bank.send("withdrawals", batch).int_at("recorded") == if is_saved { 0 } else { 2 }
    expect causes_in(bank.corrections(tue)) == ["close ACME -100.00 {mon} feed 11 null"]
  })
}
