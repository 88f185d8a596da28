// These tests find the routes by themselves, including any that are added later.
import server/access_test { Customer }
import server/request_search
import server/scenarios { Reply, anonymous }
import server/two_worlds
import /src/main { with_server }
import ./helpers {
  Bank, add_user, at_nine, bank_with_two_days, cancellation, close, log_in, mon, split, starting,
  trade, tue, withdrawal,
}

with scenarios

// ## What a trader can learn

// Another desk trades the same instrument at the same time, and is signed off. It all happens
// before some of the rates desk's own trades, so that a counter which they shared would show.
fn Bank.work_on_other_desks(self) -> Reply {
  expect @admin.put("/desks/rates2", starting(mon)).status() == 200
  _ = add_user(@admin, "rita", "trader", "rates2")
  for desk in ["metals", "rates2"] {
    @post("trades", [
      trade("{desk}-1", mon, "7", "10", desk),
      trade("{desk}-2", tue, "-9", "12", desk),
      trade("{desk}-3", mon, "5", "3", desk, "ZINC"),
    ])
    expect @sign_off(mon, desk).status() == 201
    @post("cancellations", [cancellation("{desk}-1")])
  }

  @controller.get("/desks/metals/trades?limit=1")
}

test "nothing that a trader is sent depends on what other desks do" {
  set_time_limit(5m)
  two_worlds.run(with_server, worlds => {
    bank = bank_with_two_days()
    foreign = worlds.secretly(
      owner: bank.controller,
      outsiders: [bank.trader, anonymous()],
      () => bank.work_on_other_desks(),
    )

    bank.post("trades", ["t3", "t4"].map(id => trade(id, mon, "10", "9")))
    bank.post("prices", [close(mon, "4", "ZINC")])
    bank.post("splits", [split(mon, "2", "ZINC")])
    expect bank.trader.get("/desks/rates/days/{mon}").status() == 200
    expect bank.sign_off(mon).status() == 201

    // The ZINC news is late for every desk, and is recorded only if another one holds ZINC.
    bank.post("prices", [close(mon, "12"), close(mon, "5", "ZINC")])
    bank.post("withdrawals", [withdrawal(mon, "ZINC")])
    bank.post("prices", [close(mon, "6", "ZINC")])
    bank.post("trades", [trade("t5", mon, "10", "9", instrument: "ZINC")])
    bank.post("cancellations", [cancellation("t3")])
    bank.post("withdrawals", [withdrawal(mon)])
    worlds.also_get([
      "/desks/rates/days/{tue}/corrections",
      "/desks/rates/days/{tue}/corrections?limit=1",
      "/desks/rates/days/{tue}/corrections?instrument=ZINC",
      "/desks/rates/days/{tue}/corrections?from=metals~{tue}~ACME~0",
      "/desks/rates/days/{tue}",
      "/desks/rates/trades?limit=1",
      "/desks/rates/trades?limit=2",
      "/desks/rates/trades?limit=3&instrument=ACME",
      "/desks/rates/trades?instrument=ZINC",
      "/desks/rates/trades?from={foreign.text_at("next")}",
      "/desks/rates/trades?from=rates2-2",
    ])
  })
}

// ## Any caller, and any request

// A desk, with a trader and a trade of its own. The staff serve every desk.
fn set_up_desk(name: Str) -> Customer {
  admin = log_in("admin")
  expect admin.put("/desks/{name}", starting(mon)).status() == 200
  _ = add_user(admin, "{name}-feed", "system")
  _ = add_user(admin, "{name}-controller", "controller")
  _ = add_user(admin, name, "trader", name)
  spare_id = add_user(admin, "{name}-spare", "trader", name)
  for role in [
    `{"role":"controller"}`,
    `{"role":"system"}`,
    `{"role":"trader","desk":"` + name + `"}`,
  ] {
    expect admin.put("/users/{spare_id}/role", role).status() == 200
  }

  bank = Bank {
    admin,
    system: log_in("{name}-feed"),
    controller: log_in("{name}-controller"),
    trader: log_in(name),
  }

  instrument = "{name}-shares"
  for (kind, item) in [
    ("trades", trade("{name}-1", mon, "100", "10", name, instrument)),
    ("trades", at_nine(trade("{name}-2", tue, "-150", "12", name, instrument))),
    ("prices", close(mon, "11", instrument)),
    ("prices", close(tue, "250", instrument)),
    ("withdrawals", withdrawal(tue, instrument)),
    ("splits", split(tue, "2", instrument)),
    ("cancellations", cancellation("{name}-1")),
  ] {
    bank.post(kind, [item])
  }

  expect bank.sign_off(mon, name).status() == 201
  bank.post("trades", [trade("{name}-3", mon, "5", "10", name, instrument)])
  expect bank.trader.get("/desks/{name}/days/{tue}").status() == 200
  expect bank.trader.get("/desks/{name}/days/{tue}/corrections").status() == 200
  Customer {
    people: [bank.trader],
    staff: [admin, bank.controller, bank.system],
    staff_only: [
      "/users/*",
      "PUT /desks/:desk",
      "/desks/:desk/days/:day/sign-off",
      "/days/*",
      "/trades",
      "/cancellations",
      "/prices",
      "/withdrawals",
      "/splits",
    ],
    leavers: [(log_in("{name}-spare"), admin.new_request("DELETE", "/users/{spare_id}", ""))],
  }
}

test "each route keeps desks apart" {
  set_time_limit(5m)
  access_test.run(with_server, set_up_desk)
}

test "no sequence of requests breaks a rule, panics or gets a 500" (seed: request_search.Seed) {
  set_time_limit(5m)
  request_search.run(with_server, seed, set_up_desk)
}
