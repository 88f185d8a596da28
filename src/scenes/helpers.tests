// What the scenes in this folder share. A helper that only one file needs is in that file.
import json
import server/scenarios { Reply, TestClient, anonymous, as_user }

// The desks start on `mon`. The clock starts a week later, just after 09:00 UTC `today`.
pub const fri_before = "2027-02-19"
pub const sat_before = "2027-02-20"
pub const sun_before = "2027-02-21"
pub const mon = "2027-02-22"
pub const tue = "2027-02-23"
pub const wed = "2027-02-24"
pub const thu = "2027-02-25"
pub const fri = "2027-02-26"
pub const sat = "2027-02-27"
pub const today = "2027-03-01"
pub const tomorrow = "2027-03-02"

// ## The bank and its users

pub data Bank { admin: TestClient, system: TestClient, controller: TestClient, trader: TestClient }

pub fn log_in(name: Str) -> TestClient {
  as_user(name)
    .with_login(anonymous().post("/login", "name={name}&password={name}+password", :form))
}

// Adds a user, and returns their id.
pub fn add_user(admin: TestClient, name: Str, role: Str, desk: Str? = none) -> Text {
  var body = json.object().put("name", name).put("password", "{name} password").put("role", role)
  if desk is some(own) { body = body.put("desk", own) }
  admin.post("/users", body.finish()).text_at("id")
}

// Adds a second system, and returns its id and a bank that posts as it.
pub fn Bank.add_vendor(self) -> (Text, Bank) {
  id = add_user(@admin, "vendor", "system")
  (id, Bank { ..self, system: log_in("vendor") })
}

// The body that sets up a desk.
pub fn starting(first_day: Str) -> Text { json.object().put("first_day", first_day).finish() }

// ## Posting

// A negative quantity is a sale.
pub fn trade(
  id: Str,
  date: Str,
  quantity: Str,
  price: Str,
  desk: Str = "rates",
  instrument: Str = "ACME",
) -> Text {
  json.object()
    .put("id", id)
    .put("desk", desk)
    .put("instrument", instrument)
    .put("side", if quantity.starts_with("-") { "sell" } else { "buy" })
    .put("quantity", quantity.trim_prefix("-"))
    .put("price", price)
    .put("date", date)
    .finish()
}

pub fn at_time(untimed: Str, time: Str) -> Text { untimed.replace("}", `,"time":"` + time + `"}`) }

pub fn at_nine(untimed: Str) -> Text { at_time(untimed, "09:00:00") }

pub fn cancellation(id: Str) -> Text { json.object().put("id", id).finish() }

pub fn close(date: Str, price: Str, instrument: Str = "ACME") -> Text {
  json.object().put("instrument", instrument).put("date", date).put("price", price).finish()
}

// The price is JSON, so it's a number unless it has quotes of its own.
pub fn json_close(price: Str) -> Text { close(mon, "P").replace(`"P"`, price) }

pub fn withdrawal(date: Str, instrument: Str = "ACME") -> Text {
  json.object().put("instrument", instrument).put("date", date).finish()
}

pub fn split(date: Str, ratio: Str, instrument: Str = "ACME") -> Text {
  json.object().put("instrument", instrument).put("date", date).put("ratio", ratio).finish()
}

pub fn Bank.send(self, kind: Str, items: [Text]) -> Reply {
  @system.post("/{kind}", "\{\"{kind}\":[{items.join(",")}]}")
}

pub fn Bank.post(self, kind: Str, items: [Text]) { expect @send(kind, items).status() == 200 }

// Sends each in a batch of its own.
pub fn Bank.recorded_singly(self, kind: Str, items: [Text]) -> List<Int> {
  items.map(item => @send(kind, [item]).int_at("recorded"))
}

// ## Reading a day

pub fn Bank.day(self, date: Str, desk: Str = "rates") -> Reply {
  @controller.get("/desks/{desk}/days/{date}")
}

// A desk's profit, as "market + trading + corrections = total".
pub fn Bank.profit(self, date: Str, desk: Str = "rates") -> Text {
  reply = @day(date, desk)
  parts = ["market", "trading", "corrections"].map(part => reply.text_at("profit.{part}"))
  "{parts.join(" + ")} = {reply.text_at("profit.total")}"
}

pub fn Bank.market(self, date: Str) -> Text { @day(date).text_at("profit.market") }

// The first line's mark, as "price on date".
pub fn Bank.mark(self, date: Str) -> Text {
  reply = @day(date)
  "{reply.text_at("lines.0.mark.price")} on {reply.text_at("lines.0.mark.date")}"
}

pub fn Bank.stale(self, date: Str, query: Str = "") -> Reply {
  @controller.get("/days/{date}/stale-prices{query}")
}

pub fn Bank.corrections(self, date: Str, query: Str = "", desk: Str = "rates") -> Reply {
  @controller.get("/desks/{desk}/days/{date}/corrections{query}")
}

// Each cause on a page, as its fields' values, apart from when it was posted.
pub fn causes_in(page: Reply) -> List<Text> {
  json.parse(page.body).at("causes").items().map(cause => {
    fields = cause.entries().filter(field => field.name != "posted_at")
    fields.map(field => field.value.as_text() else "null").join(" ")
  })
}

// A page's totals, for the six kinds and in all.
pub fn totals_in(page: Reply) -> Text {
  kinds: List<Text> = ["trade", "cancellation", "close", "split", "opening", "unrecorded", "total"]
  kinds.map(kind => page.text_at("totals.{kind}")).join(" ")
}

// ## Signing off

pub fn Bank.revision(self, date: Str, desk: Str = "rates") -> Int {
  @day(date, desk).int_at("revision")
}

pub fn Bank.sign_off_at(self, date: Str, revision: Int, desk: Str = "rates") -> Reply {
  @controller.post("/desks/{desk}/days/{date}/sign-off?revision={revision}", "")
}

// Reads the report, and signs off what it read.
pub fn Bank.sign_off(self, date: Str, desk: Str = "rates") -> Reply {
  @sign_off_at(date, @revision(date, desk), desk)
}

// After `bank_with_two_days`, buying 10 more at 9 on Monday as t3 makes 20.00. That's either in
// Monday's profit, or Tuesday's correction and its one cause.
pub fn Bank.expect_late_trade(self, is_correction: Bool) {
  (monday, corrections) = if is_correction { ("100.00", "20.00") } else { ("120.00", "0.00") }
  expect @profit(mon) == "0.00 + {monday} + 0.00 = {monday}"
  expect @day(tue).text_at("profit.corrections") == corrections
  expect causes_in(@corrections(tue)).join(", ")
    == if is_correction { "trade ACME 20.00 {mon} feed t3 buy 10 9" } else { "" }
}

// ## Where a scene starts

// Sets up the desks "rates" and "metals", which start on Monday. The trader is on rates.
pub fn open_bank() -> Bank {
  admin = log_in("admin")
  for desk in ["rates", "metals"] {
    expect admin.put("/desks/{desk}", starting(mon)).status() == 200
  }

  _ = add_user(admin, "feed", "system")
  _ = add_user(admin, "cora", "controller")
  _ = add_user(admin, "tom", "trader", "rates")
  Bank { admin, system: log_in("feed"), controller: log_in("cora"), trader: log_in("tom") }
}

// The rates desk buys 100 at 10 on Monday, as t1.
pub fn bank_with_purchase(closing_at: Int?) -> Bank {
  bank = open_bank()
  bank.post("trades", [trade("t1", mon, "100", "10")])
  if closing_at is some(price) { bank.post("prices", [close(mon, "{price}")]) }
  bank
}

// The same, and Monday is signed off.
pub fn bank_with_monday_signed(closing_at: Int?) -> Bank {
  bank = bank_with_purchase(closing_at)
  profit = if closing_at is some(price) { 100 * (price - 10) } else { 0 }
  signed = bank.sign_off(mon)
  expect signed.status() == 201 and signed.text_at("profit.total") == "{profit}.00"
  bank
}

// The rates desk buys 100 at 10 on Monday, which closes at 11, and sells 150 at 12 on Tuesday,
// which closes at 13.
pub fn bank_with_two_days() -> Bank {
  bank = bank_with_purchase(closing_at: 11)
  bank.post("trades", [trade("t2", tue, "-150", "12")])
  bank.post("prices", [close(tue, "13")])
  bank
}

pub const both_desks: List<Text> = ["metals", "rates"]

// Each desk buys 100 at 10 on Monday.
pub fn bank_where_both_buy() -> Bank {
  bank = open_bank()
  bank.post("trades", both_desks.map(desk => trade("{desk}-1", mon, "100", "10", desk)))
  bank
}
