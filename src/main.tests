// These tests run the real server on a simulated network, disk and clock. The clock starts on
// Monday 2027-03-01.
import server/scenarios { TestClient, anonymous, as_user }

with scenarios

fn with_server(scene: fn()) {
  scenarios.run(main, settings: ["ADMIN_NAME=admin", "ADMIN_PASSWORD=admin password"], scene)
}

fn log_in(name: Str) -> TestClient {
  as_user(name)
    .with_login(anonymous().post("/login", "name={name}&password={name}+password", :form))
}

test "the admin sets up a desk, which starts on a weekday" {
  with_server(() => {
    admin = log_in("admin")
    monday = `{"first_day":"2027-02-22"}`
    expect admin.put("/desks/rates", monday).text_at("first_day") == "2027-02-22"
    expect admin.put("/desks/rates", `{"first_day":"2027-02-21"}`).status() == 400
    expect admin.put("/desks/two%20words", monday).status() == 404
    expect anonymous().put("/desks/rates", monday).status() == 401
  })
}
