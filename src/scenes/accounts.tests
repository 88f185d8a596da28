// Desks, users and their roles.
import server/scenarios { anonymous }
import /src/main { with_server }
import ./helpers { add_user, log_in, mon, open_bank, starting, sun_before }

with scenarios

test "the admin sets up a desk, which starts on a weekday" {
  with_server(() => {
    admin = log_in("admin")
    expect admin.put("/desks/rates", starting(mon)).text_at("first_day") == mon
    expect admin.put("/desks/rates", starting(sun_before)).status() == 400
    expect admin.put("/desks/two%20words", starting(mon)).status() == 404
    expect anonymous().put("/desks/rates", starting(mon)).status() == 401
  })
}

test "a trader is shown only their own desk" {
  with_server(() => {
    bank = open_bank()
    expect bank.controller.get("/desks").int_at("desks.size") == 2
    expect bank.admin.get("/desks").int_at("desks.size") == 2
    desks = bank.trader.get("/desks")
    expect desks.int_at("desks.size") == 1 and desks.text_at("desks.0.name") == "rates"
  })
}

test "a trader needs a desk that exists, and nobody else has one" {
  with_server(() => {
    admin = open_bank().admin
    for role in [`"trader"`, `"trader","desk":"nowhere"`, `"controller","desk":"rates"`] {
      body = `{"name":"al","password":"a long password","role":` + role + "}"
      expect admin.post("/users", body).text_at("field") == "desk"
    }

    expect admin.get("/users").int_at("users.size") == 4
  })
}

test "a user who is moved or removed loses their access" {
  with_server(() => {
    admin = open_bank().admin
    id = add_user(admin, "al", "trader", "rates")
    on_rates = log_in("al")
    expect admin.put("/users/{id}/role", `{"role":"trader","desk":"metals"}`).status() == 200
    expect on_rates.get("/desks").status() == 401

    on_metals = log_in("al")
    expect on_metals.get("/desks").text_at("desks.0.name") == "metals"
    expect admin.delete("/users/{id}").status() == 204
    expect on_metals.get("/desks").status() == 401
  })
}

test "only an admin adds users" {
  with_server(() => {
    bank = open_bank()
    body = `{"name":"al","password":"a long password","role":"controller"}`
    for client in [bank.trader, bank.controller, bank.system] {
      expect client.post("/users", body).status() == 403
    }
  })
}

test "an admin can't take another role" {
  with_server(() => {
    admin = log_in("admin")
    id = admin.get("/users").text_at("users.0.id")
    expect admin.put("/users/{id}/role", `{"role":"controller"}`).status() == 403
  })
}

test "a user replaces the password that the admin gave them" {
  with_server(() => {
    change = `{"password":"tom password","new_password":"only tom knows"}`
    expect open_bank().trader.post("/password", change).text_at("desk") == "rates"
    expect anonymous().post("/login", "name=tom&password=tom+password", :form).status() == 401
    expect anonymous().post("/login", "name=tom&password=only+tom+knows", :form).status() == 200
  })
}
