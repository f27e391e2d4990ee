import json
import server/scenarios { as_user }
import ./people { begin, sign_up, with_server }

with scenarios

test "each client gets a key of their own, and the opening question" {
  with_server(() => {
    desk = begin(sign_up("ann"))
    added = desk.post("/clients", `{"names":["Acme","Bolt"]}`)
    expect added.text_at("clients.0.key") != added.text_at("clients.1.key")
    exchange = as_user("bolt").with_login(added, "clients.1.key").get("/messages")
    expect exchange.text_at("messages.0.text") == "Will you renew?"
    expect exchange.json_at("messages.0.choices") == `["Yes","No"]`
    expect exchange.body == desk.get("/clients/{added.text_at("clients.1.id")}/messages").body
  })
}

test "a list with a name that's taken adds nobody" {
  with_server(() => {
    desk = begin(sign_up("ann"))
    _ = desk.add("Acme")
    expect desk.post("/clients", `{"names":["Bolt","ACME "]}`).text_at("error") == "name_taken"
    expect desk.post("/clients", `{"names":["Bolt","bolt"]}`).text_at("error") == "name_taken"
    expect desk.get("/clients").int_at("clients.size") == 1
  })
}

test "a request adds 1 to 250 clients" {
  with_server(() => {
    desk = begin(sign_up("ann"))
    for (count, status) in [(0, 400), (251, 400), (250, 201)] {
      names = List.filled_by(count, i => "Client {i}")
      expect desk.post("/clients", json.object().put("names", names).finish()).status() == status
    }

    expect desk.get("/clients").int_at("clients.size") == 250
  })
}

test "a new key opens the same exchange, and the old one stops working" {
  with_server(() => {
    desk = begin(sign_up("ann"))
    acme = desk.add("Acme")
    renewed = as_user("acme").with_login(desk.post("/clients/{acme.id}/key", ""), "key")
    expect acme.caller.get("/messages").status() == 401
    expect renewed.get("/messages").int_at("messages.size") == 1
  })
}

test "a client can't call a manager's routes, or a manager a client's" {
  with_server(() => {
    desk = begin(sign_up("ann"))
    expect desk.add("Acme").caller.get("{desk.path}/clients").status() == 401
    expect desk.manager.get("/messages").status() == 401
  })
}

test "a retry adds nobody twice, and isn't shown keys that were never saved" {
  with_server(() => {
    desk = begin(sign_up("ann"))
    retrying = desk.manager.with_header("idempotency-key", "k")
    expect retrying.post("{desk.path}/clients", `{"names":["Acme","Bolt"]}`).status() == 201
    again = retrying.post("{desk.path}/clients", `{"names":["Acme","Bolt"]}`)
    expect again.status() == 409 and again.text_at("error") == "already_done"
    expect desk.get("/clients").int_at("clients.size") == 2
  })
}
