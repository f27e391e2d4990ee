// These tests run the real server on a simulated network, disk and clock.
import json
import server/access_test { Customer }
import server/request_search
import server/scenarios { kill, start }
import ./people { begin, log_in, sign_up }

fn with_server(scene: fn()) { scenarios.run(main, scene) }

test "a conversation outlasts a crash, and only its manager sees it" with scenarios {
  with_server(() => {
    (ann, bo) = (sign_up("ann"), sign_up("bo"))
    id = ann.post("/conversations", `{"title":"Renewals","question":{"text":"Renew?"}}`)
      .text_at("id")
    kill()
    start([])
    expect ann.get("/conversations/{id}").text_at("title") == "Renewals"
    expect ann.get("/conversations").text_at("conversations.0.id") == id
    expect bo.get("/conversations/{id}").status() == 404
    expect bo.get("/conversations").int_at("conversations.size") == 0
  })
}

// A customer is a manager and their clients. The next tests find each route by themselves.
fn set_up_customer(name: Str) -> Customer {
  (manager, spare) = (sign_up(name), log_in(name))
  desk = begin(
    manager,
    json.object().put("text", "Will you renew with {name}?").put("choices", ["Yes", "No"]).finish(),
  )
  acme = desk.add("{name}-acme")
  acme.says("Yes, {name}")
  _ = desk.follow_up(1, "Any changes for {name}?")
  _ = desk.reuse(2, question: 2)
  _ = desk.add_group(
    "{name}'s small ones",
    `[{"choice":"No","min":1,"max":5,"wording":"No, 3 staff"}]`,
  )
  _ = desk.merge(desk.add_group("{name}'s spare").int_at("number"), into: 1)
  _ = desk.hold(desk.reply_of(acme))
  _ = desk.put_in(1, desk.reply_of(acme), learn: true)
  _ = desk.redefine(2, "{name}'s leavers", `[{"choice":"No"},{"wording":"We're leaving"}]`)
  desk.add("{name}-bolt").says("3 at {name}")
  _ = desk.post("/questions/1/sort", `{"by":"number"}`)
  desk.add("{name}-crane").says("9 at {name}")
  Customer {
    people: [manager, acme.caller],
    refused: [(acme.caller, "/conversations/*")],
    leavers: [(spare, spare.new_request("POST", "/logout", ""))],
  }
}

test "each route keeps managers apart" with scenarios {
  set_time_limit(5m)
  access_test.run(with_server, set_up_customer)
}

// This fails if a generated request breaks a rule in state.stet, causes a panic or gets a 500.
test "no sequence of requests breaks a rule" (seed: request_search.Seed) with scenarios {
  request_search.run(with_server, seed, set_up_customer)
}
