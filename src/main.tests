// These tests run the real server on a simulated network, disk and clock.
import json
import tasks
import server/access_test { Customer }
import server/request_search
import server/scenarios { Reply, anonymous }
import server/two_worlds
import ./people { Desk, Employer, begin, log_in, restart, sign_up, with_server }

test "a conversation outlasts a crash, and only its manager sees it" with scenarios {
  with_server(() => {
    (ann, bo) = (sign_up("ann"), sign_up("bo"))
    id = ann.post("/conversations", `{"title":"Renewals","question":{"text":"Renew?"}}`)
      .text_at("id")
    restart()
    expect ann.get("/conversations/{id}").text_at("title") == "Renewals"
    expect ann.get("/conversations").text_at("conversations.0.id") == id
    expect bo.get("/conversations/{id}").status() == 404
    expect bo.get("/conversations").int_at("conversations.size") == 0
  })
}

test "the health check needs no token" with scenarios {
  with_server(() => { expect anonymous().get("/healthz").status() == 200 })
}

test "a manager can't set a question's revision" with scenarios {
  with_server(() => {
    body = `{"title":"Renewals","question":{"text":"Renew?","revision":1}}`
    expect sign_up("ann").post("/conversations", body).status() == 400
  })
}

// JSON takes six bytes for each of these characters.
test "the longest response that a manager can ask for again is kept" with scenarios {
  with_server(() => {
    ann = sign_up("ann").with_header("idempotency-key", "k")
    body = `{"title":"` + `\u0001`.repeat(200) + `","question":{"text":"Renew?"}}`
    (first, again) = (ann.post("/conversations", body), ann.post("/conversations", body))
    expect again.status() == 201 and again.body == first.body
  })
}

// `simulate` runs this many times. With `only: []`, just the order of the server's tasks changes.
test "a reply that races with its group's follow-up gets it once" with scenarios {
  with_server(() => {
    desk = begin(sign_up("ann"))
    employers = [desk.add("Acme"), desk.add("Bolt")]
    statuses = simulate(only: [], () => tasks.map_index(5, i => match i {
      0 | 1 => employers[0].reply(1, "Yes").status()
      2 => employers[1].reply(1, "Yes").status()
      else => desk.follow_up(1, "Follow-up {i}").status()
    }))

    expect statuses[..3].sorted() == [200, 201, 201] and statuses[3..].sorted() == [201, 409]
    winner = if statuses[3] == 201 { "Follow-up 3" } else { "Follow-up 4" }
    for employer in employers { expect employer.sees() == ["Will you renew?", "Yes", winner] }
  })
}

test "a reply that isn't plain, and races with the follow-up, gets it or else waits"
    with scenarios {
  with_server(() => {
    desk = begin(sign_up("ann"))
    acme = desk.add("Acme")
    (_, written) = simulate(
      only: [],
      () => tasks.all(() => acme.reply(1, "Yes, in March"), () => desk.follow_up(1, "Changes?")),
    )

    was_in_group = written.int_at("sent") == 1
    expect acme.sees()[2..] == if was_in_group { ["Changes?"] } else { [] }
    expect desk.reasons() == if was_in_group { [] } else { ["needs_check [1]"] }
  })
}

test "an unseen reply that races with the follow-up gets it only if it's plain" with scenarios {
  with_server(() => {
    desk = begin(sign_up("ann"))
    (acme, bolt) = (desk.add("Acme"), desk.add("Bolt"))
    _ = simulate(only: [], () => tasks.map_index(3, i => match i {
      0 => acme.reply(1, "Yes, in March")
      1 => bolt.reply(1, "Yes")
      else => desk.follow_up_seen(1, "Changes?", [])
    }))

    expect acme.sees().size == 2 and desk.reasons() == ["needs_check [1]"]
    expect bolt.sees()[2..] == ["Changes?"]
  })
}

test "a move that races with a change of mind never hides the new reply" with scenarios {
  with_server(() => {
    desk = begin(sign_up("ann"))
    acme = desk.hears("Acme", "I suppose so")
    seen = desk.reply_of(acme)
    _ = simulate(only: [], () => tasks.all(() => desk.put_in(1, seen), () => acme.reply(1, "No")))
    expect desk.sorted() == "Yes: | No: | waiting: Acme"
  })
}

test "a reply that races with a new group ends up in it" with scenarios {
  with_server(() => {
    desk = begin(sign_up("ann"))
    acme = desk.add("Acme")
    _ = simulate(
      only: [],
      () => tasks.all(() => desk.add_group("Small", `[{"max":50}]`), () => acme.reply(1, "12")),
    )
    expect desk.sorted() == "Yes: | No: | Small: Acme | waiting:"
  })
}

test "a reminder that races with a reply comes before it, or isn't sent" with scenarios {
  with_server(() => {
    desk = begin(sign_up("ann"))
    acme = desk.add("Acme")
    (_, reminded) =
      simulate(only: [], () => tasks.all(() => acme.reply(1, "Yes"), () => desk.remind(1, "Well?")))
    expect acme.sees()[1..] == if reminded.int_at("sent") == 1 { ["Well?", "Yes"] } else { ["Yes"] }
  })
}

test "setting aside that races with a new reply never hides the new one" with scenarios {
  with_server(() => {
    desk = begin(sign_up("ann"))
    acme = desk.hears("Acme", "Out of office")
    seen = desk.reply_of(acme)
    (aside, _) =
      simulate(only: [], () => tasks.all(() => desk.set_aside([seen]), () => acme.reply(1, "Yes")))
    if aside.status() == 204 {
      expect desk.sorted() == "Yes: Acme | No: | waiting:"
      expect desk.inbox() == ["Acme: Out of office"]
    } else {
      expect aside.status() == 409 and desk.reasons() == ["wrote_again"] and desk.inbox().is_empty()
    }
  })
}

test "a note that races with the closing of another stays open" with scenarios {
  with_server(() => {
    desk = begin(sign_up("ann"))
    acme = desk.add("Acme")
    _ = acme.note("First")
    first = desk.note_id(0)
    _ = simulate(only: [], () => tasks.map_index(3, i => match i {
      0 => desk.close([first])
      1 => acme.note("Second")
      else => desk.note(acme, "Noted")
    }))

    expect desk.inbox() == ["Acme: Second"] and acme.sees()[2..].sorted() == ["Noted", "Second"]
  })
}

test "a client whose reply races with a fix gets one of the texts, and keeps it" with scenarios {
  with_server(() => {
    desk = begin(sign_up("ann"))
    (acme, bolt) = (desk.add("Acme"), desk.add("Bolt"))
    _ = desk.follow_up(1, "Which plna?")
    (replied, fixed) = simulate(
      only: [],
      () => tasks.all(() => acme.reply(1, "Yes"), () => desk.fix(2, "Which plan?")),
    )
    sent = replied.text_at("messages.2.text")
    expect fixed.status() == 204 and sent is "Which plna?" | "Which plan?"
    bolt.says("Yes")
    expect acme.sees()[2..] == [sent] and bolt.sees()[2..] == ["Which plan?"]
  })
}

test "of two fixes and a follow-up that race for one text, just one gets it" with scenarios {
  with_server(() => {
    desk = begin(sign_up("ann"))
    _ = desk.follow_up(1, "Any changes?")
    statuses = simulate(only: [], () => tasks.map_index(3, i => match i {
      0 | 1 => desk.fix(i + 1, "Which plan?").status()
      else => desk.follow_up(2, "Which plan?").status()
    }))

    expect statuses.count(status => status == 409) == 2
    expect desk.get("").body.count("Which plan?") == 1
  })
}

test "whatever fails, a fix is saved whole or not at all" with scenarios {
  with_server(() => {
    desk = begin(sign_up("ann"))
    acme = desk.add("Acme")
    fixed = simulate(() => desk.fix(1, "Will you stay?"))

    text = desk.get("/questions/1").text_at("text")
    if fixed.end is :status(204) { expect text == "Will you stay?" }
    expect acme.sees() == ["Will you renew?"] and desk.add("Bolt").sees() == [text]
  })
}

fn retriable_step(desk: Desk, late: Employer, step: Int) -> Reply {
  if step == 0 { return late.reply(1, "Yes") }
  Desk { ..desk, manager: desk.manager.with_header("idempotency-key", "k") }.follow_up(
    1,
    "Any changes?",
  )
}

// Each run has a different fault: a crash, a power loss, a full disk or a failed sync.
test "whatever fails, a follow-up reaches its whole group once" with scenarios {
  with_server(() => {
    desk = begin(sign_up("ann"))
    (acme, bolt, late) = (desk.hears("Acme", "Yes"), desk.hears("Bolt", "Yes"), desk.add("Late"))
    replies = simulate(() => tasks.map_index(2, step => retriable_step(desk, late, step)))

    expect acme.sees() == bolt.sees()
    if replies[0].end is :status(201) { expect late.sees() == acme.sees() }
    if replies[1].end is :status(201) { expect acme.sees().size == 3 }

    for step in 0..2 { _ = retriable_step(desk, late, step) }
    for employer in [acme, bolt, late] {
      expect employer.sees() == ["Will you renew?", "Yes", "Any changes?"]
    }
  })
}

fn retriable_note(desk: Desk, acme: Employer, reply: Text, step: Int) -> Reply {
  match step {
    0 => acme.with_idempotency_key("a").note("Thanks!")
    1 => desk.with_idempotency_key("b").remind(1, "Any news?")
    else => desk.with_idempotency_key("c").set_aside([reply])
  }
}

test "whatever fails, a note, a reminder and setting aside each happen once" with scenarios {
  with_server(() => {
    desk = begin(sign_up("ann"))
    (acme, bolt) = (desk.hears("Acme", "Yes"), desk.add("Bolt"))
    acme.says("Bye")
    reply = desk.reply_of(acme)
    _ = simulate(() => tasks.map_index(3, step => retriable_note(desk, acme, reply, step)))

    expect desk.inbox().has("Acme: Bye") == (desk.reasons() == ["held"])
    expect desk.inbox().has("Acme: Thanks!") == acme.sees().has("Thanks!")
    statuses = List.filled_by(3, step => retriable_note(desk, acme, reply, step).status())
    expect statuses == [201, 200, 204] and desk.inbox() == ["Acme: Bye", "Acme: Thanks!"]
    expect acme.sees()[1..] == ["Yes", "Bye", "Thanks!"] and bolt.sees()[1..] == ["Any news?"]
  })
}

// A customer is a manager and their clients. The next tests find each route by themselves.
fn set_up_customer(name: Str) -> Customer {
  (manager, spare) = (sign_up(name), log_in(name))
  desk = begin(
    manager,
    json.object().put("text", "Will you renew with {name}?").put("choices", ["Yes", "No"]).finish(),
  )
  acme = desk.add("{name}-acme")
  acme.says("Yes, {name}")
  for text in ["Thanks, {name}", "Call {name}"] { _ = acme.note(text) }
  _ = desk.close([desk.note_id(0)])
  _ = desk.note(acme, "It's 6% for {name}")
  _ = desk.follow_up(1, "Any changes for {name}?")
  _ = desk.fix(2, "Any changes at all for {name}?")
  _ = desk.remind(2, "Any news for {name}?")
  away = ["{name}-dyer", "{name}-elm"].map(client => desk.hears(client, "{name} is away"))
  _ = desk.set_aside(away.map(employer => desk.reply_of(employer)))
  away[0].says("{name} is back")
  _ = desk.reuse(2, question: 2)
  _ = desk.add_group(
    "{name}'s small ones",
    `[{"choice":"No","min":1,"max":5,"wording":"No, 3 staff"}]`,
  )
  _ = desk.merge(desk.add_group("{name}'s spare").int_at("number"), into: 1)
  _ = desk.hold(desk.reply_of(acme))
  _ = desk.put_in(1, desk.reply_of(acme), learn: true)
  _ = desk.redefine(2, "{name}'s leavers", `[{"choice":"No"},{"wording":"We're leaving"}]`)
  desk.add("{name}-bolt").says("3 at {name}")
  _ = desk.post("/questions/1/sort", `{"by":"number"}`)
  desk.add("{name}-crane").says("9 at {name}")
  Customer {
    people: [manager, acme.caller],
    refused: [(acme.caller, "/conversations/*")],
    leavers: [(spare, spare.new_request("POST", "/logout", ""))],
  }
}

test "each route keeps managers apart" with scenarios {
  set_time_limit(5m)
  access_test.run(with_server, set_up_customer)
}

// Names and questions are unique only within a conversation, so Bo can use all of Ann's.
test "a manager can't tell what another has asked, or been told" with scenarios {
  set_time_limit(5m)
  two_worlds.run(with_server, worlds => {
    (ann, bo) = (sign_up("ann"), sign_up("bo"))
    (anns, bos) = (begin(ann), begin(bo))
    _ = worlds.secretly(owner: ann, outsiders: [bo], () => {
      _ = anns.hears("Acme", "Too expensive")
      _ = anns.hears("Bolt", "Yes")
      anns.follow_up(1, "Any changes?")
    })

    acme = bos.hears("Acme", "Too expensive")
    expect bos.post("/questions/1/sort", `{"by":"wording"}`).body == `{"added":[]}`
    expect bos.add_group("Price").int_at("number") == 3
    expect bos.put_in(1, bos.reply_of(acme), learn: true).status() == 204
    expect bos.follow_up(1, "Any changes?").body == `{"question":2,"sent":1,"already_had":0}`
  })
}

// This fails if a generated request breaks a rule in state_rules.stet, causes a panic or gets
// a 500.
test "no sequence of requests breaks a rule" (seed: request_search.Seed) with scenarios {
  request_search.run(with_server, seed, set_up_customer)
}
