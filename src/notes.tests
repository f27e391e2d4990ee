import server/scenarios
import ./people { Desk, Employer, begin, restart, sign_up, with_server }

with scenarios

test "a client's note reaches the inbox, and changes no board" {
  with_server(() => {
    desk = begin(sign_up("ann"))
    (acme, bolt, _, _) = desk.add_four()
    acme.says("Yes")
    board = desk.get("/questions/1").body
    noted = acme.note("Thanks!")
    expect noted.status() == 201 and noted.body == acme.caller.get("/messages").body
    expect bolt.note("No").status() == 201
    expect desk.get("/questions/1").body == board
    expect desk.follow_up_seen(1, "Any changes?", []).int_at("sent") == 1
    for _ in 0..2 {
      expect acme.outline() == [
        `1 manager choices=["Yes","No"]`,
        "2 client reply_to=1",
        "3 client note=true",
        "4 manager choices=[]",
      ]

      expect acme.sees() == ["Will you renew?", "Yes", "Thanks!", "Any changes?"]
      expect desk.sorted() == "Yes: Acme | No: | waiting:"
      expect desk.get("/questions/1").text_at("groups.0.replies.0.text") == "Yes"
      expect desk.unanswered() == ["Bolt", "Crane", "Dyer"]
      expect desk.inbox() == ["Acme: Thanks!", "Bolt: No"]
      shown = desk.get("/notes")
      expect shown.int_at("open") == 2 and desk.get("").int_at("open_notes") == 2
      expect shown.text_at("notes.0.client.id") == acme.id
      expect shown.text_at("notes.0.at") == noted.text_at("messages.2.at")
      restart()
    }
  })
}

test "a client's note has a reply's limits, and can't be replied to" {
  with_server(() => {
    acme = begin(sign_up("ann")).add("Acme")
    for text in ["", " \n", "a".repeat(2_001)] { expect acme.note(text).status() == 400 }
    expect acme.note("👍".repeat(2_000)).status() == 201
    expect acme.reply(2, "Yes").status() == 400
    expect acme.sees().size == 2
  })
}

test "the inbox shows the 500 notes that were written first, and counts them all" {
  with_server(() => {
    desk = begin(sign_up("ann"))
    employers = List.filled_by(6, i => desk.add("Client {i}"))
    for i in 0..502 { _ = employers[5 - i % 6].note("{i}") }
    expect desk.inbox() == List.filled_by(500, i => "Client {5 - i % 6}: {i}")
    expect desk.get("/notes").int_at("open") == 502 and desk.get("").int_at("open_notes") == 502
    expect begin(desk.manager).get("/notes").body == `{"open":0,"notes":[]}`

    _ = desk.close([desk.note_id(0)])
    expect desk.inbox() == List.filled_by(500, i => "Client {5 - (i + 1) % 6}: {i + 1}")
    expect desk.get("/notes").int_at("open") == 501 and desk.get("").int_at("open_notes") == 501
  })
}

test "closing takes only the ids of this conversation's notes, and all of them or none" {
  with_server(() => {
    desk = begin(sign_up("ann"))
    (acme, other) = (desk.hears("Acme", "Yes"), begin(desk.manager))
    for text in ["One", "Two", "Three"] { _ = acme.note(text) }
    _ = other.add("Bolt").note("Elsewhere")
    (one, three) = (desk.note_id(0), desk.note_id(2))
    for wrong in ["", desk.reply_of(acme), acme.id, other.note_id(0)] {
      expect desk.close([one, wrong, three]).status() == 404
    }

    expect desk.close([]).status() == 204 and desk.inbox().size == 3
    expect desk.close([one, one]).status() == 204 and desk.close([one, three]).status() == 204
    restart()
    expect desk.inbox() == ["Acme: Two"] and other.inbox() == ["Bolt: Elsewhere"]
  })
}

test "closing a note makes no room for another, so its client can't tell" {
  with_server(() => {
    desk = begin(sign_up("ann"))
    acme = desk.add("Acme")
    for _ in 0..100 { expect acme.note("Hello").status() == 201 }
    expect desk.close([desk.note_id(0)]).status() == 204
    expect acme.note("Hello").text_at("error") == "too_many"
  })
}

test "a manager's note reaches one client, and closes nothing" {
  with_server(() => {
    desk = begin(sign_up("ann"))
    (acme, bolt, crane, dyer) = desk.add_four()
    _ = crane.note("What's the increase?")
    for (employer, number) in [(crane, 3), (dyer, 2)] {
      sent = desk.note(employer, "It's 6%.")
      expect sent.status() == 201 and sent.body == employer.caller.get("/messages").body
      expect employer.outline()[number - 1..] == ["{number} manager note=true"]
      expect employer.sees()[number - 1] == "It's 6%."
    }

    for employer in [acme, bolt] { expect employer.sees() == ["Will you renew?"] }
    expect crane.reply(3, "Yes").status() == 400
    _ = crane.note("And for dental?")

    (first, exchange) = (desk.note_id(0), crane.caller.get("/messages").body)
    expect desk.close([first, "made-up"]).status() == 404
    expect desk.get("/notes").int_at("open") == 2
    for _ in 0..2 { expect desk.close([first]).status() == 204 }
    expect desk.inbox() == ["Crane: And for dental?"]
    expect crane.caller.get("/messages").body == exchange
  })
}

test "a manager's note has a question's limits, but may repeat a text" {
  with_server(() => {
    desk = begin(sign_up("ann"))
    acme = desk.add("Acme")
    for text in ["", " \n", "a".repeat(4_001)] { expect desk.note(acme, text).status() == 400 }
    texts = ["👍".repeat(4_000), "Will you renew?", "Any changes?", "Any changes?"]
    for text in texts { expect desk.note(acme, text).status() == 201 }
    expect acme.sees()[1..] == texts
    expect desk.follow_up(1, "Any changes?").status() == 201
  })
}

test "a note or a reminder that's repeated under its key appears once" {
  with_server(() => {
    desk = begin(sign_up("ann"))
    acme = desk.add("Acme")
    text = "👍".repeat(each(1, 2_000))
    for _ in 0..2 {
      noted = acme.with_idempotency_key("a").note(text)
      expect noted.status() == 201 and noted.body == acme.caller.get("/messages").body
      sent = desk.with_idempotency_key("b").note(acme, text)
      expect sent.status() == 201 and sent.body == acme.caller.get("/messages").body
      expect desk.with_idempotency_key("c").remind(1, text).body == `{"sent":1,"skipped":0}`
    }

    expect acme.sees()[1..] == [text, text, text] and desk.inbox().size == 1
  })
}

test "notes have quotas of their own, which hold back no reply or follow-up" {
  with_server(() => {
    desk = begin(sign_up("ann"))
    (acme, _, _, _) = desk.add_four()
    _ = desk.follow_up(1, "Any changes?")
    for _ in 0..100 { expect acme.note("Hello").status() == 201 }
    for _ in 0..100 { expect desk.note(acme, "Hello").status() == 201 }
    for refused in [acme.note("Hello"), desk.note(acme, "Hello")] {
      expect refused.status() == 409 and refused.text_at("error") == "too_many"
    }

    expect desk.remind(1, "Any news?").body == `{"sent":3,"skipped":1}`
    expect acme.reply(1, "Yes").text_at("messages.202.text") == "Any changes?"
    expect desk.set_aside([desk.reply_of(acme)]).status() == 204
    expect desk.get("/notes").int_at("open") == 101
  })
}

fn try_each_route(desk: Desk, employer: Employer, note: Text, reply: Text) -> List<Int> {
  [
    desk.get("/notes"),
    desk.close([note]),
    desk.note(employer, "Hello"),
    desk.remind(1, "Hello"),
    desk.set_aside([reply]),
  ].map(response => response.status())
}

test "only a conversation's manager can use its routes for notes, and only a client their own" {
  with_server(() => {
    (desk, bos) = (begin(sign_up("ann")), begin(sign_up("bo")))
    (acme, bolt) = (desk.hears("Acme", "Yes"), desk.add("Bolt"))
    _ = acme.note("Thanks!")
    (note, reply) = (desk.note_id(0), desk.reply_of(acme))
    expect try_each_route(Desk { ..desk, manager: bos.manager }, acme, note, reply) == [404; 5]
    expect try_each_route(Desk { ..desk, manager: acme.caller }, acme, note, reply) == [401; 5]
    expect try_each_route(bos, acme, note, reply) == [200, 404, 404, 200, 409]
    expect Employer { ..acme, caller: desk.manager }.note("Hello").status() == 401

    expect acme.sees().size == 3 and bolt.sees().size == 1 and bos.inbox().is_empty()
    expect desk.inbox() == ["Acme: Thanks!"] and desk.reply_of(acme) == reply
  })
}
