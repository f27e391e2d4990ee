import server/scenarios { count_writes_containing }
import server/two_worlds
import ./people { Desk, Employer, begin, sign_up, with_server }

with scenarios

test "a reply joins the client's own exchange, and nobody else's" {
  with_server(() => {
    desk = begin(sign_up("ann"))
    (acme, bolt) = (desk.add("Acme"), desk.add("Bolt"))
    sent = acme.reply(1, "Yes")
    expect sent.status() == 201 and sent.int_at("messages.1.reply_to") == 1
    expect sent.body == desk.get("/clients/{acme.id}/messages").body
    expect acme.sees() == ["Will you renew?", "Yes"]
    expect bolt.sees() == ["Will you renew?"]
  })
}

test "a reply has words, and answers a message from the manager" {
  with_server(() => {
    acme = begin(sign_up("ann")).add("Acme")
    acme.says("Yes")
    for to in [Int.min_value(), 0, 2, 3] { expect acme.reply(to, "No").status() == 400 }
    for text in ["", " \n", "a".repeat(2_001)] { expect acme.reply(1, text).status() == 400 }
    expect acme.sees().size == 2
  })
}

test "a retry is saved once, and a change of mind is added to the history" {
  with_server(() => {
    acme = begin(sign_up("ann")).add("Acme")
    statuses = ["Yes", "Yes", "No", "Yes"].map(text => acme.reply(1, text).status())
    expect statuses == [201, 200, 201, 201]
    expect acme.sees() == ["Will you renew?", "Yes", "No", "Yes"]
  })
}

test "a client can't tell whether another has replied" {
  set_time_limit(5m)
  two_worlds.run(with_server, worlds => {
    desk = begin(sign_up("ann"))
    (acme, bolt) = (desk.add("Acme"), desk.add("Bolt"))
    _ = worlds.secretly(
      owner: desk.manager,
      outsiders: [bolt.caller, sign_up("bo")],
      () => acme.reply(1, "Yes"),
    )
    bolt.says("Yes")
  })
}

// Sends the manager's requests that two_worlds can't make up by itself.
fn pry(desk: Desk, outsider: Employer, other: Employer) {
  forged = Desk { ..desk, manager: outsider.caller }
  reply = desk.reply_of(other)
  for tried in [
    forged.add_group("Mine"),
    forged.put_in(1, reply),
    forged.hold(reply),
    forged.set_aside([reply]),
  ] {
    expect tried.status() == 401
  }
}

test "a client can't tell whether another shares their group" {
  set_time_limit(5m)
  two_worlds.run(with_server, worlds => {
    desk = begin(sign_up("ann"))
    (acme, bolt) = (desk.add("Acme"), desk.hears("Bolt", "Yes"))
    _ = worlds.secretly_either(
      owner: desk.manager,
      outsiders: [bolt.caller],
      () => acme.reply(1, "Yes"),
      () => acme.reply(1, "No"),
    )
    _ = desk.follow_up(1, "Any changes?")
    bolt.says("None")
    pry(desk, bolt, acme)
  })
}

test "a client can't tell that another group has had a follow-up" {
  set_time_limit(5m)
  two_worlds.run(with_server, worlds => {
    desk = begin(sign_up("ann"))
    (acme, bolt) = (desk.hears("Acme", "No"), desk.hears("Bolt", "Yes"))
    _ = worlds.secretly(
      owner: desk.manager,
      outsiders: [bolt.caller],
      () => desk.follow_up(2, "Why not?"),
    )
    _ = desk.follow_up(1, "Any changes?")
    bolt.says("None")
    pry(desk, bolt, acme)
  })
}

test "retries under new idempotency keys don't save more copies of the exchange" {
  with_server(() => {
    acme = begin(sign_up("ann")).hears("Acme", "A long answer. ".repeat(100))
    acme.says("Yes")
    saved = count_writes_containing("A long answer.")
    for key in ["a", "b", "c"] {
      expect acme.with_idempotency_key(key).reply(1, "Yes").status() == 200
    }

    expect count_writes_containing("A long answer.") == saved
  })
}

test "a reply that's repeated under its key is saved once, however long the exchange is" {
  with_server(() => {
    acme = begin(sign_up("ann")).add("Acme")
    text = "👍".repeat(each(1, 2_000))
    expect acme.with_idempotency_key("k").reply(1, text).status() == 201
    acme.says("No")
    repeated = acme.with_idempotency_key("k").reply(1, text)
    expect repeated.status() == 201 and repeated.text_at("messages.1.text") == text
    expect acme.sees() == ["Will you renew?", text, "No"]
    expect acme.with_idempotency_key("k").reply(1, "Yes").text_at("error") == "key_reused"
  })
}

test "a client can't tell that their note was closed, or that another has any" {
  set_time_limit(5m)
  two_worlds.run(with_server, worlds => {
    desk = begin(sign_up("ann"))
    (acme, bolt) = (desk.hears("Acme", "Yes"), desk.add("Bolt"))
    _ = bolt.note("Call me")
    _ = worlds.secretly(owner: desk.manager, outsiders: [bolt.caller], () => {
      _ = acme.note("Call me")
      _ = desk.note(acme, "I will")
      desk.close([desk.note_id(0)])
    })

    _ = bolt.note("Call me")
    _ = desk.note(bolt, "I will")
    pry(desk, bolt, acme)
  })
}
