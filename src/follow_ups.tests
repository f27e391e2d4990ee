import server/scenarios
import ./people { begin, sign_up, with_server }

with scenarios

test "a follow-up reaches its group, and nobody else" {
  with_server(() => {
    desk = begin(sign_up("ann"))
    (acme, bolt) = (desk.hears("Acme", "Yes"), desk.hears("Bolt", "No"))
    (both, silent) = (desk.hears("Crane", "Yes. No."), desk.add("Dyer"))
    expect desk.follow_up(1, "Any changes?").body == `{"question":2,"sent":1,"already_had":0}`
    expect acme.sees() == ["Will you renew?", "Yes", "Any changes?"]
    expect bolt.sees().size == 2 and both.sees().size == 2 and silent.sees().size == 1

    overview = desk.get("")
    expect overview.json_at("questions.0.groups.0")
      == `{"number":1,"name":"Yes","size":1,"follow_up":2}`
    expect overview.int_at("questions.0.waiting") == 1
  })
}

test "a late responder is led through the follow-ups that were written for their answers" {
  with_server(() => {
    desk = begin(sign_up("ann"))
    late = desk.add("Late")
    _ = desk.follow_up(1, "Which plan?", ["PPO", "HMO"])
    _ = desk.follow_up(2, "Why not?")
    _ = desk.follow_up(4, "Your HMO papers are on their way.")
    expect late.reply(1, "yes").text_at("messages.2.text") == "Which plan?"
    late.says("HMO, please")
    expect late.sees()[3..] == ["HMO, please", "Your HMO papers are on their way."]
  })
}

test "groups from different rounds rejoin by sharing a follow-up, which nobody gets twice" {
  with_server(() => {
    desk = begin(sign_up("ann"))
    (acme, bolt) = (desk.hears("Acme", "Yes"), desk.hears("Bolt", "No"))
    _ = desk.follow_up(2, "Would a discount help?", ["It would"])
    bolt.says("It would")
    _ = desk.follow_up(1, "Which plan?", ["PPO"])
    expect desk.reuse(3, question: 3).int_at("sent") == 1
    for employer in [acme, bolt] { employer.says("PPO") }
    expect desk.sorted(3) == "PPO: Acme Bolt | waiting:"

    // This leads round in a circle for Bolt.
    expect desk.reuse(4, question: 2).body == `{"question":2,"sent":1,"already_had":1}`
    acme.says("It would")
    for employer in [acme, bolt] { expect employer.sees().size == 6 }
  })
}

test "a client who changes their answer stays in the old branch, and gets its follow-ups" {
  with_server(() => {
    desk = begin(sign_up("ann"))
    _ = desk.follow_up(1, "Which plan?", ["Gold"])
    acme = desk.hears("Acme", "Yes")
    acme.says("Gold")
    expect acme.reply(1, "No").status() == 201
    expect desk.sorted() == "Yes: | No: | waiting: Acme" and desk.reasons() == ["wrote_again"]
    expect desk.sorted(2) == "Gold: Acme | waiting:"
    expect desk.follow_up_seen(3, "Sign for Gold", []).body
      == `{"question":3,"sent":1,"already_had":0,"needs_check":0}`
  })
}

test "the same words can't become a second follow-up" {
  with_server(() => {
    desk = begin(sign_up("ann"))
    _ = desk.follow_up(1, "Any changes?")
    expect desk.follow_up(2, " any  CHANGES?").text_at("error") == "already_written"
  })
}

test "a group has one follow-up, until it's withdrawn" {
  with_server(() => {
    desk = begin(sign_up("ann"))
    acme = desk.hears("Acme", "Yes")
    _ = desk.follow_up(1, "Sign by May")
    expect desk.follow_up(1, "Sign by June").text_at("error") == "has_follow_up"
    expect desk.withdraw(1).status() == 204
    bolt = desk.hears("Bolt", "Yes")
    _ = desk.follow_up(1, "Sign by June")
    expect acme.sees()[2..] == ["Sign by May", "Sign by June"]
    expect bolt.sees()[2..] == ["Sign by June"]
  })
}

test "a follow-up is a text or an existing question, and not both" {
  with_server(() => {
    desk = begin(sign_up("ann"))
    for body in [`{}`, `{"text":"Why?","question":1}`, `{"question":1,"choices":["A"]}`] {
      expect desk.post("/groups/1/follow-up", body).status() == 400
    }

    expect desk.reuse(1, question: 2).status() == 404
    expect desk.follow_up(3, "Why?").status() == 404
  })
}
