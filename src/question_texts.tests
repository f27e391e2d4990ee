import server/scenarios { anonymous }
import ./people { Desk, begin, restart, sign_up, with_server }

with scenarios

// Runs the scene with Ann's conversation, whose opening question has a typo.
fn with_typo(scene: fn(Desk)) {
  with_server(() => {
    scene(begin(sign_up("ann"), `{"text":"Will you renwe?","choices":["Yes","No"]}`))
  })
}

// Returns the question's text, which has to be the same on its board and in the conversation.
fn text_of(desk: Desk, question: Int) -> Text {
  text = desk.get("/questions/{question}").text_at("text")
  expect desk.get("").text_at("questions.{question - 1}.text") == text
  text
}

test "a fixed question is the same question, and a new client is sent its new text" {
  with_typo(desk => {
    (overview, board) = (desk.get("").body, desk.get("/questions/1").body)
    expect desk.fix(1, "Will you renew?").status() == 204
    expect desk.get("").body == overview.replace("renwe", "renew")
    expect desk.get("/questions/1").body == board.replace("renwe", "renew")

    acme = desk.add("Acme")
    if each(false, true) { restart() }
    expect text_of(desk, 1) == "Will you renew?" and desk.sorted() == "Yes: | No: | waiting:"
    expect acme.sees() == ["Will you renew?"]
    expect acme.outline() == [`1 manager choices=["Yes","No"]`]
  })
}

test "a fix sends nothing and moves no reply, and later replies get the new text" {
  with_typo(desk => {
    (acme, bolt) = (desk.add("Acme"), desk.add("Bolt"))
    expect desk.follow_up(1, "A higher deductable?").body
      == `{"question":2,"sent":0,"already_had":0}`
    bolt.says("Yes, subject to board approval")
    expect desk.reasons() == ["needs_check [1]"]
    expect desk.fix(2, "A higher deductible?").status() == 204
    expect desk.reasons() == ["needs_check [1]"]
    expect acme.sees().size == 1 and bolt.sees().size == 2

    acme.says("Yes")
    expect desk.put_in(1, desk.reply_of(bolt)).status() == 204
    for employer in [acme, bolt] { expect employer.sees()[2..] == ["A higher deductible?"] }
    acme.says("Perhaps")
    expect desk.sorted(2) == "waiting: Acme" and desk.get("/questions/3").status() == 404
  })
}

test "the latest of several fixes counts, across a restart" {
  with_typo(desk => {
    _ = desk.follow_up(1, "Can you sign by 3 March?")
    expect desk.fix(2, "Can you sign by 13 March?").status() == 204
    restart()
    expect desk.fix(2, "Can you sign by 31 March?").status() == 204
    employers = [desk.hears("Acme", "No"), desk.hears("Bolt", "No")]
    expect desk.reuse(2, question: 2).int_at("sent") == 2
    expect desk.remind(2, "Any news?").int_at("sent") == 2
    for employer in employers {
      expect employer.sees()[2..] == ["Can you sign by 31 March?", "Any news?"]
      expect employer.outline()[3] == "4 manager note=true reminds_of=3"
    }
  })
}

test "no two questions have the same text, as they've been fixed" {
  with_typo(desk => {
    _ = desk.follow_up(1, "which plan?")
    refused = desk.fix(2, " will you  RENWE? ")
    expect refused.status() == 409 and refused.text_at("error") == "already_written"
    expect text_of(desk, 2) == "which plan?"
    for _ in 0..2 { expect desk.fix(2, "Which plan?").status() == 204 }
    expect text_of(desk, 2) == "Which plan?"

    expect desk.fix(2, "Which dental plan?").status() == 204
    repeated = desk.follow_up(2, "which dental plan?")
    expect repeated.status() == 409 and repeated.text_at("error") == "already_written"
    expect desk.fix(2, "which plan?").status() == 204
  })
}

test "a fix has a question's limits, and no other field" {
  with_typo(desk => {
    for text in ["", " \n", "a".repeat(4_001)] { expect desk.fix(1, text).status() == 400 }
    for body in [`{}`, `{"text":"Well?","choices":["Yes","No"]}`, `{"text":"Well?","revision":0}`] {
      expect desk.manager.put("{desk.path}/questions/1", body).status() == 400
    }

    for question in [0, 9] { expect desk.fix(question, "Well?").status() == 404 }
    expect text_of(desk, 1) == "Will you renwe?"
    expect desk.fix(1, "👍".repeat(4_000)).status() == 204
    expect text_of(desk, 1) == "👍".repeat(4_000)
  })
}

test "only its manager can fix a question" {
  with_typo(desk => {
    acme = desk.add("Acme")
    _ = desk.follow_up(1, "Which plna?")
    for (manager, status) in [(sign_up("bo"), 404), (acme.caller, 401), (anonymous(), 401)] {
      expect Desk { ..desk, manager }.fix(2, "Which plan?").status() == status
    }

    expect text_of(desk, 2) == "Which plna?"
    expect desk.fix(2, "Which plan?").status() == 204
    acme.says("Yes")
    expect acme.sees()[2..] == ["Which plan?"]
  })
}

test "each client keeps the text that they were sent, and answers the same question" {
  with_typo(desk => {
    acme = desk.add("Acme")
    sent = acme.caller.get("/messages").body
    _ = desk.fix(1, "Will you renew?")
    bolt = desk.add("Bolt")
    _ = desk.fix(1, "will you renew?")
    crane = desk.add("Crane")
    _ = desk.fix(1, "Will you renwe?")
    if each(false, true) { restart() }
    expect acme.caller.get("/messages").body == sent
    expect bolt.sees() == ["Will you renew?"] and crane.sees() == ["will you renew?"]
    expect desk.get("/clients/{bolt.id}/messages").body == bolt.caller.get("/messages").body

    for employer in [acme, bolt, crane] { employer.says("Yes") }
    expect desk.sorted() == "Yes: Acme Bolt Crane | No: | waiting:"
  })
}

test "a client who has had a follow-up isn't sent it again once it's fixed" {
  with_typo(desk => {
    acme = desk.hears("Acme", "Yes")
    _ = desk.follow_up(1, "Which plna?")
    _ = desk.fix(2, "Which plan?")
    _ = desk.put_in(2, desk.reply_of(acme))
    expect desk.reuse(2, question: 2).body == `{"question":2,"sent":0,"already_had":1}`
    expect acme.sees()[2..] == ["Which plna?"]
  })
}

test "a text that a client was sent before a fix can't reach them again as another question" {
  with_typo(desk => {
    acme = desk.hears("Acme", "Yes")
    _ = desk.follow_up(1, "Can you sign by 3 March?")
    _ = desk.fix(2, "Can you sign by 13 March?")
    if each(false, true) { restart() }
    expect desk.follow_up(2, "can you sign by 3  March?").text_at("error") == "already_written"
    expect desk.follow_up(2, "Why not?").int_at("question") == 3
    expect desk.fix(3, "Can you sign by 3 March?").text_at("error") == "already_written"
    expect text_of(desk, 3) == "Why not?"

    // Once Acme has had question 3, nobody could get those words twice.
    _ = desk.put_in(2, desk.reply_of(acme))
    expect desk.fix(3, "Can you sign by 3 March?").status() == 204
    expect acme.sees()[2..] == ["Can you sign by 3 March?", "Why not?"]
  })
}

test "a text that was fixed before anyone here was sent it is free again" {
  with_typo(desk => {
    elsewhere = begin(desk.manager, `{"text":"Which plan?"}`)
    _ = elsewhere.add("Acme")
    _ = elsewhere.fix(1, "Which one?")

    _ = desk.follow_up(1, "Which plan?")
    _ = desk.fix(2, "Which dental plan?")
    _ = desk.hears("Acme", "Yes")
    _ = desk.fix(2, "Which vision plan?")
    expect desk.follow_up(2, "Which plan?").status() == 201
    expect desk.fix(2, "Which dental plan?").status() == 204
  })
}
