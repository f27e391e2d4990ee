import server/scenarios { count_writes_containing }
import ./people { begin, restart, sign_up, with_server }

with scenarios

test "a reminder reaches those who haven't answered, and replying to it answers the question" {
  with_server(() => {
    desk = begin(sign_up("ann"))
    (acme, bolt, crane, dyer) = desk.add_four()
    _ = desk.follow_up(1, "Any changes?")
    acme.says("Yes")
    bolt.says("Hm")
    _ = crane.note("Back soon")
    board = desk.get("/questions/1").body
    reminded = desk.remind(1, "Any news?")
    expect reminded.status() == 200 and reminded.body == `{"sent":2,"skipped":0}`
    restart()
    expect desk.get("/questions/1").body == board
    expect acme.sees().size == 3 and bolt.sees().size == 2
    expect crane.outline()[2..] == ["3 manager note=true reminds_of=1"]

    expect dyer.reply(2, "Yes").status() == 201
    expect dyer.reply(each(1, 2), "Yes").status() == 200
    expect dyer.sees() == ["Will you renew?", "Any news?", "Yes", "Any changes?"]
    expect dyer.reply(2, "No").status() == 201
    expect dyer.outline()[1..] == [
      "2 manager note=true reminds_of=1",
      "3 client reply_to=1",
      "4 manager choices=[]",
      "5 client reply_to=1",
    ]

    expect desk.reasons() == ["fits_none", "wrote_again"]
  })
}

test "a reminder of a follow-up skips those who have left its group" {
  with_server(() => {
    desk = begin(sign_up("ann"))
    (acme, bolt, crane, dyer) = desk.add_four()
    _ = desk.follow_up(1, "Any changes?")
    _ = acme.note("Hello")
    for employer in [acme, bolt, crane] { employer.says("Yes") }
    crane.says("None")
    _ = desk.put_in(2, desk.reply_of(bolt))
    expect desk.remind(2, "Any news?").body == `{"sent":1,"skipped":1}`
    expect acme.outline()[4..] == ["5 manager note=true reminds_of=4"]
    expect [bolt, crane, dyer].map(employer => employer.sees().size) == [3, 4, 1]

    expect acme.reply(5, "None").int_at("messages.5.reply_to") == 4
    expect desk.unanswered(2) == ["Bolt"]
  })
}

test "a reminder skips a group whose follow-up was withdrawn, but not one that shares it" {
  with_server(() => {
    desk = begin(sign_up("ann"))
    (acme, bolt) = (desk.hears("Acme", "Yes"), desk.hears("Bolt", "No"))
    _ = desk.follow_up(1, "Any changes?")
    _ = desk.reuse(2, question: 2)
    _ = desk.withdraw(1)
    expect desk.remind(2, "Any news?").body == `{"sent":1,"skipped":1}`
    expect acme.sees().size == 3 and bolt.sees()[3..] == ["Any news?"]
  })
}

test "a reminder has a question's limits, and isn't saved if nobody gets it" {
  with_server(() => {
    desk = begin(sign_up("ann"))
    expect desk.remind(1, "Anyone?").body == `{"sent":0,"skipped":0}`
    expect count_writes_containing("Anyone?") == 0

    (acme, _, _, _) = desk.add_four()
    for text in ["", " \n", "a".repeat(4_001)] { expect desk.remind(1, text).status() == 400 }
    for question in [0, 2] { expect desk.remind(question, "Any news?").status() == 404 }
    expect desk.remind(1, "👍".repeat(4_000)).int_at("sent") == 4
    expect acme.sees()[1..] == ["👍".repeat(4_000)]
  })
}

test "reminders count among the notes that a client may be sent" {
  with_server(() => {
    desk = begin(sign_up("ann"))
    (acme, bolt) = (desk.add("Acme"), desk.add("Bolt"))
    _ = desk.note(acme, "Hello")
    for _ in 0..99 { expect desk.remind(1, "Any news?").int_at("sent") == 2 }
    expect desk.note(acme, "Hello").text_at("error") == "too_many"
    expect desk.remind(1, "Any news?").body == `{"sent":1,"skipped":1}`
    expect desk.remind(1, "Any news?").body == `{"sent":0,"skipped":2}`
    expect acme.sees().size == 101 and bolt.sees().size == 101
    expect acme.note("Sorry").status() == 201
  })
}
