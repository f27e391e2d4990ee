import server/scenarios { move_clock }
import ./people { begin, restart, sign_up, with_server }

with scenarios

test "a reply that's set aside goes to the inbox, and the next is a first answer" {
  with_server(() => {
    desk = begin(sign_up("ann"))
    (_, bolt, _, dyer) = desk.add_four()
    _ = desk.follow_up(1, "Any changes?")
    exchanges = [bolt.reply(1, "Out of office until Monday"), dyer.reply(1, "No")]
    ids = [desk.reply_of(bolt), desk.reply_of(dyer)]
    expect desk.set_aside(ids).status() == 204
    for _ in 0..2 {
      expect desk.unanswered() == ["Acme", "Bolt", "Crane", "Dyer"]
      expect desk.sorted() == "Yes: | No: | waiting:"
      expect desk.inbox() == ["Bolt: Out of office until Monday", "Dyer: No"]
      for i, employer in [bolt, dyer] {
        expect desk.note_id(i) == ids[i]
        expect desk.get("/notes").text_at("notes.{i}.at") == exchanges[i].text_at("messages.1.at")
        expect employer.caller.get("/messages").body == exchanges[i].body
      }

      restart()
    }

    for stale in [desk.put_in(1, ids[0]), desk.hold(ids[0]), desk.set_aside([ids[0]])] {
      expect stale.status() == 409 and stale.text_at("error") == "stale_reply"
    }

    expect bolt.reply(1, "Yes").text_at("messages.3.text") == "Any changes?"
    expect dyer.reply(1, "No").status() == 201
    expect desk.sorted() == "Yes: Bolt | No: Dyer | waiting:"
    expect desk.get("/notes").int_at("open") == 2
    expect desk.close(ids).status() == 204 and desk.inbox().is_empty()
  })
}

test "setting a second reply aside brings back the first, to wait" {
  with_server(() => {
    desk = begin(sign_up("ann"))
    (acme, _, _, _) = desk.add_four()
    acme.says("Yes")
    yes = desk.reply_of(acme)
    acme.says("Thanks!")
    expect desk.follow_up(1, "Any changes?").int_at("sent") == 0

    (thanks, board) = (desk.reply_of(acme), desk.get("/questions/1").body)
    for stale in ["made-up", yes] { expect desk.set_aside([thanks, stale]).status() == 409 }
    expect desk.get("/questions/1").body == board and desk.inbox().is_empty()

    expect desk.set_aside([thanks]).status() == 204
    expect desk.reasons() == ["held"] and desk.reply_of(acme) == yes
    expect desk.get("/questions/1").text_at("waiting.0.text") == "Yes"
    expect desk.inbox() == ["Acme: Thanks!"] and acme.sees().size == 3
    expect desk.remind(1, "Any news?").body == `{"sent":3,"skipped":0}`
    for _ in 0..2 { expect desk.put_in(1, yes).status() == 204 }
    expect acme.sees()[3..] == ["Any changes?"]
  })
}

test "a retry is told from the latest reply that isn't set aside" {
  with_server(() => {
    desk = begin(sign_up("ann"))
    acme = desk.hears("Acme", "Yes")
    for _ in 0..2 {
      acme.says("Thanks!")
      expect desk.reasons() == ["wrote_again"]
      _ = desk.set_aside([desk.reply_of(acme)])
      expect acme.reply(1, "Yes").status() == 200
      expect desk.get("/questions/1").text_at("waiting.0.text") == "Yes"
    }
  })
}

test "replies that are set aside are listed by when they were written, whatever the clock does" {
  with_server(() => {
    desk = begin(sign_up("ann"))
    acme = desk.hears("Acme", "One")
    _ = acme.note("Two")
    move_clock(each(0s, 0s - 1h))
    acme.says("Three")
    _ = acme.note("Four")
    for _ in 0..2 { _ = desk.set_aside([desk.reply_of(acme)]) }
    expect desk.inbox() == ["Acme: One", "Acme: Two", "Acme: Three", "Acme: Four"]
  })
}

test "setting a reply aside leaves the client's others, and they can be reminded of its question" {
  with_server(() => {
    desk = begin(sign_up("ann"))
    _ = desk.follow_up(1, "Any changes?")
    acme = desk.hears("Acme", "Yes")
    acme.says("None")
    first = desk.reply_of(acme)
    expect desk.set_aside([first], question: 2).status() == 409
    expect desk.set_aside([first], question: 3).status() == 404
    expect desk.set_aside([]).status() == 204 and desk.inbox().is_empty()

    _ = desk.put_in(1, first)
    expect desk.set_aside([first, first]).status() == 204
    expect desk.sorted(2) == "waiting: Acme" and desk.remind(1, "Well?").int_at("sent") == 1
    expect acme.reply(5, "Yes").status() == 201 and desk.sorted() == "Yes: Acme | No: | waiting:"
    expect acme.sees().count(text => text == "Any changes?") == 1
  })
}
