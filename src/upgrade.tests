// Starts the server on data from an earlier release, such as one that read replies differently.
import json
import server/rules
import server/saved_state
import server/scenarios { checkpoint, kill, move_clock, set_disk_fault, start, wait }
import ./groups { GroupNumber, Place, Rule }
import ./main
import ./people { add_with_follow_up, begin, restart, sign_up, with_server }
import ./question { Question }
import ./sorting
import ./state { database }

with scenarios

type Left = sorted | needs_check | fits_none | fits_several | placed | held | wrote_again

fn Left.place(self, yes: GroupNumber, no: GroupNumber) -> Place {
  match self {
    :sorted => :sorted(yes)
    :needs_check => :needs_check(yes)
    :fits_none => :unsorted([])
    :fits_several => :unsorted([yes, no])
    :placed => :placed(yes)
    :held => :held
    :wrote_again => :wrote_again
  }
}

// Puts every reply in this place, as an earlier release might have. That empties question 1's group
// for No, so nobody has had any follow-up that it's then given.
fn leave_replies(left: Left, follow_up: Text?) {
  opened = database.open()
  operator = opened.operator()
  with saved_state.Store = take opened {
    for (id, conversation) in database.state().conversations.all().to_list() {
      database.change(rules.no_caller(), (state, tx) => {
        tx.act_for(operator, conversation.manager)
        for key in state.answers.all().under(id).keys() {
          offered = state.groups_of((id, key.1))
          place = left.place(yes: offered[0].0, no: offered[1].0)
          _ = state.answers.update(key, answer => { answer.place = place })
        }

        if follow_up is some(text) {
          question = sorting.add_question(edit state, id, Question { text })
          _ = state.groups.update((id, GroupNumber(2)), group => { group.follow_up = question })
        }
      })
    }
  }
}

// With LEFT, the earlier release runs first. With STOP too, this one doesn't follow it.
fn either_start() -> u8 {
  if Env.get("LEFT") is some(name) {
    left = Left.from_name(name) else panic("no such place")
    leave_replies(left, Env.get("FOLLOW_UP").map(x => copy Str(x))) catch e { panic("{e}") }
    if Env.get("STOP") is not none { return 0 }
  }

  main.main()
}

test "a reply that an earlier release misread isn't sent its old group's follow-up" {
  scenarios.run(either_start, () => {
    desk = begin(sign_up("ann"))
    acme = desk.hears("Acme", "Call me")
    kill()
    start(["LEFT=sorted"])
    _ = desk.follow_up(1, "Any changes?")
    expect acme.sees() == ["Will you renew?", "Call me"]
  })
}

test "a group can be merged though an earlier release misread one of its replies" {
  scenarios.run(either_start, () => {
    desk = begin(sign_up("ann"))
    _ = desk.hears("Acme", "Call me")
    kill()
    start(["LEFT=sorted"])
    _ = desk.follow_up(2, "Why not?")
    expect desk.merge(1, into: 2).status() == 204
  })
}

test "wherever replies were left, a start puts them where they fit, and sends nothing" {
  scenarios.run(either_start, () => {
    desk = begin(sign_up("ann"))
    for (name, text) in [("Acme", "Yes"), ("Bolt", "No"), ("Crane", "Yes. No."), ("Dyer", "Hm")] {
      _ = desk.hears(name, text)
    }

    left = each(Left.all)
    kill()
    start(["LEFT={left.name}", "FOLLOW_UP=Why not?"])
    expect desk.sorted() == match left {
      :sorted | :fits_none | :fits_several => "Yes: Acme | No: | waiting: Bolt Crane Dyer"
      :placed => "Yes: Acme Bolt Crane Dyer | No: | waiting:"
      :needs_check | :held | :wrote_again => "Yes: | No: | waiting: Acme Bolt Crane Dyer"
    }

    if left is not :placed | :held | :wrote_again {
      expect desk.reasons().last_items(3) == ["needs_check [2]", "fits_several [1,2]", "fits_none"]
    }

    expect desk.get("/questions/2").int_at("unanswered.size") == 0
  })
}

test "a start leaves a reply waiting while its group's follow-up is being rewritten" {
  with_server(() => {
    desk = begin(sign_up("ann"))
    _ = desk.follow_up(1, "Any changes?")
    _ = desk.hears("Acme", "Yes, in March")
    _ = desk.withdraw(1)
    restart()
    expect desk.reasons() == ["needs_check [1]"]
  })
}

test "a start sorts every question, in every conversation of every manager" {
  scenarios.run(either_start, () => {
    desks = [sign_up("ann"), sign_up("bo")].flat_map(manager => [begin(manager), begin(manager)])
    for desk in desks {
      _ = desk.follow_up(1, "Any changes?", ["Yes", "No"])
      desk.hears("Acme", "Yes").says("Call me")
    }

    kill()
    start(["LEFT=sorted"])
    for desk in desks {
      expect desk.sorted(2) == "Yes: | No: | waiting: Acme" and desk.reasons(2) == ["fits_none"]
      expect desk.follow_up(3, "Which ones?").int_at("sent") == 0
    }
  })
}

// With NEW_RULES, this first gives the first groups a rule each from that list, and sorts nothing.
// So the replies are left as if an earlier release had read them differently.
fn start_with_rules() -> u8 {
  if Env.get("NEW_RULES") is some(text) {
    replace_rules(json.decode<List<Rule>>(text)) catch e { panic("{e}") }
  }

  main.main()
}

fn replace_rules(all: [Rule]) {
  opened = database.open()
  operator = opened.operator()
  with saved_state.Store = take opened {
    database.change(rules.no_caller(), (state, tx) => {
      (id, conversation) = state.conversations.all().to_list()[0]
      tx.act_for(operator, conversation.manager)
      for index, rule in all {
        _ = state.groups.update((id, GroupNumber(index + 1)), group => { group.rules = [rule] })
      }
    })
  }
}

test "a start moves the replies that were misread, and leaves what was sent or placed" {
  scenarios.run(start_with_rules, () => {
    // These rules sort the replies as the earlier release did with the real ones.
    desk = begin(sign_up("ann"), `{"text":"Well?"}`)
    add_with_follow_up(desk, "Cut", "[]")
    add_with_follow_up(desk, "Rise", `[{"max":-1}]`)
    add_with_follow_up(desk, "Staying", `[{"wording":"No we are cancelling"}]`)
    add_with_follow_up(desk, "Cancel", "[]")
    employers = [
      desk.hears("Acme", "− 5%"),
      desk.hears("Bolt", "We are cancelling"),
      desk.hears("Crane", "No we are cancelling"),
      desk.hears("Dyer", "− 7%"),
    ]

    _ = desk.put_in(2, desk.reply_of(employers[3]))
    expect desk.sorted() == "Cut: | Rise: Acme Dyer | Staying: Crane | Cancel: | waiting: Bolt"
    expect employers.flat_map(each => copy each.sees()[2..]) == ["To Rise", "To Staying", "To Rise"]
    exchanges = employers.map(each => each.caller.get("/messages").body)

    kill()
    real = [
      Rule { max: -1 },
      Rule { min: 1 },
      Rule { wording: "We are not cancelling" },
      Rule { wording: "We will cancel" },
    ]

    start(["NEW_RULES={json.encode(real)}"])
    expect desk.sorted() == "Cut: | Rise: Dyer | Staying: | Cancel: | waiting: Acme Bolt Crane"
    expect desk.reasons() == ["needs_check [1]", "needs_check [4]", "fits_none"]
    expect employers.map(each => each.caller.get("/messages").body) == exchanges
  })
}

// Restarts with every reply left in the group for Yes, and no room to save a move.
fn restart_on_full_disk() {
  kill()
  start(["LEFT=sorted", "STOP=1"])
  set_disk_fault(:full)
  start(["LEFT="])
}

test "a start that can't save logs each question and serves, and a later one sorts them" {
  scenarios.run(either_start, () => {
    desks = [begin(sign_up("ann")), begin(sign_up("bo"))]
    employers = desks.map(desk => desk.hears("Acme", "Call me"))
    since = checkpoint()
    restart_on_full_disk()
    for employer in employers { expect employer.sees() == ["Will you renew?", "Call me"] }
    for desk in desks {
      id = desk.get("").text_at("id")
      expect since.log_lines().any(line => {
        line.contains("couldn't sort question 1") and line.contains(id)
      })

      expect desk.sorted() == "Yes: Acme | No: | waiting:"
    }

    set_disk_fault(:ok)
    start([])
    for desk in desks { expect desk.reasons() == ["fits_none"] }
  })
}

test "an unseen reply that a start couldn't move is sent nothing for a group that it doesn't fit" {
  scenarios.run(either_start, () => {
    desk = begin(sign_up("ann"))
    employers = [desk.hears("Acme", "Call me"), desk.hears("Bolt", "No")]
    restart_on_full_disk()
    set_disk_fault(:ok)

    // The store may refuse writes until it next tries to copy its journal.
    wait(1m)
    expect desk.follow_up_seen(1, "Any changes?", []).int_at("needs_check") == 2
    for employer in employers { expect employer.sees().size == 2 }
  })
}

// With FORGET, this first drops the ids of replaced replies, which weren't kept before notes.
fn start_without_ids() -> u8 {
  if Env.get("FORGET") is not none {
    forget_ids() catch e { panic("{e}") }
  }

  main.main()
}

fn forget_ids() {
  opened = database.open()
  operator = opened.operator()
  with saved_state.Store = take opened {
    database.change(rules.no_caller(), (state, tx) => {
      tx.act_for(operator, state.conversations.all().values()[0].manager)
      for key in state.past_replies.all().keys() { state.past_replies.remove(key) }
    })
  }
}

test "a reply that an earlier release replaced comes back, and can be moved or set aside" {
  scenarios.run(start_without_ids, () => {
    desk = begin(sign_up("ann"))
    (acme, bolt, _, _) = desk.add_four()
    for text in ["Away", "Still away"] { bolt.says(text) }
    wait(1s)
    for text in ["Yes", "Thanks!"] { acme.says(text) }
    bolt.says("Back soon")
    expect desk.follow_up(1, "Any changes?").int_at("sent") == 0
    kill()
    start(["FORGET=1"])

    expect desk.set_aside([desk.reply_of(acme), "made-up"]).status() == 409
    expect desk.set_aside([desk.reply_of(acme)]).status() == 204
    expect desk.reasons() == ["held", "wrote_again"]
    expect desk.get("/questions/1").text_at("waiting.0.text") == "Yes"
    expect desk.inbox() == ["Acme: Thanks!"] and acme.sees().size == 3
    for _ in 0..3 { expect desk.set_aside([desk.reply_of(bolt)]).status() == 204 }
    expect desk.inbox() == ["Bolt: Away", "Bolt: Still away", "Acme: Thanks!", "Bolt: Back soon"]

    expect desk.remind(1, "Any news?").body == `{"sent":3,"skipped":0}`
    for _ in 0..2 { expect desk.put_in(1, desk.reply_of(acme)).status() == 204 }
    expect acme.sees()[3..] == ["Any changes?"]
  })
}

test "replies that an earlier release replaced within a millisecond keep their order in the inbox" {
  scenarios.run(start_without_ids, () => {
    desk = begin(sign_up("ann"))
    acme = desk.add("Acme")

    // The store's time stands still until the clock has caught up.
    move_clock(0s - 30s)
    for i in 0..20 { acme.says("Reply {i}") }
    exchange = acme.caller.get("/messages")
    expect exchange.text_at("messages.1.at") == exchange.text_at("messages.20.at")
    kill()
    start(["FORGET=1"])

    for _ in 0..20 { _ = desk.set_aside([desk.reply_of(acme)]) }
    expect desk.inbox() == List.filled_by(20, i => "Acme: Reply {i}")
  })
}
