// Starts the server on data from an earlier release, such as one that read replies differently.
import json { Json }
import server/rules
import server/saved_state
import server/scenarios { checkpoint, kill, move_clock, set_disk_fault, start, wait }
import ./branches
import ./groups { GroupNumber, Rule }
import ./main
import ./people { add_with_follow_up, begin, restart, sign_up, with_server }
import ./question { Question }

with scenarios

type Left = sorted | needs_check | fits_none | fits_several | placed | held | wrote_again

fn Left.place(self, yes: GroupNumber, no: GroupNumber) -> Place {
  match self {
    :sorted => :sorted(yes)
    :needs_check => :needs_check(yes)
    :fits_none => :unsorted([])
    :fits_several => :unsorted([yes, no])
    :placed => :placed(yes)
    :held => :held
    :wrote_again => :wrote_again
  }
}

// What an earlier release might have left in each conversation.
type Legacy =
  // Every reply is in this place. That empties question 1's group for No, so nobody has had any
  // follow-up that it's then given.
  | replies(Left, follow_up: Text?)
  // The first groups have a rule each from this list, and nothing has been sorted by those. So it's
  // as if the replies had been read differently.
  | rules(List<Rule>)
  // Replaced replies have no ids, which weren't kept before there were notes.
  | no_replaced_ids

Legacy is Json

fn Legacy.apply(self, edit state: State, conversation: Text) {
  match self {
    :replies(left, follow_up) => {
      for key in state.answers.all().under(conversation).keys() {
        offered = state.groups_of((conversation, key.1))
        place = left.place(yes: offered[0].0, no: offered[1].0)
        _ = state.answers.update(key, answer => { answer.place = place })
      }

      if follow_up is some(text) {
        question = branches.add_question(edit state, conversation, Question { text })
        _ = state.groups.update((conversation, GroupNumber(2)), no => { no.follow_up = question })
      }
    }
    :rules(all) => for index, rule in all {
      key = (conversation, GroupNumber(index + 1))
      _ = state.groups.update(key, group => { group.rules = [rule] })
    }
    :no_replaced_ids => for key in state.past_replies.all().keys() {
      if state.client(key.0).conversation == conversation { state.past_replies.remove(key) }
    }
  }
}

fn earlier_release(legacy: Legacy) {
  opened = database.open()
  operator = opened.operator()
  with saved_state.Store = take opened {
    for (id, conversation) in database.state().conversations.all().to_list() {
      database.change(rules.no_caller(), (state, tx) => {
        tx.act_for(operator, conversation.manager)
        legacy.apply(edit state, id)
      })
    }
  }
}

// While LEGACY is set, a start runs the earlier release in place of this one.
fn either_release() -> u8 {
  encoded = Env.get("LEGACY") else return main.main()
  legacy = encoded.percent_decode() else panic("LEGACY can't be read")
  earlier_release(json.decode<Legacy>(legacy)) catch e { panic("{e}") }
  0
}

fn with_releases(scene: fn()) { scenarios.run(either_release, scene) }

// Kills the server, has the earlier release leave this in its data, and starts it again.
fn upgrade_from(legacy: Legacy, is_disk_full: Bool = false) {
  kill()
  start(["LEGACY={json.encode(legacy).percent_encode()}"])  // A setting loses quotes around it.
  if is_disk_full { set_disk_fault(:full) }
  start(["LEGACY="])
}

const all_in_yes: Legacy = :replies(:sorted, none)

test "a reply that an earlier release misread isn't sent its old group's follow-up" {
  with_releases(() => {
    desk = begin(sign_up("ann"))
    acme = desk.hears("Acme", "Call me")
    upgrade_from(all_in_yes)
    _ = desk.follow_up(1, "Any changes?")
    expect acme.sees() == ["Will you renew?", "Call me"]
  })
}

test "a group can be merged though an earlier release misread one of its replies" {
  with_releases(() => {
    desk = begin(sign_up("ann"))
    _ = desk.hears("Acme", "Call me")
    upgrade_from(all_in_yes)
    _ = desk.follow_up(2, "Why not?")
    expect desk.merge(1, into: 2).status() == 204
  })
}

test "wherever replies were left, a start puts them where they fit, and sends nothing" {
  with_releases(() => {
    desk = begin(sign_up("ann"))
    for (name, text) in [("Acme", "Yes"), ("Bolt", "No"), ("Crane", "Yes. No."), ("Dyer", "Hm")] {
      _ = desk.hears(name, text)
    }

    left = each(Left.all)
    upgrade_from(:replies(left, "Why not?"))
    expect desk.sorted() == match left {
      :sorted | :fits_none | :fits_several => "Yes: Acme | No: | waiting: Bolt Crane Dyer"
      :placed => "Yes: Acme Bolt Crane Dyer | No: | waiting:"
      :needs_check | :held | :wrote_again => "Yes: | No: | waiting: Acme Bolt Crane Dyer"
    }

    if left is not :placed | :held | :wrote_again {
      expect desk.reasons().last_items(3) == ["needs_check [2]", "fits_several [1,2]", "fits_none"]
    }

    expect desk.get("/questions/2").int_at("unanswered.size") == 0
  })
}

test "a start leaves a reply waiting while its group's follow-up is being rewritten" {
  with_server(() => {
    desk = begin(sign_up("ann"))
    _ = desk.follow_up(1, "Any changes?")
    _ = desk.hears("Acme", "Yes, in March")
    _ = desk.withdraw(1)
    restart()
    expect desk.reasons() == ["needs_check [1]"]
  })
}

test "a start sorts every question, in every conversation of every manager" {
  with_releases(() => {
    desks = [sign_up("ann"), sign_up("bo")].flat_map(manager => [begin(manager), begin(manager)])
    for desk in desks {
      _ = desk.follow_up(1, "Any changes?", ["Yes", "No"])
      desk.hears("Acme", "Yes").says("Call me")
    }

    upgrade_from(all_in_yes)
    for desk in desks {
      expect desk.sorted(2) == "Yes: | No: | waiting: Acme" and desk.reasons(2) == ["fits_none"]
      expect desk.follow_up(3, "Which ones?").int_at("sent") == 0
    }
  })
}

test "a start moves the replies that were misread, and leaves what was sent or placed" {
  with_releases(() => {
    // These rules sort the replies as the earlier release did with the real ones.
    desk = begin(sign_up("ann"), `{"text":"Well?"}`)
    add_with_follow_up(desk, "Cut", "[]")
    add_with_follow_up(desk, "Rise", `[{"max":-1}]`)
    add_with_follow_up(desk, "Staying", `[{"wording":"No we are cancelling"}]`)
    add_with_follow_up(desk, "Cancel", "[]")
    employers = [
      desk.hears("Acme", "− 5%"),
      desk.hears("Bolt", "We are cancelling"),
      desk.hears("Crane", "No we are cancelling"),
      desk.hears("Dyer", "− 7%"),
    ]

    _ = desk.put_in(2, desk.reply_of(employers[3]))
    expect desk.sorted() == "Cut: | Rise: Acme Dyer | Staying: Crane | Cancel: | waiting: Bolt"
    expect employers.flat_map(each => copy each.sees()[2..]) == ["To Rise", "To Staying", "To Rise"]
    exchanges = employers.map(each => each.caller.get("/messages").body)

    real = [
      Rule { max: -1 },
      Rule { min: 1 },
      Rule { wording: "We are not cancelling" },
      Rule { wording: "We will cancel" },
    ]

    upgrade_from(:rules(real))
    expect desk.sorted() == "Cut: | Rise: Dyer | Staying: | Cancel: | waiting: Acme Bolt Crane"
    expect desk.reasons() == ["needs_check [1]", "needs_check [4]", "fits_none"]
    expect employers.map(each => each.caller.get("/messages").body) == exchanges
  })
}

test "a start that can't save logs each question and serves, and a later one sorts them" {
  with_releases(() => {
    desks = [begin(sign_up("ann")), begin(sign_up("bo"))]
    employers = desks.map(desk => desk.hears("Acme", "Call me"))
    since = checkpoint()
    upgrade_from(all_in_yes, is_disk_full: true)
    for employer in employers { expect employer.sees() == ["Will you renew?", "Call me"] }
    for desk in desks {
      id = desk.get("").text_at("id")
      expect since.log_lines().any(line => {
        line.contains("couldn't sort question 1") and line.contains(id)
      })

      expect desk.sorted() == "Yes: Acme | No: | waiting:"
    }

    set_disk_fault(:ok)
    start([])
    for desk in desks { expect desk.reasons() == ["fits_none"] }
  })
}

test "an unseen reply that a start couldn't move is sent nothing for a group that it doesn't fit" {
  with_releases(() => {
    desk = begin(sign_up("ann"))
    employers = [desk.hears("Acme", "Call me"), desk.hears("Bolt", "No")]
    upgrade_from(all_in_yes, is_disk_full: true)
    set_disk_fault(:ok)

    // The store may refuse writes until it next tries to copy its journal.
    wait(1m)
    expect desk.follow_up_seen(1, "Any changes?", []).int_at("needs_check") == 2
    for employer in employers { expect employer.sees().size == 2 }
  })
}

test "a reply that an earlier release replaced comes back, and can be moved or set aside" {
  with_releases(() => {
    desk = begin(sign_up("ann"))
    (acme, bolt, _, _) = desk.add_four()
    for text in ["Away", "Still away"] { bolt.says(text) }
    wait(1s)
    for text in ["Yes", "Thanks!"] { acme.says(text) }
    bolt.says("Back soon")
    expect desk.follow_up(1, "Any changes?").int_at("sent") == 0
    upgrade_from(:no_replaced_ids)

    expect desk.set_aside([desk.reply_of(acme), "made-up"]).status() == 409
    expect desk.set_aside([desk.reply_of(acme)]).status() == 204
    expect desk.reasons() == ["held", "wrote_again"]
    expect desk.get("/questions/1").text_at("waiting.0.text") == "Yes"
    expect desk.inbox() == ["Acme: Thanks!"] and acme.sees().size == 3
    for _ in 0..3 { expect desk.set_aside([desk.reply_of(bolt)]).status() == 204 }
    expect desk.inbox() == ["Bolt: Away", "Bolt: Still away", "Acme: Thanks!", "Bolt: Back soon"]

    expect desk.remind(1, "Any news?").body == `{"sent":3,"skipped":0}`
    for _ in 0..2 { expect desk.put_in(1, desk.reply_of(acme)).status() == 204 }
    expect acme.sees()[3..] == ["Any changes?"]
  })
}

test "replies that an earlier release replaced within a millisecond keep their order in the inbox" {
  with_releases(() => {
    desk = begin(sign_up("ann"))
    acme = desk.add("Acme")

    // The store's time stands still until the clock has caught up.
    move_clock(0s - 30s)
    for i in 0..20 { acme.says("Reply {i}") }
    exchange = acme.caller.get("/messages")
    expect exchange.text_at("messages.1.at") == exchange.text_at("messages.20.at")
    upgrade_from(:no_replaced_ids)

    for _ in 0..20 { _ = desk.set_aside([desk.reply_of(acme)]) }
    expect desk.inbox() == List.filled_by(20, i => "Acme: Reply {i}")
  })
}
