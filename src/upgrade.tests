// Starts the server on data from a release that read replies differently.
import server/rules
import server/saved_state
import server/scenarios { kill, start }
import ./groups { GroupNumber, Place }
import ./main
import ./people { begin, sign_up }
import ./question { Question }
import ./sorting
import ./state { database }

with scenarios

type Left = sorted | needs_check | fits_none | fits_several | placed | held | wrote_again

fn Left.place(self) -> Place {
  yes = GroupNumber(1)
  match self {
    :sorted => :sorted(yes)
    :needs_check => :needs_check(yes)
    :fits_none => :unsorted([])
    :fits_several => :unsorted([yes, GroupNumber(2)])
    :placed => :placed(yes)
    :held => :held
    :wrote_again => :wrote_again
  }
}

// Puts every reply of the only conversation in this place, as an earlier release might have.
// That empties the group for No, so nobody has had any follow-up that it's then given.
fn leave_replies(place: Place, follow_up: Text?) {
  opened = database.open()
  operator = opened.operator()
  with saved_state.Store = take opened {
    database.change(rules.no_caller(), (state, tx) => {
      (id, conversation) = state.conversations.all().to_list()[0]
      tx.act_for(operator, conversation.manager)
      for key in state.answers.all().keys() {
        _ = state.answers.update(key, answer => { answer.place = place })
      }

      if follow_up is some(text) {
        question = sorting.add_question(edit state, id, Question { text })
        _ = state.groups.update((id, GroupNumber(2)), group => { group.follow_up = question })
      }
    })
  }
}

fn either_start() -> u8 {
  if Env.get("LEFT") is some(name) {
    left = Left.from_name(name) else panic("no such place")
    leave_replies(left.place(), Env.get("FOLLOW_UP").map(x => copy Str(x))) catch e { panic("{e}") }
  }

  main.main()
}

test "a reply that an earlier release misread isn't sent its old group's follow-up" {
  scenarios.run(either_start, () => {
    desk = begin(sign_up("ann"))
    acme = desk.hears("Acme", "Call me")
    kill()
    start(["LEFT=sorted"])
    _ = desk.follow_up(1, "Any changes?")
    expect acme.sees() == ["Will you renew?", "Call me"]
  })
}

test "a group can be merged though an earlier release misread one of its replies" {
  scenarios.run(either_start, () => {
    desk = begin(sign_up("ann"))
    _ = desk.hears("Acme", "Call me")
    kill()
    start(["LEFT=sorted"])
    _ = desk.follow_up(2, "Why not?")
    expect desk.merge(1, into: 2).status() == 204
  })
}

test "wherever replies were left, a start puts them where they fit, and sends nothing" {
  scenarios.run(either_start, () => {
    desk = begin(sign_up("ann"))
    for (name, text) in [("Acme", "Yes"), ("Bolt", "No"), ("Crane", "Yes. No."), ("Dyer", "Hm")] {
      _ = desk.hears(name, text)
    }

    left = each(Left.all)
    kill()
    start(["LEFT={left.name}", "FOLLOW_UP=Why not?"])
    expect desk.sorted() == match left {
      :sorted | :fits_none | :fits_several => "Yes: Acme | No: | waiting: Bolt Crane Dyer"
      :placed => "Yes: Acme Bolt Crane Dyer | No: | waiting:"
      :needs_check | :held | :wrote_again => "Yes: | No: | waiting: Acme Bolt Crane Dyer"
    }

    if left.place().is_automatic() {
      expect desk.reasons().last_items(3) == ["needs_check [2]", "fits_several [1,2]", "fits_none"]
    }

    expect desk.get("/questions/2").int_at("unanswered.size") == 0
  })
}

test "a start leaves a reply waiting while its group's follow-up is being rewritten" {
  scenarios.run(main.main, () => {
    desk = begin(sign_up("ann"))
    _ = desk.follow_up(1, "Any changes?")
    _ = desk.hears("Acme", "Yes, in March")
    _ = desk.withdraw(1)
    kill()
    start([])
    expect desk.reasons() == ["needs_check [1]"]
  })
}
