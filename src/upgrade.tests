// Starts the server on data from a release that read replies differently.
import server/rules
import server/saved_state
import server/scenarios { kill, start }
import ./groups { GroupNumber, Place }
import ./main
import ./people { begin, sign_up }
import ./state { database }

with scenarios

const yes = GroupNumber(1)

// Puts every reply of the only conversation in this place, as an earlier release might have.
fn leave_replies(place: Place) {
  opened = database.open()
  operator = opened.operator()
  with saved_state.Store = take opened {
    database.change(rules.no_caller(), (state, tx) => {
      (_, conversation) = state.conversations.all().to_list()[0]
      tx.act_for(operator, conversation.manager)
      for key in state.answers.all().keys() {
        _ = state.answers.update(key, answer => { answer.place = place })
      }
    })
  }
}

fn either_start() -> u8 {
  if Env.get("LEFT") is not none {
    leave_replies(:sorted(yes)) catch e { panic("{e}") }
  }

  main.main()
}

test "a reply that an earlier release misread isn't sent its old group's follow-up" {
  scenarios.run(either_start, () => {
    desk = begin(sign_up("ann"))
    acme = desk.hears("Acme", "Call me")
    kill()
    start(["LEFT=sorted"])
    _ = desk.follow_up(1, "Any changes?")
    expect acme.sees() == ["Will you renew?", "Call me"]
  })
}

test "a group can be merged though an earlier release misread one of its replies" {
  scenarios.run(either_start, () => {
    desk = begin(sign_up("ann"))
    _ = desk.hears("Acme", "Call me")
    kill()
    start(["LEFT=sorted"])
    _ = desk.follow_up(2, "Why not?")
    expect desk.merge(1, into: 2).status() == 204
  })
}
