// A manager who says which replies they saw sends nothing for the others, unless they're plain.
import server/scenarios
import ./people { Desk, Employer, ask_for_size, restart, with_server }

with scenarios

// Of these, only Crane's is plain.
fn hear_three(desk: Desk) -> List<Employer> {
  [
    desk.hears("Acme", "About 45 staff"),
    desk.hears("Bolt", "Out of office until 1/12"),
    desk.hears("Crane", "30"),
  ]
}

// Returns how many follow-ups each has been sent.
fn counts(employers: [Employer]) -> List<Int> { employers.map(each => each.sees().size - 2) }

test "a reply that the manager never saw waits, through a restart, until they move it" {
  with_server(() => {
    desk = ask_for_size()
    acme = desk.hears("Acme", "About 45 staff")
    seen = desk.reply_of(acme)
    (bolt, crane) = (desk.hears("Bolt", "Out of office until 1/12"), desk.hears("Crane", "30"))
    written = desk.follow_up_seen(1, "To Small", [seen])
    expect written.status() == 201
    expect written.body == `{"question":2,"sent":2,"already_had":0,"needs_check":1}`
    for _ in 0..2 {
      for employer in [acme, crane] { expect employer.sees()[2..] == ["To Small"] }
      expect desk.sorted() == "Small: Acme Crane | waiting: Bolt"
      expect desk.reasons() == ["needs_check [1]"]
      expect bolt.sees() == ["How many employees?", "Out of office until 1/12"]
      restart()
    }

    for _ in 0..2 { expect desk.put_in(1, desk.reply_of(bolt)).status() == 204 }
    expect bolt.sees()[2..] == ["To Small"]
  })
}

test "without `seen`, a follow-up goes to the whole group" {
  with_server(() => {
    desk = ask_for_size()
    employers = hear_three(desk)
    body = each(`{"text":"To Small"}`, `{"text":"To Small","seen":null}`)
    expect desk.post("/groups/1/follow-up", body).body == `{"question":2,"sent":3,"already_had":0}`
    expect counts(employers) == [1, 1, 1]
  })
}

test "with an empty `seen`, it goes only to the plain replies" {
  with_server(() => {
    desk = ask_for_size()
    employers = hear_three(desk)
    expect desk.follow_up_seen(1, "To Small", []).body
      == `{"question":2,"sent":1,"already_had":0,"needs_check":2}`
    expect counts(employers) == [0, 0, 1]
  })
}

test "a reply that was placed by hand needn't be listed" {
  with_server(() => {
    desk = ask_for_size()
    employers = hear_three(desk)
    _ = desk.put_in(1, desk.reply_of(employers[0]))
    expect desk.follow_up_seen(1, "To Small", []).body
      == `{"question":2,"sent":2,"already_had":0,"needs_check":1}`
    expect counts(employers) == [1, 0, 1]
  })
}

test "an unseen reply stays in its group if its client has had the follow-up" {
  with_server(() => {
    desk = ask_for_size()
    acme = desk.hears("Acme", "About 45 staff")
    _ = desk.follow_up(1, "To Small")
    _ = desk.withdraw(1)
    bolt = desk.hears("Bolt", "Call me on 20")
    expect desk.post("/groups/1/follow-up", `{"question":2,"seen":[]}`).body
      == `{"question":2,"sent":0,"already_had":1,"needs_check":1}`
    expect desk.sorted() == "Small: Acme | waiting: Bolt" and counts([acme, bolt]) == [1, 0]

    // Bolt is no longer in the group, so listing them does nothing, and they aren't counted again.
    _ = desk.withdraw(1)
    expect desk.follow_up_seen(1, "To Small, again", [acme, bolt].map(e => desk.reply_of(e))).body
      == `{"question":3,"sent":1,"already_had":0,"needs_check":0}`
    expect desk.reasons() == ["needs_check [1]"]
  })
}

test "a refused follow-up moves nothing, and ids from outside the group are ignored" {
  with_server(() => {
    (desk, other) = (ask_for_size(), ask_for_size("bo"))
    (acme, bolt) = (desk.hears("Acme", "About 45 staff"), desk.hears("Bolt", "Call me on 20"))
    (dyer, elm) = (desk.hears("Dyer", "Hm"), other.hears("Elm", "About 45 staff"))
    expect desk.post("/groups/1/follow-up", `{"text":"To Small","seen":"all"}`).status() == 400
    refused = desk.follow_up_seen(1, "How many employees?", [])
    expect refused.status() == 409 and refused.text_at("error") == "already_written"
    expect desk.sorted() == "Small: Acme Bolt | waiting: Dyer"

    others_board = other.get("/questions/1").body
    seen = [acme, acme, dyer].map(each => desk.reply_of(each)) + ["made-up", other.reply_of(elm)]
    expect desk.follow_up_seen(1, "To Small", seen).body
      == `{"question":2,"sent":1,"already_had":0,"needs_check":1}`
    expect counts([acme, bolt, dyer, elm]) == [1, 0, 0, 0]
    expect desk.reasons() == ["needs_check [1]", "fits_none"]
    expect other.get("/questions/1").body == others_board
  })
}

// Adds the group 2, Medium, with three replies in it. Only Crane's is plain.
fn fill_medium(desk: Desk) -> List<Employer> {
  _ = desk.add_group("Medium", `[{"min":51,"max":200}]`)
  [
    desk.hears("Acme", "About 120 employees"),
    desk.hears("Bolt", "Call me on 60"),
    desk.hears("Crane", "75"),
  ]
}

test "a merge sends the target's follow-up only for seen replies, and plain ones" {
  with_server(() => {
    desk = ask_for_size()
    _ = desk.follow_up(1, "To Small")
    employers = fill_medium(desk)
    expect desk.merge_seen(2, into: 1, seen: [desk.reply_of(employers[0])]).status() == 204
    expect desk.sorted() == "Small: Acme Crane | waiting: Bolt"
    expect desk.reasons() == ["needs_check [1]"] and counts(employers) == [1, 0, 1]
  })
}

test "a merge brings unseen replies along if the target has no follow-up" {
  with_server(() => {
    desk = ask_for_size()
    employers = fill_medium(desk)
    expect desk.merge_seen(2, into: 1, seen: [desk.reply_of(employers[0])]).status() == 204
    expect desk.sorted() == "Small: Acme Bolt Crane | waiting:" and counts(employers) == [0, 0, 0]
  })
}

test "a refused merge moves nothing" {
  with_server(() => {
    desk = ask_for_size()
    _ = desk.follow_up(1, "To Small")
    _ = desk.reuse(desk.add_group("Medium", `[{"min":51}]`).int_at("number"), question: 1)
    acme = desk.hears("Acme", "Call me on 60")
    expect desk.post("/groups/2/merge", `{"into":1,"seen":"all"}`).status() == 400
    expect desk.merge_seen(2, into: 1, seen: []).text_at("error") == "has_follow_up"
    expect desk.sorted() == "Small: | Medium: Acme | waiting:" and counts([acme]) == [0]
  })
}
