// The service's own sorting sends a follow-up only for a plain reply.
import server/scenarios
import ./people { Desk, add_with_follow_up, begin, restart, sign_up, with_server }

with scenarios

// Adds a client who gives this reply, and returns what they're sent for it.
fn sent_for(desk: Desk, text: Str) -> List<Text> {
  seen = desk.hears(text, text).sees()
  expect seen[1] == text
  copy seen[2..]
}

fn ask_for_size() -> Desk {
  desk = begin(sign_up("ann"), `{"text":"How many employees do you have?"}`)
  add_with_follow_up(desk, "Small", `[{"min":1,"max":50}]`)
  desk
}

test "a choice with more to it waits to be checked" {
  with_server(() => {
    desk = begin(sign_up("ann"))
    _ = desk.follow_up(1, "To Yes")
    _ = desk.follow_up(2, "To No")
    for text in ["YES, please!", "Yes, we will"] { expect sent_for(desk, text) == ["To Yes"] }
    expect sent_for(desk, "No, thank you") == ["To No"]

    waiting: [Str] = [
      "Yes, subject to board approval",
      "Yes, got your note. We are cancelling.",
      "No, we haven't decided yet",
      "Yes, if the price drops",
      "Yes. No.",
    ]

    for text in waiting { expect sent_for(desk, text) == [] }
    expect desk.reasons() == [
      "needs_check [1]", "needs_check [1]", "needs_check [2]", "fits_none", "fits_several [1,2]",
    ]
  })
}

test "a number with more to it waits, through a restart, until the manager moves it" {
  with_server(() => {
    desk = ask_for_size()
    add_with_follow_up(desk, "Large", `[{"min":51}]`)
    expect sent_for(desk, "45") == ["To Small"]
    expect sent_for(desk, "We have 1,200.") == ["To Large"]

    waiting: [Str] = [
      "Out of office until 1/12",
      "I'll get back to you by Jan 15",
      "40 full-time and 30 part-time",
      "40, 30",
      "Call me at 555-1234",
    ]

    for text in waiting { expect sent_for(desk, text) == [] }
    acme = desk.hears("Acme", "About 120 employees")
    reasons = List.filled(4, Text("needs_check [1]")) + List.filled(2, Text("needs_check [2]"))
    for _ in 0..2 {
      expect desk.reasons() == reasons and acme.sees().size == 2
      expect desk.get("").int_at("questions.0.waiting") == 6
      restart()
    }

    for _ in 0..2 { expect desk.put_in(2, desk.reply_of(acme)).status() == 204 }
    expect acme.sees()[2..] == ["To Large"]
    expect desk.get("/questions/1").json_at("groups.1.replies.1.by_hand") == "true"
    expect desk.reasons() == reasons[..5]
  })
}

test "a wording with other words, or in another order, waits to be checked" {
  with_server(() => {
    desk = begin(sign_up("ann"), `{"text":"What are your plans?"}`)
    add_with_follow_up(desk, "Renew", `[{"wording":"We will renew the medical plan"}]`)
    add_with_follow_up(desk, "Dental", `[{"wording":"Keep dental and drop vision"}]`)
    add_with_follow_up(desk, "Price", `[{"wording":"The premiums are too high"}]`)
    expect sent_for(desk, "Please keep dental, drop vision.") == ["To Dental"]
    expect sent_for(desk, "Premiums are way too high!") == ["To Price"]

    expect sent_for(desk, "We are unable to renew the medical plan") == []
    expect sent_for(desk, "Drop dental and keep vision") == []
    expect sent_for(desk, "Our premium is too high this year") == []
    expect desk.reasons() == ["needs_check [1]", "needs_check [2]", "needs_check [3]"]
  })
}

test "a choice and a range together take just the choice and one number" {
  with_server(() => {
    desk = begin(sign_up("ann"))
    _ = desk.remove(1)
    add_with_follow_up(desk, "Large", `[{"choice":"Yes","min":100}]`)
    expect sent_for(desk, "Yes, 120") == ["To Large"]
    expect sent_for(desk, "Yes, call extension 120") == []
    expect desk.reasons() == ["needs_check [3]"]
  })
}

test "any reply joins a group that has no follow-up, and stays once one is written" {
  with_server(() => {
    desk = begin(sign_up("ann"))
    acme = desk.hears("Acme", "Yes, see you in March")
    expect desk.sorted() == "Yes: Acme | No: | waiting:"
    _ = desk.follow_up(1, "To Yes")
    _ = desk.add_group("Other")
    expect desk.sorted() == "Yes: Acme | No: | Other: | waiting:"
    expect acme.sees()[2..] == ["To Yes"]
  })
}

test "redefining a group sends its follow-up only for the plain replies" {
  with_server(() => {
    desk = ask_for_size()
    (acme, bolt) = (desk.hears("Acme", "60"), desk.hears("Bolt", "Call me on 60"))
    expect desk.reasons() == ["fits_none", "fits_none"]
    _ = desk.redefine(1, "Small", `[{"min":1,"max":100}]`)
    expect acme.sees()[2..] == ["To Small"] and bolt.sees().size == 2
    expect desk.reasons() == ["needs_check [1]"]
  })
}

test "a merge brings along a reply that isn't plain" {
  with_server(() => {
    desk = ask_for_size()
    _ = desk.add_group("Medium", `[{"min":51,"max":200}]`)
    acme = desk.hears("Acme", "About 120 employees")
    expect desk.sorted() == "Small: | Medium: Acme | waiting:"
    expect desk.merge(2, into: 1).status() == 204
    expect desk.sorted() == "Small: Acme | waiting:"
    expect acme.sees()[2..] == ["To Small"]
    expect desk.get("/questions/1").json_at("groups.0.replies.0.by_hand") == "false"
  })
}

test "any reply joins a group whose follow-up its client has had" {
  with_server(() => {
    desk = begin(sign_up("ann"))
    _ = desk.follow_up(1, "Which plan?", ["PPO"])
    _ = desk.reuse(3, question: 2)
    acme = desk.hears("Acme", "Yes")
    acme.says("PPO, same as last year")
    expect desk.sorted(2) == "PPO: Acme | waiting:" and acme.sees().size == 4
  })
}

test "a reply that needs a check is sorted again when the groups change" {
  with_server(() => {
    desk = ask_for_size()
    acme = desk.hears("Acme", "12 staff")
    _ = desk.add_group("Tiny", `[{"max":20}]`)
    expect desk.reasons() == ["fits_several [1,2]"]
    _ = desk.remove(2)
    expect desk.reasons() == ["needs_check [1]"] and acme.sees().size == 2

    _ = desk.put_in(1, desk.reply_of(desk.hears("Bolt", "We have 12 staff")), learn: true)
    expect desk.sorted() == "Small: Acme Bolt | waiting:"
    expect acme.sees()[2..] == ["To Small"]
  })
}

test "rewriting a follow-up doesn't send it for a reply that needs a check" {
  with_server(() => {
    desk = ask_for_size()
    acme = desk.hears("Acme", "Back on Jan 15")
    _ = desk.withdraw(1)
    expect desk.follow_up(1, "To Small, without the typo").int_at("sent") == 0
    expect desk.reasons() == ["needs_check [1]"] and acme.sees().size == 2
  })
}

test "a group that the service finds doesn't take a reply that needs a check" {
  with_server(() => {
    desk = begin(sign_up("ann"))
    _ = desk.follow_up(1, "To Yes")
    for text in ["Yes, 20", "10", "30"] { expect sent_for(desk, text) == [] }
    _ = desk.post("/questions/1/sort", `{"by":"number","groups":1}`)
    expect desk.reasons() == ["needs_check [1]", "fits_none"]
  })
}
