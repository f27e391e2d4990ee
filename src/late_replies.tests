// The service's own sorting sends a follow-up only for a plain reply.
import server/scenarios
import ./people { add_with_follow_up, ask_for_size, begin, restart, sign_up, with_server }

with scenarios

test "a choice with more to it waits to be checked" {
  with_server(() => {
    desk = begin(sign_up("ann"))
    _ = desk.follow_up(1, "To Yes")
    _ = desk.follow_up(2, "To No")
    for text in ["YES, please!", "Yes, we will"] { expect desk.outcome(text) == "To Yes" }
    expect desk.outcome("No, thank you") == "To No"

    waiting: [Str] = [
      "Yes, subject to board approval",
      "Yes, got your note. We are cancelling.",
      "No, we haven't decided yet",
      "Yes, if the price drops",
      "Yes. No.",
    ]

    outcomes = waiting.map(text => desk.outcome(text))
    expect outcomes == desk.reasons()
      and outcomes == [
        "needs_check [1]", "needs_check [1]", "needs_check [2]", "fits_none", "fits_several [1,2]",
      ]
  })
}

test "a number with more to it waits, through a restart, until the manager moves it" {
  with_server(() => {
    desk = ask_for_size()
    _ = desk.follow_up(1, "To Small")
    add_with_follow_up(desk, "Large", `[{"min":51}]`)
    expect desk.outcome("45") == "To Small"
    expect desk.outcome("We have 1,200.") == "To Large"

    waiting: [Str] = [
      "Out of office until 1/12",
      "I'll get back to you by Jan 15",
      "40 full-time and 30 part-time",
      "40, 30",
      "Call me at 555-1234",
    ]

    reasons = List.filled(4, Text("needs_check [1]")) + List.filled(2, Text("needs_check [2]"))
    expect waiting.map(text => desk.outcome(text)) == reasons[..5]
    acme = desk.hears("Acme", "About 120 employees")
    for _ in 0..2 {
      expect desk.reasons() == reasons and acme.sees().size == 2
      expect desk.get("").int_at("questions.0.waiting") == 6
      restart()
    }

    for _ in 0..2 { expect desk.put_in(2, desk.reply_of(acme)).status() == 204 }
    expect acme.sees()[2..] == ["To Large"]
    expect desk.get("/questions/1").json_at("groups.1.replies.1.by_hand") == "true"
    expect desk.reasons() == reasons[..5]
  })
}

test "a wording with other words, or in another order, waits to be checked" {
  with_server(() => {
    desk = begin(sign_up("ann"), `{"text":"What are your plans?"}`)
    add_with_follow_up(desk, "Renew", `[{"wording":"We will renew the medical plan"}]`)
    add_with_follow_up(desk, "Dental", `[{"wording":"Keep dental and drop vision"}]`)
    add_with_follow_up(desk, "Price", `[{"wording":"The premiums are too high"}]`)
    expect desk.outcome("Please keep dental, drop vision.") == "To Dental"
    expect desk.outcome("Premiums are way too high!") == "To Price"

    expect desk.outcome("We are unable to renew the medical plan") == "needs_check [1]"
    expect desk.outcome("Drop dental and keep vision") == "needs_check [2]"
    expect desk.outcome("Our premium is too high this year") == "needs_check [3]"
    expect desk.reasons() == ["needs_check [1]", "needs_check [2]", "needs_check [3]"]
  })
}

test "a choice and a range together take just the choice and one number" {
  with_server(() => {
    desk = begin(sign_up("ann"))
    _ = desk.remove(1)
    add_with_follow_up(desk, "Large", `[{"choice":"Yes","min":100}]`)
    expect desk.outcome("Yes, 120") == "To Large"
    expect desk.outcome("Yes, call extension 120") == "needs_check [3]"
    expect desk.reasons() == ["needs_check [3]"]
  })
}

test "any reply joins a group that has no follow-up, and stays once one is written" {
  with_server(() => {
    desk = begin(sign_up("ann"))
    acme = desk.hears("Acme", "Yes, see you in March")
    expect desk.sorted() == "Yes: Acme | No: | waiting:"
    _ = desk.follow_up(1, "To Yes")
    _ = desk.add_group("Other")
    expect desk.sorted() == "Yes: Acme | No: | Other: | waiting:"
    expect acme.sees()[2..] == ["To Yes"]
  })
}

test "redefining a group sends its follow-up only for the plain replies" {
  with_server(() => {
    desk = ask_for_size()
    _ = desk.follow_up(1, "To Small")
    (acme, bolt) = (desk.hears("Acme", "60"), desk.hears("Bolt", "Call me on 60"))
    expect desk.reasons() == ["fits_none", "fits_none"]
    _ = desk.redefine(1, "Small", `[{"min":1,"max":100}]`)
    expect acme.sees()[2..] == ["To Small"] and bolt.sees().size == 2
    expect desk.reasons() == ["needs_check [1]"]
  })
}

test "a merge brings along a reply that isn't plain" {
  with_server(() => {
    desk = ask_for_size()
    _ = desk.follow_up(1, "To Small")
    _ = desk.add_group("Medium", `[{"min":51,"max":200}]`)
    acme = desk.hears("Acme", "About 120 employees")
    expect desk.sorted() == "Small: | Medium: Acme | waiting:"
    expect desk.merge(2, into: 1).status() == 204
    expect desk.sorted() == "Small: Acme | waiting:"
    expect acme.sees()[2..] == ["To Small"]
    expect desk.get("/questions/1").json_at("groups.0.replies.0.by_hand") == "false"
  })
}

test "any reply joins a group whose follow-up its client has had" {
  with_server(() => {
    desk = begin(sign_up("ann"))
    _ = desk.follow_up(1, "Which plan?", ["PPO"])
    _ = desk.reuse(3, question: 2)
    acme = desk.hears("Acme", "Yes")
    acme.says("PPO, same as last year")
    expect desk.sorted(2) == "PPO: Acme | waiting:" and acme.sees().size == 4
  })
}

test "a reply that needs a check is sorted again when the groups change" {
  with_server(() => {
    desk = ask_for_size()
    _ = desk.follow_up(1, "To Small")
    acme = desk.hears("Acme", "12 staff")
    _ = desk.add_group("Tiny", `[{"max":20}]`)
    expect desk.reasons() == ["fits_several [1,2]"]
    _ = desk.remove(2)
    expect desk.reasons() == ["needs_check [1]"] and acme.sees().size == 2

    _ = desk.put_in(1, desk.reply_of(desk.hears("Bolt", "We have 12 staff")), learn: true)
    expect desk.sorted() == "Small: Acme Bolt | waiting:"
    expect acme.sees()[2..] == ["To Small"]
  })
}

test "rewriting a follow-up doesn't send it for a reply that needs a check" {
  with_server(() => {
    desk = ask_for_size()
    _ = desk.follow_up(1, "To Small")
    acme = desk.hears("Acme", "Back on Jan 15")
    _ = desk.withdraw(1)
    expect desk.follow_up(1, "To Small, without the typo").int_at("sent") == 0
    expect desk.reasons() == ["needs_check [1]"] and acme.sees().size == 2
  })
}

test "a group that the service finds doesn't take a reply that needs a check" {
  with_server(() => {
    desk = begin(sign_up("ann"))
    _ = desk.follow_up(1, "To Yes")
    expect desk.outcome("Yes, 20") == "needs_check [1]"
    for text in ["10", "30"] { expect desk.outcome(text) == "fits_none" }
    _ = desk.post("/questions/1/sort", `{"by":"number","groups":1}`)
    expect desk.reasons() == ["needs_check [1]", "fits_none"]
  })
}
