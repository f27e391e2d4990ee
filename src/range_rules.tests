// Which replies get the follow-up of a group whose rule is a range, with or without a choice, and
// which wait.
import server/scenarios
import ./people {
  Desk, add_with_follow_up, ask_for_size, begin, restart, sign_up, with_choices, with_server,
}

with scenarios

test "a number with more to it waits, through a restart, until the manager moves it" {
  with_server(() => {
    desk = ask_for_size()
    _ = desk.follow_up(1, "To Small")
    add_with_follow_up(desk, "Large", `[{"min":51}]`)
    expect desk.outcome("45") == "To Small"
    expect desk.outcome("We have 1,200.") == "To Large"

    waiting: [Str] = [
      "Out of office until 1/12",
      "I'll get back to you by Jan 15",
      "40 full-time and 30 part-time",
      "40, 30",
      "Call me at 555-1234",
    ]

    reasons = List.filled(4, Text("needs_check [1]")) + List.filled(2, Text("needs_check [2]"))
    expect waiting.map(text => desk.outcome(text)) == reasons[..5]
    acme = desk.hears("Acme", "About 120 employees")
    for _ in 0..2 {
      expect desk.reasons() == reasons and acme.sees().size == 2
      expect desk.get("").int_at("questions.0.waiting") == 6
      restart()
    }

    for _ in 0..2 { expect desk.put_in(2, desk.reply_of(acme)).status() == 204 }
    expect acme.sees()[2..] == ["To Large"]
    expect desk.get("/questions/1").json_at("groups.1.replies.1.by_hand") == "true"
    expect desk.reasons() == reasons[..5]
  })
}

test "punctuation doesn't earn a client the follow-up for a number that they didn't write" {
  with_server(() => {
    desk = begin(sign_up("ann"), `{"text":"How much?"}`)
    _ = desk.follow_up(desk.add_group("Small", `[{"max":50}]`).int_at("number"), "Small")
    _ = desk.follow_up(desk.add_group("Large", `[{"min":51}]`).int_at("number"), "Large")
    expect desk.hears("Acme", "We have...120").sees()[2..] == ["Large"]
    expect desk.hears("Bolt", "We have--120").sees().size == 2
    expect desk.reasons() == ["needs_check [2]"]

    for text in ["10€50", "0,500", "-¥500"] { expect desk.hears(text, text).sees().size == 2 }
  })
}

fn add_cut_and_rise(desk: Desk) {
  add_with_follow_up(desk, "Cut", `[{"max":-1}]`)
  add_with_follow_up(desk, "Rise", `[{"min":1}]`)
}

test "a true minus sign is its number's, and another dash may be a bullet" {
  with_choices([], desk => {
    add_cut_and_rise(desk)
    for text in ["− 5%", "We want − 5%", "− $500", "-5%"] { expect desk.outcome(text) == "To Cut" }
    for text in ["- 5%", "We want – 5%", "— $500"] {
      expect desk.outcome(text) == "needs_check [2]"
    }

    for text in ["5%", "5% - thanks", "$45", "$ 45", "45 €"] {
      expect desk.outcome(text) == "To Rise"
    }
  })
}

test "a number in brackets is plain, but not one that's apart from its currency" {
  with_choices([], desk => {
    add_with_follow_up(desk, "Rise", `[{"min":1}]`)
    expect desk.outcome("(5%)") == "To Rise"
    expect desk.outcome("500 in €") == "needs_check [1]"
  })
}

test "a choice and a range together take just the choice and one number" {
  with_server(() => {
    desk = begin(sign_up("ann"))
    _ = desk.remove(1)
    add_with_follow_up(desk, "Large", `[{"choice":"Yes","min":100}]`)
    expect desk.outcome("Yes, 120") == "To Large"
    expect desk.outcome("Yes, call extension 120") == "needs_check [3]"
    expect desk.reasons() == ["needs_check [3]"]
  })
}

// Leaves the question with none of the groups for its two choices.
fn remove_both_groups(desk: Desk) {
  for group in [1, 2] { expect desk.remove(group).status() == 204 }
}

test "a dash may part a choice from its number" {
  with_choices(["Yes", "No"], desk => {
    remove_both_groups(desk)
    add_with_follow_up(desk, "Large", `[{"choice":"Yes","min":100}]`)
    expect desk.outcome("Yes - 120") == "To Large"
  })
}

test "a list's number is taken for a choice's, and a true minus sign doesn't part the two" {
  with_choices(["Yes", "No"], desk => {
    remove_both_groups(desk)
    add_with_follow_up(desk, "Small", `[{"choice":"Yes","min":1,"max":50}]`)
    for text in ["1. Yes", "Yes - 20"] { expect desk.outcome(text) == "To Small" }
    expect desk.outcome("Yes \u{2212} 20") == "fits_none"
  })
}

test "the number in a choice isn't taken for the one that a range asks for" {
  with_choices(["Tier 1", "Tier 2"], desk => {
    remove_both_groups(desk)
    add_with_follow_up(desk, "Small", `[{"choice":"Tier 2","min":1,"max":50}]`)
    add_with_follow_up(desk, "Large", `[{"choice":"Tier 2","min":51}]`)
    expect desk.outcome("Tier 2") == "fits_none"
    for text in ["Tier 2, 40", "Tier 2, 2"] { expect desk.outcome(text) == "To Small" }
    expect desk.outcome("Tier 2, 120") == "To Large"
    expect desk.outcome("Tier 2, about 120 staff") == "needs_check [4]"
  })
}

test "a choice's number counts toward the range if it's repeated inside a longer clause" {
  with_choices(["Tier 1", "Tier 2"], desk => {
    remove_both_groups(desk)
    add_with_follow_up(desk, "Small", `[{"choice":"Tier 2","min":1,"max":50}]`)
    expect desk.outcome("Tier 2, we like tier 2") == "needs_check [3]"
  })
}

test "a range by itself counts the number in a choice" {
  with_choices(["50", "100"], desk => {
    remove_both_groups(desk)
    add_with_follow_up(desk, "Small", `[{"min":1,"max":50}]`)
    expect desk.outcome("50") == "To Small"
  })
}
