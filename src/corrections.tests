import server/scenarios
import ./people { begin, sign_up, with_choices, with_server }

with scenarios

test "a new group takes the waiting replies that fit it, and late ones" {
  with_server(() => {
    desk = begin(sign_up("ann"))
    _ = desk.hears("Acme", "Our premiums are too high")
    _ = desk.hears("Bolt", "The premiums aren't too high")
    expect desk.add_group("Price", `[{"wording":"Premium too high"}]`).int_at("number") == 3
    _ = desk.hears("Crane", "Premiums are way too high this year!")
    expect desk.sorted() == "Yes: | No: | Price: Acme Crane | waiting: Bolt"
  })
}

test "a group divides by number, and replies wait while its ranges overlap" {
  with_server(() => {
    desk = begin(sign_up("ann"), `{"text":"How many staff?"}`)
    _ = desk.add_group("All", `[{"min":1}]`)
    (acme, bolt) = (desk.hears("Acme", "About 12"), desk.hears("Bolt", "We have 1,200"))
    _ = desk.follow_up(1, "Thanks")
    _ = desk.add_group("Large", `[{"min":51}]`)
    _ = desk.follow_up(2, "Shall we meet?")
    expect desk.sorted() == "All: Acme | Large: | waiting: Bolt"
    expect bolt.sees()[2..] == ["Thanks"]

    expect desk.redefine(1, "Small", `[{"min":1,"max":50}]`).status() == 204
    expect desk.sorted() == "Small: Acme | Large: Bolt | waiting:"
    expect acme.sees()[2..] == ["Thanks"] and bolt.sees()[2..] == ["Thanks", "Shall we meet?"]

    expect desk.remove(2).status() == 204
    _ = desk.redefine(1, "All", `[{"min":1}]`)
    expect desk.sorted() == "All: Acme Bolt | waiting:"
    expect bolt.sees()[2..] == ["Thanks", "Shall we meet?"]
    expect desk.add_group("Other").int_at("number") == 3
  })
}

test "a rule that every reply would fit, or that none could, is refused" {
  with_server(() => {
    desk = begin(sign_up("ann"))
    for rules in [`[{}]`, `[{"choice":"Maybe"}]`, `[{"min":2,"max":1}]`, `[{"wording":"..."}]`] {
      expect desk.add_group("Odd", rules).status() == 400
      expect desk.redefine(1, "Odd", rules).status() == 400
    }
  })
}

test "a question has at most 500 rules" {
  with_server(() => {
    desk = begin(sign_up("ann"))
    expect desk.add_group("Many", "[{List.filled(498, `{"min":1}`).join(",")}]").status() == 201
    expect desk.add_group("More", `[{"min":1}]`).text_at("error") == "too_many"
  })
}

test "a client who's moved back and forth gets each follow-up once" {
  with_server(() => {
    desk = begin(sign_up("ann"))
    acme = desk.hears("Acme", "Yes")
    _ = desk.follow_up(1, "Any changes?")
    _ = desk.follow_up(2, "Why not?")
    for group in [2, 1, 2, 1] {
      expect desk.put_in(group, desk.reply_of(acme)).status() == 204
    }

    expect acme.sees() == ["Will you renew?", "Yes", "Any changes?", "Why not?"]
  })
}

test "what the manager has placed or held stays there when the rules change" {
  with_server(() => {
    desk = begin(sign_up("ann"))
    (acme, bolt) = (desk.hears("Acme", "Yes"), desk.hears("Bolt", "Yes"))
    _ = desk.put_in(2, desk.reply_of(acme))
    expect desk.hold(desk.reply_of(bolt)).status() == 204
    _ = desk.redefine(2, "No", "[]")
    expect desk.sorted() == "Yes: | No: Acme | waiting: Bolt"

    _ = desk.remove(2)
    expect desk.sorted() == "Yes: | waiting: Acme Bolt"
    expect desk.get("/questions/1").text_at("waiting.0.reason") == "held"
  })
}

test "a move is refused if the client has written again, or the group is another question's" {
  with_server(() => {
    desk = begin(sign_up("ann"))
    acme = desk.hears("Acme", "I suppose so")
    seen = desk.reply_of(acme)
    acme.says("On second thoughts, we're leaving")
    expect desk.put_in(1, seen).text_at("error") == "stale_reply"

    _ = desk.follow_up(1, "Which plan?", ["PPO"])
    expect desk.put_in(3, desk.reply_of(acme)).text_at("error") == "stale_reply"
    expect acme.sees().size == 3
  })
}

test "a group learns from a correction only if it's asked to" {
  with_server(() => {
    desk = begin(sign_up("ann"))
    acme = desk.hears("Acme", "Sign us up")
    _ = desk.follow_up(1, "Any changes?")
    _ = desk.put_in(1, desk.reply_of(acme))
    bolt = desk.hears("Bolt", "Please sign me up")
    expect desk.sorted() == "Yes: Acme | No: | waiting: Bolt"

    _ = desk.put_in(1, desk.reply_of(acme), learn: true)
    expect bolt.sees()[2..] == ["Any changes?"]
    expect desk.hears("Crane", "sign us up!").sees()[2..] == ["Any changes?"]
  })
}

test "a group learns nothing from a reply that has no words" {
  with_choices(["Yes", "No"], desk => {
    acme = desk.hears("Acme", "...")
    expect desk.put_in(1, desk.reply_of(acme), learn: true).status() == 204
    expect acme.sees()[2..] == ["To Yes"]
    expect desk.get("/questions/1").int_at("groups.0.rules.size") == 1
    expect desk.outcome("...", "Bolt") == "fits_none"
  })
}

test "merged groups share their rules, their replies and a follow-up" {
  with_server(() => {
    desk = begin(sign_up("ann"))
    (acme, bolt) = (desk.hears("Acme", "Yes"), desk.hears("Bolt", "Call me"))
    crane = desk.hears("Crane", "Yes. No.")
    _ = desk.put_in(2, desk.reply_of(bolt))
    _ = desk.follow_up(1, "Shall we meet?", ["Monday"])
    expect desk.merge(1, into: 2).text_at("error") == "has_follow_up"
    for other in [1, 3] { expect desk.merge(1, into: other).status() == 400 }

    expect desk.merge(2, into: 1).status() == 204
    late = desk.hears("Dyer", "No")
    for employer in [acme, bolt, late] { expect employer.sees()[2..] == ["Shall we meet?"] }

    // Crane was in neither group, so their reply is only sorted again, and it isn't plain.
    expect desk.sorted() == "Yes: Acme Bolt Dyer | waiting: Crane"
    expect desk.reasons() == ["needs_check [1]"] and crane.sees().size == 2
  })
}

test "a retry of a removal gets the first response" {
  with_server(() => {
    desk = begin(sign_up("ann"))
    retrying = desk.manager.with_header("idempotency-key", "k")
    for _ in 0..2 {
      expect retrying.delete("{desk.path}/groups/1").status() == 204
    }

    expect desk.remove(1).status() == 404
  })
}
