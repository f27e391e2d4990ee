// The service's own sorting sends a follow-up only for a plain reply.
import server/scenarios
import ./people { ask_for_size, begin, sign_up, with_server }

with scenarios

test "any reply joins a group that has no follow-up, and stays once one is written" {
  with_server(() => {
    desk = begin(sign_up("ann"))
    acme = desk.hears("Acme", "Yes, see you in March")
    expect desk.sorted() == "Yes: Acme | No: | waiting:"
    _ = desk.follow_up(1, "To Yes")
    _ = desk.add_group("Other")
    expect desk.sorted() == "Yes: Acme | No: | Other: | waiting:"
    expect acme.sees()[2..] == ["To Yes"]
  })
}

test "redefining a group sends its follow-up only for the plain replies" {
  with_server(() => {
    desk = ask_for_size()
    _ = desk.follow_up(1, "To Small")
    (acme, bolt) = (desk.hears("Acme", "60"), desk.hears("Bolt", "Call me on 60"))
    expect desk.reasons() == ["fits_none", "fits_none"]
    _ = desk.redefine(1, "Small", `[{"min":1,"max":100}]`)
    expect acme.sees()[2..] == ["To Small"] and bolt.sees().size == 2
    expect desk.reasons() == ["needs_check [1]"]
  })
}

test "a merge brings along a reply that isn't plain" {
  with_server(() => {
    desk = ask_for_size()
    _ = desk.follow_up(1, "To Small")
    _ = desk.add_group("Medium", `[{"min":51,"max":200}]`)
    acme = desk.hears("Acme", "About 120 employees")
    expect desk.sorted() == "Small: | Medium: Acme | waiting:"
    expect desk.merge(2, into: 1).status() == 204
    expect desk.sorted() == "Small: Acme | waiting:"
    expect acme.sees()[2..] == ["To Small"]
    expect desk.get("/questions/1").json_at("groups.0.replies.0.by_hand") == "false"
  })
}

test "any reply joins a group whose follow-up its client has had" {
  with_server(() => {
    desk = begin(sign_up("ann"))
    _ = desk.follow_up(1, "Which plan?", ["PPO"])
    _ = desk.reuse(3, question: 2)
    acme = desk.hears("Acme", "Yes")
    acme.says("PPO, same as last year")
    expect desk.sorted(2) == "PPO: Acme | waiting:" and acme.sees().size == 4
  })
}

test "a reply that needs a check is sorted again when the groups change" {
  with_server(() => {
    desk = ask_for_size()
    _ = desk.follow_up(1, "To Small")
    acme = desk.hears("Acme", "12 staff")
    _ = desk.add_group("Tiny", `[{"max":20}]`)
    expect desk.reasons() == ["fits_several [1,2]"]
    _ = desk.remove(2)
    expect desk.reasons() == ["needs_check [1]"] and acme.sees().size == 2

    _ = desk.put_in(1, desk.reply_of(desk.hears("Bolt", "We have 12 staff")), learn: true)
    expect desk.sorted() == "Small: Acme Bolt | waiting:"
    expect acme.sees()[2..] == ["To Small"]
  })
}

test "rewriting a follow-up doesn't send it for a reply that needs a check" {
  with_server(() => {
    desk = ask_for_size()
    _ = desk.follow_up(1, "To Small")
    acme = desk.hears("Acme", "Back on Jan 15")
    _ = desk.withdraw(1)
    expect desk.follow_up(1, "To Small, without the typo").int_at("sent") == 0
    expect desk.reasons() == ["needs_check [1]"] and acme.sees().size == 2
  })
}
