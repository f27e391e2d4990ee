import server/scenarios
import ./main
import ./people { begin, sign_up }

with scenarios

fn with_server(scene: fn()) { scenarios.run(main.main, scene) }

test "a new group takes the waiting replies that fit it, and late ones" {
  with_server(() => {
    desk = begin(sign_up("ann"))
    _ = desk.hears("Acme", "Our premiums are too high")
    _ = desk.hears("Bolt", "The premiums aren't too high")
    expect desk.add_group("Price", `[{"wording":"Premium too high"}]`).int_at("number") == 3
    _ = desk.hears("Crane", "Premiums are way too high this year!")
    expect desk.sorted() == "Yes: | No: | Price: Acme Crane | waiting: Bolt"
  })
}

test "a group divides by number, and replies wait while its ranges overlap" {
  with_server(() => {
    desk = begin(sign_up("ann"), `{"text":"How many staff?"}`)
    _ = desk.add_group("All", `[{"min":1}]`)
    (acme, bolt) = (desk.hears("Acme", "About 12"), desk.hears("Bolt", "1,200 staff"))
    _ = desk.follow_up(1, "Thanks")
    _ = desk.add_group("Large", `[{"min":51}]`)
    _ = desk.follow_up(2, "Shall we meet?")
    expect desk.sorted() == "All: Acme | Large: | waiting: Bolt"
    expect bolt.sees()[2..] == ["Thanks"]

    expect desk.redefine(1, "Small", `[{"min":1,"max":50}]`).status() == 204
    expect desk.sorted() == "Small: Acme | Large: Bolt | waiting:"
    expect acme.sees()[2..] == ["Thanks"] and bolt.sees()[2..] == ["Thanks", "Shall we meet?"]

    expect desk.remove(2).status() == 204
    _ = desk.redefine(1, "All", `[{"min":1}]`)
    expect desk.sorted() == "All: Acme Bolt | waiting:"
    expect bolt.sees()[2..] == ["Thanks", "Shall we meet?"]
    expect desk.add_group("Other").int_at("number") == 3
  })
}

test "a rule that every reply would fit, or that none could, is refused" {
  with_server(() => {
    desk = begin(sign_up("ann"))
    for rules in [`[{}]`, `[{"choice":"Maybe"}]`, `[{"min":2,"max":1}]`, `[{"wording":"..."}]`] {
      expect desk.add_group("Odd", rules).status() == 400
      expect desk.redefine(1, "Odd", rules).status() == 400
    }
  })
}

test "a question has at most 500 rules" {
  with_server(() => {
    desk = begin(sign_up("ann"))
    expect desk.add_group("Many", "[{List.filled(498, `{"min":1}`).join(",")}]").status() == 201
    expect desk.add_group("More", `[{"min":1}]`).text_at("error") == "too_many"
  })
}
