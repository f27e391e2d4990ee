// Which replies get the follow-up of a group whose rule is a choice, and which wait.
import server/scenarios
import ./people { begin, sign_up, with_choices, with_server }

with scenarios

test "a choice with more to it waits to be checked" {
  with_server(() => {
    desk = begin(sign_up("ann"))
    _ = desk.follow_up(1, "To Yes")
    _ = desk.follow_up(2, "To No")
    for text in ["YES, please!", "Yes, we will"] { expect desk.outcome(text) == "To Yes" }
    expect desk.outcome("No, thank you") == "To No"

    waiting: [Str] = [
      "Yes, subject to board approval",
      "Yes, got your note. We are cancelling.",
      "No, we haven't decided yet",
      "Yes, if the price drops",
      "Yes. No.",
    ]

    outcomes = waiting.map(text => desk.outcome(text))
    expect outcomes == desk.reasons()
      and outcomes == [
        "needs_check [1]", "needs_check [1]", "needs_check [2]", "fits_none", "fits_several [1,2]",
      ]
  })
}

test "the choice No is stated with thanks, but not with other fillers" {
  with_choices(["Yes", "No"], desk => {
    for text in ["No thanks", "No, thank you"] { expect desk.outcome(text) == "To No" }
    expect desk.outcome("No we will") == "fits_none"
  })
}

test "a hedged reply waits, even if it names two choices that share a group" {
  with_server(() => {
    desk = begin(sign_up("ann"), `{"text":"Which plan?","choices":["Gold","Silver"]}`)
    _ = desk.merge(2, into: 1)
    _ = desk.hears("Acme", "Gold, Silver: neither")
    _ = desk.hears("Bolt", "Gold, Silver, but only if the price drops")
    _ = desk.hears("Crane", "Gold, Silver")
    expect desk.sorted() == "Gold: Crane | waiting: Acme Bolt"
  })
}

test "a choice's currency has to be the reply's" {
  with_choices(["In £", "In $"], desk => {
    expect desk.outcome("In £, please") == "To In £"
    expect desk.outcome("In €") == "fits_none"
  })
}

test "a number's currency is ignored" {
  with_choices(["$500", "$1,000"], desk => {
    for text in ["500", "$ 500", "£500"] { expect desk.outcome(text) == "To $500" }
  })
}
