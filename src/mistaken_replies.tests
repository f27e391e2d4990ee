// Replies that a careless reading would take for a different answer.
import server/scenarios
import ./people { begin, sign_up, with_server }

with scenarios

test "punctuation doesn't earn a client the follow-up for a number that they didn't write" {
  with_server(() => {
    desk = begin(sign_up("ann"), `{"text":"How much?"}`)
    _ = desk.follow_up(desk.add_group("Small", `[{"max":50}]`).int_at("number"), "Small")
    _ = desk.follow_up(desk.add_group("Large", `[{"min":51}]`).int_at("number"), "Large")
    expect desk.hears("Acme", "We have...120").sees()[2..] == ["Large"]
    expect desk.hears("Bolt", "We have--120").sees().size == 2
    expect desk.reasons() == ["needs_check [2]"]

    for text in ["10€50", "0,500", "-¥500"] { expect desk.hears(text, text).sees().size == 2 }
  })
}

test "a hedged reply waits, even if it names two choices that share a group" {
  with_server(() => {
    desk = begin(sign_up("ann"), `{"text":"Which plan?","choices":["Gold","Silver"]}`)
    _ = desk.merge(2, into: 1)
    _ = desk.hears("Acme", "Gold, Silver: neither")
    _ = desk.hears("Bolt", "Gold, Silver, but only if the price drops")
    _ = desk.hears("Crane", "Gold, Silver")
    expect desk.sorted() == "Gold: Crane | waiting: Acme Bolt"
  })
}

test "a reply isn't plain if it differs after an apostrophe, or opens with a question mark" {
  with_server(() => {
    desk = begin(sign_up("ann"))
    _ = desk.add_group("Referred", `[{"wording":"Ask O'Brien"},{"wording":"We have 1'200"}]`)
    _ = desk.follow_up(1, "Any changes?")
    _ = desk.follow_up(3, "We'll be in touch")
    texts = ["Ask O'Neil", "We have 1'900", "??? Yes", "We'll ask O’Brien"]
    expect texts.map(text => desk.hears(text, text).sees().size) == [2, 2, 2, 3]
  })
}
