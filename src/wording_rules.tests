// Which replies get the follow-up of a group whose rule is a wording, and which wait.
import json
import server/scenarios
import ./people { Desk, add_with_follow_up, begin, sign_up, with_choices, with_server }

with scenarios

fn add_wording(desk: Desk, name: Str, example: Str) {
  add_with_follow_up(desk, name, "[{json.object().put("wording", example).finish()}]")
}

test "a wording with other words, or in another order, waits to be checked" {
  with_server(() => {
    desk = begin(sign_up("ann"), `{"text":"What are your plans?"}`)
    add_with_follow_up(desk, "Renew", `[{"wording":"We will renew the medical plan"}]`)
    add_with_follow_up(desk, "Dental", `[{"wording":"Keep dental and drop vision"}]`)
    add_with_follow_up(desk, "Price", `[{"wording":"The premiums are too high"}]`)
    expect desk.outcome("Please keep dental, drop vision.") == "To Dental"
    expect desk.outcome("Premiums are way too high!") == "To Price"

    expect desk.outcome("We are unable to renew the medical plan") == "needs_check [1]"
    expect desk.outcome("Drop dental and keep vision") == "needs_check [2]"
    expect desk.outcome("Our premium is too high this year") == "needs_check [3]"
    expect desk.reasons() == ["needs_check [1]", "needs_check [2]", "needs_check [3]"]
  })
}

test "a reply isn't plain if it differs after an apostrophe, or opens with a question mark" {
  with_server(() => {
    desk = begin(sign_up("ann"))
    _ = desk.add_group("Referred", `[{"wording":"Ask O'Brien"},{"wording":"We have 1'200"}]`)
    _ = desk.follow_up(1, "Any changes?")
    _ = desk.follow_up(3, "We'll be in touch")
    texts = ["Ask O'Neil", "We have 1'900", "??? Yes", "We'll ask O’Brien"]
    expect texts.map(text => desk.hears(text, text).sees().size) == [2, 2, 2, 3]
  })
}

test "a no that lacks its comma isn't taken for a not" {
  with_choices([], desk => {
    add_wording(desk, "Staying", "We are not cancelling")
    add_wording(desk, "Leaving", "We are cancelling")
    add_wording(desk, "Ending", "We will not renew")
    for text in [
      "No we are cancelling",
      "No thanks we are cancelling",
      "Nope we are cancelling",
      "No I want to renew",
      "No, we are cancelling",
    ] {
      expect desk.outcome(text) == "fits_none"
    }

    expect desk.outcome("We aren't cancelling") == "To Staying"
    expect desk.outcome("No renewal") == "To Ending"

    _ = desk.put_in(2, desk.reply_of(desk.hears("Acme", "No we are cancelling")), learn: true)
    expect desk.outcome("No we are cancelling", "Bolt") == "To Leaving"
    expect desk.outcome("We are not cancelling") == "To Staying"
  })
}

test "a verb is the same word when it doubles its last letter, and no other is" {
  with_choices([], desk => {
    add_wording(desk, "Cancel", "We will cancel")
    add_wording(desk, "Defer", "We will defer")
    add_wording(desk, "Transfer", "We are transferring")
    add_wording(desk, "Bill", "Please bill us")
    add_wording(desk, "Add", "Add dental")
    add_wording(desk, "File", "We are filing")
    for text in ["We are cancelling", "We have cancelled", "We are canceling"] {
      expect desk.outcome(text) == "To Cancel"
    }

    expect desk.outcome("We are deferring") == "To Defer"
    expect desk.outcome("We will transfer") == "To Transfer"
    expect desk.outcome("Billing, please") == "To Bill"
    expect desk.outcome("We are adding dental") == "To Add"
    expect desk.outcome("We are filling") == "fits_none"
  })
}

test "a wording's currency has to be the reply's" {
  with_choices([], desk => {
    add_wording(desk, "Sterling", "Please bill us in £")
    for text in ["Please bill us in €", "Please bill us in $", "Please bill us"] {
      expect desk.outcome(text) == "fits_none"
    }

    expect desk.outcome("Bill us in £, thanks") == "To Sterling"
  })
}

test "tense is ignored, and a no just before its word denies it" {
  with_choices([], desk => {
    add_wording(desk, "Ending", "We will not renew")
    add_wording(desk, "Staying", "We are not cancelling")
    expect desk.outcome("We haven't renewed") == "To Ending"
    expect desk.outcome("No cancel it") == "To Staying"
  })
}
