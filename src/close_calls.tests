// Replies that differ by a word or a sign from one with another meaning, sent to the server.
import json
import server/scenarios
import ./people { Desk, add_with_follow_up, begin, sign_up, with_server }

with scenarios

// Begins a conversation. The group for each choice has a follow-up.
fn with_question(choices: [Str], scene: fn(Desk)) {
  with_server(() => {
    desk =
      begin(sign_up("ann"), json.object().put("text", "Well?").put("choices", choices).finish())
    for index, choice in choices { _ = desk.follow_up(index + 1, "To {choice}") }
    scene(desk)
  })
}

fn add_wording(desk: Desk, name: Str, example: Str) {
  add_with_follow_up(desk, name, "[{json.object().put("wording", example).finish()}]")
}

fn sort_by_wording(desk: Desk, replies: [Str]) -> Text {
  for index, text in replies { _ = desk.hears("{index + 1}", text) }
  _ = desk.post("/questions/1/sort", `{"by":"wording"}`)
  desk.sorted()
}

test "a no that lacks its comma isn't taken for a not" {
  with_question([], desk => {
    add_wording(desk, "Staying", "We are not cancelling")
    add_wording(desk, "Leaving", "We are cancelling")
    add_wording(desk, "Ending", "We will not renew")
    for text in [
      "No we are cancelling",
      "No thanks we are cancelling",
      "Nope we are cancelling",
      "No I want to renew",
      "No, we are cancelling",
    ] {
      expect desk.outcome(text) == "fits_none"
    }

    expect desk.outcome("We aren't cancelling") == "To Staying"
    expect desk.outcome("No renewal") == "To Ending"

    _ = desk.put_in(2, desk.reply_of(desk.hears("Acme", "No we are cancelling")), learn: true)
    expect desk.outcome("No we are cancelling", "Bolt") == "To Leaving"
    expect desk.outcome("We are not cancelling") == "To Staying"
  })
}

test "the choice No is stated with thanks, but not with other fillers" {
  with_question(["Yes", "No"], desk => {
    for text in ["No thanks", "No, thank you"] { expect desk.outcome(text) == "To No" }
    expect desk.outcome("No we will") == "fits_none"
  })
}

test "sorting by wording keeps a no that lacks its comma from its opposite" {
  with_question([], desk => {
    replies: [Str] = ["No we are cancelling", "We are not cancelling", "We aren't cancelling"]
    expect sort_by_wording(desk, replies) == "We aren't cancelling: 2 3 | waiting: 1"
  })
}

test "sorting by wording keeps those who cancel, or want more, from those who don't" {
  with_question([], desk => {
    replies: [Str] = [
      "The medical and dental plans",
      "Medical and dental plans, please",
      "We are cancelling the medical and dental plans",
      "We have cancelled the medical and dental plans",
      "Cancellation of the medical and dental plans",
      "We want more medical and dental plans",
    ]

    expect sort_by_wording(desk, replies) == "{replies[4]}: 3 4 5 | {replies[0]}: 1 2 | waiting: 6"
  })
}

test "a verb is the same word when it doubles its last letter, and no other is" {
  with_question([], desk => {
    add_wording(desk, "Cancel", "We will cancel")
    add_wording(desk, "Defer", "We will defer")
    add_wording(desk, "Transfer", "We are transferring")
    add_wording(desk, "Bill", "Please bill us")
    add_wording(desk, "Add", "Add dental")
    add_wording(desk, "File", "We are filing")
    for text in ["We are cancelling", "We have cancelled", "We are canceling"] {
      expect desk.outcome(text) == "To Cancel"
    }

    expect desk.outcome("We are deferring") == "To Defer"
    expect desk.outcome("We will transfer") == "To Transfer"
    expect desk.outcome("Billing, please") == "To Bill"
    expect desk.outcome("We are adding dental") == "To Add"
    expect desk.outcome("We are filling") == "fits_none"
  })
}

fn add_cut_and_rise(desk: Desk) {
  add_with_follow_up(desk, "Cut", `[{"max":-1}]`)
  add_with_follow_up(desk, "Rise", `[{"min":1}]`)
}

test "a true minus sign is its number's, and another dash may be a bullet" {
  with_question([], desk => {
    add_cut_and_rise(desk)
    for text in ["− 5%", "We want − 5%", "− $500", "-5%"] { expect desk.outcome(text) == "To Cut" }
    for text in ["- 5%", "We want – 5%", "— $500"] {
      expect desk.outcome(text) == "needs_check [2]"
    }

    for text in ["5%", "5% - thanks", "$45", "$ 45", "45 €"] {
      expect desk.outcome(text) == "To Rise"
    }
  })
}

// Leaves the question with none of the groups for its two choices.
fn remove_both_groups(desk: Desk) {
  for group in [1, 2] { expect desk.remove(group).status() == 204 }
}

test "a dash may part a choice from its number" {
  with_question(["Yes", "No"], desk => {
    remove_both_groups(desk)
    add_with_follow_up(desk, "Large", `[{"choice":"Yes","min":100}]`)
    expect desk.outcome("Yes - 120") == "To Large"
  })
}

test "a wording's currency has to be the reply's" {
  with_question([], desk => {
    add_wording(desk, "Sterling", "Please bill us in £")
    for text in ["Please bill us in €", "Please bill us in $", "Please bill us"] {
      expect desk.outcome(text) == "fits_none"
    }

    expect desk.outcome("Bill us in £, thanks") == "To Sterling"
  })
}

test "a choice's currency has to be the reply's" {
  with_question(["In £", "In $"], desk => {
    expect desk.outcome("In £, please") == "To In £"
    expect desk.outcome("In €") == "fits_none"
  })
}

test "a number's currency is ignored" {
  with_question(["$500", "$1,000"], desk => {
    for text in ["500", "$ 500"] { expect desk.outcome(text) == "To $500" }
  })
}

test "sorting by wording keeps pounds from euros" {
  with_question([], desk => {
    replies: [Str] = ["Please bill us in £", "Bill us in £", "Please bill us in €", "Bill us in €"]
    expect sort_by_wording(desk, replies) == "Bill us in £: 1 2 | Bill us in €: 3 4 | waiting:"
  })
}

test "the number in a choice isn't taken for the one that a range asks for" {
  with_question(["Tier 1", "Tier 2"], desk => {
    remove_both_groups(desk)
    add_with_follow_up(desk, "Small", `[{"choice":"Tier 2","min":1,"max":50}]`)
    add_with_follow_up(desk, "Large", `[{"choice":"Tier 2","min":51}]`)
    expect desk.outcome("Tier 2") == "fits_none"
    for text in ["Tier 2, 40", "Tier 2, 2"] { expect desk.outcome(text) == "To Small" }
    expect desk.outcome("Tier 2, 120") == "To Large"
    expect desk.outcome("Tier 2, about 120 staff") == "needs_check [4]"
  })
}

test "a range by itself counts the number in a choice" {
  with_question(["50", "100"], desk => {
    remove_both_groups(desk)
    add_with_follow_up(desk, "Small", `[{"min":1,"max":50}]`)
    expect desk.outcome("50") == "To Small"
  })
}
