import ./question { Choices }

const first = GroupNumber(1)
const second = GroupNumber(2)

// Sorts a reply among groups that have these rules, and are numbered from 1. Returns where it goes,
// and whether it's plain.
fn sort(text: Str, rules: [List<Rule>], choices: Choices) -> (Place, Bool) {
  groups = List.filled_by(rules.size, i => {
    (GroupNumber(i + 1), Group { question: QuestionNumber(1), name: "A group", rules: rules[i] })
  })

  sorter = Sorter(Question { text: "Well?", choices }, groups)
  reading = sorter.read(text)
  (sorter.place(reading), sorter.is_plain(reading))
}

fn place_of(text: Str, rules: [List<Rule>]) -> Place { sort(text, rules, ["Yes", "No"]).0 }

// Returns whether the reply is plain. It has to fit the group that has these rules.
fn is_plain_for(rules: List<Rule>, text: Str, choices: Choices = ["Yes", "No"]) -> Bool {
  (place, is_plain) = sort(text, [rules], choices)
  expect place == :sorted(first)
  is_plain
}

pub fn fits(rule: Rule, text: Str, choices: Choices = []) -> Bool {
  sort(text, [[rule]], choices).0 == :sorted(first)
}

// Returns whether a group with this rule would send its follow-up at once.
pub fn earns(rule: Rule, text: Str, choices: Choices = []) -> Bool {
  sort(text, [[rule]], choices).1
}

test "a reply is sorted only if it fits exactly one group" {
  rules: List<List<Rule>> = [[Rule { choice: "Yes" }], [Rule { choice: "No" }]]
  expect place_of("No, sorry", rules) == :sorted(second)
  expect place_of("Yes. No.", rules) == :unsorted([first, second])
  expect place_of("Call me", rules) == :unsorted([])
  expect place_of("Yes", []) == :unsorted([])
  expect place_of("Yes", [[]]) == :unsorted([])
}

test "fitting two rules of one group is fitting one group" {
  expect place_of("Yes", [[Rule { choice: "Yes" }, Rule { wording: "yes" }]]) == :sorted(first)
}

test "a range includes its ends, and has to hold every number in the reply" {
  rules: List<List<Rule>> = [[Rule { max: 50 }], [Rule { min: 50, max: 200 }]]
  expect place_of("49.9999", rules) == :sorted(first)
  expect place_of("50", rules) == :unsorted([first, second])
  expect place_of(each("200", "60 to 70"), rules) == :sorted(second)
  expect place_of(each("200.0001", "40 to 60", "lots"), rules) == :unsorted([])
}

test "a reply has to meet every part of a rule" {
  rules: List<List<Rule>> = [[Rule { choice: "Yes", min: 100 }]]
  expect place_of("Yes, for 120 staff", rules) == :sorted(first)
  expect place_of(each("Yes", "Yes, for 12 staff", "No, for 120 staff"), rules) == :unsorted([])
}

test "a choice is plain with nothing but fillers beside it" {
  rules: List<Rule> = [Rule { choice: "No" }]
  for text in ["no", "No thanks!", "Hi, no, thank you"] { expect is_plain_for(rules, text) }
  for text in ["No, sorry", "No, 12", "No, we won't", "No. No.", "No, 👍"] {
    expect not is_plain_for(rules, text)
  }
}

test "a choice isn't plain if a courtesy parts its no from the next word" {
  expect not is_plain_for([Rule { choice: "No change" }], "No please change", ["No change"])
}

test "a choice is plain whatever words it's made of" {
  offered: Choices = ["A", "We will", "Yes, with changes", "<50", "50", "Not sure?", "?"]
  for choice in offered { expect is_plain_for([Rule { choice }], choice, offered) }
  for choice in offered[..6] {
    expect is_plain_for([Rule { choice }], "Hello. {choice}, thanks", offered)
    expect not is_plain_for([Rule { choice }], "Undecided. {choice}", offered)
  }
}

test "a choice that's sent back as it was offered is always plain" (choice: Name) {
  expect is_plain_for([Rule { choice }], choice, [choice])
}

test "one number is plain, with or without a currency or percent sign" {
  rules: List<Rule> = [Rule { max: 5_000 }]
  for text in ["45", "It's -2.5%", "45 %", "45％", "$1,200.50", "45 €", "¥500", "₹ 500", "45¢"] {
    expect is_plain_for(rules, text)
  }

  for text in ["45 staff", "40-60", "45, 45", "after 45", "No, 45", "#45", "45°", "45. And you?"] {
    expect not is_plain_for(rules, text)
  }
}

test "a choice and one number are plain in either order" {
  rules: List<Rule> = [Rule { choice: "Yes", min: 100 }]
  for text in ["Yes, 120", "120%. Yes please"] { expect is_plain_for(rules, text) }
  for text in ["Yes, 120 staff", "120, yes, 120"] { expect not is_plain_for(rules, text) }

  // A number that's part of the choice isn't the one that the range asks for.
  tiered: List<Rule> = [Rule { choice: "Tier 2", max: 50 }]
  expect is_plain_for(tiered, "Tier 2, 30", ["Tier 2"])
  expect is_plain_for(tiered, "30, tier 2", ["Tier 2"])
  expect not fits(tiered[0], "Tier 2", ["Tier 2"])
}

test "a wording is plain with the example's meaningful words, once each and in order" {
  rules: List<Rule> = [Rule { wording: "We won't renew the dental plan" }]
  expect is_plain_for(rules, "Not renewing our dental plans, thanks")
  for text in [
    "Dental plan: won't renew",
    "Won't renew dental plan, dental",
    "Won't renew dental",
  ] {
    expect not is_plain_for(rules, text)
  }

  expect is_plain_for([Rule { wording: "We will" }], "we will!")
  expect not is_plain_for([Rule { wording: "We will" }], "Will we")
}

test "a reply is plain only by a rule that it fits" {
  rules: List<Rule> = [Rule { choice: "Yes" }, Rule { choice: "Yes", min: 100 }]
  expect is_plain_for(rules, "Yes, 120")
  expect not is_plain_for(rules, "Yes, 12")
}

// With so few, a choice's numbers are often the same as the others, or as the ends of the range.
type Digit = Int where 0 <= it <= 5
type Digits = List<Digit> where it.size <= 3

test "a choice and a range go by just the numbers that are outside the choice" (
  own: Digit,
  others: Digits,
  at: u8,
  low: Digit,
  high: Digit,
) {
  are_in_range = not others.is_empty() and others.all(number => low <= number <= high)
  (min, max) = (Number.read("{low}"), Number.read("{high}"))
  for form in ["Tier N", "N to 9 staff", "Plan B (N)", "Over N", "Plan Nk", "Gold"] {
    choice = form.replace("N", "{own}")
    var said = others.map(number => "{number}")
    said.insert(Int(at) % (said.size + 1), choice)
    for text in [said.join(", "), "{said.join(" please. ")}. {choice}"] {
      expect fits(Rule { choice, min, max }, text, [choice, "Other"]) == are_in_range
    }

    expect earns(Rule { choice, min, max }, said.join(", "), [choice])
      == (are_in_range and others.size == 1)

    // A range by itself knows nothing of choices.
    expect fits(Rule { min, max }, said.join(", "), [choice])
      == fits(Rule { min, max }, said.join(", "))
  }
}

test "a choice that's just a number is one of the reply's numbers, and not all that equal it" {
  rule = Rule { choice: "50", min: 1 }
  expect not fits(rule, each("50", "$50, thanks"), ["50"])
  expect earns(rule, each("50, 7", "7, 50", "50, 50"), ["50"])
}

test "a choice with no number of its own may still make another unclear" {
  expect not fits(Rule { choice: "Down", min: 1 }, "Down, 5%", ["Down"])
}
