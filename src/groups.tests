import ./question { Choices }

// Sorts a reply among groups that have these rules, and are numbered from 1.
fn place_of(text: Str, rules: [List<Rule>]) -> Place {
  groups = List.filled_by(rules.size, i => {
    (GroupNumber(i + 1), Group { question: QuestionNumber(1), name: "A group", rules: rules[i] })
  })

  sorter = Sorter(Question { text: "Will you renew?", choices: ["Yes", "No"] }, groups)
  sorter.place(sorter.read(text))
}

const first = GroupNumber(1)
const second = GroupNumber(2)

test "a reply is sorted only if it fits exactly one group" {
  rules: List<List<Rule>> = [[Rule { choice: "Yes" }], [Rule { choice: "No" }]]
  expect place_of("No, sorry", rules) == :sorted(second)
  expect place_of("Yes. No.", rules) == :unsorted([first, second])
  expect place_of("Call me", rules) == :unsorted([])
  expect place_of("Yes", []) == :unsorted([])
  expect place_of("Yes", [[]]) == :unsorted([])
}

test "fitting two rules of one group is fitting one group" {
  expect place_of("Yes", [[Rule { choice: "Yes" }, Rule { wording: "yes" }]]) == :sorted(first)
}

test "a range includes its ends, and has to hold every number in the reply" {
  rules: List<List<Rule>> = [[Rule { max: 50 }], [Rule { min: 50, max: 200 }]]
  expect place_of("49.9999", rules) == :sorted(first)
  expect place_of("50", rules) == :unsorted([first, second])
  expect place_of(each("200", "60 to 70"), rules) == :sorted(second)
  expect place_of(each("200.0001", "40 to 60", "lots"), rules) == :unsorted([])
}

test "a reply has to meet every part of a rule" {
  rules: List<List<Rule>> = [[Rule { choice: "Yes", min: 100 }]]
  expect place_of("Yes, for 120 staff", rules) == :sorted(first)
  expect place_of(each("Yes", "Yes, for 12 staff", "No, for 120 staff"), rules) == :unsorted([])
}

// Returns whether the reply is plain. It has to fit the group that has these rules.
fn is_plain_for(rules: [Rule], text: Str, choices: Choices = ["Yes", "No"]) -> Bool {
  group = Group { question: QuestionNumber(1), name: "A group", rules: copy rules }
  sorter = Sorter(Question { text: "Well?", choices }, [(first, group)])
  expect sorter.place(sorter.read(text)) == :sorted(first)
  sorter.is_plain(sorter.read(text))
}

test "a choice is plain with nothing but fillers beside it" {
  rules = [Rule { choice: "No" }]
  for text in ["no", "No thanks!", "Hi, no, thank you"] { expect is_plain_for(rules, text) }
  for text in ["No, sorry", "No, 12", "No, we won't", "No. No.", "No, 👍"] {
    expect not is_plain_for(rules, text)
  }
}

test "a choice isn't plain if a courtesy parts its no from the next word" {
  expect not is_plain_for([Rule { choice: "No change" }], "No please change", ["No change"])
}

test "a choice is plain whatever words it's made of" {
  offered: Choices = ["A", "We will", "Yes, with changes", "<50", "50", "Not sure?", "?"]
  for choice in offered { expect is_plain_for([Rule { choice }], choice, offered) }
  for choice in offered[..6] {
    expect is_plain_for([Rule { choice }], "Hello. {choice}, thanks", offered)
    expect not is_plain_for([Rule { choice }], "Undecided. {choice}", offered)
  }
}

test "a choice that's sent back as it was offered is always plain" (choice: Name) {
  expect is_plain_for([Rule { choice }], choice, [choice])
}

test "one number is plain, with or without a currency or percent sign" {
  rules = [Rule { max: 5_000 }]
  for text in ["45", "It's -2.5%", "45 %", "45％", "$1,200.50", "45 €", "¥500", "₹ 500", "45¢"] {
    expect is_plain_for(rules, text)
  }

  for text in ["45 staff", "40-60", "45, 45", "after 45", "No, 45", "#45", "45°", "45. And you?"] {
    expect not is_plain_for(rules, text)
  }
}

test "a choice and one number are plain in either order" {
  rules = [Rule { choice: "Yes", min: 100 }]
  for text in ["Yes, 120", "120%. Yes please"] { expect is_plain_for(rules, text) }
  for text in ["Yes, 120 staff", "120, yes, 120"] { expect not is_plain_for(rules, text) }

  // A number that's part of the choice isn't the one that the range asks for.
  tiered = [Rule { choice: "Tier 2", max: 50 }]
  expect is_plain_for(tiered, "Tier 2, 30", ["Tier 2"])
  expect is_plain_for(tiered, "30, tier 2", ["Tier 2"])
  expect not fits(tiered[0], "Tier 2", ["Tier 2"])
}

test "a wording is plain with the example's meaningful words, once each and in order" {
  rules = [Rule { wording: "We won't renew the dental plan" }]
  expect is_plain_for(rules, "Not renewing our dental plans, thanks")
  for text in [
    "Dental plan: won't renew",
    "Won't renew dental plan, dental",
    "Won't renew dental",
  ] {
    expect not is_plain_for(rules, text)
  }

  expect is_plain_for([Rule { wording: "We will" }], "we will!")
  expect not is_plain_for([Rule { wording: "We will" }], "Will we")
}

test "a reply is plain only by a rule that it fits" {
  rules = [Rule { choice: "Yes" }, Rule { choice: "Yes", min: 100 }]
  expect is_plain_for(rules, "Yes, 120")
  expect not is_plain_for(rules, "Yes, 12")
}

fn sorter_of(rule: Rule, choices: Choices) -> Sorter {
  group = Group { question: QuestionNumber(1), name: "A group", rules: [rule] }
  Sorter(Question { text: "Well?", choices }, [(first, group)])
}

fn fits(rule: Rule, text: Str, choices: Choices = []) -> Bool {
  sorter = sorter_of(rule, choices)
  sorter.place(sorter.read(text)) == :sorted(first)
}

// Returns whether a group with this rule would send its follow-up at once.
fn earns(rule: Rule, text: Str, choices: Choices = []) -> Bool {
  sorter = sorter_of(rule, choices)
  sorter.is_plain(sorter.read(text))
}

const leads: [Str] = ["", "We want ", "We want", "Hi, ", "(we)", "-", "−", "5%", "5 "]
const spaces: [Str] = ["", " ", "   ", "\t", "\u{a0}", "\n"]

type Positive = u16 where it > 0

fn amounts(whole: Positive) -> List<Text> {
  ["{whole}", "{whole}.5%", ".{whole % 100}1", "${whole}", "€ {whole}", "¥{whole}", "({whole}%)"]
}

test "a true minus sign before a number is never dropped, and spaces after it don't matter" (
  whole: Positive,
) {
  reader = Reader(Question { text: "Well?" })
  for lead in leads {
    for amount in amounts(whole) {
      for space in spaces {
        (signed, unsigned) = ("{lead}−{space}{amount}", "{lead} {amount}")
        expect reader.read(signed) == reader.read("{lead}−{amount}")
        expect not fits(Rule { min: 0 }, signed)
        expect not earns(Rule { wording: unsigned }, signed)

        // Wordings are alike however often a word is repeated, and a minus sign may be one.
        expect not fits(Rule { wording: unsigned.replace("−", "") }, signed)
        expect not fits(Rule { choice: unsigned }, signed, [unsigned])
      }
    }
  }
}

test "any other dash before a number is its minus, or keeps it from being plain for a range" (
  whole: Positive,
) {
  for lead in ["", "We want ", "We want", "Hi, ", "(we)"] {
    for dash in ["-", "–", "—", "--"] {
      for amount in amounts(whole) {
        for space in spaces {
          expect not earns(Rule { min: 0 }, "{lead}{dash}{space}{amount}")
        }
      }
    }
  }
}

test "a dash that may be a bullet doesn't change what fits, or what's plain for other rules" (
  whole: Positive,
) {
  for dash in ["- ", "– ", "—", "--"] {
    for amount in amounts(whole) {
      expect fits(Rule { min: 0 }, "{dash}{amount}")
      expect earns(Rule { wording: amount }, "{dash}{amount}")
      expect earns(Rule { choice: amount }, "{dash}{amount}", [amount])
      expect earns(Rule { choice: "Yes", min: 0 }, "Yes {dash}{amount}", ["Yes"])
    }
  }
}

test "a dash that isn't before a number leaves it plain" {
  dash = each("-", "–", "—", "−")
  expect earns(Rule { min: 1 }, each("Hi {dash} we have 45", "45 {dash} thanks", "45 {dash}"))
}

const currencies: [Str] = ["£", "€", "$", "¥", "₹"]

// Each has a place for a sign that's beside no number, and any number is written as N.
const lone_places: [Str] = [
  "_",
  "Bill us in _",
  "_ for the medical and dental plans",
  "Bill in US_",
  "Bill_us",
  "Bill Q3 _",
  "N in _",
  "_ for N",
  "_, N",
  "N. _",
  "_\nN",
  "_/N",
  "_ $N",
  "N% _",
]

test "a currency sign that's beside no number is never dropped" (whole: Positive) {
  for place in lone_places {
    text = place.replace("N", "{whole}")
    for sign in currencies {
      signed = text.replace("_", sign)
      expect earns(Rule { wording: signed }, "Thanks, {signed}")
      expect earns(Rule { choice: signed }, "Thanks, {signed}", [signed])
      expect not earns(Rule { min: 0 }, signed)
      expect not earns(Rule { choice: "Yes" }, "Yes, {signed}", ["Yes"])
      expect not earns(Rule { choice: "Yes", min: 0 }, "Yes, {signed}", ["Yes"])
      for other in currencies.filter(other => other != sign) + [" "] {
        example = "Thanks, {text.replace("_", other)}"
        expect not fits(Rule { wording: example }, signed)
        expect not earns(Rule { choice: example }, signed, [example])
      }
    }
  }
}

test "a currency sign that's beside a number is that number's" (whole: Positive) {
  for number in ["{whole}", "-{whole}", "−{whole}.5", ".{whole % 100}1", "1,{whole % 900 + 100}"] {
    for sign in currencies {
      for space in ["", " ", "  ", "\u{a0}"] {
        for text in ["{sign}{space}{number}", "{number}{space}{sign}"] {
          expect earns(Rule { max: 100_000 }, "It's {text}, thanks")
          expect earns(Rule { choice: "Yes", max: 100_000 }, "Yes, {text}", ["Yes"])
          expect earns(Rule { wording: number }, text) == (sign is "£" | "€" | "$")
        }
      }
    }
  }
}

// With so few, a choice's numbers are often the same as the others, or as the ends of the range.
type Digit = Int where 0 <= it <= 5
type Digits = List<Digit> where it.size <= 3

test "a choice and a range go by just the numbers that are outside the choice" (
  own: Digit,
  others: Digits,
  at: u8,
  low: Digit,
  high: Digit,
) {
  are_in_range = not others.is_empty() and others.all(number => low <= number <= high)
  (min, max) = (Number.read("{low}"), Number.read("{high}"))
  for form in ["Tier N", "N to 9 staff", "Plan B (N)", "Over N", "Plan Nk", "Gold"] {
    choice = form.replace("N", "{own}")
    var said = others.map(number => "{number}")
    said.insert(Int(at) % (said.size + 1), choice)
    for text in [said.join(", "), "{said.join(" please. ")}. {choice}"] {
      expect fits(Rule { choice, min, max }, text, [choice, "Other"]) == are_in_range
    }

    expect earns(Rule { choice, min, max }, said.join(", "), [choice])
      == (are_in_range and others.size == 1)

    // A range by itself knows nothing of choices.
    expect fits(Rule { min, max }, said.join(", "), [choice])
      == fits(Rule { min, max }, said.join(", "))
  }
}

test "a choice that's just a number is one of the reply's numbers, and not all that equal it" {
  rule = Rule { choice: "50", min: 1 }
  expect not fits(rule, each("50", "$50, thanks"), ["50"])
  expect earns(rule, each("50, 7", "7, 50", "50, 50"), ["50"])
}

test "a choice with no number of its own may still make another unclear" {
  expect not fits(Rule { choice: "Down", min: 1 }, "Down, 5%", ["Down"])
}
