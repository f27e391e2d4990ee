// Sorts a reply among groups that have these rules, and are numbered from 1.
fn place_of(text: Str, rules: [List<Rule>]) -> Place {
  groups = List.filled_by(rules.size, i => {
    (GroupNumber(i + 1), Group { question: QuestionNumber(1), name: "A group", rules: rules[i] })
  })

  sorter = Sorter(Question { text: "Will you renew?", choices: ["Yes", "No"] }, groups)
  sorter.place(sorter.read(text))
}

const first = GroupNumber(1)
const second = GroupNumber(2)

test "a reply is sorted only if it fits exactly one group" {
  rules: List<List<Rule>> = [[Rule { choice: "Yes" }], [Rule { choice: "No" }]]
  expect place_of("No, sorry", rules) == :sorted(second)
  expect place_of("Yes. No.", rules) == :unsorted([first, second])
  expect place_of("Call me", rules) == :unsorted([])
  expect place_of("Yes", []) == :unsorted([])
  expect place_of("Yes", [[]]) == :unsorted([])
}

test "fitting two rules of one group is fitting one group" {
  expect place_of("Yes", [[Rule { choice: "Yes" }, Rule { wording: "yes" }]]) == :sorted(first)
}

test "a range includes its ends, and has to hold every number in the reply" {
  rules: List<List<Rule>> = [[Rule { max: 50 }], [Rule { min: 50, max: 200 }]]
  expect place_of("49.9999", rules) == :sorted(first)
  expect place_of("50", rules) == :unsorted([first, second])
  expect place_of(each("200", "60 to 70"), rules) == :sorted(second)
  expect place_of(each("200.0001", "40 to 60", "lots"), rules) == :unsorted([])
}

test "a reply has to meet every part of a rule" {
  rules: List<List<Rule>> = [[Rule { choice: "Yes", min: 100 }]]
  expect place_of("Yes, for 120 staff", rules) == :sorted(first)
  expect place_of(each("Yes", "Yes, for 12 staff", "No, for 120 staff"), rules) == :unsorted([])
}
