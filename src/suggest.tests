import json
import server/scenarios
import ./groups { Group, GroupNumber, Sorter }
import ./people { Desk, begin, sign_up, with_choices, with_server }
import ./question { Question }
import ./thread { QuestionNumber }

const open_question = Question { text: "What's on your mind?" }

fn readings(texts: [Str]) -> List<Reading> {
  texts.map(text => Sorter(open_question, []).read(text))
}

fn samples(texts: [Str]) -> List<Sample> {
  texts.map(text => Sample { text, reading: readings([text])[0] })
}

fn names(found: [Suggestion]) -> Text { found.map(suggestion => suggestion.name).join("|") }

test "the commonest wordings become groups, and a lone reply doesn't" {
  loose = samples([
    "Still shopping around",
    "Premiums are too high this year",
    "Call me",
    "Our premiums are way too high",
    "Shopping around",
    "Dental premiums too high",
  ])

  expect names(by_wording(loose, [], 5)) == "Our premiums are way too high|Shopping around"
  expect names(by_wording(loose, [], 1)) == "Our premiums are way too high"
  expect names(by_wording(loose, readings(["Premiums, too high"]), 5)) == "Shopping around"
  expect by_wording([], [], 5).is_empty()
}

test "numbers that are near each other become bands" {
  loose = samples(["12", "230 staff", "8", "48", "12", "55", "1,100", "1,400", "40 or 900", "many"])
  expect names(by_number(loose, [], 4)) == "8 to 12|48 to 55|230|1100 to 1400"
  expect names(by_number(loose, readings(["50"]), 2)) == "8 to 48|55 to 1400"
  expect names(by_number(samples(["-2.5%", "0", "0"]), [], 5)) == "-2.5|0"
  expect by_number([], [], 5).is_empty()
}

type Word = dental | vision | plan | cost | cancel | one | two | three | forty

fn sentence(words: [Word]) -> Text {
  "We "
    + words.first_items(4)
      .map(word => match word {
        :one => "1"
        :two => "2"
        :three => "3"
        :forty => "40"
        else => word.name
      })
      .join(" ")
}

test "a suggested group holds a loose reply, and takes no sorted one" (
  loose: List<List<Word>>,
  sorted: List<List<Word>>,
  is_by_number: Bool,
  fewer: Bool,
) {
  (loose_texts, sorted_texts) =
    (loose.map(words => sentence(words)), sorted.map(words => sentence(words)))
  (free, taken) =
    (samples(loose_texts.map(text => text[..])), readings(sorted_texts.map(text => text[..])))
  limit = if fewer { 1 } else { 3 }
  found = if is_by_number { by_number(free, taken, limit) } else { by_wording(free, taken, limit) }
  expect found.size <= limit
  for suggestion in found {
    group = Group { question: QuestionNumber(1), name: suggestion.name, rules: [suggestion.rule] }
    sorter = Sorter(open_question, [(GroupNumber(1), group)])
    expect free.any(sample => sorter.place(sample.reading) is :sorted(_))
    expect taken.all(reading => sorter.place(reading) == :unsorted([]))
  }
}

test "the service finds groups among the replies that fit none" with scenarios {
  with_server(() => {
    desk = begin(sign_up("ann"))
    replies = ["Yes", "Too expensive", "It's far too expensive!", "Call me", "We're 40 now", "45"]
    for index, text in replies { _ = desk.hears("C{index}", text) }
    expect desk.post("/questions/1/sort", `{"by":"wording"}`).body == `{"added":[3]}`
    expect desk.post("/questions/1/sort", `{"by":"wording"}`).body == `{"added":[]}`
    expect desk.post("/questions/1/sort", `{"by":"number","groups":1}`).body == `{"added":[4]}`
    expect desk.sorted() == "Yes: C0 | No: | Too expensive: C1 C2 | 40 to 45: C4 C5 | waiting: C3"
  })
}

test "a group that the service finds doesn't take a reply that needs a check" with scenarios {
  with_server(() => {
    desk = begin(sign_up("ann"))
    _ = desk.follow_up(1, "To Yes")
    expect desk.outcome("Yes, 20") == "needs_check [1]"
    for text in ["10", "30"] { expect desk.outcome(text) == "fits_none" }
    _ = desk.post("/questions/1/sort", `{"by":"number","groups":1}`)
    expect desk.reasons() == ["needs_check [1]", "fits_none"]
  })
}

fn sort_by_wording(desk: Desk, replies: [Str]) -> Text {
  for index, text in replies { _ = desk.hears("{index + 1}", text) }
  _ = desk.post("/questions/1/sort", `{"by":"wording"}`)
  desk.sorted()
}

test "sorting by wording keeps a no that lacks its comma from its opposite" with scenarios {
  with_choices([], desk => {
    replies: [Str] = ["No we are cancelling", "We are not cancelling", "We aren't cancelling"]
    expect sort_by_wording(desk, replies) == "We aren't cancelling: 2 3 | waiting: 1"
  })
}

test "sorting by wording keeps those who cancel, or want more, from those who don't"
    with scenarios {
  with_choices([], desk => {
    replies: [Str] = [
      "The medical and dental plans",
      "Medical and dental plans, please",
      "We are cancelling the medical and dental plans",
      "We have cancelled the medical and dental plans",
      "Cancellation of the medical and dental plans",
      "We want more medical and dental plans",
    ]

    expect sort_by_wording(desk, replies) == "{replies[4]}: 3 4 5 | {replies[0]}: 1 2 | waiting: 6"
  })
}

test "sorting by wording keeps pounds from euros" with scenarios {
  with_choices([], desk => {
    replies: [Str] = ["Please bill us in £", "Bill us in £", "Please bill us in €", "Bill us in €"]
    expect sort_by_wording(desk, replies) == "Bill us in £: 1 2 | Bill us in €: 3 4 | waiting:"
  })
}

test "the groups that are found may overlap, which can leave one with a single reply"
    with scenarios {
  with_choices([], desk => {
    replies: [Str] = [
      "The price is high",
      "The dental price is high",
      "The dental price is high this year",
      "The dental price is high again this year",
      "The vision price is high",
      "The vision price is high this year",
      "The vision price is high again this year",
    ]

    expect sort_by_wording(desk, replies)
      == "{replies[0]}: 1 | {replies[2]}: 3 4 | {replies[5]}: 6 7 | waiting: 2 5"
    expect desk.reasons() == ["fits_several [1,2]", "fits_several [1,3]"]
  })
}

test "sorting may be asked for 1 to 20 groups" with scenarios {
  with_choices([], desk => {
    for (groups, status) in [(0, 400), (1, 200), (20, 200), (21, 400)] {
      body = json.object().put("by", "wording").put("groups", groups).finish()
      expect desk.post("/questions/1/sort", body).status() == status
    }
  })
}
