import ./groups { Group, GroupNumber, Sorter }
import ./question { Question }
import ./thread { QuestionNumber }

const open_question = Question { text: "What's on your mind?" }

fn readings(texts: [Str]) -> List<Reading> {
  texts.map(text => Sorter(open_question, []).read(text))
}

fn samples(texts: [Str]) -> List<Sample> {
  texts.map(text => Sample { text, reading: readings([text])[0] })
}

fn names(found: [Suggestion]) -> Text { found.map(suggestion => suggestion.name).join("|") }

test "the commonest wordings become groups, and a lone reply doesn't" {
  loose = samples([
    "Still shopping around",
    "Premiums are too high this year",
    "Call me",
    "Our premiums are way too high",
    "Shopping around",
    "Dental premiums too high",
  ])

  expect names(by_wording(loose, [], 5)) == "Our premiums are way too high|Shopping around"
  expect names(by_wording(loose, [], 1)) == "Our premiums are way too high"
  expect names(by_wording(loose, readings(["Premiums, too high"]), 5)) == "Shopping around"
  expect by_wording([], [], 5).is_empty()
}

test "numbers that are near each other become bands" {
  loose = samples(["12", "230 staff", "8", "48", "12", "55", "1,100", "1,400", "40 or 900", "many"])
  expect names(by_number(loose, [], 4)) == "8 to 12|48 to 55|230|1100 to 1400"
  expect names(by_number(loose, readings(["50"]), 2)) == "8 to 48|55 to 1400"
  expect names(by_number(samples(["-2.5%", "0", "0"]), [], 5)) == "-2.5|0"
  expect by_number([], [], 5).is_empty()
}

type Word = dental | vision | plan | cost | cancel | one | two | three | forty

fn sentence(words: [Word]) -> Text {
  "We "
    + words.first_items(4)
      .map(word => match word {
        :one => "1"
        :two => "2"
        :three => "3"
        :forty => "40"
        else => word.name
      })
      .join(" ")
}

test "a suggested group holds a loose reply, and takes no sorted one" (
  loose: List<List<Word>>,
  sorted: List<List<Word>>,
  is_by_number: Bool,
  fewer: Bool,
) {
  (loose_texts, sorted_texts) =
    (loose.map(words => sentence(words)), sorted.map(words => sentence(words)))
  (free, taken) =
    (samples(loose_texts.map(text => text[..])), readings(sorted_texts.map(text => text[..])))
  limit = if fewer { 1 } else { 3 }
  found = if is_by_number { by_number(free, taken, limit) } else { by_wording(free, taken, limit) }
  expect found.size <= limit
  for suggestion in found {
    group = Group { question: QuestionNumber(1), name: suggestion.name, rules: [suggestion.rule] }
    sorter = Sorter(open_question, [(GroupNumber(1), group)])
    expect free.any(sample => sorter.place(sample.reading) is :sorted(_))
    expect taken.all(reading => sorter.place(reading) == :unsorted([]))
  }
}
