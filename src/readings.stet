// Reading a thousand long replies takes too long for a change, which other writers wait for, so
// it's done beforehand.
import ./groups { Reader, Reading }
import ./state { QuestionKey, State }

// A reading is kept under the text that it's of, so it can't go stale or be given to another reply.
pub type Readings { reader: Reader? = none, by_text: Map<Text, Reading> = Map() }
  claim every text, reading in @by_text {
    @reader is some(reader) and identical(reader.reading_of(text), some(reading))
  }

pub fn Readings.new() -> Readings { Readings {} }

pub fn read_ahead(state: State, key: QuestionKey) -> Readings {
  question = state.questions.get(key) else return Readings()
  reader = Reader(question)
  var by_text = Map<Text, Reading>()
  for (answer_key, answer) in state.answers.all().under(key).to_list() {
    if not answer.place.is_automatic() { continue }
    text = state.reply(answer_key.2, answer.message)
    by_text[text] = reader.read(text)
  }

  Readings { reader, by_text }
}

// A reply that has come in since is read now.
pub fn Readings.of(self, reader: Reader, text: Str) -> Reading {
  claim identical(reader.reading_of(text), some(result))

  if @reader is some(used) and used == reader and @by_text.get(text) is some(reading) {
    return reading
  }

  reader.read(text)
}
