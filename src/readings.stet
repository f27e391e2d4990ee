// Reading a thousand long replies takes too long for a change, which other writers wait for, so
// it's done beforehand.
import server/http { Request, SignedIn }
import ./access
import ./groups { GroupNumber, Reader, Reading }
import ./state { QuestionKey, State, database }
import ./thread { QuestionNumber }

// A reading is kept under the text that it's of, so it can't go stale or be given to another reply.
pub type Readings { reader: Reader? = none, by_text: Map<Text, Reading> = Map() }
  claim every text, reading in @by_text {
    @reader is some(reader) and identical(reader.reading_of(text), some(reading))
  }

pub fn Readings.new() -> Readings { Readings {} }

pub fn read_ahead(state: State, key: QuestionKey) -> Readings {
  question = state.questions.get(key) else return Readings()
  reader = Reader(question)
  var by_text = Map<Text, Reading>()
  for (answer_key, answer) in state.answers.all().under(key).to_list() {
    if not answer.place.is_automatic() { continue }
    text = state.reply(answer_key.2, answer.message)
    by_text[text] = reader.read(text)
  }

  Readings { reader, by_text }
}

// A route calls this, or the next, before its write. Only the conversation's manager may.
pub fn read_ahead_for_question(
  caller: SignedIn<Text>,
  request: Request,
  id: Str,
  question: QuestionNumber,
) -> Readings {
  database.read(request, state => {
    read_ahead(state, (access.managed(state, caller, id).id, question))
  })
}

// A missing group is left for the write to refuse, since this may be a retry of its removal.
pub fn read_ahead_for_group(
  caller: SignedIn<Text>,
  request: Request,
  id: Str,
  group: GroupNumber,
) -> Readings {
  database.read(request, state => {
    conversation = access.managed(state, caller, id)
    row = state.groups.get((conversation.id, group)) else return Readings()
    read_ahead(state, (conversation.id, row.question))
  })
}

// A reply that has come in since is read now.
pub fn Readings.of(self, reader: Reader, text: Str) -> Reading {
  claim identical(reader.reading_of(text), some(result))

  if @reader is some(used) and used == reader and @by_text.get(text) is some(reading) {
    return reading
  }

  reader.read(text)
}
