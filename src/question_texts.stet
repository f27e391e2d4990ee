// Fixing a question's text, and keeping the texts of a conversation's questions apart.
import error
import ./access { ManagedQuestion }
import ./promises
import ./question { LongText, Question, fingerprint }
import ./state { QuestionKey, State }
import ./thread { QuestionNumber }

// Gives the question this text from now on. Whoever was sent it keeps the text that they were sent.
pub fn fix(edit state: State, managed: ManagedQuestion, text: LongText) {
  claim promises.are_kept(old state, state)
  claim if fails { identical(state, old state) }

  // The question has that text, and the same choices. No other question changes.
  claim if succeeds {
    (old state).questions.row(managed.key) is some(was)
      and state.questions.row(managed.key) is some(now)
      and now.text == text
      and now.choices == was.choices
  }

  claim every other: QuestionKey {
    other == managed.key or identical(state.questions.row(other), (old state).questions.row(other))
  }

  // Nothing is sent, no reply moves, and no group changes.
  claim identical(state, State {
    ..old state,
    questions: state.questions,
    earlier_texts: state.earlier_texts,
  })

  was = state.question(managed.key.0, managed.key.1)
  if text == was.text { return }

  check_is_free(state, managed.key, text)
  state.earlier_texts.insert((managed.key.0, managed.key.1, was.revision), was.text)
  state.questions.put(managed.key, Question { ..was, text, revision: was.revision + 1 })
}

// Fails unless the question with this key may have that text. Under a second number, the same words
// could reach a client twice.
pub fn check_is_free(state: State, key: QuestionKey, text: Str) {
  (conversation, number) = key
  if state.questions.find(it => it.text, (conversation, fingerprint(text))) is some(((_, same), _))
      and same != number {
    fail error.conflict(
      "question {Int(same)} has this text: send that, or reword this",
      code: "already_written",
    )
  }

  if sent_before_fix(state, key, text) is some(same) {
    fail error.conflict(
      "question {Int(same)} was sent with this text before it was fixed: reword this",
      code: "already_written",
    )
  }
}

// Returns another question that had this text when it was sent to a client who hasn't had this one.
fn sent_before_fix(state: State, key: QuestionKey, text: Str) -> QuestionNumber? {
  (conversation, number) = key
  matches =
    state.earlier_texts.all_with_key(it => it.text, (conversation, fingerprint(text))).keys()
  others = Set.of(
    matches.filter(earlier => earlier.1 != number).map(((_, other, revision)) => (other, revision))
  )
  if others.is_empty() { return none }

  for client in state.clients.all_with_key(it => it.conversation, conversation).keys() {
    thread = state.thread(client)
    if thread.was_asked(number) { continue }
    for entry in thread.entries {
      if entry.said is :asked(asked) and others.has((asked, entry.revision)) { return asked }
    }
  }

  none
}
