// Fixing a question's text, and keeping the texts of a conversation's questions apart.
import error
import ./access { ManagedQuestion }
import ./question { Question, QuestionText }
import ./state { QuestionKey, State }

// Gives the question this text from now on. Whoever was sent it keeps the text that they were sent.
pub fn fix(edit state: State, managed: ManagedQuestion, text: QuestionText) {
  was = state.question(managed.key.0, managed.key.1)
  if text == was.text { return }

  fixed = Question { ..was, text, revision: was.revision + 1 }
  check_is_free(state, managed.key, fixed)
  state.earlier_texts.insert((managed.key.0, managed.key.1, was.revision), was.text)
  state.questions.put(managed.key, fixed)
}

// Fails unless the question with this key may have that text. Under a second number, the same words
// could reach a client twice.
pub fn check_is_free(state: State, key: QuestionKey, question: Question) {
  (conversation, number) = key
  if state.questions.find(it => it.text, (conversation, question.fingerprint()))
        is some(((_, same), _))
      and same != number {
    fail error.conflict(
      "question {Int(same)} has this text: send that, or reword this",
      code: "already_written",
    )
  }
}
