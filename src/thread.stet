// The history of the exchange with one client. It can only be added to.
import server/store

// A question's number in its conversation. The opening question is 1, and the rest are follow-ups.
pub type QuestionNumber = distinct Int

// The texts are stored apart, which keeps a thread small enough to rewrite for a whole group.
pub type Said = asked(QuestionNumber)

pub data Entry { at: Moment, said: Said }

pub type Thread { pub readonly entries: List<Entry> = [] }

pub Thread is store.Row, Equal

pub fn Thread.new() -> Thread { Thread {} }

pub fn Thread.was_asked(self, question: QuestionNumber) -> Bool {
  @entries.any(entry => entry.said == :asked(question))
}

// Sends the question, unless the client has already had it. Returns whether it was sent.
pub fn Thread.ask(edit self, question: QuestionNumber, at: Moment) -> Bool {
  if @was_asked(question) { return false }
  @entries.push(Entry { at, said: :asked(question) })
  true
}

pub fn Thread.continues(self, earlier: Thread) -> Bool {
  earlier.entries.size <= @entries.size and @entries[..earlier.entries.size] == earlier.entries[..]
}

test "a question is sent once" {
  var thread = Thread()
  expect thread.ask(QuestionNumber(1), Moment.epoch())
  expect thread.ask(QuestionNumber(2), Moment.epoch())
  expect not thread.ask(QuestionNumber(1), Moment.epoch() + 1h)
  expect thread.entries.size == 2
}
