// The history of the exchange with one client. It can only be added to.
import server/store

// A question's number in its conversation. The opening question is 1, and the rest are follow-ups.
pub type QuestionNumber = distinct Int

// The number of a manager's note in its conversation. Nobody is shown it.
pub type NoteNumber = distinct Int

// The texts are stored apart, which keeps a thread small enough to rewrite for a whole group.
// A reply has the number of the message that it answers. Messages are numbered from 1.
pub type Said =
  | asked(QuestionNumber)
  | replied(to: Int)
  | noted                          // The client wrote a note.
  | told(NoteNumber)               // The manager wrote them one.
  | reminded(NoteNumber, of: Int)  // The same, about the question in that message.

// In a question, `revision` says which of its texts was sent.
pub data Entry { at: Moment, said: Said, revision: Int = 0 }

pub type Thread { pub readonly entries: List<Entry> = [] }
  // No question is sent twice.
  // allow(slow-guard): the quotas keep a thread to 1,200 entries, and only the store reads one.
  claim every later, entry in @entries {
    if entry.said is :asked(_) {
      every earlier in 0..later { @entries[earlier].said != entry.said }
    }
  }

pub Thread is store.Row, Equal

pub fn Thread.new() -> Thread { Thread {} }

pub fn Thread.was_asked(self, question: QuestionNumber) -> Bool {
  @entries.any(entry => entry.said == :asked(question))
}

// Sends the question, unless the client has already had it. Returns whether it was sent.
pub fn Thread.ask(edit self, question: QuestionNumber, revision: Int, at: Moment) -> Bool {
  claim @was_asked(question)
  claim result == not (old self).was_asked(question)
  claim @entries
    == if result {
      old @entries + [Entry { at, said: :asked(question), revision }]
    } else {
      old @entries
    }

  if @was_asked(question) { return false }
  @entries.push(Entry { at, said: :asked(question), revision })
  true
}

// Returns the question that this message asked, if there's such a message and it's a question.
pub fn Thread.question_in(self, message: Int) -> QuestionNumber? {
  if message < 1 { return none }
  entry = try @entries.get(message - 1)
  if entry.said is :asked(question) { question } else { none }
}

// Returns the new message's number.
pub fn Thread.reply(edit self, to: Int, at: Moment) -> Int {
  require @question_in(to) is not none

  @entries.push(Entry { at, said: :replied(to) })
  @entries.size
}

// Returns the new message's number.
pub fn Thread.note(edit self, at: Moment) -> Int {
  @entries.push(Entry { at, said: :noted })
  @entries.size
}

pub fn Thread.tell(edit self, note: NoteNumber, at: Moment) {
  @entries.push(Entry { at, said: :told(note) })
}

// Returns the number of the message that asked this question.
pub fn Thread.message_asking(self, question: QuestionNumber) -> Int? {
  @entries.find_where(entry => entry.said == :asked(question)).map(index => index + 1)
}

pub fn Thread.remind(edit self, note: NoteNumber, of: Int, at: Moment) {
  require @question_in(of) is not none

  @entries.push(Entry { at, said: :reminded(note, of) })
}

// Replying to a reminder is replying to the message that it reminds of.
pub fn Thread.meant_by(self, reply_to: Int) -> Int {
  if reply_to >= 1 and @entries.get(reply_to - 1)?.said is some(:reminded(_, of)) {
    of
  } else {
    reply_to
  }
}

// Returns which of the manager's notes this is, if it's one.
pub fn Said.managers_note(self) -> NoteNumber? {
  match self {
    :told(note) | :reminded(note, _) => note
    :asked(_) | :replied(_) | :noted => none
  }
}

// Returns the part of this thread that comes after `earlier`.
pub fn Thread.since(self, earlier: Thread) -> [Entry] {
  @entries.last_items(max(@entries.size - earlier.entries.size, 0))
}

pub fn Thread.continues(self, earlier: Thread) -> Bool {
  earlier.entries.size <= @entries.size and @entries[..earlier.entries.size] == earlier.entries[..]
}

// It's these entries, and at most one more, which is a question that was sent at this time.
pub spec fn Thread.adds_at_most_a_question(self, earlier: [Entry], at: Moment) -> Bool {
  @entries == earlier
    or (@entries.size == earlier.size + 1
      and @entries[..earlier.size] == earlier
      and @entries[earlier.size].at == at
      and @entries[earlier.size].said is :asked(_))
}

test "a question is sent once, even if its text has changed" {
  var thread = Thread()
  expect thread.ask(QuestionNumber(1), 0, Moment.epoch())
  expect thread.ask(QuestionNumber(2), 0, Moment.epoch())
  expect not thread.ask(QuestionNumber(1), 1, Moment.epoch() + 1h)
  expect thread.entries.size == 2
}
