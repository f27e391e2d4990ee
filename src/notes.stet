// Messages that are neither questions nor answers. Nothing here touches a board.
import error
import json { Json }
import server/saved_state { Tx }
import ./access { Addressee, ManagedQuestion }
import ./fitting
import ./inbox { InboxKey, InboxNote }
import ./promises
import ./question { LongText, ShortText }
import ./state { AnswerKey, QuestionKey, State, max_notes, opening_question }
import ./thread { Entry, NoteNumber, QuestionNumber, Said, Thread }

// The quota that README.md gives. The claims go by this and the code by `max_notes`, so that a slip
// in either one fails the proof.
const promised_notes = 100

// Adds a client's note to their thread, and to their manager's inbox.
pub fn receive(edit state: State, edit tx: Tx, client: Addressee, text: ShortText) {
  claim promises.are_kept(old state, state) and leaves_boards(old state, state)
  claim succeeds == ((old state).client_notes.count_in(:under(client.id)) < promised_notes)
  claim if fails refusal {
    identical(state, old state) and identical(refusal, too_many_written())
  }

  // It's saved as written, in their thread alone, and is open in the inbox.
  claim state.threads.differs_only_at(old state.threads, client.id)
  claim if succeeds {
    adds(old state, state, client.id, :noted, old tx.now)
      and state.threads.row(client.id)?.entries.size is some(message)
      and state.client_notes.differs_only_at(old state.client_notes, (client.id, message))
      and state.client_notes.row((client.id, message)) == text
      and any key: InboxKey {
        key.0 == client.conversation
          and (old state).inbox.row(key) is none
          and inbox.is_open_at(state, key, client.id, message)
          and state.inbox.differs_only_at(old state.inbox, key)
      }
  }

  if state.client_notes.count_under(client.id) >= max_notes { fail too_many_written() }

  var thread = state.thread(client.id)
  message = thread.note(tx.now)
  state.threads.put(client.id, thread)
  state.client_notes.insert((client.id, message), text)
  state.inbox.insert((client.conversation, tx.new_id()), InboxNote(client.id, message))
  proof fitting.stays_in_place(old state, state)
}

fn too_many_written() -> error.Error {
  error.conflict("you may write {max_notes} notes", code: "too_many")
}

// Adds the manager's note to one client's thread.
pub fn send(edit state: State, client: Addressee, text: LongText, now: Moment) {
  claim promises.are_kept(old state, state) and leaves_boards(old state, state)
  claim identical(state.inbox, old state.inbox)
  claim succeeds == (notes_sent(old state, client.id) < promised_notes)

  // It's saved as written, and nobody else is sent it.
  claim state.threads.differs_only_at(old state.threads, client.id)
  claim if succeeds {
    any note: NoteNumber {
      adds(old state, state, client.id, :told(note), now)
        and state.manager_notes.row((client.conversation, note)) == text
    }
  }

  var thread = state.thread(client.id)
  if not has_room(thread) {
    fail error.conflict("a client may be sent {max_notes} notes", code: "too_many")
  }

  note = next_note(state, client.conversation)
  thread.tell(note, now)
  state.threads.put(client.id, thread)
  state.manager_notes.insert((client.conversation, note), text)
}

pub data Reminders is Json { sent: Int, skipped: Int }

// Sends a note to those who were asked the question and haven't answered, unless they have no room
// for it, or have left the branch that it was written for.
pub fn remind(
  edit state: State,
  question: ManagedQuestion,
  text: LongText,
  now: Moment,
) -> Reminders {
  claim promises.are_kept(old state, state) and leaves_boards(old state, state)
  claim identical(state.inbox, old state.inbox)

  // It reaches just those who are owed it, once each.
  claim every client: Text {
    if is_owed_reminder(old state, question.key, client) {
      any note: NoteNumber {
        is_reminded(old state, state, client, question.key.1, note, now)
          and state.manager_notes.row((question.key.0, note)) == text
      }
    } else {
      identical(state.threads.row(client), (old state).threads.row(client))
    }
  }

  (conversation, number) = question.key
  note = next_note(state, conversation)
  var reminders = Reminders { sent: 0, skipped: 0 }
  clients = state.clients.all_with_key(it => it.conversation, conversation).keys()
  for done, client in clients {
    invariant every i in 0..done {
      if is_owed_reminder(old state, question.key, clients[i]) {
        reminders.sent > 0 and is_reminded(old state, state, clients[i], number, note, now)
      }
    }

    invariant every other: Text {
      identical(state.threads.row(other), (old state).threads.row(other))
        or (is_owed_reminder(old state, question.key, other)
          and any i in 0..done { clients[i] == other })
    }

    invariant reminders.sent >= 0

    if state.answers.has((conversation, number, client)) { continue }
    var thread = state.thread(client)
    message = thread.message_asking(number) else continue
    if has_room(thread) and (number == opening_question or state.is_due(client, number)) {
      thread.remind(note, message, now)
      state.threads.put(client, thread)
      reminders.sent += 1
    } else {
      reminders.skipped += 1
    }
  }

  if reminders.sent > 0 { state.manager_notes.insert((conversation, note), text) }
  proof fitting.stays_in_place(old state, state)
  reminders
}

// Returns whether the client may be sent another note.
fn has_room(thread: Thread) -> Bool {
  thread.entries.count(entry => entry.said.managers_note() is not none) < max_notes
}

fn next_note(state: State, conversation: Str) -> NoteNumber {
  NoteNumber(state.manager_notes.count_under(conversation) + 1)
}

// No reply or group has changed, and nobody has been sent a question.
spec fn leaves_boards(before: State, after: State) -> Bool {
  identical(after.answers, before.answers)
    and identical(after.replies, before.replies)
    and identical(after.past_replies, before.past_replies)
    and identical(after.groups, before.groups)
    and identical(after.questions, before.questions)
    and identical(after.earlier_texts, before.earlier_texts)
    and identical(after.clients, before.clients)
    and every client: Text, question: QuestionNumber {
      promises.has_had(after, client, question) == promises.has_had(before, client, question)
    }
}

// The client's thread has just this one more message.
spec fn adds(before: State, after: State, client: Text, said: Said, at: Moment) -> Bool {
  before.threads.row(client) is some(was)
    and after.threads.row(client) is some(now)
    and now.entries == was.entries + [Entry { at, said }]
}

spec fn notes_sent(state: State, client: Text) -> Int {
  thread = state.threads.row(client) else return 0
  thread.entries.count(entry => entry.said is :told(_) | :reminded(_, _))
}

spec fn is_owed_reminder(state: State, question: QuestionKey, client: Text) -> Bool {
  state.clients.row(client)?.conversation == question.0
    and promises.has_had(state, client, question.1)
    and state.answers.row((question.0, question.1, client)) is none
    and notes_sent(state, client) < promised_notes
    and (question.1 == QuestionNumber(1) or any key: AnswerKey {
      key.2 == client and promises.leads_to(state, key, question.1)
    })
}

spec fn is_reminded(
  before: State,
  after: State,
  client: Text,
  question: QuestionNumber,
  note: NoteNumber,
  at: Moment,
) -> Bool {
  before.threads.row(client) is some(was) and any message in 1..=was.entries.size {
    was.entries[message - 1].said == :asked(question)
      and adds(before, after, client, :reminded(note, message), at)
  }
}
