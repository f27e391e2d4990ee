// Messages that are neither questions nor answers. Nothing here touches a board.
import error
import json { Json }
import server/saved_state { Tx }
import ./access { Addressee, ManagedQuestion }
import ./inbox { InboxNote }
import ./question { QuestionText, ReplyText }
import ./state { State, max_notes, opening_question }
import ./thread { NoteNumber, Thread }

// Adds a client's note to their thread, and to their manager's inbox.
pub fn receive(edit state: State, edit tx: Tx, client: Addressee, text: ReplyText) {
  if state.client_notes.count_under(client.id) >= max_notes {
    fail error.conflict("you may write {max_notes} notes", code: "too_many")
  }

  var thread = state.thread(client.id)
  message = thread.note(tx.now)
  state.threads.put(client.id, thread)
  state.client_notes.insert((client.id, message), text)
  state.inbox.insert((client.conversation, tx.new_id()), InboxNote(client.id, message))
}

// Adds the manager's note to one client's thread.
pub fn send(edit state: State, client: Addressee, text: QuestionText, now: Moment) {
  var thread = state.thread(client.id)
  if not has_room(thread) {
    fail error.conflict("a client may be sent {max_notes} notes", code: "too_many")
  }

  note = next_note(state, client.conversation)
  thread.tell(note, now)
  state.threads.put(client.id, thread)
  state.manager_notes.insert((client.conversation, note), text)
}

pub data Reminders is Json { sent: Int, skipped: Int }

// Sends a note to those who were asked the question and haven't answered, unless they have no room
// for it, or have left the branch that it was written for.
pub fn remind(
  edit state: State,
  question: ManagedQuestion,
  text: QuestionText,
  now: Moment,
) -> Reminders {
  (conversation, number) = question.key
  note = next_note(state, conversation)
  var reminders = Reminders { sent: 0, skipped: 0 }
  for client in state.clients.all_with_key(it => it.conversation, conversation).keys() {
    if state.answers.has((conversation, number, client)) { continue }
    var thread = state.thread(client)
    message = thread.message_asking(number) else continue
    if has_room(thread) and (number == opening_question or state.is_due(client, number)) {
      thread.remind(note, message, now)
      state.threads.put(client, thread)
      reminders.sent += 1
    } else {
      reminders.skipped += 1
    }
  }

  if reminders.sent > 0 { state.manager_notes.insert((conversation, note), text) }
  reminders
}

// Returns whether the client may be sent another note.
fn has_room(thread: Thread) -> Bool {
  thread.entries.count(entry => entry.said.managers_note() is not none) < max_notes
}

fn next_note(state: State, conversation: Str) -> NoteNumber {
  NoteNumber(state.manager_notes.count_under(conversation) + 1)
}
