// Messages that are neither questions nor answers. Nothing here touches a board.
import error
import server/saved_state { Tx }
import ./access { Addressee }
import ./inbox { InboxNote }
import ./question { QuestionText, ReplyText }
import ./state { State, max_notes }
import ./thread { NoteNumber, Thread }

// Adds a client's note to their thread, and to their manager's inbox.
pub fn receive(edit state: State, edit tx: Tx, client: Addressee, text: ReplyText) {
  if state.client_notes.count_under(client.id) >= max_notes {
    fail error.conflict("you may write {max_notes} notes", code: "too_many")
  }

  var thread = state.thread(client.id)
  message = thread.note(tx.now)
  state.threads.put(client.id, thread)
  state.client_notes.insert((client.id, message), text)
  state.inbox.insert((client.conversation, tx.new_id()), InboxNote(client.id, message))
}

// Adds the manager's note to one client's thread.
pub fn send(edit state: State, client: Addressee, text: QuestionText, now: Moment) {
  var thread = state.thread(client.id)
  if not has_room(thread) {
    fail error.conflict("a client may be sent {max_notes} notes", code: "too_many")
  }

  thread.tell(save(edit state, client.conversation, text), now)
  state.threads.put(client.id, thread)
}

// Returns whether the client may be sent another note.
fn has_room(thread: Thread) -> Bool {
  thread.entries.count(entry => entry.said.managers_note() is not none) < max_notes
}

fn save(edit state: State, conversation: Str, text: QuestionText) -> NoteNumber {
  number = NoteNumber(state.manager_notes.count_under(conversation) + 1)
  state.manager_notes.insert((conversation, number), text)
  number
}
