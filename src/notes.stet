// Messages that are neither questions nor answers. Nothing here touches a board.
import error
import server/saved_state { Tx }
import ./access { Addressee }
import ./inbox { InboxNote }
import ./question { ReplyText }
import ./state { State, max_notes }

// Adds a client's note to their thread, and to their manager's inbox.
pub fn receive(edit state: State, edit tx: Tx, client: Addressee, text: ReplyText) {
  if state.client_notes.count_under(client.id) >= max_notes {
    fail error.conflict("you may write {max_notes} notes", code: "too_many")
  }

  var thread = state.thread(client.id)
  message = thread.note(tx.now)
  state.threads.put(client.id, thread)
  state.client_notes.insert((client.id, message), text)
  state.inbox.insert((client.conversation, tx.new_id()), InboxNote(client.id, message))
}
