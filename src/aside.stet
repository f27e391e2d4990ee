// How a manager says that a reply wasn't an answer. Its client's thread is left as it is.
import server/saved_state { Tx }
import ./access { ManagedQuestion }
import ./corrections
import ./inbox { InboxNote }
import ./state { Answer, AnswerKey, State }

pub fn set_aside(edit state: State, edit tx: Tx, question: ManagedQuestion, reply_ids: [Text]) {
  for (key, answer) in corrections.latest_replies(state, question.key, reply_ids) {
    set_one_aside(edit state, edit tx, key, answer)
  }
}

// Moves the reply to the inbox. The client's previous one, if they have one, takes its place.
fn set_one_aside(edit state: State, edit tx: Tx, key: AnswerKey, answer: Answer) {
  (conversation, question, client) = key
  state.past_replies.put((client, answer.message), :set_aside)
  state.inbox.insert((conversation, answer.reply_id), InboxNote(client, answer.message))

  thread = state.thread(client)
  to = thread.message_asking(question) else panic("an answer isn't in its client's thread")
  if state.standing_reply(client, to) is some(message) {
    reply_id = match state.past_replies.get((client, message)) {
      some(:replaced(id)) => id
      else => backdated(tx.new_id(), thread.entries[message - 1].at)
    }

    state.answers.put(key, Answer { reply_id, message, place: :held })
  } else {
    state.answers.remove(key)
  }
}

// Earlier releases didn't keep the id of a reply that was replaced. The inbox is in the order of
// ids, whose first 14 digits are their time, so its new one has the time when it was written.
fn backdated(id: Str, at: Moment) -> Text { at.micros().hex(14) + id[14..] }
