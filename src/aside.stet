// How a manager says that a reply wasn't an answer. Its client's thread is left as it is.
import server/saved_state { Tx }
import ./access { ManagedQuestion }
import ./corrections
import ./inbox { InboxKey, InboxNote }
import ./promises
import ./state { Answer, AnswerKey, State }

pub fn set_aside(edit state: State, edit tx: Tx, question: ManagedQuestion, reply_ids: [Text]) {
  claim if succeeds { promises.are_kept(old state, state) }
  claim identical(state.threads, old state.threads) and identical(state.groups, old state.groups)
  claim leaves_notes(old state, state)

  // It sets aside the replies that the manager named, and changes no others.
  claim if succeeds {
    every key: AnswerKey {
      if (old state).answers.row(key) is some(was)
          and (key.0, key.1) == question.key
          and reply_ids.has(was.reply_id) {
        is_taken_off(old state, state, key, was)
      } else {
        identical(state.answers.row(key), (old state).answers.row(key))
      }
    }
  }

  rows = corrections.latest_replies(state, question.key, reply_ids)
  for done, (key, answer) in rows {
    invariant leaves_notes(old state, state)
    invariant every i in 0..done { is_taken_off(old state, state, rows[i].0, rows[i].1) }
    invariant every other: AnswerKey {
      identical(state.answers.row(other), (old state).answers.row(other))
        or any i in 0..done { rows[i].0 == other }
    }

    set_one_aside(edit state, edit tx, key, answer)
  }
}

// Moves the reply to the inbox. The client's previous one, if they have one, takes its place.
fn set_one_aside(edit state: State, edit tx: Tx, key: AnswerKey, answer: Answer) {
  claim is_taken_off(old state, state, key, answer) and leaves_notes(old state, state)
  claim state.answers.differs_only_at(old state.answers, key)
  claim state.past_replies.differs_only_at(old state.past_replies, (key.2, answer.message))

  (conversation, question, client) = key
  state.past_replies.put((client, answer.message), :set_aside)
  state.inbox.insert((conversation, answer.reply_id), InboxNote(client, answer.message))

  thread = state.thread(client)
  to = thread.message_asking(question) else panic("an answer isn't in its client's thread")
  if state.standing_reply(client, to) is some(message) {
    reply_id = match state.past_replies.get((client, message)) {
      some(:replaced(id)) => id
      else => backdated(tx.new_id(), thread.entries[message - 1].at, message)
    }

    state.answers.put(key, Answer { reply_id, message, place: :held })
  } else {
    state.answers.remove(key)
  }
}

// Earlier releases didn't keep the id of a reply that was replaced. The inbox is in the order of
// ids, whose first 14 digits are their time, so its new one has the time when it was written.
// Its number in the thread comes next, since two may have been written in the same millisecond.
fn backdated(id: Str, at: Moment, message: Int) -> Text {
  at.micros().hex(14) + message.hex(3) + id[17..]
}

// The reply is newly open in the inbox. In its place is the client's latest that isn't set aside,
// which is held, or else nothing.
spec fn is_taken_off(before: State, after: State, key: AnswerKey, was: Answer) -> Bool {
  before.inbox.row((key.0, was.reply_id)) is none
    and inbox.is_open_at(after, (key.0, was.reply_id), key.2, was.message)
    and after.past_replies.row((key.2, was.message)) is some(:set_aside)
    and after.threads.row(key.2)?.message_asking(key.1) is some(to)
    and match after.answers.row(key) {
      none => every message: Int { not after.has_standing(key.2, to, message) }
      some(now) => now.place is :held
        and after.has_standing(key.2, to, now.message)
        and every message: Int {
          if after.has_standing(key.2, to, message) { message <= now.message }
        }
    }
}

spec fn leaves_notes(before: State, after: State) -> Bool {
  every key: InboxKey {
    before.inbox.row(key) is none or identical(after.inbox.row(key), before.inbox.row(key))
  }
}
