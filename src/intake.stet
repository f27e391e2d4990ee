// Takes in a client's reply: whether it's admitted, how it's saved, and where it first goes.
import error
import server/saved_state { Tx }
import ./access { Addressee }
import ./fitting
import ./follow_ups
import ./groups { GroupNumber, Place, Reading }
import ./promises { has_had }
import ./question { ShortText }
import ./sorting
import ./state { Answer, QuestionKey, State, max_replies }
import ./thread { Entry, QuestionNumber }

// Returns the question that a reply answers, or none if it's a retry.
pub fn admit(state: State, client: Str, to: Int, text: Str) -> QuestionNumber? {
  thread = state.thread(client)
  question = error.check_field(
    "reply_to",
    thread.question_in(to),
    "must be the number of a question or a reminder that you were sent",
  )
  if state.standing_reply(client, to) is some(last) and state.reply(client, last) == text {
    return none
  }

  if state.replies.count_under(client) >= max_replies {
    fail error.conflict("you may send {max_replies} messages", code: "too_many")
  }

  question
}

// Adds a client's reply to their thread, and sorts it. Returns false if it only repeats their last
// reply to that message, which is a retry and not a change of mind. Here, a reply that's been set
// aside is neither their last nor their first.
pub fn receive(
  edit state: State,
  edit tx: Tx,
  client: Addressee,
  to: Int,
  text: ShortText,
) -> Bool {
  // The client is sent a follow-up only for a plain reply, and a first one always gets it.
  claim every follow_up: QuestionNumber {
    if has_had(state, client.id, follow_up) and not has_had(old state, client.id, follow_up) {
      reply_earns(old state, client, to, text, follow_up)
    }
  }

  claim every follow_up: QuestionNumber {
    if succeeds
        and not has_answered(old state, client.id, to)
        and reply_earns(old state, client, to, text, follow_up) {
      has_had(state, client.id, follow_up)
    }
  }

  claim if succeeds { promises.are_kept(old state, state) }

  // Whether it's taken, and what any refusal says, is up to `admit`.
  claim if admit(old state, client.id, to, text) fails expected {
    fails refusal and identical(refusal, expected)
  }

  claim if admit(old state, client.id, to, text) returns asked {
    succeeds and result == (asked is not none)
  }

  // Within the quota, any first answer to a message that the client was sent is taken.
  claim if (old state).threads.row(client.id) is some(own)
      and own.question_in(to) is not none
      and not has_answered(old state, client.id, to)
      and (old state).replies.count_in(:under(client.id)) < max_replies {
    succeeds and result
  }

  // A retry changes nothing. Any other is added to the thread as written, with at most a follow-up.
  claim if succeeds and not result { identical(state, old state) }
  claim if succeeds and result {
    (old state).threads.row(client.id) is some(was)
      and state.threads.row(client.id) is some(now)
      and now.adds_at_most_a_question(
        was.entries + [Entry { at: old tx.now, said: :replied(to) }],
        old tx.now,
      )
      and state.replies.differs_only_at(old state.replies, (client.id, was.entries.size + 1))
      and state.replies.row((client.id, was.entries.size + 1)) == text
  }

  // It becomes the reply that the manager is shown, and is sorted only if it's the first.
  claim if succeeds and result {
    (old state).threads.row(client.id) is some(was)
      and was.question_in(to) is some(asked)
      and state.answers.row((client.conversation, asked, client.id)) is some(saved)
      and saved.message == was.entries.size + 1
      and if has_answered(old state, client.id, to) {
        saved.place is :wrote_again
      } else {
        saved.place.is_automatic()
      }
  }

  // A second answer to a message waits for the manager, and so earns nothing.
  claim every follow_up: QuestionNumber {
    if promises.is_sent(old state, state, client.id, follow_up) {
      not has_answered(old state, client.id, to)
    }
  }

  question = admit(state, client.id, to, text) else return false
  var thread = state.thread(client.id)
  earlier = state.standing_reply(client.id, to)
  message = thread.reply(to, tx.now)
  spec with_reply = thread.entries
  state.threads.put(client.id, thread)
  state.replies.insert((client.id, message), text)
  prove (old state).threads.row(client.id) is some(was)
    and message == was.entries.size + 1
    and with_reply == was.entries + [Entry { at: old tx.now, said: :replied(to) }]

  key = (client.conversation, question, client.id)
  if state.answers.get(key) is some(replaced) {
    if earlier is none { panic("an answer isn't in its client's thread") }
    state.past_replies.put((client.id, replaced.message), :replaced(replaced.reply_id))
  }

  place: Place = if earlier is none {
    sorter = sorting.sorter_for(state, (client.conversation, question))
    reading = sorter.read(text)

    // This is the reading that the claims speak of.
    prove identical(sorter.reader.reading_of(text), some(reading))
    (fitted, is_plain) = (sorter.place(reading), sorter.is_plain(reading))
    proof fitting.sorts_rightly(
      sorter,
      state.groups,
      (client.conversation, question),
      reading,
      fitted,
      is_plain,
    )

    sorting.place_or_wait(state, key, fitted, may_send: is_plain)
  } else {
    :wrote_again
  }

  answer = Answer { reply_id: tx.new_id(), message, place }
  follow_ups.settle(edit state, key, answer, tx.now)

  prove state.threads.row(client.id) is some(now)
    and now.adds_at_most_a_question(with_reply, old tx.now)

  // Anything that was sent went to this client, because this reply is plain.
  prove every other: Text, follow_up: QuestionNumber {
    if promises.is_sent(old state, state, other, follow_up) {
      other == client.id
        and promises.is_plain_in_its_group(state, key)
        and promises.is_owed(old state, state, key, follow_up)
    }
  }

  true
}

// The client has a reply to that message which isn't set aside.
pub spec fn has_answered(state: State, client: Text, to: Int) -> Bool {
  any message: Int { state.has_standing(client, to, message) }
}

// The reply is plain, and fits just one group, which has this follow-up.
spec fn earns(state: State, key: QuestionKey, reading: Reading, follow_up: QuestionNumber) -> Bool {
  any number: GroupNumber {
    fitting.is_plain_in(state.groups, key, number, reading)
      and state.groups.row((key.0, number))?.follow_up == follow_up
  }
}

spec fn reply_earns(
  state: State,
  client: Addressee,
  to: Int,
  text: Str,
  follow_up: QuestionNumber,
) -> Bool {
  asked = state.threads.row(client.id)?.question_in(to) else return false
  key = (client.conversation, asked)
  state.questions.row(key) is some(question)
    and fitting.read(question, text) is some(reading)
    and earns(state, key, reading, follow_up)
}
