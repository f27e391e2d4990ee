// The changes that put replies in groups.
import error
import server/saved_state { Tx }
import ./access { Addressee }
import ./follow_ups
import ./groups { Group, GroupNumber, Place, Rule, Sorter }
import ./question { Name, Question, ReplyText }
import ./state { Answer, QuestionKey, State, max_questions, max_replies }
import ./thread { QuestionNumber }

// Saves a new question, with a group for each of its choices.
pub fn add_question(edit state: State, conversation: Str, question: Question) -> QuestionNumber {
  // Under a second number, the same words could reach a client twice.
  if state.questions.find(it => it.text, (conversation, question.fingerprint()))
      is some(((_, same), _)) {
    fail error.conflict(
      "question {Int(same)} has this text: send that, or reword this",
      code: "already_written",
    )
  }

  count = state.questions.count_under(conversation)
  if count >= max_questions {
    fail error.conflict("a conversation may have {max_questions} questions", code: "too_many")
  }

  number = QuestionNumber(count + 1)
  state.questions.insert((conversation, number), question)
  for choice in question.choices {
    _ = add_group(edit state, (conversation, number), choice, [Rule { choice }])
  }

  number
}

pub fn add_group(edit state: State, key: QuestionKey, name: Name, rules: [Rule]) -> GroupNumber {
  (conversation, question) = key
  var row = state.conversations.get(conversation) else panic("no such conversation")
  row.groups_made += 1
  number = GroupNumber(row.groups_made)
  state.conversations.put(conversation, row)
  state.groups.insert((conversation, number), Group { question, name, rules: copy rules })
  number
}

pub fn sorter_for(state: State, key: QuestionKey) -> Sorter {
  Sorter(state.question(key.0, key.1), state.groups_of(key))
}

// Adds a client's reply to their thread, and sorts it. Returns false if it only repeats their last
// reply to that message, which is a retry and not a change of mind.
pub fn receive(
  edit state: State,
  edit tx: Tx,
  client: Addressee,
  to: Int,
  text: ReplyText,
) -> Bool {
  var thread = state.thread(client.id)
  question = error.check_field(
    "reply_to",
    thread.question_in(to),
    "must be the number of a message that you were sent",
  )

  earlier = thread.last_reply_to(to)
  if earlier is some(last) and state.reply(client.id, last) == text { return false }
  if state.replies.count_under(client.id) >= max_replies {
    fail error.conflict("you may send {max_replies} messages", code: "too_many")
  }

  message = thread.reply(to, tx.now)
  state.threads.put(client.id, thread)
  state.replies.insert((client.id, message), text)

  place: Place = if earlier is none {
    sorter = sorter_for(state, (client.conversation, question))
    sorter.place(sorter.read(text))
  } else {
    :wrote_again
  }

  answer = Answer { reply_id: tx.new_id(), message, place }
  follow_ups.settle(edit state, (client.conversation, question, client.id), answer, tx.now)
  true
}

// Sorts a question's replies by its groups as they are now.
pub fn sort_again(edit state: State, key: QuestionKey, now: Moment) {
  sorter = sorter_for(state, key)
  for (answer_key, answer) in state.answers.all().under(key).to_list() {
    place = sorter.place_again(answer.place, state.reply(answer_key.2, answer.message))
    if place != answer.place {
      follow_ups.settle(edit state, answer_key, Answer { ..answer, place }, now)
    }
  }
}
