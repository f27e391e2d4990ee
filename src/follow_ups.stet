// A group's follow-up goes to everyone who is in the group, whenever they get there.
import json { Json }
import ./access { ManagedGroup }
import ./fitting
import ./groups { Place }
import ./promises
import ./state { Answer, AnswerKey, State }
import ./thread { QuestionNumber }

// Saves where a reply has been put, and sends that group's follow-up if it has one.
pub fn settle(edit state: State, key: AnswerKey, answer: Answer, now: Moment) {
  claim state.answers.row(key) == answer
  claim state.answers.differs_only_at(old state.answers, key)

  // The client has had the follow-up, and nobody else is sent anything.
  claim if answer.place.group() is some(group)
      and state.groups.row((key.0, group))?.follow_up is some(follow_up) {
    state.threads.row(key.2) is some(thread) and thread.was_asked(follow_up)
  }

  claim promises.only_adds_to(old state.threads, state.threads)
  claim state.threads.differs_only_at(old state.threads, key.2)

  // Nothing but that follow-up is sent.
  claim every asked: QuestionNumber {
    if state.threads.row(key.2)?.was_asked(asked) == true
        and (old state).threads.row(key.2)?.was_asked(asked) != true {
      answer.place.group() is some(group) and state.groups.row((key.0, group))?.follow_up == asked
    }
  }

  // Nothing is sent for a reply that's waiting.
  claim if answer.place.group() is none { identical(state.threads, old state.threads) }

  (conversation, _, client) = key
  state.answers.put(key, answer)
  if state.follow_up_for(conversation, answer.place) is some(follow_up) {
    _ = send(edit state, client, follow_up, now)
  }
}

// Returns whether settling the reply there would send its client anything.
pub fn would_send(state: State, key: AnswerKey, place: Place) -> Bool {
  (conversation, _, client) = key
  state.follow_up_for(conversation, place) is some(follow_up)
    and not state.thread(client).was_asked(follow_up)
}

// Returns false if the client has already had it.
fn send(edit state: State, client: Str, question: QuestionNumber, now: Moment) -> Bool {
  var thread = state.thread(client)
  if not thread.ask(question, now) { return false }
  state.threads.put(client, thread)
  true
}

pub data Delivery is Json { question: QuestionNumber, sent: Int, already_had: Int }

// Makes the question the group's follow-up, and sends it to those who are there now.
pub fn attach(
  edit state: State,
  group: ManagedGroup,
  question: QuestionNumber,
  now: Moment,
) -> Delivery {
  claim promises.are_kept(old state, state)

  _ = state.groups.update(group.key, row => { row.follow_up = question })
  var delivery = Delivery { question, sent: 0, already_had: 0 }
  for (_, _, client) in state.members_of(group.key) {
    if send(edit state, client, question, now) {
      delivery.sent += 1
    } else {
      delivery.already_had += 1
    }
  }

  proof fitting.stays_in_place(old state, state)
  delivery
}

// What was sent stays sent, but nobody else will get it through this group.
pub fn withdraw(edit state: State, group: ManagedGroup) {
  _ = state.groups.update(group.key, row => { row.follow_up = none })
}
