// A group's follow-up goes to everyone who is in the group, whenever they get there.
import json { Json }
import ./access { ManagedGroup }
import ./fitting
import ./groups { Place }
import ./promises
import ./readings { Readings }
import ./seen { Seen }
import ./sorting
import ./state { Answer, AnswerKey, GroupKey, State }
import ./thread { QuestionNumber }

// Saves where a reply has been put, and sends that group's follow-up if it has one.
pub fn settle(edit state: State, key: AnswerKey, answer: Answer, now: Moment) {
  claim state.answers.row(key) == answer
  claim state.answers.differs_only_at(old state.answers, key)

  // The client has had the follow-up, and nobody else is sent anything.
  claim if answer.place.group() is some(group)
      and state.groups.row((key.0, group))?.follow_up is some(follow_up) {
    state.threads.row(key.2) is some(thread) and thread.was_asked(follow_up)
  }

  claim promises.keeps_history_and_sends_latest(old state.threads, state)
  claim state.threads.differs_only_at(old state.threads, key.2)

  // Nothing but that follow-up is sent.
  claim every asked: QuestionNumber {
    if state.threads.row(key.2)?.was_asked(asked) == true
        and (old state).threads.row(key.2)?.was_asked(asked) != true {
      answer.place.group() is some(group) and state.groups.row((key.0, group))?.follow_up == asked
    }
  }

  claim if (old state).threads.row(key.2) is some(was) {
    state.threads.row(key.2) is some(thread) and thread.adds_at_most_a_question(was.entries, now)
  }

  // Nothing is sent for a reply that's waiting.
  claim if answer.place.group() is none { identical(state.threads, old state.threads) }

  (conversation, _, client) = key
  state.answers.put(key, answer)
  if state.follow_up_for(conversation, answer.place) is some(follow_up) {
    _ = send(edit state, client, follow_up, now)
  }
}

// Returns whether settling the reply there would send its client anything.
pub fn would_send(state: State, key: AnswerKey, place: Place) -> Bool {
  (conversation, _, client) = key
  state.follow_up_for(conversation, place) is some(follow_up)
    and not state.thread(client).was_asked(follow_up)
}

// Returns false if the client has already had it.
fn send(edit state: State, client: Str, question: QuestionNumber, now: Moment) -> Bool {
  var thread = state.thread(client)
  revision = state.revision((state.client(client).conversation, question))
  if not thread.ask(question, revision, now) { return false }
  state.threads.put(client, thread)
  true
}

// `needs_check` is only given if the manager said which replies they had seen.
pub data Delivery is Json {
  question: QuestionNumber,
  sent: Int,
  already_had: Int,
  needs_check: Int? = none,
}

// Makes the question the group's follow-up, and sends it to those who are there now, unless
// their reply is unseen and needs a check.
pub fn attach(
  edit state: State,
  group: ManagedGroup,
  question: QuestionNumber,
  seen: Seen,
  readings: Readings,
  now: Moment,
) -> Delivery {
  proved require group.is_in(state)
  claim promises.are_kept(old state, state)
  claim state.groups.row(group.key)?.follow_up == question

  // It reaches everyone in the group, apart from unseen replies that now wait for a check.
  claim every key: AnswerKey {
    if is_member(old state, key, group.key) {
      (is_member(state, key, group.key) and promises.has_had(state, key.2, question))
        or (promises.is_unseen(old state, key, seen)
          and state.answers.row(key)?.place == :needs_check(group.key.1))
    } else {
      identical(state.answers.row(key), (old state).answers.row(key))
    }
  }

  // An unseen reply is sent it only if it's plain, and waits only if it isn't.
  claim if has_no_strays(old state, group) {
    promises.sends_nothing_unseen(old state, state, group.question, seen) and every key: AnswerKey {
      if is_member(old state, key, group.key) { not promises.waits_though_plain(state, key) }
    }
  }

  // Nobody else is sent anything.
  claim sends_only_to(old state, state, group.key, question)

  _ = state.groups.update(group.key, row => { row.follow_up = question })
  proof fitting.stays_in_place(old state, state)
  var delivery = Delivery { question, sent: 0, already_had: 0 }
  if seen.ids is not none {
    delivery.needs_check = take_out_unseen(edit state, group, seen, readings)
  }

  spec checked = state
  prove every key: AnswerKey {
    if is_member(state, key, group.key) {
      is_member(old state, key, group.key)
        and identical(state.answers.row(key), (old state).answers.row(key))
    }
  }

  members = state.members_of(group.key)
  for done, (_, _, client) in members {
    invariant promises.keeps_history_and_sends_latest(old state.threads, state)
    invariant every i in 0..done { promises.has_had(state, members[i].2, question) }
    invariant sends_only_to(checked, state, group.key, question)

    if send(edit state, client, question, now) {
      delivery.sent += 1
    } else {
      delivery.already_had += 1
    }
  }

  proof fitting.stays_in_place(checked, state)
  prove every key: AnswerKey {
    if is_member(checked, key, group.key) { promises.is_owed(old state, state, key, question) }
  }

  delivery
}

// Checks the group's unseen replies as if they had just arrived, before its new follow-up is sent.
// Returns how many it took out to wait.
fn take_out_unseen(edit state: State, group: ManagedGroup, seen: Seen, readings: Readings) -> Int {
  proved require group.is_in(state)
  claim every key: AnswerKey {
    if is_member(old state, key, group.key) and promises.is_unseen(old state, key, seen) {
      was_checked(old state, state, key, group)
    } else {
      identical(state.answers.row(key), (old state).answers.row(key))
    }
  }

  claim if fitting.all_in_place(old state) { fitting.all_in_place(state) }

  sorter = sorting.sorter_for(state, group.question)
  rows = state.answers_in(group.key)
  var taken_out = 0
  for done, (key, answer) in rows {
    invariant every i in 0..done {
      if seen.leaves_out(rows[i].1) { was_checked(old state, state, rows[i].0, group) }
    }

    invariant every other: AnswerKey {
      identical(state.answers.row(other), (old state).answers.row(other))
        or any i in 0..done { rows[i].0 == other and seen.leaves_out(rows[i].1) }
    }

    invariant every later in done..rows.size {
      identical(state.answers.row(rows[later].0), some(rows[later].1))
    }

    if seen.covers(answer) { continue }
    reading = readings.of(sorter.reader, state.reply(key.2, answer.message))
    (fitted, is_plain) = (sorter.place(reading), sorter.is_plain(reading))
    proof fitting.sorts_rightly(sorter, state.groups, group.question, reading, fitted, is_plain)
    prove if key.1 == group.question.1 {
      promises.is_plain_in_its_group(old state, key) == (is_plain and fitted == answer.place)
    }

    // After a start that couldn't save, a reply may be plain for some other group.
    is_plain_here = is_plain and fitted == answer.place
    place = sorting.place_or_wait(state, key, answer.place, may_send: is_plain_here)
    if place != answer.place {
      state.answers.put(key, Answer { ..answer, place })
      taken_out += 1
    }
  }

  taken_out
}

// The reply waits if it would be sent something and isn't plain, and otherwise stays.
spec fn was_checked(before: State, after: State, key: AnswerKey, group: ManagedGroup) -> Bool {
  was = before.answers.row(key) else return false
  is_owed = before.groups.row(group.key)?.follow_up is some(follow_up)
    and not promises.has_had(before, key.2, follow_up)
  waits = after.answers.row(key) == Answer { ..was, place: :needs_check(group.key.1) }
  stays = after.answers.row(key) == was
  (stays or (waits and is_owed))
    and if key.1 == group.question.1 {
      waits == (is_owed and not promises.is_plain_in_its_group(before, key))
    }
}

pub spec fn is_member(state: State, key: AnswerKey, group: GroupKey) -> Bool {
  key.0 == group.0 and state.answers.row(key)?.place.group() == group.1
}

// The group holds replies to its own question alone, which `State.rules` checks on every change.
pub spec fn has_no_strays(state: State, group: ManagedGroup) -> Bool {
  every key: AnswerKey {
    if is_member(state, key, group.key) { key.1 == group.question.1 }
  }
}

spec fn sends_only_to(
  before: State,
  after: State,
  group: GroupKey,
  question: QuestionNumber,
) -> Bool {
  every client: Text, sent: QuestionNumber {
    if promises.is_sent(before, after, client, sent) {
      sent == question and any key: AnswerKey { key.2 == client and is_member(before, key, group) }
    }
  }
}

// What was sent stays sent, but nobody else will get it through this group.
pub fn withdraw(edit state: State, group: ManagedGroup) {
  _ = state.groups.update(group.key, row => { row.follow_up = none })
}
