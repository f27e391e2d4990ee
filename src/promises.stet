// What every change is proved to keep to, whichever route makes it. None of this runs.
// `State.rules` demands it, and each function that makes a whole change claims it.
import server/store
import ./fitting
import ./groups { GroupNumber }
import ./question { LongText }
import ./seen { Seen }
import ./state { Answer, AnswerKey, QuestionKey, RevisionKey, State, opening_question }
import ./thread { Entry, QuestionNumber, Thread }

type Threads = store.Table<Text, Thread>

pub spec fn are_kept(before: State, after: State) -> Bool {
  keeps_history_and_sends_latest(before.threads, after)
    and keeps_texts(before, after)
    and loses_no_reply(before, after)
    and takes_back_none(before, after)
    and if fitting.all_in_place(before) {
      fitting.all_in_place(after) and sends_only_what_is_owed(before, after)
    }
}

// Threads are only added to, and a question that's added has its latest text.
pub spec fn keeps_history_and_sends_latest(before: Threads, after: State) -> Bool {
  sends_latest_texts(before, after) and every client: Text {
    if before.row(client) is some(was) {
      after.threads.row(client) is some(now) and was.entries.is_prefix_of(now.entries)
    }
  }
}

pub spec fn sends_latest_texts(before: Threads, after: State) -> Bool {
  every client: Text {
    if after.threads.row(client) is some(now) {
      every index in (before.row(client)?.entries.size else 0)..now.entries.size {
        is_latest(after, client, now.entries[index])
      }
    }
  }
}

// If this message is a question, it's at the revision that the question has now.
pub spec fn is_latest(state: State, client: Text, entry: Entry) -> Bool {
  if entry.said is :asked(number) {
    state.clients.row(client) is some(row)
      and state.questions.row((row.conversation, number))?.revision == entry.revision
  }
}

// The text that's shown to whoever was sent the question at that revision.
pub spec fn text_at(state: State, key: RevisionKey) -> LongText? {
  question = try state.questions.row((key.0, key.1))
  if key.2 == question.revision { return question.text }
  if key.2 < question.revision { state.earlier_texts.row(key) } else { none }
}

// A question goes on reading as it did to whoever was sent it, and has the same choices.
pub spec fn keeps_texts(before: State, after: State) -> Bool {
  every key: RevisionKey {
    if text_at(before, key) is some(text) {
      text_at(after, key) == text
        and after.questions.row((key.0, key.1))?.choices
          == before.questions.row((key.0, key.1))?.choices
    }
  }
}

// The manager placed or held it, or its client wrote again.
pub spec fn is_left_to_manager(answer: Answer) -> Bool {
  answer.place is :placed(_) | :held | :wrote_again
}

// A reply leaves its board only if it's set aside to the inbox.
pub spec fn loses_no_reply(before: State, after: State) -> Bool {
  every key: AnswerKey {
    if before.answers.row(key) is some(was) and after.answers.row(key) is none {
      before.inbox.row((key.0, was.reply_id)) is none
        and after.inbox.row((key.0, was.reply_id)) is not none
    }
  }
}

// The service never takes over a reply that's been left to the manager.
pub spec fn takes_back_none(before: State, after: State) -> Bool {
  every key: AnswerKey {
    if before.answers.row(key) is some(was) and after.answers.row(key) is some(now) {
      if is_left_to_manager(was) { is_left_to_manager(now) }
    }
  }
}

// Those that are left to the manager are just where they were.
pub spec fn leaves_decisions(before: State, after: State) -> Bool {
  every key: AnswerKey {
    if before.answers.row(key) is some(was) and is_left_to_manager(was) {
      after.answers.row(key) == was
    }
  }
}

// The others may have moved, but are the same replies, and are still the service's to sort.
pub spec fn only_sorts(before: State, after: State, key: AnswerKey) -> Bool {
  if before.answers.row(key) is some(was) and was.place.is_automatic() {
    after.answers.row(key) is some(now)
      and now.place.is_automatic()
      and now.reply_id == was.reply_id
      and now.message == was.message
  }
}

pub spec fn has_had(state: State, client: Text, question: QuestionNumber) -> Bool {
  state.threads.row(client) is some(thread) and thread.was_asked(question)
}

pub spec fn is_sent(before: State, after: State, client: Text, question: QuestionNumber) -> Bool {
  has_had(after, client, question) and not has_had(before, client, question)
}

pub spec fn sends_only_what_is_owed(before: State, after: State) -> Bool {
  every client: Text, question: QuestionNumber {
    if is_sent(before, after, client, question) and question != opening_question {
      any key: AnswerKey { key.2 == client and is_owed(before, after, key, question) }
    }
  }
}

// The reply is in a group that has this follow-up, and either it's plain or the manager chose that.
pub spec fn is_owed(
  before: State,
  after: State,
  key: AnswerKey,
  follow_up: QuestionNumber,
) -> Bool {
  answer = after.answers.row(key) else return false
  number = answer.place.group() else return false
  was_in = before.answers.row(key)?.place.group()
  after.groups.row((key.0, number))?.follow_up == follow_up
    and (is_plain_in_its_group(after, key)
      or answer.place is :placed(_)  // The manager moved it there,
      or was_in == number            // or wrote to the group that it was in,
      // or merged that.
      or (was_in is some(source) and is_merged(before, after, key.0, source, number)))
}

// The stored reply fits its group and no other, and is plain by one of that group's rules.
pub spec fn is_plain_in_its_group(state: State, key: AnswerKey) -> Bool {
  state.answers.row(key) is some(answer)
    and answer.place is :sorted(number)
    and fitting.reading_of(state, key, answer) is some(reading)
    and fitting.is_plain_in(state.groups, (key.0, key.1), number, reading)
}

// The source is gone, and the target has all of its rules.
pub spec fn is_merged(
  before: State,
  after: State,
  conversation: Text,
  source: GroupNumber,
  target: GroupNumber,
) -> Bool {
  before.groups.row((conversation, source)) is some(merged)
    and after.groups.row((conversation, source)) is none
    and after.groups.row((conversation, target)) is some(kept)
    and every rule in merged.rules { kept.rules.has(rule) }
}

// Whoever is sent a follow-up has a plain reply to this question, in a group with that follow-up.
pub spec fn sends_only_for_plain(before: State, after: State, key: QuestionKey) -> Bool {
  every client: Text, follow_up: QuestionNumber {
    if is_sent(before, after, client, follow_up) {
      is_plain_in_its_group(after, (key.0, key.1, client))
        and leads_to(after, (key.0, key.1, client), follow_up)
    }
  }
}

// The manager gave a list, and neither listed this reply nor placed it.
pub spec fn is_unseen(state: State, key: AnswerKey, seen: Seen) -> Bool {
  state.answers.row(key) is some(answer) and seen.leaves_out(answer)
}

// A client is sent nothing for an unseen reply to this question, unless it's plain and fits its
// group alone.
pub spec fn sends_nothing_unseen(
  before: State,
  after: State,
  key: QuestionKey,
  seen: Seen,
) -> Bool {
  every client: Text, follow_up: QuestionNumber {
    if is_sent(before, after, client, follow_up) {
      leads_to(after, (key.0, key.1, client), follow_up)
        and if is_unseen(before, (key.0, key.1, client), seen) {
          is_plain_in_its_group(after, (key.0, key.1, client))
        }
    }
  }
}

// The reply was unseen and isn't plain, and now waits to be checked for this group.
pub spec fn is_kept_back(
  before: State,
  after: State,
  key: AnswerKey,
  seen: Seen,
  number: GroupNumber,
) -> Bool {
  is_unseen(before, key, seen)
    and after.answers.row(key)?.place == :needs_check(number)
    and not waits_though_plain(after, key)
}

pub spec fn waits_though_plain(state: State, key: AnswerKey) -> Bool {
  state.answers.row(key) is some(answer)
    and answer.place is :needs_check(number)
    and fitting.reading_of(state, key, answer) is some(reading)
    and fitting.is_plain_in(state.groups, (key.0, key.1), number, reading)
}

// The reply is in a group that has this follow-up.
pub spec fn leads_to(state: State, key: AnswerKey, follow_up: QuestionNumber) -> Bool {
  state.answers.row(key)?.place.group() is some(number)
    and state.groups.row((key.0, number))?.follow_up == follow_up
}

// A reply that's in the only group that it fits stays there.
pub spec fn leaves_sorted(before: State, after: State) -> Bool {
  every key: AnswerKey {
    if before.answers.row(key) is some(was)
        and was.place is :sorted(_)
        and fitting.is_in_place(before, key) {
      after.answers.row(key) == was
    }
  }
}
