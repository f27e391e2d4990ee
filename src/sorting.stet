// Puts replies in the groups that they fit. One that isn't plain waits instead of being sent
// anything.
import ./fitting
import ./follow_ups
import ./groups { Place, Reading, Sorter }
import ./promises { waits_though_plain }
import ./readings { Readings }
import ./state { Answer, AnswerKey, QuestionKey, State }
import ./thread { QuestionNumber }

pub fn sorter_for(state: State, key: QuestionKey) -> Sorter {
  claim fitting.goes_by(result, state.groups, key)
  claim state.questions.row(key) is some(question)
    and identical(groups.reader_for(question), some(result.reader))

  Sorter(state.question(key.0, key.1), state.groups_of(key))
}

// Returns where a reply goes, given the place that it fits. A follow-up can't be taken back, so if
// going there would send one, and the caller doesn't allow that, the reply waits for a check.
pub fn place_or_wait(state: State, key: AnswerKey, fitted: Place, may_send: Bool) -> Place {
  if fitted is :sorted(group) and not may_send and follow_ups.would_send(state, key, fitted) {
    :needs_check(group)
  } else {
    fitted
  }
}

// Sorts a question's replies by its groups as they are now, and sends what the plain ones are owed.
pub fn sort_and_send(edit state: State, key: QuestionKey, readings: Readings, now: Moment) {
  // What the manager has placed or held stays where it is.
  claim promises.leaves_decisions(old state, state)
  claim promises.loses_no_reply(old state, state) and promises.takes_back_none(old state, state)

  // Every other reply goes where the rules put it, and is sent something only if it's plain.
  claim every other: AnswerKey { promises.only_sorts(old state, state, other) }
  claim promises.leaves_sorted(old state, state)
  claim promises.sends_only_for_plain(old state, state, key)
  claim promises.keeps_history_and_sends_latest(old state.threads, state)
  claim if fitting.in_place_but_for(old state, key) { fitting.all_in_place(state) }

  // No plain reply is left waiting for a check.
  claim every client: Text { not waits_though_plain(state, (key.0, key.1, client)) }

  sorter = sorter_for(state, key)
  rows = state.answers.all().under(key).to_list()
  prove every (answer_key, _) in rows { answer_key == (key.0, key.1, answer_key.2) }
  prove every client: Text {
    if state.answers.row((key.0, key.1, client)) is not none {
      any at in 0..rows.size { rows[at].0 == (key.0, key.1, client) }
    }
  }

  for done, (answer_key, answer) in rows {
    invariant promises.keeps_history_and_sends_latest(old state.threads, state)
    invariant every other: AnswerKey { promises.only_sorts(old state, state, other) }
    invariant promises.leaves_sorted(old state, state)
    invariant promises.sends_only_for_plain(old state, state, key)
    invariant every other: AnswerKey {
      identical(state.answers.row(other), (old state).answers.row(other))
        or ((other.0, other.1) == key and fitting.is_in_place(state, other))
    }

    invariant every client: Text {
      if waits_though_plain(state, (key.0, key.1, client)) {
        any later in done..rows.size { rows[later].0 == (key.0, key.1, client) }
      }
    }

    invariant every earlier in 0..done { fitting.is_in_place(state, rows[earlier].0) }
    invariant every later in done..rows.size {
      identical(state.answers.row(rows[later].0), some(rows[later].1))
    }

    if not answer.place.is_automatic() { continue }
    reading = readings.of(sorter.reader, state.reply(answer_key.2, answer.message))
    sort_one(edit state, answer_key, answer, sorter, reading, now)
  }
}

fn sort_one(
  edit state: State,
  key: AnswerKey,
  answer: Answer,
  sorter: Sorter,
  reading: Reading,
  now: Moment,
) {
  proved require fitting.goes_by(sorter, state.groups, (key.0, key.1))
  proved require identical(state.answers.row(key), some(answer))
  proved require identical(fitting.reading_of(state, key, answer), some(reading))
  claim promises.keeps_history_and_sends_latest(old state.threads, state)
  claim not waits_though_plain(state, key)
  claim if answer.place is :sorted(_) and fitting.is_in_place(old state, key) {
    state.answers.row(key) == answer
  }

  claim state.answers.row(key) is some(saved)
    and saved.reply_id == answer.reply_id
    and saved.message == answer.message
    and saved.place.is_automatic()
    and fitting.suits(state.groups, (key.0, key.1), reading, saved.place)
  claim every other: AnswerKey {
    other == key or identical(state.answers.row(other), (old state).answers.row(other))
  }

  claim every client: Text, follow_up: QuestionNumber {
    if promises.is_sent(old state, state, client, follow_up) {
      client == key.2
        and promises.is_plain_in_its_group(state, key)
        and promises.leads_to(state, key, follow_up)
    }
  }

  fitted = sorter.place(reading)
  spec is_plain = sorter.is_plain(reading)
  proof fitting.sorts_rightly(sorter, state.groups, (key.0, key.1), reading, fitted, is_plain)
  if fitted == answer.place { return }

  place = place_or_wait(state, key, fitted, may_send: sorter.is_plain(reading))
  if place != answer.place {
    follow_ups.settle(edit state, key, Answer { ..answer, place }, now)
  }
}
