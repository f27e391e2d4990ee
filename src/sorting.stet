// The changes that put replies in groups.
import ./access { ManagedGroup }
import ./fitting
import ./follow_ups
import ./groups { Place, Reading, Sorter }
import ./promises { has_had, waits_though_plain }
import ./readings { Readings }
import ./seen { Seen }
import ./state { Answer, AnswerKey, QuestionKey, State }
import ./thread { QuestionNumber }

pub fn sorter_for(state: State, key: QuestionKey) -> Sorter {
  claim fitting.goes_by(result, state.groups, key)
  claim state.questions.row(key) is some(question)
    and identical(groups.reader_for(question), some(result.reader))

  Sorter(state.question(key.0, key.1), state.groups_of(key))
}

// Returns where a reply goes, given the place that it fits. A follow-up can't be taken back, so a
// reply that isn't plain waits instead of being sent one.
pub fn checked(state: State, key: AnswerKey, fitted: Place, is_plain: Bool) -> Place {
  if fitted is :sorted(group) and not is_plain and follow_ups.would_send(state, key, fitted) {
    :needs_check(group)
  } else {
    fitted
  }
}

// Sorts a question's replies by its groups as they are now.
pub fn sort_again(edit state: State, key: QuestionKey, readings: Readings, now: Moment) {
  // What the manager has placed or held stays where it is.
  claim promises.leaves_decisions(old state, state)
  claim promises.loses_no_reply(old state, state) and promises.takes_back_none(old state, state)

  // Every other reply goes where the rules put it, and is sent something only if it's plain.
  claim every other: AnswerKey { promises.only_sorts(old state, state, other) }
  claim promises.leaves_sorted(old state, state)
  claim promises.sends_only_for_plain(old state, state, key)
  claim promises.keeps_history_and_sends_latest(old state.threads, state)
  claim if fitting.in_place_but_for(old state, key) { fitting.all_in_place(state) }

  // No plain reply is left waiting for a check.
  claim every client: Text { not waits_though_plain(state, (key.0, key.1, client)) }

  sorter = sorter_for(state, key)
  rows = state.answers.all().under(key).to_list()
  prove every (answer_key, _) in rows { answer_key == (key.0, key.1, answer_key.2) }
  prove every client: Text {
    if state.answers.row((key.0, key.1, client)) is not none {
      any at in 0..rows.size { rows[at].0 == (key.0, key.1, client) }
    }
  }

  for done, (answer_key, answer) in rows {
    invariant promises.keeps_history_and_sends_latest(old state.threads, state)
    invariant every other: AnswerKey { promises.only_sorts(old state, state, other) }
    invariant promises.leaves_sorted(old state, state)
    invariant promises.sends_only_for_plain(old state, state, key)
    invariant every other: AnswerKey {
      identical(state.answers.row(other), (old state).answers.row(other))
        or ((other.0, other.1) == key and fitting.is_in_place(state, other))
    }

    invariant every client: Text {
      if waits_though_plain(state, (key.0, key.1, client)) {
        any later in done..rows.size { rows[later].0 == (key.0, key.1, client) }
      }
    }

    invariant every earlier in 0..done { fitting.is_in_place(state, rows[earlier].0) }
    invariant every later in done..rows.size {
      identical(state.answers.row(rows[later].0), some(rows[later].1))
    }

    if not answer.place.is_automatic() { continue }
    reading = readings.of(sorter.reader, state.reply(answer_key.2, answer.message))
    sort_one(edit state, answer_key, answer, sorter, reading, now)
  }
}

fn sort_one(
  edit state: State,
  key: AnswerKey,
  answer: Answer,
  sorter: Sorter,
  reading: Reading,
  now: Moment,
) {
  proved require fitting.goes_by(sorter, state.groups, (key.0, key.1))
  proved require identical(state.answers.row(key), some(answer))
  proved require identical(fitting.reading_of(state, key, answer), some(reading))
  claim promises.keeps_history_and_sends_latest(old state.threads, state)
  claim not waits_though_plain(state, key)
  claim if answer.place is :sorted(_) and fitting.is_in_place(old state, key) {
    state.answers.row(key) == answer
  }

  claim state.answers.row(key) is some(saved)
    and saved.reply_id == answer.reply_id
    and saved.message == answer.message
    and saved.place.is_automatic()
    and fitting.suits(state.groups, (key.0, key.1), reading, saved.place)
  claim every other: AnswerKey {
    other == key or identical(state.answers.row(other), (old state).answers.row(other))
  }

  claim every client: Text, follow_up: QuestionNumber {
    if promises.is_sent(old state, state, client, follow_up) {
      client == key.2
        and promises.is_plain_in_its_group(state, key)
        and promises.leads_to(state, key, follow_up)
    }
  }

  fitted = sorter.place(reading)
  spec is_plain = sorter.is_plain(reading)
  proof fitting.sorts_rightly(sorter, state.groups, (key.0, key.1), reading, fitted, is_plain)
  if fitted == answer.place { return }

  place = checked(state, key, fitted, sorter.is_plain(reading))
  if place != answer.place {
    follow_ups.settle(edit state, key, Answer { ..answer, place }, now)
  }
}

// Checks the group's unseen replies as if they had just arrived, before its new follow-up is sent.
// Returns how many it took out to wait.
pub fn check_unseen(edit state: State, group: ManagedGroup, seen: Seen, readings: Readings) -> Int {
  proved require group.is_in(state)
  claim every key: AnswerKey {
    if follow_ups.is_member(old state, key, group.key)
        and promises.is_unseen(old state, key, seen) {
      was_checked(old state, state, key, group)
    } else {
      identical(state.answers.row(key), (old state).answers.row(key))
    }
  }

  claim if fitting.all_in_place(old state) { fitting.all_in_place(state) }

  sorter = sorter_for(state, group.question)
  rows = state.answers_in(group.key)
  var taken_out = 0
  for done, (key, answer) in rows {
    invariant every i in 0..done {
      if seen.leaves_out(rows[i].1) { was_checked(old state, state, rows[i].0, group) }
    }

    invariant every other: AnswerKey {
      identical(state.answers.row(other), (old state).answers.row(other))
        or any i in 0..done { rows[i].0 == other and seen.leaves_out(rows[i].1) }
    }

    invariant every later in done..rows.size {
      identical(state.answers.row(rows[later].0), some(rows[later].1))
    }

    if seen.covers(answer) { continue }
    reading = readings.of(sorter.reader, state.reply(key.2, answer.message))

    // After a start that couldn't save, a reply may be plain for some other group.
    (fitted, is_plain) = (sorter.place(reading), sorter.is_plain(reading))
    proof fitting.sorts_rightly(sorter, state.groups, group.question, reading, fitted, is_plain)
    prove if key.1 == group.question.1 {
      promises.is_plain_in_its_group(old state, key) == (is_plain and fitted == answer.place)
    }

    place = checked(state, key, answer.place, is_plain and fitted == answer.place)
    if place != answer.place {
      state.answers.put(key, Answer { ..answer, place })
      taken_out += 1
    }
  }

  taken_out
}

// The reply waits if it would be sent something and isn't plain, and otherwise stays.
spec fn was_checked(before: State, after: State, key: AnswerKey, group: ManagedGroup) -> Bool {
  was = before.answers.row(key) else return false
  is_owed = before.groups.row(group.key)?.follow_up is some(follow_up)
    and not has_had(before, key.2, follow_up)
  waits = after.answers.row(key) == Answer { ..was, place: :needs_check(group.key.1) }
  stays = after.answers.row(key) == was
  (stays or (waits and is_owed))
    and if key.1 == group.question.1 {
      waits == (is_owed and not promises.is_plain_in_its_group(before, key))
    }
}

// Moves just those of a question's replies that aren't where they fit. Nobody asked for this, so
// one that would be sent a follow-up waits for a check, even if it's plain.
pub fn refit(edit state: State, key: QuestionKey, readings: Readings) {
  claim every client: Text { fitting.is_in_place(state, (key.0, key.1, client)) }
  claim identical(state.threads, old state.threads)
  claim promises.leaves_decisions(old state, state)
  claim promises.are_kept(old state, state)

  sorter = sorter_for(state, key)
  rows = state.answers.all().under(key).to_list()
  prove every (answer_key, _) in rows { answer_key == (key.0, key.1, answer_key.2) }
  for done, (answer_key, answer) in rows {
    invariant promises.leaves_decisions(old state, state)
    invariant promises.loses_no_reply(old state, state)
      and promises.takes_back_none(old state, state)
    invariant every other: AnswerKey {
      identical(state.answers.row(other), (old state).answers.row(other))
        or fitting.is_in_place(state, other)
    }

    invariant every earlier in 0..done { fitting.is_in_place(state, rows[earlier].0) }
    invariant every later in done..rows.size {
      identical(state.answers.row(rows[later].0), some(rows[later].1))
    }

    if not answer.place.is_automatic() { continue }
    reading = readings.of(sorter.reader, state.reply(answer_key.2, answer.message))
    prove identical(fitting.reading_of(state, answer_key, answer), some(reading))
    place = refitted(state, answer_key, answer.place, sorter, reading)
    if place != answer.place { state.answers.put(answer_key, Answer { ..answer, place }) }
  }
}

fn refitted(state: State, key: AnswerKey, was: Place, sorter: Sorter, reading: Reading) -> Place {
  proved require fitting.goes_by(sorter, state.groups, (key.0, key.1))
  claim result.is_automatic() and fitting.suits(state.groups, (key.0, key.1), reading, result)

  fitted = sorter.place(reading)
  if was is :needs_check(group) and fitted == :sorted(group) { return was }
  checked(state, key, fitted, is_plain: false)
}
