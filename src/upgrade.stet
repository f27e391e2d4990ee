// A release may read replies differently from the one that sorted them. So each start puts them
// where they fit now, which is what the proofs about routes go on from.
import server/rules
import server/saved_state { Operator }
import ./fitting
import ./groups { Place, Reading, Sorter }
import ./promises
import ./readings { Readings, read_ahead }
import ./sorting
import ./state { Answer, AnswerKey, QuestionKey, State, database }

pub fn sort_every_question(operator: Operator) {
  for key in database.state().questions.all().keys() {
    if database.state().answers.count_under(key) == 0 { continue }
    readings = read_ahead(database.state(), key)
    database.change(rules.no_caller(), (state, tx) => {
      conversation = state.conversations.get(key.0) else panic("no such conversation")
      tx.act_for(operator, conversation.manager)
      sort_without_sending(edit state, key, readings)
    }) catch e {
      // A full disk mustn't keep everyone from reading their messages.
      Log.line("couldn't sort question {Int(key.1)} of conversation {key.0} again: {e}")
    }
  }
}

// Moves just those of a question's replies that aren't where they fit. Nobody asked for this, so
// one that would be sent a follow-up waits for a check, even if it's plain.
fn sort_without_sending(edit state: State, key: QuestionKey, readings: Readings) {
  claim every client: Text { fitting.is_in_place(state, (key.0, key.1, client)) }
  claim identical(state.threads, old state.threads)
  claim promises.leaves_decisions(old state, state)
  claim promises.are_kept(old state, state)

  sorter = sorting.sorter_for(state, key)
  rows = state.answers.all().under(key).to_list()
  prove every (answer_key, _) in rows { answer_key == (key.0, key.1, answer_key.2) }
  for done, (answer_key, answer) in rows {
    invariant promises.leaves_decisions(old state, state)
    invariant promises.loses_no_reply(old state, state)
      and promises.takes_back_none(old state, state)
    invariant every other: AnswerKey {
      identical(state.answers.row(other), (old state).answers.row(other))
        or fitting.is_in_place(state, other)
    }

    invariant every earlier in 0..done { fitting.is_in_place(state, rows[earlier].0) }
    invariant every later in done..rows.size {
      identical(state.answers.row(rows[later].0), some(rows[later].1))
    }

    if not answer.place.is_automatic() { continue }
    reading = readings.of(sorter.reader, state.reply(answer_key.2, answer.message))
    prove identical(fitting.reading_of(state, answer_key, answer), some(reading))
    place = place_without_sending(state, answer_key, answer.place, sorter, reading)
    if place != answer.place { state.answers.put(answer_key, Answer { ..answer, place }) }
  }
}

fn place_without_sending(
  state: State,
  key: AnswerKey,
  was: Place,
  sorter: Sorter,
  reading: Reading,
) -> Place {
  proved require fitting.goes_by(sorter, state.groups, (key.0, key.1))
  claim result.is_automatic() and fitting.suits(state.groups, (key.0, key.1), reading, result)

  fitted = sorter.place(reading)
  if was is :needs_check(group) and fitted == :sorted(group) { return was }
  sorting.place_or_wait(state, key, fitted, may_send: false)
}
